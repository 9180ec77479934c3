import calls { Edit }
import test_tabs { css }
import time
import server/scenarios { TestClient, becomes_true, checkpoint, kill, move_clock, start, wait }
import ../share/limit { Delivery }
import ../share/promise { Title }
import ./backlog
import ./main { play }
import ./outcomes
import ./planning { Terms }
import ./scenes {
  board_for, card_called, close_on_friday, close_week, closing, explaining, finish, joined,
  lock_week, locking, make_promise, march, race, ready_lead, set_starting_limit, standing_of,
  wait_for_friday, wait_for_monday,
}
import ./team_settings { Choices }

with scenarios

test "a week is locked, worked through and closed, and its miss returns to the backlog"
    with test_tabs {
  play(() => {
    (lead, ann) = (ready_lead().open_tab("/"), joined("ann"))
    expect lead.is_disabled("Lock the week")
    make_promise(ann, "Report", 5)
    make_promise(ann, "Slides", 2)
    lead.reload()
    lead.click("Lock the week")
    expect lead.has_text(css("dialog"), "The team has promised 7 points.")
    expect lead.has_text(css("dialog"), "There are no promises from Admin.")
    lead.click("Lock it")

    tab = ann.open_tab("/")
    for hidden in ["Promise", "Edit Report", "Put back Report", "Close the week"] {
      expect not tab.is_visible(hidden)
    }

    for title in ["Slides", "Report", "Report"] { tab.click(title) }
    expect tab.texts(css(".mine .summary")) == ["2 of 7 points delivered"]

    wait_for_friday()
    lead.reload()
    expect lead.texts(css(".lane li.kept .title")) == ["Slides"]
    expect lead.is_visible("Whole team: 2 of 7 points delivered")
    lead.click("Close the week")
    expect lead.has_text(css("dialog"), "1 unfinished promise will count as missed")
    expect lead.has_text(css("dialog"), "ann has 1.")
    lead.click("Close it")
    expect lead.is_visible("Week of March 8, 2027")
    lead.click("Backlog")
    expect lead.texts(css("td .title")) == ["Report"] and lead.is_visible("Missed once before")
  })
}

test "after the lock, not even the lead can add, resize or remove a promise" {
  play(() => {
    (lead, ann) = (ready_lead(), joined("ann"))
    make_promise(ann, "Report", 5)
    make_promise(lead, "Budget", 5)
    lead.send(Server.backlog.add("Survey"))
    waiting = Seen.of(lead.send(Server.backlog.list())[0])
    lock_week(lead)
    kill()
    start([])

    as_locked = board_for(lead).week
    for person in [copy lead, ann] {
      for card in as_locked.cards {
        shrinking =
          Edit.of(Terms { title: card.title, points: 5 }, Terms { title: card.title, points: 1 })
        replies = [
          person.post_call(Server.planning.promise_new(1, "Easy win", 1)),
          person.post_call(Server.planning.promise_waiting(1, waiting, 1)),
          person.post_call(Server.planning.revise(1, card.task_id, shrinking)),
          person.post_call(Server.planning.put_back(Seen.of(card))),
        ]
        expect replies.all(reply => reply.contains("The week is locked"))
      }
    }

    set_starting_limit(lead, 2)
    expect board_for(lead).week == as_locked and standing_of(lead).limit == 8
  })
}

test "a week moves on only in order, by a lead, and not before its Monday" {
  play(() => {
    (lead, ann) = (ready_lead(), joined("ann"))
    expect lock_week(lead) fails e and e.message == "There are no promises to lock yet."
    make_promise(ann, "Report", 5)
    expect close_week(lead) fails e and e.message == "That week hasn't been locked yet."
    expect lock_week(ann) fails e and e.kind is :forbidden
    lock_week(lead)
    expect lock_week(lead) fails e and e.message == "That week has already been locked."
    finish(ann, "Report")
    expect close_week(ann) fails e and e.kind is :forbidden
    close_week(lead)

    make_promise(ann, "Slides", 5)
    expect lock_week(lead) fails e and e.message == "It can't be locked before its Monday."
    wait(159h)  // This is just after midnight on Sunday.
    lock_week(lead)
  })
}

test "a task is ticked only by its owner, between the lock and the close" {
  play(() => {
    (lead, ann) = (ready_lead(), joined("ann"))
    make_promise(ann, "Report", 5)
    ticking = Server.outcomes.set_finished(card_called(ann, "Report").task_id, 1, true)
    expect ann.send(ticking) fails e and e.message == "That week hasn't been locked yet."
    lock_week(lead)
    expect lead.send(ticking) fails e and e.message == "That's someone else's promise."
    close_on_friday(lead)
    expect ann.send(ticking) fails e
      and e.message == "That week is closed, so its results are final."
  })
}

test "a promise that the lock overtakes is refused, and its owner is told" with test_tabs {
  play(() => {
    (lead, ann) = (ready_lead(), joined("ann"))
    make_promise(ann, "Report", 5)
    tab = ann.open_tab("/")
    tab.type("Task", "Slides")
    tab.type("Points", "1")
    tab.set_network(:late_request(2s))
    tab.click("Promise")
    lock_week(lead)
    expect becomes_true(10s, () => tab.has_text(css("body"), "The week is locked, so its promises"))
    expect standing_of(ann).tally.promised == 5
  })
}

test "a lock from a screen that's out of date is refused" {
  play(() => {
    lead = ready_lead()
    make_promise(lead, "Report", 5)
    as_seen = locking(lead)
    make_promise(joined("ann"), "Slides", 1)
    expect lead.send(as_seen) fails e and e.message == changed
  })
}

test "a promise that's made while the lead is being asked isn't locked unseen" with test_tabs {
  play(() => {
    (lead, ann) = (ready_lead(), joined("ann"))
    make_promise(ann, "Report", 5)
    tab = lead.open_tab("/")
    tab.click("Lock the week")
    make_promise(ann, "Slides", 1)
    wait(1m)
    tab.click("Lock it")
    expect board_for(lead).week.stage is :planning
    tab.click("Lock the week")
    tab.click("Lock it")
    expect board_for(lead).week.stage is :locked
  })
}

test "a page that was left open over the weekend can lock on Monday" with test_tabs {
  play(() => {
    (lead, ann) = (ready_lead(), joined("ann"))
    make_promise(lead, "Report", 5)
    lock_week(lead)
    close_on_friday(lead)
    make_promise(ann, "Slides", 1)
    wait(62h + 50m)
    tab = lead.open_tab("/")
    expect tab.is_disabled("Lock the week")
    wait(20m)
    expect not tab.is_disabled("Lock the week")
  })
}

const too_early = "It can't be closed before its Friday while promises are unfinished."

// Returns the lead and Ann, who has finished Report but not Slides. It's still Monday.
fn half_done() -> (TestClient, TestClient) {
  (lead, ann) = (ready_lead(), joined("ann"))
  make_promise(ann, "Report", 5)
  make_promise(ann, "Slides", 3)
  lock_week(lead)
  finish(ann, "Report")
  (lead, ann)
}

test "a week isn't closed before Friday while a promise is unfinished, even one with a reason"
    with test_tabs {
  play(() => {
    (lead, ann) = half_done()
    if each(false, true) {
      _ = ann.send(explaining(card_called(ann, "Slides"), :blocked))
    }

    before = board_for(lead)
    expect close_week(lead) fails e and e.message == too_early
    expect board_for(lead) == before and before.week.stage is :locked
    expect lead.send(Server.backlog.list()).is_empty()
    tab = lead.open_tab("/")
    expect tab.is_disabled("Close the week") and tab.texts(css(".lead-action small")) == [too_early]
  })
}

test "the last tick turns the lead's button on, and the next week still waits for its Monday"
    with test_tabs {
  play(() => {
    (lead, ann) = half_done()
    tab = lead.open_tab("/")
    wait(48h)
    expect tab.is_disabled("Close the week")
    finish(ann, "Slides")
    expect becomes_true(15s, () => not tab.is_disabled("Close the week"))
    expect not tab.is_visible(too_early)
    tab.click("Close the week")
    tab.click("Close it")
    expect tab.is_visible("Week of March 8, 2027")
      and standing_of(ann).recent == [Delivery { points: 8, days_worked: 5 }]
    make_promise(ann, "Survey", 1)
    expect lock_week(lead) fails e and e.message == "It can't be locked before its Monday."
  })
}

fn wait_until(moment: Str) {
  wait(Duration.from_ms((time.parse(moment) else never).ms() - checkpoint().at))
}

test "a week with a miss can be closed from midnight on Thursday, in the team's time zone"
    with test_tabs {
  play(() => {
    (lead, ann) = (ready_lead(), joined("ann"))
    _ = lead.send(
      Server.team_settings.save(Edit.of(Choices {}, Choices { time_zone: "Europe/Berlin" }))
    )
    make_promise(ann, "Report", 5)
    lock_week(lead)
    wait_until("2027-03-04T22:59:00Z")
    tab = lead.open_tab("/")
    expect close_week(lead) fails e and e.message == too_early
    expect tab.is_disabled("Close the week")
    wait_until("2027-03-04T23:00:00Z")
    expect board_for(lead).close_refusal is none
    expect becomes_true(15s, () => not tab.is_disabled("Close the week"))
    close_week(lead)
    expect lead.send(Server.backlog.list()).map(it => Text(it.title)) == ["Report"]
    expect ann.send(Server.outcomes.owed()).map(it => Text(it.title)) == ["Report"]
  })
}

test "Friday goes by the time zone that's set at the close" {
  play(() => {
    (lead, _) = half_done()
    wait_until("2027-03-04T12:00:00Z")
    expect close_week(lead) fails e and e.message == too_early
    moving = Edit.of(Choices {}, Choices { time_zone: "Pacific/Auckland" })
    _ = lead.send(Server.team_settings.save(moving))
    close_week(lead)
  })
}

test "a week that's locked on a Sunday is the one that's ending, and can be closed at once" {
  play(() => {
    (lead, ann) = (ready_lead(), joined("ann"))
    make_promise(ann, "Report", 5)
    wait_until("2027-03-07T09:00:00Z")
    lock_week(lead)
    expect board_for(lead).week.monday == march(1)
    close_week(lead)
    expect standing_of(ann).reasons_owed == 1
    expect lead.send(Server.backlog.list()).map(it => (Text(it.title), it.times_missed))
      == [("Report", 1)]
    next = board_for(lead).week
    expect next.monday == march(8) and next.stage is :planning
  })
}

test "moving a new team west on a Monday gives it the week that's ending there" {
  play(() => {
    (lead, ann) = (ready_lead(), joined("ann"))
    make_promise(ann, "Report", 5)
    moving = Edit.of(Choices {}, Choices { time_zone: "Pacific/Honolulu" })
    _ = lead.send(Server.team_settings.save(moving))
    expect "{board_for(lead).week.monday}" == "2027-02-22"
    lock_week(lead)
    close_week(lead)
    expect standing_of(ann).reasons_owed == 1
    next = board_for(lead).week
    expect next.monday == march(1) and next.stage is :planning
  })
}

test "after its Friday a week closes with the usual warning, however late it was locked"
    with test_tabs {
  (locked_on, closed_on) = each(("03-06", "03-06"), ("03-01", "03-09"))
  play(() => {
    (lead, ann) = (ready_lead(), joined("ann"))
    make_promise(ann, "Report", 5)
    wait_until("2027-{locked_on}T10:00:00Z")
    lock_week(lead)
    wait_until("2027-{closed_on}T10:01:00Z")
    tab = lead.open_tab("/")
    tab.click("Close the week")
    expect tab.has_text(css("dialog"), "1 unfinished promise will count as missed")
    tab.click("Close it")
    expect board_for(lead).week.number == 2 and standing_of(ann).reasons_owed == 1
  })
}

test "a task that's unticked while the lead is being asked doesn't become a miss unseen"
    with test_tabs {
  play(() => {
    (lead, ann) = half_done()
    finish(ann, "Slides")
    asked_at = each("03-03T12:00:00", "03-04T23:59:30", "03-05T12:00:00")
    wait_until("2027-{asked_at}Z")
    tab = lead.open_tab("/")
    tab.click("Close the week")
    expect tab.has_text(css("dialog"), "Every promise was kept.")
    ann.send(Server.outcomes.set_finished(card_called(ann, "Slides").task_id, 1, false))
    wait(1m)
    if asked_at.starts_with("03-05") {
      tab.click("Close it")
    } else {
      expect tab.has_text(css("body"), "This page changed before you could answer")
    }

    expect tab.count(css("dialog")) == 0
    expect board_for(lead).week.stage is :locked
  })
}

test "when an untick and an early close race, exactly one of them succeeds" {
  play(() => {
    (lead, ann) = half_done()
    finish(ann, "Slides")
    unticking = Server.outcomes.set_finished(card_called(ann, "Slides").task_id, 1, false)
    expect race((ann, unticking), (lead, closing(lead))).sorted() == [200, 400]
    expect standing_of(ann).reasons_owed == 0
  })
}

test "a task that keeps being missed says how often" with test_tabs {
  play(() => {
    (lead, ann) = (ready_lead(), joined("ann"))
    ann.send(Server.backlog.add("Report"))
    for i, person in [copy ann, copy lead] {
      waiting = Seen.of(person.send(Server.backlog.list())[0])
      person.send(Server.planning.promise_waiting(i + 1, waiting, 3))
      expect card_called(person, "Report").times_missed == i
      lock_week(lead)
      close_on_friday(lead)
      wait_for_monday()
    }

    expect ann.open_tab("/backlog").is_visible("Missed 2 times before")
  })
}

test "when a tick and the close race, exactly one of them succeeds" {
  play(() => {
    (lead, ann) = (ready_lead(), joined("ann"))
    make_promise(ann, "Report", 5)
    lock_week(lead)
    move_clock(96h)  // This reaches Friday more cheaply than waiting, so more orders are tried.
    ticking = Server.outcomes.set_finished(card_called(ann, "Report").task_id, 1, true)
    expect race((ann, ticking), (lead, closing(lead))).count(status => status == 200) == 1
  })
}

test "a week is closed once and completely, even if the server crashes or its disk fails" {
  play(() => {
    lead = ready_lead()
    make_promise(lead, "Report", 5)
    lock_week(lead)
    wait_for_friday()
    close_call = closing(lead)
    same_call = lead.with_header("idempotency-key", "closing")
    _ = simulate(() => same_call.post_call(close_call))
    same_call.send(close_call)
    expect board_for(lead).week.number == 2 and lead.send(Server.backlog.list()).size == 1
  })
}

test "a very large week that was locked can also be closed" {
  set_time_limit(5m)
  play(() => {
    people = List.filled_by(23, i => joined("person{i}"))
    lead = ready_lead()
    set_starting_limit(lead, 100)
    longest_in_json = "\u{1}".repeat(120)
    for i in 0..2250 {
      people[i % 23].send(Server.planning.promise_new(1, longest_in_json, 1))
    }

    lock_week(lead)
    for i, card in board_for(lead).week.cards[..500] {
      _ = people[i % 23].send(explaining(card, :underestimated))
    }

    close_on_friday(lead)
    expect board_for(lead).week.number == 2
  })
}

test "a lock and a close are small calls, whatever has been promised" (titles: List<Title>) {
  play(() => {
    lead = ready_lead()
    for title in titles[..min(titles.size, 8)] { make_promise(lead, title, 1) }
    for call in [locking(lead), closing(lead)] { expect call.body.size <= 200 }
  })
}
