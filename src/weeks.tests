import calls { Edit }
import tasks
import test_tabs { css }
import server/scenarios { becomes_true, kill, start, wait }
import ../share/promise { Title }
import ./account { joined }
import ./backlog
import ./main { play }
import ./outcomes
import ./planning { Terms }
import ./scenes {
  board_for, card_called, close_on_friday, close_week, closing, explaining, finish, lock_week,
  locking, make_promise, ready_lead, set_starting_limit, standing_of, wait_for_friday,
  wait_for_monday,
}

with scenarios

test "a week is locked, worked through and closed, and its miss returns to the backlog"
    with test_tabs {
  play(() => {
    (lead, ann) = (ready_lead().open_tab("/"), joined("ann"))
    expect lead.is_disabled("Lock the week")
    make_promise(ann, "Report", 5)
    make_promise(ann, "Slides", 2)
    lead.reload()
    lead.click("Lock the week")
    expect lead.has_text(css("dialog"), "The team has promised 7 points.")
    expect lead.has_text(css("dialog"), "There are no promises from Admin.")
    lead.click("Lock it")

    tab = ann.open_tab("/")
    for hidden in ["Promise", "Edit Report", "Put back Report", "Close the week"] {
      expect not tab.is_visible(hidden)
    }

    for title in ["Slides", "Report", "Report"] { tab.click(title) }
    expect tab.texts(css(".mine .summary")) == ["2 of 7 points delivered"]

    wait_for_friday()
    lead.reload()
    expect lead.texts(css(".lane li.kept .title")) == ["Slides"]
    expect lead.is_visible("Whole team: 2 of 7 points delivered")
    lead.click("Close the week")
    expect lead.has_text(css("dialog"), "1 unfinished promise will count as missed")
    expect lead.has_text(css("dialog"), "ann has 1.")
    lead.click("Close it")
    expect lead.is_visible("Week of March 8, 2027")
    lead.click("Backlog")
    expect lead.texts(css("td .title")) == ["Report"] and lead.is_visible("Missed once before")
  })
}

test "after the lock, not even the lead can add, resize or remove a promise" {
  play(() => {
    (lead, ann) = (ready_lead(), joined("ann"))
    make_promise(ann, "Report", 5)
    make_promise(lead, "Budget", 5)
    lead.send(Server.backlog.add("Survey"))
    waiting = Seen.of(lead.send(Server.backlog.list())[0])
    lock_week(lead)
    kill()
    start([])

    as_locked = board_for(lead).week
    for person in [copy lead, ann] {
      for card in as_locked.cards {
        shrinking =
          Edit.of(Terms { title: card.title, points: 5 }, Terms { title: card.title, points: 1 })
        replies = [
          person.post_call(Server.planning.promise_new(1, "Easy win", 1)),
          person.post_call(Server.planning.promise_waiting(1, waiting, 1)),
          person.post_call(Server.planning.revise(1, card.task_id, shrinking)),
          person.post_call(Server.planning.put_back(Seen.of(card))),
        ]
        expect replies.all(reply => reply.contains("The week is locked"))
      }
    }

    set_starting_limit(lead, 2)
    expect board_for(lead).week == as_locked and standing_of(lead).limit == 8
  })
}

test "a week moves on only in order, by a lead, and not before its Monday" {
  play(() => {
    (lead, ann) = (ready_lead(), joined("ann"))
    expect lock_week(lead) fails e and e.message == "There are no promises to lock yet."
    make_promise(ann, "Report", 5)
    expect close_week(lead) fails e and e.message == "That week hasn't been locked yet."
    expect lock_week(ann) fails e and e.kind is :forbidden
    lock_week(lead)
    expect lock_week(lead) fails e and e.message == "That week has already been locked."
    finish(ann, "Report")
    expect close_week(ann) fails e and e.kind is :forbidden
    close_week(lead)

    make_promise(ann, "Slides", 5)
    expect lock_week(lead) fails e and e.message == "It can't be locked before its Monday."
    wait(159h)  // This is just after midnight on Sunday.
    lock_week(lead)
  })
}

test "a task is ticked only by its owner, between the lock and the close" {
  play(() => {
    (lead, ann) = (ready_lead(), joined("ann"))
    make_promise(ann, "Report", 5)
    ticking = Server.outcomes.set_finished(card_called(ann, "Report").task_id, 1, true)
    expect ann.send(ticking) fails e and e.message == "That week hasn't been locked yet."
    lock_week(lead)
    expect lead.send(ticking) fails e and e.message == "That's someone else's promise."
    close_on_friday(lead)
    expect ann.send(ticking) fails e
      and e.message == "That week is closed, so its results are final."
  })
}

test "a promise that the lock overtakes is refused, and its owner is told" with test_tabs {
  play(() => {
    (lead, ann) = (ready_lead(), joined("ann"))
    make_promise(ann, "Report", 5)
    tab = ann.open_tab("/")
    tab.type("Task", "Slides")
    tab.type("Points", "1")
    tab.set_network(:late_request(2s))
    tab.click("Promise")
    lock_week(lead)
    expect becomes_true(10s, () => tab.has_text(css("body"), "The week is locked, so its promises"))
    expect standing_of(ann).tally.promised == 5
  })
}

test "a lock from a screen that's out of date is refused" {
  play(() => {
    lead = ready_lead()
    make_promise(lead, "Report", 5)
    as_seen = locking(lead)
    make_promise(joined("ann"), "Slides", 1)
    expect lead.send(as_seen) fails e and e.message == changed
  })
}

test "a promise that's made while the lead is being asked isn't locked unseen" with test_tabs {
  play(() => {
    (lead, ann) = (ready_lead(), joined("ann"))
    make_promise(ann, "Report", 5)
    tab = lead.open_tab("/")
    tab.click("Lock the week")
    make_promise(ann, "Slides", 1)
    wait(1m)
    tab.click("Lock it")
    expect board_for(lead).week.stage is :planning
    tab.click("Lock the week")
    tab.click("Lock it")
    expect board_for(lead).week.stage is :locked
  })
}

test "a page that was left open over the weekend can lock on Monday" with test_tabs {
  play(() => {
    (lead, ann) = (ready_lead(), joined("ann"))
    make_promise(lead, "Report", 5)
    lock_week(lead)
    close_on_friday(lead)
    make_promise(ann, "Slides", 1)
    wait(62h + 50m)
    tab = lead.open_tab("/")
    expect tab.is_disabled("Lock the week")
    wait(20m)
    expect not tab.is_disabled("Lock the week")
  })
}

test "a task that keeps being missed says how often" with test_tabs {
  play(() => {
    (lead, ann) = (ready_lead(), joined("ann"))
    ann.send(Server.backlog.add("Report"))
    for i, person in [copy ann, copy lead] {
      waiting = Seen.of(person.send(Server.backlog.list())[0])
      person.send(Server.planning.promise_waiting(i + 1, waiting, 3))
      expect card_called(person, "Report").times_missed == i
      lock_week(lead)
      close_on_friday(lead)
      wait_for_monday()
    }

    expect ann.open_tab("/backlog").is_visible("Missed 2 times before")
  })
}

test "when a tick and the close race, exactly one of them succeeds" {
  play(() => {
    (lead, ann) = (ready_lead(), joined("ann"))
    make_promise(ann, "Report", 5)
    lock_week(lead)
    wait_for_friday()
    ticking = Server.outcomes.set_finished(card_called(ann, "Report").task_id, 1, true)
    close_call = closing(lead)
    simulate(only: [], () => {
      replies = tasks.map_index(2, i => if i == 0 {
        ann.post_call(ticking)
      } else {
        lead.post_call(close_call)
      })

      expect replies.count(reply => reply.status() == 200) == 1
    })
  })
}

test "a week is closed once and completely, even if the server crashes or its disk fails" {
  play(() => {
    lead = ready_lead()
    make_promise(lead, "Report", 5)
    lock_week(lead)
    wait_for_friday()
    close_call = closing(lead)
    same_call = lead.with_header("idempotency-key", "closing")
    _ = simulate(() => same_call.post_call(close_call))
    same_call.send(close_call)
    expect board_for(lead).week.number == 2 and lead.send(Server.backlog.list()).size == 1
  })
}

test "after three weeks, the limit is the middle of what was delivered, plus one" with test_tabs {
  play(() => {
    (lead, ann) = (ready_lead(), joined("ann"))
    for points in [4, 8, 1] {
      expect standing_of(ann).limit == 8
      make_promise(ann, "Report", points)
      lock_week(lead)
      finish(ann, "Report")
      close_week(lead)
      wait_for_monday()
    }

    expect make_promise(ann, "Slides", 6) fails e
      and e.message.ends_with("your limit this week is 5.")
    make_promise(ann, "Slides", 5)
    set_starting_limit(lead, 2)
    tab = ann.open_tab("/")
    expect tab.texts(css(".limit")) == ["5 points"]
    expect tab.texts(css(".workings li")) == ["4", "8", "1"] and tab.texts(css(".middle")) == ["4"]
    expect tab.has_text(css(".limit-card"), "The middle value is 4,")
    expect tab.attribute(css(".middle span"), "style") == "height: 50%;"
    expect tab.texts(css(".lane-limit")) == ["Limit 2"]
  })
}

test "a very large week that was locked can also be closed" {
  set_time_limit(5m)
  play(() => {
    people = List.filled_by(23, i => joined("person{i}"))
    lead = ready_lead()
    set_starting_limit(lead, 100)
    longest_in_json = "\u{1}".repeat(120)
    for i in 0..2250 {
      people[i % 23].send(Server.planning.promise_new(1, longest_in_json, 1))
    }

    lock_week(lead)
    for i, card in board_for(lead).week.cards[..500] {
      _ = people[i % 23].send(explaining(card, :underestimated))
    }

    close_on_friday(lead)
    expect board_for(lead).week.number == 2
  })
}

test "a lock and a close are small calls, whatever has been promised" (titles: List<Title>) {
  play(() => {
    lead = ready_lead()
    for title in titles[..min(titles.size, 8)] { make_promise(lead, title, 1) }
    for call in [locking(lead), closing(lead)] { expect call.body.size <= 200 }
  })
}
