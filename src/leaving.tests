import calls { Edit, ExportCall, Seen }
import test_tabs { BrowserTab, css }
import server/scenarios { TestClient, wait }
import ../share/promise { Points }
import ./away
import ./backlog
import ./insights
import ./main { play, play_on_data }
import ./outcomes
import ./planning
import ./scenes {
  board_for, book, choose_for, close_on_friday, close_week, disabling, enabling, finish, holiday,
  id_of, joined, limit_of, listed_id, lock_week, locking, make_promise, march, play_week, race,
  ready_lead, signed_in, standing_of, wait_for_monday,
}
import ./board
import ./team_settings { Choices }

with scenarios

fn promised(viewer: TestClient) -> List<Text> {
  board_for(viewer).week.cards.map(it => Text(it.title))
}

// Each task in the backlog, and how often it has been missed.
fn waiting(viewer: TestClient) -> List<(Text, Int)> {
  viewer.send(Server.backlog.list()).map(it => (Text(it.title), it.times_missed))
}

// The Away screen's rows.
fn absences(viewer: TestClient) -> List<Text> {
  viewer.send(Server.away.list()).absences.map(it => "{it.name} {it.first.day} to {it.last.day}")
}

fn taking(person: TestClient, title: Str, points: Points) -> ExportCall<()> {
  task = person.send(Server.backlog.list()).first_where(it => it.title == title) else never
  Server.planning.promise_waiting(board_for(person).week.number, Seen.of(task), points)
}

fn is_told(tab: BrowserTab, promises: Str, days: Str) -> Bool {
  tab.is_visible("Disable ann?")
    and tab.is_visible(
      "{promises} will go back to the backlog, and {days} will be cancelled. Anything in a locked week stays. Enabling them again brings nothing back."
    )
}

test "the lead is told what disabling would clear, and can back out or go ahead" with test_tabs {
  play(() => {
    (lead, ann, bo) = (ready_lead(), joined("ann"), joined("bo"))
    make_promise(ann, "Report", 5)
    make_promise(ann, "Slides", 3)
    book(ann, march(10), march(15))
    make_promise(bo, "Survey", 2)
    tab = lead.open_tab("/people")
    choose_for(tab, "ann", "Disable")
    expect is_told(tab, "2 promises", "4 booked days")
    if each(true, false) { tab.click("Cancel") } else { tab.press("escape") }
    expect promised(ann) == ["Report", "Slides", "Survey"] and waiting(ann).is_empty()
    expect absences(ann) == ["ann 10 to 15"]

    choose_for(tab, "ann", "Disable")
    tab.click("Disable them")
    expect tab.texts(css(".person .badge")) == ["Disabled"]
    expect waiting(bo) == [("Report", 0), ("Slides", 0)]
    tab.click("This week")
    expect tab.texts(css(".team-total")) == ["Whole team: 2 points promised"]
    expect tab.texts(css(".lane h3")) == ["bo"]
    tab.click("Away")
    expect tab.is_visible("Nobody is away from this week on.")
    bo.send(taking(bo, "Report", 4))
    expect standing_of(bo).tally.promised == 6
  })
}

test "disabling someone who is over their limit frees the lock" with test_tabs {
  play(() => {
    (lead, ann, bo) = (ready_lead(), joined("ann"), joined("bo"))
    book(ann, march(10), march(12))
    make_promise(ann, "Report", 5)
    make_promise(ann, "Slides", 3)
    make_promise(bo, "Survey", 2)
    wait_for_monday()
    expect lock_week(lead) fails e and e.message.ends_with("over their limit: ann.")
    tab = lead.open_tab("/people")
    choose_for(tab, "ann", "Disable")
    expect is_told(tab, "2 promises", "3 booked days")
    tab.click("Disable them")
    expect promised(lead) == ["Survey"]
    lock_week(lead)
  })
}

test "the lead is asked even if there's nothing to clear, and what's added meanwhile goes too"
    with test_tabs {
  play(() => {
    (lead, ann) = (ready_lead(), joined("ann"))
    tab = lead.open_tab("/people")
    choose_for(tab, "ann", "Disable")
    expect is_told(tab, "0 promises", "0 booked days")
    make_promise(ann, "Report", 5)
    book(ann, march(9), march(9))
    wait(20s)
    tab.click("Disable them")
    expect promised(lead).is_empty() and waiting(lead) == [("Report", 0)]
    expect absences(lead).is_empty()
  })
}

test "the lead isn't told of what's in a locked week, and is told of a booked holiday"
    with test_tabs {
  play(() => {
    (lead, ann) = (ready_lead(), joined("ann"))
    book(ann, march(5), march(8))
    lead.send(holiday(march(8)))
    make_promise(ann, "Report", 5)
    lock_week(lead)
    tab = lead.open_tab("/people")
    choose_for(tab, "ann", "Disable")
    expect is_told(tab, "0 promises", "1 booked day")
    tab.click("Disable them")
    expect absences(lead) == ["ann 5 to 5", "Whole team 8 to 8"]
  })
}

test "an answer never enables someone whom another lead has just disabled" with test_tabs {
  play(() => {
    (lead, ann, bo) = (ready_lead(), joined("ann"), joined("bo", :lead))
    make_promise(ann, "Report", 5)
    tab = lead.open_tab("/people")
    choose_for(tab, "ann", "Disable")
    expect is_told(tab, "1 promise", "0 booked days")
    bo.send(disabling(id_of(ann)))
    wait(20s)
    tab.click("Disable them")
    expect tab.texts(css(".person .badge")) == ["Disabled"] and waiting(lead) == [("Report", 0)]
  })
}

test "the promises of someone who is disabled no longer hold up a holiday" {
  play(() => {
    (lead, ann, bo) = (ready_lead(), joined("ann"), joined("bo"))
    make_promise(ann, "Report", 8)
    expect lead.send(holiday(march(5))) fails e and e.message.starts_with("ann has already")
    lead.send(disabling(id_of(ann)))
    lead.send(holiday(march(5)))
    expect limit_of(bo) == 7
  })
}

test "someone who is enabled again has their record, and can take their task back" {
  play(() => {
    (lead, ann) = (ready_lead(), joined("ann"))
    ann_id = id_of(ann)
    for points in [5, 3, 6] { play_week(lead, [(ann, "Report", points, :finished)]) }
    make_promise(ann, "Launch", 4)
    chart = lead.send(Server.insights.report(ann_id, 12))
    lead.send(disabling(ann_id))
    expect lead.send(Server.insights.report(ann_id, 12)) == chart and chart.total.delivered == 14
    expect lead.send(Server.board.closed(3)).standings.map(it => it.name) == ["ann"]

    lead.send(enabling(ann_id))
    back = signed_in("ann")
    expect promised(back).is_empty() and back.send(Server.outcomes.owed()).is_empty()
    expect limit_of(back) == 6 and waiting(back) == [("Launch", 0)]
    back.send(taking(back, "Launch", 4))
    expect promised(back) == ["Launch"] and waiting(back).is_empty()
  })
}

test "an earlier miss stays a miss, and its task isn't returned a second time" {
  play(() => {
    (lead, ann, bo) = (ready_lead(), joined("ann"), joined("bo"))
    ann_id = id_of(ann)
    play_week(lead, [(ann, "Report", 5, :unfinished), (ann, "Slides", 3, :unfinished)])
    bo.send(taking(bo, "Report", 2))
    lead.send(disabling(ann_id))
    expect promised(lead) == ["Report"] and waiting(lead) == [("Slides", 1)]
    expect lead.send(Server.insights.report(ann_id, 12)).unexplained == 2
  })
}

test "a locked week keeps the promises of someone who is disabled, and its close returns them" {
  play(() => {
    (lead, ann) = (ready_lead(), joined("ann"))
    make_promise(ann, "Report", 5)
    make_promise(ann, "Slides", 3)
    lock_week(lead)
    finish(ann, "Slides")
    lead.send(disabling(id_of(ann)))
    expect promised(lead) == ["Report", "Slides"] and waiting(lead).is_empty()
    expect board_for(ann) fails e and e.kind is :signed_out
    close_on_friday(lead)
    expect waiting(lead) == [("Report", 1)]
  })
}

test "a locked promise of someone who is disabled holds up an early close, and is then a miss"
    with test_tabs {
  play(() => {
    (lead, ann, bo) = (ready_lead(), joined("ann"), joined("bo"))
    make_promise(ann, "Report", 5)
    make_promise(bo, "Survey", 2)
    lock_week(lead)
    finish(bo, "Survey")
    lead.send(disabling(id_of(ann)))
    expect close_week(lead) fails e
      and e.message == "It can't be closed before its Friday while promises are unfinished."
    close_on_friday(lead)
    tab = bo.open_tab("/insights")
    expect tab.texts(css(".stats dd")) == ["50%", "1 of 2", "2", "of 7 promised", "0", "of 1"]
    expect tab.is_visible("1 miss has no reason yet.")
  })
}

test "a lead can book for someone who is disabled, which counts once they're enabled" {
  play(() => {
    (lead, ann) = (ready_lead(), joined("ann"))
    ann_id = id_of(ann)
    lead.send(disabling(ann_id))
    lead.send(Server.away.set_booked(ann_id, march(3), march(3), true))
    expect absences(lead) == ["ann 3 to 3"]
    expect board_for(lead).standings.map(it => it.name) == ["Admin"]
    lead.send(enabling(ann_id))
    expect limit_of(signed_in("ann")) == 7
  })
}

test "bookings are cancelled from today on, and nobody else's or any holiday" with test_tabs {
  play(() => {
    (lead, ann, bo) = (ready_lead(), joined("ann"), joined("bo"))
    book(ann, march(1), march(4))
    book(bo, march(4), march(4))
    lead.send(holiday(march(12)))
    wait(48h)
    tab = lead.open_tab("/people")
    choose_for(tab, "ann", "Disable")
    expect is_told(tab, "0 promises", "2 booked days")
    tab.click("Disable them")
    choose_for(tab, "ann", "Enable")
    expect tab.count(css("dialog")) == 0
    expect absences(lead) == ["ann 1 to 2", "bo 4 to 4", "Whole team 12 to 12"]
    hers = standing_of(signed_in("ann"))
    expect hers.days_away == [march(1), march(2)] and hers.limit == 5 and limit_of(bo) == 7
  })
}

test "today is the team's, and not the day in UTC" {
  play(() => {
    (lead, ann) = (ready_lead(), joined("ann"))
    (time_zone, hours, left) = each(
      ("Pacific/Auckland", 27, "ann 1 to 2"),     // It's Wednesday there, and Tuesday in UTC.
      ("America/Los_Angeles", 41, "ann 1 to 1"),  // It's the other way round.
    )
    _ = lead.send(Server.team_settings.save(Edit.of(Choices {}, Choices { time_zone })))
    book(ann, march(1), march(5))
    wait(1h * hours)
    lead.send(disabling(id_of(ann)))
    expect absences(lead) == [left]
  })
}

test "a week that's locked, or closed early, keeps the days away of someone who is disabled" {
  play(() => {
    (lead, ann) = (ready_lead(), joined("ann"))
    ann_id = id_of(ann)
    book(ann, march(4), march(9))
    make_promise(ann, "Report", 5)
    lock_week(lead)
    finish(ann, "Report")
    is_closed = each(false, true)
    if is_closed { close_week(lead) }
    lead.send(disabling(ann_id))
    expect absences(lead) == ["ann 4 to 5"]
    shown = if is_closed { lead.send(Server.board.closed(1)) } else { board_for(lead) }
    expect shown.standings.first_where(it => it.person_id == ann_id)?.limit == 5
  })
}

test "a disabling that's refused clears nothing" {
  play(() => {
    (_, ann, bo, cy) = (ready_lead(), joined("ann"), joined("bo", :lead), joined("cy", :lead))
    make_promise(bo, "Survey", 2)
    book(bo, march(9), march(9))
    for caller in [cy, ann, copy bo] {
      expect caller.send(disabling(id_of(bo))) fails e and e.kind is :forbidden
    }

    expect promised(bo) == ["Survey"] and absences(bo) == ["bo 9 to 9"] and waiting(bo).is_empty()
  })
}

test "a disabling that races the lock either returns the promises or leaves them locked" {
  play(() => {
    (lead, ann, bo) = (ready_lead(), joined("ann"), joined("bo", :lead))
    book(ann, march(5), march(8))
    make_promise(ann, "Report", 5)
    make_promise(bo, "Survey", 2)
    statuses = race((bo, locking(bo)), (lead, disabling(id_of(ann))))
    expect statuses[1] == 200
      and board_for(lead).week.stage == if statuses[0] == 200 { :locked } else { :planning }
    if statuses[0] == 200 {
      expect promised(lead) == ["Report", "Survey"] and waiting(lead).is_empty()
      expect absences(lead) == ["ann 5 to 5"]
    } else {
      expect promised(lead) == ["Survey"] and waiting(lead) == [("Report", 0)]
      expect absences(lead).is_empty()
    }
  })
}

test "a promise that races its owner's disabling leaves the task in the backlog, once" {
  play(() => {
    (lead, ann) = (ready_lead(), joined("ann"))
    lead.send(Server.backlog.add("Report"))
    statuses = race((ann, taking(ann, "Report", 5)), (lead, disabling(id_of(ann))))
    expect statuses[0] is 200 | 401 | 403 and statuses[1] == 200
    expect promised(lead).is_empty() and waiting(lead) == [("Report", 0)]
  })
}

// The last release that cleared nothing saved these. Ann promised Report, booked March 10 to 12,
// and was disabled.
const ann_left = embed "../test/ann_left/"

test "someone who was disabled in older data keeps what they had, even if they're disabled again" {
  play_on_data(ann_left, () => {
    // A scene numbers its calls as the one that saved the data did, so let those be forgotten.
    wait(48h)
    lead = signed_in("admin")
    ann_id = listed_id(lead, "ann")
    expect promised(lead) == ["Report"]
    lead.send(disabling(ann_id))
    lead.send(enabling(ann_id))
    expect promised(lead) == ["Report"] and waiting(lead).is_empty()
    expect absences(lead) == ["ann 10 to 12"]
    lead.send(disabling(ann_id))
    expect promised(lead).is_empty() and waiting(lead) == [("Report", 0)]
    expect absences(lead).is_empty()
  })
}
