import test_tabs { css }
import server/scenarios
import ../share/promise { Progress }
import ./board
import ./backlog
import ./insights
import ./main { play }
import ./outcomes
import ./scenes {
  Team, board_for, close_on_friday, excusing, explaining, finish, id_of, joined, limit_of,
  lock_week, locking, make_promise, play_week, race, ready_lead, resize, set_starting_limit,
  signed_in, standing_of, three_weeks, wait_for_monday,
}

with scenarios

const too_late = "A week can only be excused from its lock until the next week's lock."

test "an excused week is skipped by later limits, and its misses are still misses" {
  play(() => {
    (_, _) = (ready_lead(), joined("ann"))
    for progress in [Progress.finished, :finished, :finished, :explained(:away), :unfinished] {
      play_week(signed_in("admin"), [(signed_in("ann"), "Report", 8, progress)])
    }

    (lead, ann) = (signed_in("admin"), signed_in("ann"))
    expect limit_of(ann) == 1 and standing_of(ann).reasons_owed == 1
    expect lead.send(excusing(ann, 4)) fails e and e.message == too_late
    as_closed = ann.send(Server.board.closed(5)).week
    lead.send(excusing(ann, 5))
    expect limit_of(ann) == 9 and ann.send(Server.board.closed(5)).week == as_closed
    expect make_promise(ann, "Slides", 9) fails e and e.message.starts_with("Give a reason")
    _ = ann.send(explaining(ann.send(Server.outcomes.owed())[0], :away))
    report = ann.send(Server.insights.report(id_of(ann), 12))
    expect (report.total.made, report.total.kept, report.reasons[0].misses) == (5, 3, 2)
    expect ann.send(Server.backlog.list()).size == 2

    make_promise(ann, "Slides", 9)
    taking_back = excusing(ann, 5, is_excused: false)
    expect lead.send(taking_back) fails e
      and e.message.starts_with("ann has already promised 9 points")
    resize(ann, "Slides", 1)
    lock_week(lead)
    expect lead.send(taking_back) fails e and e.message == too_late
    expect limit_of(ann) == 9
  })
}

test "only a lead excuses a week, after its lock, and only someone else's that has promises" {
  play(() => {
    (lead, ann, bo) = (ready_lead(), joined("ann"), joined("bo"))
    make_promise(ann, "Report", 3)
    make_promise(lead, "Budget", 3)
    expect lead.send(excusing(ann, 1)) fails e and e.message == too_late
    lock_week(lead)
    for week in [Int.min_value(), 0, 2, Int.max_value()] {
      expect lead.send(excusing(ann, week)) fails e and e.message == too_late
    }

    expect bo.send(excusing(ann, 1)) fails e and e.kind is :forbidden
    expect lead.send(excusing(lead, 1)) fails e and e.message == own_week
    expect lead.send(excusing(bo, 1)) fails e and e.message == "They have no promises in that week."
    lead.send(excusing(ann, 1))
    expect board_for(bo).standings.map(it => it.excused_by) == [none, "Admin", none]
    finish(ann, "Report")
    expect standing_of(ann).tally.delivered == 3

    close_on_friday(lead)
    wait_for_monday()
    for _ in 0..2 { play_week(lead, [(ann, "Slides", 3, :finished)]) }
    expect limit_of(ann) == 8
    play_week(lead, [(ann, "Memo", 3, :finished)])
    expect limit_of(ann) == 4
  })
}

const own_week = "Only another lead can excuse your week, or take that back."

test "another lead may take an excuse back, but its owner can't, and a second changes nothing" {
  play(() => {
    (admin, lee, max) = (ready_lead(), joined("lee", :lead), joined("max", :lead))
    make_promise(lee, "Report", 3)
    lock_week(admin)
    for lead in [admin, copy max] { lead.send(excusing(lee, 1)) }
    expect standing_of(lee).excused_by == "Admin"
    expect lee.send(excusing(lee, 1, is_excused: false)) fails e and e.message == own_week
    max.send(excusing(lee, 1, is_excused: false))
    expect standing_of(lee).excused_by is none
  })
}

test "an excuse that would lower a limit below what's promised is refused" {
  play(() => {
    team = three_weeks()
    set_starting_limit(team.lead, 2)
    make_promise(team.ann, "Plan", 3)

    // With only two weeks left, she'd be back on the starting limit.
    expect team.lead.send(excusing(team.ann, 3)) fails e
      and e.message.starts_with("ann has already promised 3 points")
    expect limit_of(team.ann) == 6
  })
}

test "when an excuse and the next week's lock race, that week's limit is what the reply said" {
  play(() => {
    Team { lead, ann, .. } = three_weeks()
    make_promise(ann, "Plan", 3)
    statuses = race((lead, excusing(ann, 3)), (lead, locking(lead)))
    expect statuses == [200, 200] or statuses == [400, 200]
    expect limit_of(ann) == if statuses[0] == 200 { 8 } else { 6 }
  })
}

// ## The page

test "a lead excuses the week from its board, and everyone sees who did" with test_tabs {
  play(() => {
    Team { lead, ann, bo } = three_weeks()
    for person in [copy ann, copy lead] { make_promise(person, "Plan", 3) }
    expect lead.open_tab("/").count(css(".excuse")) == 0
    lock_week(lead)
    tab = lead.open_tab("/")
    expect tab.count(css(".excuse")) == 1
    tab.click("Excuse this week: ann")
    (hers, his) = (ann.open_tab("/"), bo.open_tab("/"))
    expect his.texts(css(".excused-by")) == ["Excused by Admin"] and his.count(css(".excuse")) == 0
    expect hers.texts(css(".mine .excused-by")) == ["Excused by Admin"]
    expect hers.texts(css(".forecast")) == ["This week is excused, so later limits will skip it."]
    tab.click("Take the excuse back: ann")
    expect standing_of(ann).excused_by is none
  })
}

test "a closed week is excused from its own board, and only that person's charts mark it"
    with test_tabs {
  play(() => {
    Team { lead, ann, bo } = three_weeks()
    tab = lead.open_tab("/weeks/2")
    expect tab.count(css(".excuse")) == 0
    tab.visit("/weeks/3")
    tab.click("Excuse this week: ann")
    make_promise(ann, "Plan", 8)
    tab.click("Take the excuse back: ann")
    expect tab.has_text(css("body"), "ann has already promised 8 points this week.")

    his = bo.open_tab("/weeks/3")
    expect his.texts(css(".excused-by")) == ["Excused by Admin"]
    for address in ["/insights", "/insights?person={id_of(bo)}"] {
      his.visit(address)
      expect his.count(css(".excused")) == 0
    }

    his.visit("/insights?person={id_of(ann)}")
    expect his.count(css("li:nth-child(3) .excused")) == 2 and his.count(css(".excused")) == 2
    expect his.is_visible("Mar 15: delivered 6 of 6 points, with a limit of 8, excused")
  })
}
