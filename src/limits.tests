// Scenes about limits: what one comes to, what may lower it, and what happens to someone who is
// over theirs. record.tests has the arithmetic, planning.tests the promises that a limit refuses,
// and excuses.tests what an excuse does to one.
import calls { Edit }
import test_tabs { css }
import server/scenarios { becomes_true, move_clock, wait }
import ./away { out_of_reach }
import ./backlog
import ./insights
import ./main { play, play_on_data }
import ./planning
import ./team_settings { Choices }
import ./scenes {
  board_for, book, cancel, close_on_friday, close_week, date, finish, holiday, id_of, joined,
  limit_of, lock_week, make_promise, march, play_week, race, ready_lead, resize, set_starting_limit,
  signed_in, standing_of, three_weeks, wait_for_monday,
}

with scenarios

// ## What a limit comes to

test "after three weeks, the limit is the middle of what was delivered, plus one" with test_tabs {
  play(() => {
    (lead, ann) = (ready_lead(), joined("ann"))
    for points in [4, 8, 1] {
      expect standing_of(ann).limit == 8
      make_promise(ann, "Report", points)
      lock_week(lead)
      finish(ann, "Report")
      close_week(lead)
      wait_for_monday()
    }

    expect make_promise(ann, "Slides", 6) fails e
      and e.message.ends_with("your limit this week is 5.")
    make_promise(ann, "Slides", 5)
    set_starting_limit(lead, 2)
    tab = ann.open_tab("/")
    expect tab.texts(css(".limit")) == ["5 points"]
    expect tab.texts(css(".workings li")) == ["4", "8", "1"] and tab.texts(css(".middle")) == ["4"]
    expect tab.has_text(css(".limit-card"), "The middle value is 4,")
    expect tab.attribute(css(".middle span"), "style") == "height: 50%;"
    expect tab.texts(css(".lane-limit")) == ["Limit 2"]
  })
}

test "a limit follows the days worked, and a holiday can't put anyone over theirs" {
  play(() => {
    (lead, ann, bo) = (ready_lead(), joined("ann"), joined("bo"))
    book(ann, march(4), march(9))
    expect limit_of(ann) == 5
    expect make_promise(ann, "Report", 6) fails e and e.message.ends_with("this week is 5.")
    make_promise(ann, "Report", 5)
    lead.send(holiday(march(5)))
    expect limit_of(ann) == 5 and limit_of(bo) == 7
    expect lead.send(holiday(march(3))) fails e
      and e.message.starts_with("ann has already promised 5 points this week. That would")
    expect limit_of(bo) == 7

    lock_week(lead)
    close_on_friday(lead)
    wait_for_monday()
    expect limit_of(ann) == 5 and limit_of(bo) == 8
  })
}

test "short weeks count as whole ones, and the chart shows them as they were" with test_tabs {
  play(() => {
    (lead, ann) = (ready_lead(), joined("ann"))
    book(ann, march(24), march(26))
    book(ann, march(31), date("2027-04-02"))
    for _ in 0..3 { play_week(lead, [(ann, "Report", 8, :finished)]) }
    for _ in 0..2 {
      expect limit_of(signed_in("ann")) == 4
      play_week(signed_in("admin"), [(signed_in("ann"), "Memo", 3, :finished)])
    }

    tab = signed_in("ann").open_tab("/")
    expect tab.is_visible("Week of April 5, 2027") and tab.texts(css(".limit")) == ["8 points"]
    expect tab.texts(css(".workings li")) == ["8", "7", "7"]
    tab.click("Insights")
    tab.click(css("tbody a", text: "ann"))
    expect tab.texts(css("#points-chart b")) == ["8/8", "8/8", "8/8", "3/3", "3/3"]
    expect tab.texts(css(".ceiling")) == ["8", "8", "8", "4", "4"]
  })
}

test "someone who works three days a week is shown both steps of their limit" with test_tabs {
  play(() => {
    (lead, bo) = (ready_lead(), joined("bo"))
    for (thursday, friday) in [(4, 5), (11, 12), (18, 19), (25, 26)] {
      book(bo, march(thursday), march(friday))
    }

    for points in [4, 2, 5] {
      expect limit_of(bo) == 5
      play_week(lead, [(bo, "Survey", points, :finished)])
    }

    expect standing_of(bo).full_limit == 7
    make_promise(bo, "Budget", 4)
    tab = bo.open_tab("/")
    expect tab.texts(css(".limit")) == ["5 points"]
    expect tab.texts(css(".workings li")) == ["6", "3", "8"] and tab.texts(css(".middle")) == ["6"]
    expect tab.has_text(css(".limit-card"), "so your full limit is 7.")
    expect tab.has_text(
      css(".short-weeks"),
      "4 points in 3 days as 6, 2 points in 3 days as 3, and 5 points in 3 days as 8.",
    )
    expect tab.texts(css(".days-step"))
      == ["You work 3 of 5 days this week, so your limit is 7 × 3 ÷ 5, rounded up."]

    // Four points in three days would count as 6, beside his 3 and 8.
    expect tab.is_visible("Keep every promise, and your next full limit will be 7.")
    tab.click("Insights")
    expect tab.texts(css("tbody td:nth-child(4)")) == ["5"]

    cancel(bo, march(25), march(26))
    expect limit_of(bo) == 7
    make_promise(bo, "Demo", 3)
    expect book(bo, march(26), march(26)) fails e
      and e.message.starts_with("bo has already promised 7 points")
  })
}

test "short weeks can raise a limit faster than full ones" {
  play(() => {
    lead = ready_lead()
    for (tuesday, friday) in [(2, 5), (9, 12), (16, 19)] {
      book(lead, march(tuesday), march(friday))
      expect limit_of(lead) == 2
      play_week(lead, [(lead, "Memo", 2, :finished)])
    }

    expect limit_of(lead) == 11
  })
}

// The last release without days away saved `three_weeks`, and then locked a fourth, in which Ann
// has finished her 6 points.
const four_weeks = embed "../test/four_weeks/"

test "data from before days away opens, with every limit as it was" {
  play_on_data(four_weeks, () => {
    move_clock(22 * 24h)
    (lead, ann) = (signed_in("admin"), signed_in("ann"))
    expect board_for(lead).standings.map(it => it.limit) == [8, 6, 8]
    expect book(ann, march(26), march(26)) fails e and e.message.contains("has been locked")
    close_on_friday(lead)
    report = ann.send(Server.insights.report(id_of(ann), 12))
    expect report.weeks.filter_map(it => it.limit) == [8, 8, 8, 6] and limit_of(ann) == 7
    book(ann, march(29), march(30))
    expect limit_of(ann) == 5
  })
}

// ## Lowering a limit

test "a refusal names everyone whom it would put over, and nobody else" {
  play(() => {
    (lead, ann, bo) = (ready_lead(), joined("ann"), joined("bo"))
    for person in [ann, bo] { make_promise(person, "Report", 8) }
    make_promise(lead, "Budget", 7)
    expect lead.send(holiday(march(5))) fails e
      and e.message
        == "ann has already promised 8 points this week. bo has already promised 8 points this week. That would put them over their limit, so put some back first."
  })
}

test "the starting limit can't go below what a newcomer has promised" {
  play(() => {
    (lead, ann) = (ready_lead(), joined("ann"))
    make_promise(ann, "Report", 5)
    expect set_starting_limit(lead, 4) fails e
      and e.message.starts_with("ann has already promised 5 points")
    set_starting_limit(lead, 5)
    expect standing_of(ann).limit == 5
  })
}

test "when a promise and a holiday race, exactly one is accepted" {
  play(() => {
    (lead, ann) = (ready_lead(), joined("ann"))
    statuses = race((ann, Server.planning.promise_new(1, "Report", 8)), (lead, holiday(march(5))))
    expect statuses.sorted() == [200, 400]
    expect limit_of(ann) == if statuses[0] == 200 { 8 } else { 7 }
  })
}

// ## Being over a limit

const ann_is_over = "It can't be locked while anyone is over their limit: ann."

test "a week that moves on can leave someone over, which holds up only the lock" with test_tabs {
  play(() => {
    (lead, ann, bo) = (ready_lead(), joined("ann"), joined("bo"))
    book(ann, march(10), march(12))
    make_promise(ann, "Report", 5)
    make_promise(ann, "Slides", 3)
    wait_for_monday()
    expect limit_of(ann) == 4 and standing_of(ann).tally.promised == 8
    expect lock_week(lead) fails e and e.message == ann_is_over
    tab = lead.open_tab("/")
    expect tab.is_disabled("Lock the week") and tab.is_visible(ann_is_over)
    expect tab.has_text(css(".lane .over"), "4 points over the limit.")

    make_promise(bo, "Survey", 2)
    book(bo, march(9), march(9))
    set_starting_limit(lead, 8)
    lead.send(holiday(march(12)))
    expect make_promise(ann, "Memo", 1) fails e and e.message.ends_with("this week is 4.")
    expect resize(ann, "Report", 6) fails e and e.message.ends_with("this week is 4.")
    resize(ann, "Report", 4)
    expect lock_week(lead) fails e and e.message == ann_is_over

    expect becomes_true(15s, () => tab.has_text(css(".over"), "3 points over the limit."))
    tab.click("Put back Slides")
    tab.click("Put it back")
    expect tab.count(css(".over")) == 0
    tab.click("Lock the week")
    tab.click("Lock it")
    expect board_for(lead).week.stage is :locked
  })
}

test "someone whose week moves on to one that they're away for can still reword" with test_tabs {
  play(() => {
    (_, ann) = (ready_lead(), joined("ann"))
    book(ann, march(8), march(12))
    make_promise(ann, "Report", 5)
    ann.send(Server.backlog.add("Survey"))
    wait_for_monday()
    tab = ann.open_tab("/")
    expect tab.texts(css(".mine .summary")) == ["5 of 0 points promised"]
    expect tab.has_text(css(".mine .over"), "5 points over the limit.")
    expect tab.is_visible("You're over your limit, so you can't add or enlarge a promise.")
    tab.click("Edit Report")
    tab.type("New title", "Short report")
    tab.click("Save")
    expect tab.texts(css(".mine .title")) == ["Short report"]
    tab.click("Promise Survey")
    expect tab.is_visible("You're 5 points over your limit.")
  })
}

test "a new time zone moves the week like a Sunday night, and a new starting limit is judged there" {
  play(() => {
    (lead, ann) = (ready_lead(), joined("ann"))
    book(ann, march(10), march(12))
    make_promise(ann, "Report", 6)
    wait(6 * 24h + 4h)  // It's Monday in Auckland.
    east = Choices { time_zone: "Pacific/Auckland" }
    lower = Server.team_settings.save(Edit.of(Choices {}, Choices { ..east, starting_limit: 7 }))
    expect lead.send(lower) fails e and e.message.starts_with("ann has already promised 6 points")
    expect limit_of(ann) == 8
    _ = lead.send(Server.team_settings.save(Edit.of(Choices {}, east)))
    expect limit_of(ann) == 4
    expect book(ann, march(5), march(5)) fails e and e.message == out_of_reach
  })
}

// ## The forecast

test "a newcomer's forecast begins in their third week" with test_tabs {
  play(() => {
    lead = ready_lead()
    play_week(lead, [(lead, "Report", 2, :finished)])
    make_promise(lead, "Slides", 1)
    second_week = lead.open_tab("/")
    expect second_week.has_text(css(".limit-card"), "After 2 more weeks")
    expect second_week.count(css(".forecast")) == 0
    second_week.click("Put back Slides")
    second_week.close()

    play_week(lead, [(lead, "Survey", 6, :finished)])
    make_promise(lead, "Budget", 3)
    expect lead.open_tab("/").is_visible("Keep every promise, and your next full limit will be 4.")
  })
}

test "the forecast drops the oldest week, and follows what's ticked" with test_tabs {
  play(() => {
    team = three_weeks()
    make_promise(team.ann, "Big", 3)
    make_promise(team.ann, "Small", 1)
    lock_week(team.lead)

    // Her last two weeks were 0 and 6.
    tab = team.ann.open_tab("/")
    tab.click("Small")
    expect tab.texts(css(".forecast")) == [
      "Keep every promise, and your next full limit will be 5. If the week closed now, it would be 2.",
    ]
    tab.click("Big")
    expect tab.is_visible("You've kept every promise. Your next full limit will be 5.")
  })
}

test "there's no forecast for promises that are over the limit" with test_tabs {
  play(() => {
    lead = ready_lead()
    for _ in 0..2 { play_week(lead, [(lead, "Report", 5, :finished)]) }
    book(lead, march(each(22, 23)), march(26))
    make_promise(lead, "Slides", 5)
    wait_for_monday()
    tab = lead.open_tab("/")
    expect tab.count(css(".forecast")) == 0 and tab.count(css(".days-step")) == 1
  })
}
