import calls { Edit }
import test_tabs { BrowserTab, css }
import server/scenarios { TestClient, becomes_true, kill, move_clock, start, wait }
import ./main { play, play_on_data }
import ./people
import ./team_settings { Choices }
import ./scenes {
  board_for, book, booking, cancel, close_on_friday, giving_role, holiday, id_of, inviting, joined,
  limit_of, listed_id, lock_week, locking, make_promise, march, play_week, race, ready_lead, resize,
  set_starting_limit, signed_in, standing_of, wait_for_monday,
}
import ./insights
import ./planning
import ./backlog

with scenarios

fn date(text: Str) -> Date { Date.parse(text) else never }

test "a limit follows the days worked, and a holiday can't put anyone over theirs" {
  play(() => {
    (lead, ann, bo) = (ready_lead(), joined("ann"), joined("bo"))
    book(ann, march(4), march(9))
    expect limit_of(ann) == 5
    expect make_promise(ann, "Report", 6) fails e and e.message.ends_with("this week is 5.")
    make_promise(ann, "Report", 5)
    lead.send(holiday(march(5)))
    expect limit_of(ann) == 5 and limit_of(bo) == 7
    expect lead.send(holiday(march(3))) fails e
      and e.message.starts_with("ann has already promised 5 points this week. That would")
    expect limit_of(bo) == 7

    lock_week(lead)
    close_on_friday(lead)
    wait_for_monday()
    expect limit_of(ann) == 5 and limit_of(bo) == 8
  })
}

test "a refusal names everyone whom it would put over, and nobody else" {
  play(() => {
    (lead, ann, bo) = (ready_lead(), joined("ann"), joined("bo"))
    for person in [ann, bo] { make_promise(person, "Report", 8) }
    make_promise(lead, "Budget", 7)
    expect lead.send(holiday(march(5))) fails e
      and e.message
        == "ann has already promised 8 points this week. bo has already promised 8 points this week. That would put them over their limit, so put some back first."
  })
}

test "unmarking a holiday leaves a booking of that date, and cancelling one leaves the holiday" {
  play(() => {
    (lead, ann) = (ready_lead(), joined("ann"))
    lead.send(Server.away.set_holiday(march(4), march(5), true))
    book(ann, march(4), march(5))
    cancel(ann, march(5), march(5))
    lead.send(Server.away.set_holiday(march(4), march(4), false))
    expect standing_of(ann).days_away == [march(4), march(5)]
    expect standing_of(lead).days_away == [march(5)]
  })
}

test "people book only their own days, up to 52 weeks ahead, in weeks that aren't locked" {
  play(() => {
    (lead, ann, bo) = (ready_lead(), joined("ann"), joined("bo"))
    book(bo, march(1), march(5))
    expect limit_of(bo) == 0
    expect make_promise(bo, "Survey", 1) fails e and e.message.ends_with("this week is 0.")
    expect bo.send(booking(ann, march(8), march(8))) fails e and e.kind is :forbidden
    expect bo.send(holiday(march(8))) fails e and e.kind is :forbidden
    book(bo, date("2028-03-03"), date("2028-03-03"))
    for day in [date("2028-03-06"), date("2027-02-26")] {
      expect book(bo, day, day) fails e and e.message == out_of_reach
    }

    make_promise(ann, "Report", 5)
    lock_week(lead)
    kill()
    start([])
    expect cancel(bo, march(2), march(2)) fails e and e.message == locked
    expect lead.send(holiday(march(3))) fails e and e.message == locked
    expect book(ann, march(5), march(9)) fails e and e.message == locked
    expect limit_of(ann) == 8 and limit_of(bo) == 0

    // A week that's closed on its Friday is still this calendar week.
    close_on_friday(lead)
    expect book(ann, march(5), march(5)) fails e and e.message == locked
    expect standing_of(ann).days_away.is_empty()
    lead.send(booking(ann, march(8), march(9)))
    expect standing_of(ann).days_away == [march(8), march(9)]
    expect bo.send(Server.away.set_booked(id_of(ann), march(8), march(9), false)) fails e
      and e.kind is :forbidden
  })
}

const out_of_reach = "Choose dates in this week or the 52 after it."
const locked = "The week of 2027-03-01 has been locked, so its days away can't be changed."

test "a range needs a weekday, and its weekends are ignored" {
  play(() => {
    (lead, ann) = (ready_lead(), joined("ann"))
    expect book(ann, march(9), march(8)) fails e
      and e.message == "The last day is before the first."
    expect book(ann, march(6), march(7)) fails e and e.message == "Only Monday to Friday count."
    for first in [date("0000-01-01"), march(1), date("9999-12-31")] {
      expect book(ann, first, date("9999-12-31")) fails e and e.message == out_of_reach
    }

    expect lead.send(Server.away.set_booked("nobody", march(8), march(8), true)) fails e
      and e.kind is :not_found
    make_promise(lead, "Report", 1)
    lock_week(lead)
    book(ann, march(6), date("2028-03-05"))
    expect limit_of(ann) == 8
    close_on_friday(lead)
    expect limit_of(ann) == 0
  })
}

test "when a promise and a holiday race, exactly one is accepted" {
  play(() => {
    (lead, ann) = (ready_lead(), joined("ann"))
    statuses = race((ann, Server.planning.promise_new(1, "Report", 8)), (lead, holiday(march(5))))
    expect statuses.sorted() == [200, 400]
    expect limit_of(ann) == if statuses[0] == 200 { 8 } else { 7 }
  })
}

test "when a booking and the lock race, the limit is for good what the reply said" {
  play(() => {
    (lead, ann) = (ready_lead(), joined("ann"))
    make_promise(ann, "Report", 3)
    statuses = race((ann, booking(ann, march(5), march(5))), (lead, locking(lead)))
    expect statuses == [200, 200] or statuses == [400, 200]
    expect cancel(ann, march(5), march(5)) fails e and e.message == locked
    expect limit_of(ann) == if statuses[0] == 200 { 7 } else { 8 }
  })
}

// ## The screen

fn rows(tab: BrowserTab) -> List<Text> {
  tab.texts(css(".who, .when, .days")).chunks(3).map(cells => cells.join(" | "))
}

fn choose_days(tab: BrowserTab, first: Str, last: Str = "") {
  tab.type("First day", first)
  tab.type("Last day (optional)", last)
}

test "someone books a range and a single day, and cancels a part or the whole" with test_tabs {
  play(() => {
    (_, ann) = (ready_lead(), joined("ann"))
    tab = ann.open_tab("/")
    tab.click("Away")
    expect tab.is_visible("Nobody is away from this week on.")
      and tab.count(css("form select")) == 0
    choose_days(tab, "2027-03-04", last: "2027-03-09")
    tab.click("Book")
    expect tab.value("First day") == "" and tab.value("Last day (optional)") == ""
    choose_days(tab, "2027-03-02")
    tab.press_in("First day", "enter")
    expect rows(tab) == ["ann | Mar 2, 2027 | 1", "ann | Mar 4, 2027 to Mar 9, 2027 | 4"]

    choose_days(tab, "2027-03-05")
    tab.click("Cancel these days")
    tab.click("Cancel Mar 8, 2027 to Mar 9, 2027 for ann")
    expect rows(tab) == ["ann | Mar 2, 2027 | 1", "ann | Mar 4, 2027 | 1"] and limit_of(ann) == 5
  })
}

test "a refusal is shown, and the dates stay" with test_tabs {
  play(() => {
    tab = ready_lead().open_tab("/away")
    choose_days(tab, "2027-02-26", last: "2027-03-02")
    tab.click(each("Book", "Cancel these days"))
    expect tab.has_text(css("body"), out_of_reach) and tab.value("First day") == "2027-02-26"
    expect rows(tab).is_empty()
  })
}

// Types into a date field a key at a time, as in "04312027". That takes Chromium.
fn press_keys(tab: BrowserTab, field: Str, keys: Str) {
  tab.focus(field)
  for key in keys.chars { tab.press("{key}") }
}

test "a last day that isn't a date cancels nothing, and one that's emptied means one day"
    with test_tabs {
  set_time_limit(2m)
  play(() => {
    (lead, ann) = (ready_lead(), joined("ann"))
    (first, last) = (date("2027-04-26"), date("2027-04-30"))
    book(ann, first, last)
    lead.send(Server.away.set_holiday(first, last, true))
    (hers, leads) = (ann.open_tab("/away"), lead.open_tab("/away"))
    leads.type("For", "")
    (before, keys) = (rows(hers), each("04312027", "0430", "043020277"))
    for (tab, button) in [(leads, "Unmark holiday"), (hers, "Cancel these days")] {
      tab.type("First day", "2027-04-26")
      press_keys(tab, "Last day (optional)", keys)
      tab.click(button)
      expect rows(tab) == before
      expect tab.is_focused("Last day (optional)") and tab.has_text(css(".field-error"), "date")
    }

    for key in ["backspace", "right", "backspace", "right", "backspace"] { hers.press(key) }
    hers.click("Cancel these days")
    expect rows(hers)
      == ["Whole team | Apr 26, 2027 to Apr 30, 2027 | 5", "ann | Apr 27, 2027 to Apr 30, 2027 | 4"]
  })
}

test "a lead books for anyone and marks holidays, which a teammate can only see" with test_tabs {
  play(() => {
    (lead, ann, bo) = (ready_lead().open_tab("/away"), joined("ann"), joined("bo"))
    lead.reload()
    lead.type("For", id_of(ann))
    choose_days(lead, "2027-03-03")
    lead.click("Book")
    expect lead.value("For") == id_of(ann)
    lead.type("For", "")
    choose_days(lead, "2027-03-02", last: "2027-03-03")
    lead.click("Mark holiday")
    tab = bo.open_tab("/away")
    expect rows(tab) == ["Whole team | Mar 2, 2027 to Mar 3, 2027 | 2", "ann | Mar 3, 2027 | 1"]
    expect tab.count(css("tbody button")) == 0 and limit_of(bo) == 5

    choose_days(lead, "2027-03-02")
    lead.click("Unmark holiday")
    expect limit_of(bo) == 7
    lead.click("Unmark Mar 3, 2027 for Whole team")
    lead.click("Cancel Mar 3, 2027 for ann")
    expect rows(lead).is_empty() and limit_of(ann) == 8
  })
}

test "a lead who is demoted with the screen open has a teammate's form" with test_tabs {
  play(() => {
    (admin, ann, cy) = (ready_lead(), joined("ann"), joined("cy", :lead))
    tab = cy.open_tab("/away")
    tab.type("For", each(id_of(ann), ""))
    admin.send(giving_role(id_of(cy), :teammate))
    expect becomes_true(15s, () => tab.count(css("form select")) == 0)
    choose_days(tab, "2027-03-10")
    expect tab.texts(css("form button")) == ["Book", "Cancel these days"]
    tab.click("Book")
    expect rows(tab) == ["cy | Mar 10, 2027 | 1"]
  })
}

test "nothing is booked if the person who was chosen has gone" with test_tabs {
  play(() => {
    lead = ready_lead()
    lead.send(inviting("di"))
    (tab, di_id) = (lead.open_tab("/away"), listed_id(lead, "di"))
    tab.type("For", di_id)
    lead.send(Server.people.withdraw(di_id))
    wait(15s)
    choose_days(tab, "2027-03-10")
    tab.click("Book")
    expect tab.is_visible("They're no longer on the team.") and rows(tab).is_empty()
  })
}

test "a locked week's days are listed apart, until that week is past" with test_tabs {
  play(() => {
    lead = ready_lead()
    book(lead, march(4), march(9))
    make_promise(lead, "Report", 1)
    lock_week(lead)
    tab = lead.open_tab("/away")
    next_week = "Admin | Mar 8, 2027 to Mar 9, 2027 | 2"
    expect rows(tab) == ["Admin | Mar 4, 2027 to Mar 5, 2027 | 2", next_week]
    expect tab.texts(css("tbody .buttons")) == ["Locked", "Cancel"]
    tab.close()
    wait_for_monday()
    expect rows(lead.open_tab("/away")) == [next_week]
  })
}

// Each weekday of April 2027 that's on the Away list, and whose it is.
fn days_off(viewer: TestClient) -> List<(Text, Int)> {
  absences = viewer.send(Server.away.list()).absences
  days = absences.flat_map(it => it.first.through(it.last).map(day => (it.name, day)))
  days.filter(((_, day)) => day.weekday() <= 5).map(((name, day)) => (name, Int(day.day))).sorted()
}

// What's typed as a last day, and the day of April that it means, if the first is the 27th.
table LastDay | keys: Str   | means: Int? {
  empty       | ""          | 27
  later       | "04292027"  | 29
  earlier     | "04262027"  | none
  only_month  | "04"        | none
  no_year     | "0429"      | none
  short_year  | "042927"    | none
  long_year   | "042920277" | none
  no_such_day | "04312027"  | none
}

test "each of the form's buttons changes just the days that it shows, or nothing" with test_tabs {
  set_time_limit(5m)
  play(() => {
    lead = ready_lead()
    (whose, id, button, is_away) = each(
      ("Admin", id_of(lead), "Book", true),
      ("Admin", id_of(lead), "Cancel these days", false),
      ("Whole team", "", "Mark holiday", true),
      ("Whole team", "", "Unmark holiday", false),
    )
    (monday, friday) = (date("2027-04-26"), date("2027-04-30"))
    for last in LastDay.all {
      lead.send(Server.away.set_booked(id_of(lead), monday, friday, not is_away))
      lead.send(Server.away.set_holiday(monday, friday, not is_away))
      var expected = days_off(lead)
      if last.means is some(last_day) {
        for day in 27..=last_day {
          if is_away {
            expected.push((whose, day))
          } else {
            expected.retain(it => it != (whose, day))
          }
        }
      }

      tab = lead.open_tab("/away", browser: last.name)
      tab.type("For", id)
      tab.type("First day", "2027-04-27")
      press_keys(tab, "Last day (optional)", last.keys)
      tab.click(button)
      expect days_off(lead) == expected.sorted()
      tab.close()
    }
  })
}

// "For" is chosen, if it's there, and then its viewer is given a role and presses the first button.
type Choice = own | ann | team | unchanged
data Turn { choice: Choice, role: Role }

test "the form books for whoever it shows, whatever role its viewer is given meanwhile" (
  turns: [Turn; 8],
) with test_tabs {
  set_time_limit(5m)
  play(() => {
    (admin, ann, cy) = (ready_lead(), joined("ann"), joined("cy", :lead))
    cy_id = id_of(cy)
    (tab, ids) = (cy.open_tab("/away"), [cy_id, id_of(ann), ""])
    var expected = List<(Text, Int)>()
    for at, turn in turns {
      if tab.count(css("form select")) == 1 and ids.get(Int(turn.choice)) is some(id) {
        tab.type("For", id)
      }

      admin.send(giving_role(cy_id, turn.role))
      wait(15s)
      shown_id = if turn.role is :teammate { copy cy_id } else { tab.value("For") }
      shown = ["cy", "ann", "Whole team"][ids.find(shown_id) else panic("nobody is shown")]
      day = [5, 6, 7, 8, 9, 12, 13, 14][at]
      choose_days(tab, "2027-04-{day.zero_pad(2)}")
      tab.click(if shown_id.is_empty() { "Mark holiday" } else { "Book" })
      expected.push((shown, day))
      expect days_off(admin) == expected.sorted()
    }
  })
}

// ## The board

test "each card shows its owner's days away, and why they have no promises" with test_tabs {
  play(() => {
    (lead, ann, bo) = (ready_lead(), joined("ann"), joined("bo"))
    book(bo, march(1), march(5))
    book(ann, march(4), march(9))
    lead.send(holiday(march(2)))
    make_promise(ann, "Report", 4)
    tab = ann.open_tab("/")
    expect tab.texts(css(".mine .days-away")) == ["Away Tue, Thu, Fri"]
    expect tab.texts(css(".lane .days-away")) == ["Away Tue", "Away Mon, Tue, Wed, Thu, Fri"]
    expect tab.texts(css(".lane .summary")) == ["0 of 7 points promised", "Away this week"]
    expect tab.texts(css(".lane-limit")) == ["Limit 7", "Limit 0"]
    own = bo.open_tab("/")
    expect own.texts(css(".mine .summary")) == ["Away this week"]
    expect own.is_visible("You're away all week, so there's nothing to promise.")

    lock_week(lead)
    tab.reload()
    expect tab.texts(css(".lane .summary")) == ["No promises this week", "Away this week"]
    close_on_friday(lead)
    tab.visit("/weeks/1")
    expect tab.texts(css(".days-away")) == ["Away Tue, Thu, Fri", "Away Mon, Tue, Wed, Thu, Fri"]
    expect tab.texts(css(".lane-limit")) == ["Limit 4", "Limit 0"]
  })
}

const ann_is_over = "It can't be locked while anyone is over their limit: ann."

test "a week that moves on can leave someone over, which holds up only the lock" with test_tabs {
  play(() => {
    (lead, ann, bo) = (ready_lead(), joined("ann"), joined("bo"))
    book(ann, march(10), march(12))
    make_promise(ann, "Report", 5)
    make_promise(ann, "Slides", 3)
    wait_for_monday()
    expect limit_of(ann) == 4 and standing_of(ann).tally.promised == 8
    expect lock_week(lead) fails e and e.message == ann_is_over
    tab = lead.open_tab("/")
    expect tab.is_disabled("Lock the week") and tab.is_visible(ann_is_over)
    expect tab.has_text(css(".lane .over"), "4 points over the limit.")

    make_promise(bo, "Survey", 2)
    book(bo, march(9), march(9))
    set_starting_limit(lead, 8)
    lead.send(holiday(march(12)))
    expect make_promise(ann, "Memo", 1) fails e and e.message.ends_with("this week is 4.")
    expect resize(ann, "Report", 6) fails e and e.message.ends_with("this week is 4.")
    resize(ann, "Report", 4)
    expect lock_week(lead) fails e and e.message == ann_is_over

    expect becomes_true(15s, () => tab.has_text(css(".over"), "3 points over the limit."))
    tab.click("Put back Slides")
    tab.click("Put it back")
    expect tab.count(css(".over")) == 0
    tab.click("Lock the week")
    tab.click("Lock it")
    expect board_for(lead).week.stage is :locked
  })
}

test "someone whose week moves on to one that they're away for can still reword" with test_tabs {
  play(() => {
    (_, ann) = (ready_lead(), joined("ann"))
    book(ann, march(8), march(12))
    make_promise(ann, "Report", 5)
    ann.send(Server.backlog.add("Survey"))
    wait_for_monday()
    tab = ann.open_tab("/")
    expect tab.texts(css(".mine .summary")) == ["5 of 0 points promised"]
    expect tab.has_text(css(".mine .over"), "5 points over the limit.")
    expect tab.is_visible("You're over your limit, so you can't add or enlarge a promise.")
    tab.click("Edit Report")
    tab.type("New title", "Short report")
    tab.click("Save")
    expect tab.texts(css(".mine .title")) == ["Short report"]
    tab.click("Promise Survey")
    expect tab.is_visible("You're 5 points over your limit.")
  })
}

test "a new time zone moves the week like a Sunday night, and a new starting limit is judged there" {
  play(() => {
    (lead, ann) = (ready_lead(), joined("ann"))
    book(ann, march(10), march(12))
    make_promise(ann, "Report", 6)
    wait(6 * 24h + 4h)  // It's Monday in Auckland.
    east = Choices { time_zone: "Pacific/Auckland" }
    lower = Server.team_settings.save(Edit.of(Choices {}, Choices { ..east, starting_limit: 7 }))
    expect lead.send(lower) fails e and e.message.starts_with("ann has already promised 6 points")
    expect limit_of(ann) == 8
    _ = lead.send(Server.team_settings.save(Edit.of(Choices {}, east)))
    expect limit_of(ann) == 4
    expect book(ann, march(5), march(5)) fails e and e.message == out_of_reach
  })
}

// ## Later limits

test "short weeks count as whole ones, and the chart shows them as they were" with test_tabs {
  play(() => {
    (lead, ann) = (ready_lead(), joined("ann"))
    book(ann, march(24), march(26))
    book(ann, march(31), date("2027-04-02"))
    for _ in 0..3 { play_week(lead, [(ann, "Report", 8, :finished)]) }
    for _ in 0..2 {
      expect limit_of(signed_in("ann")) == 4
      play_week(signed_in("admin"), [(signed_in("ann"), "Memo", 3, :finished)])
    }

    tab = signed_in("ann").open_tab("/")
    expect tab.is_visible("Week of April 5, 2027") and tab.texts(css(".limit")) == ["8 points"]
    expect tab.texts(css(".workings li")) == ["8", "7", "7"]
    tab.click("Insights")
    tab.click(css("tbody a", text: "ann"))
    expect tab.texts(css("#points-chart b")) == ["8/8", "8/8", "8/8", "3/3", "3/3"]
    expect tab.texts(css(".ceiling")) == ["8", "8", "8", "4", "4"]
  })
}

test "someone who works three days a week is shown both steps of their limit" with test_tabs {
  play(() => {
    (lead, bo) = (ready_lead(), joined("bo"))
    for (thursday, friday) in [(4, 5), (11, 12), (18, 19), (25, 26)] {
      book(bo, march(thursday), march(friday))
    }

    for points in [4, 2, 5] {
      expect limit_of(bo) == 5
      play_week(lead, [(bo, "Survey", points, :finished)])
    }

    expect standing_of(bo).full_limit == 7
    make_promise(bo, "Budget", 4)
    tab = bo.open_tab("/")
    expect tab.texts(css(".limit")) == ["5 points"]
    expect tab.texts(css(".workings li")) == ["6", "3", "8"] and tab.texts(css(".middle")) == ["6"]
    expect tab.has_text(css(".limit-card"), "so your full limit is 7.")
    expect tab.has_text(
      css(".short-weeks"),
      "4 points in 3 days as 6, 2 points in 3 days as 3, and 5 points in 3 days as 8.",
    )
    expect tab.texts(css(".days-step"))
      == ["You work 3 of 5 days this week, so your limit is 7 × 3 ÷ 5, rounded up."]

    // Four points in three days would count as 6, beside his 3 and 8.
    expect tab.is_visible("Keep every promise, and your next full limit will be 7.")
    tab.click("Insights")
    expect tab.texts(css("tbody td:nth-child(4)")) == ["5"]

    cancel(bo, march(25), march(26))
    expect limit_of(bo) == 7
    make_promise(bo, "Demo", 3)
    expect book(bo, march(26), march(26)) fails e
      and e.message.starts_with("bo has already promised 7 points")
  })
}

test "short weeks can raise a limit faster than full ones" {
  play(() => {
    lead = ready_lead()
    for (tuesday, friday) in [(2, 5), (9, 12), (16, 19)] {
      book(lead, march(tuesday), march(friday))
      expect limit_of(lead) == 2
      play_week(lead, [(lead, "Memo", 2, :finished)])
    }

    expect limit_of(lead) == 11
  })
}

test "there's no forecast for promises that are over the limit" with test_tabs {
  play(() => {
    lead = ready_lead()
    for _ in 0..2 { play_week(lead, [(lead, "Report", 5, :finished)]) }
    book(lead, march(each(22, 23)), march(26))
    make_promise(lead, "Slides", 5)
    wait_for_monday()
    tab = lead.open_tab("/")
    expect tab.count(css(".forecast")) == 0 and tab.count(css(".days-step")) == 1
  })
}

// The last release without days away saved `three_weeks`, and then locked a fourth, in which Ann
// has finished her 6 points.
const four_weeks = embed "../test/four_weeks/"

test "data from before days away opens, with every limit as it was" {
  play_on_data(four_weeks, () => {
    move_clock(22 * 24h)
    (lead, ann) = (signed_in("admin"), signed_in("ann"))
    expect board_for(lead).standings.map(it => it.limit) == [8, 6, 8]
    expect book(ann, march(26), march(26)) fails e and e.message.contains("has been locked")
    close_on_friday(lead)
    report = ann.send(Server.insights.report(id_of(ann), 12))
    expect report.weeks.filter_map(it => it.limit) == [8, 8, 8, 6] and limit_of(ann) == 7
    book(ann, march(29), march(30))
    expect limit_of(ann) == 5
  })
}
