// The Away screen's list and form. away.tests has what the server accepts.
import test_tabs { BrowserTab, css }
import server/scenarios { TestClient, becomes_true, wait }
import ./away { out_of_reach }
import ./main { play }
import ./people
import ./roles { Role }
import ./scenes {
  book, date, giving_role, id_of, inviting, joined, limit_of, listed_id, lock_week, make_promise,
  march, ready_lead, wait_for_monday,
}

with scenarios

fn rows(tab: BrowserTab) -> List<Text> {
  tab.texts(css(".who, .when, .days")).chunks(3).map(cells => cells.join(" | "))
}

fn choose_days(tab: BrowserTab, first: Str, last: Str = "") {
  tab.type("First day", first)
  tab.type("Last day (optional)", last)
}

test "someone books a range and a single day, and cancels a part or the whole" with test_tabs {
  play(() => {
    (_, ann) = (ready_lead(), joined("ann"))
    tab = ann.open_tab("/")
    tab.click("Away")
    expect tab.is_visible("Nobody is away from this week on.")
      and tab.count(css("form select")) == 0
    choose_days(tab, "2027-03-04", last: "2027-03-09")
    tab.click("Book")
    expect tab.value("First day") == "" and tab.value("Last day (optional)") == ""
    choose_days(tab, "2027-03-02")
    tab.press_in("First day", "enter")
    expect rows(tab) == ["ann | Mar 2, 2027 | 1", "ann | Mar 4, 2027 to Mar 9, 2027 | 4"]

    choose_days(tab, "2027-03-05")
    tab.click("Cancel these days")
    tab.click("Cancel Mar 8, 2027 to Mar 9, 2027 for ann")
    expect rows(tab) == ["ann | Mar 2, 2027 | 1", "ann | Mar 4, 2027 | 1"] and limit_of(ann) == 5
  })
}

test "a refusal is shown, and the dates stay" with test_tabs {
  play(() => {
    tab = ready_lead().open_tab("/away")
    choose_days(tab, "2027-02-26", last: "2027-03-02")
    tab.click(each("Book", "Cancel these days"))
    expect tab.has_text(css("body"), out_of_reach) and tab.value("First day") == "2027-02-26"
    expect rows(tab).is_empty()
  })
}

// Types into a date field a key at a time, as in "04312027". That takes Chromium.
fn press_keys(tab: BrowserTab, field: Str, keys: Str) {
  tab.focus(field)
  for key in keys.chars { tab.press("{key}") }
}

test "a last day that isn't a date cancels nothing, and one that's emptied means one day"
    with test_tabs {
  set_time_limit(2m)
  play(() => {
    (lead, ann) = (ready_lead(), joined("ann"))
    (first, last) = (date("2027-04-26"), date("2027-04-30"))
    book(ann, first, last)
    lead.send(Server.away.set_holiday(first, last, true))
    (hers, leads) = (ann.open_tab("/away"), lead.open_tab("/away"))
    leads.type("For", "")
    (before, keys) = (rows(hers), each("04312027", "0430", "043020277"))
    for (tab, button) in [(leads, "Unmark holiday"), (hers, "Cancel these days")] {
      tab.type("First day", "2027-04-26")
      press_keys(tab, "Last day (optional)", keys)
      tab.click(button)
      expect rows(tab) == before
      expect tab.is_focused("Last day (optional)") and tab.has_text(css(".field-error"), "date")
    }

    for key in ["backspace", "right", "backspace", "right", "backspace"] { hers.press(key) }
    hers.click("Cancel these days")
    expect rows(hers)
      == ["Whole team | Apr 26, 2027 to Apr 30, 2027 | 5", "ann | Apr 27, 2027 to Apr 30, 2027 | 4"]
  })
}

test "a lead books for anyone and marks holidays, which a teammate can only see" with test_tabs {
  play(() => {
    (lead, ann, bo) = (ready_lead().open_tab("/away"), joined("ann"), joined("bo"))
    lead.reload()
    lead.type("For", id_of(ann))
    choose_days(lead, "2027-03-03")
    lead.click("Book")
    expect lead.value("For") == id_of(ann)
    lead.type("For", "")
    choose_days(lead, "2027-03-02", last: "2027-03-03")
    lead.click("Mark holiday")
    tab = bo.open_tab("/away")
    expect rows(tab) == ["Whole team | Mar 2, 2027 to Mar 3, 2027 | 2", "ann | Mar 3, 2027 | 1"]
    expect tab.count(css("tbody button")) == 0 and limit_of(bo) == 5

    choose_days(lead, "2027-03-02")
    lead.click("Unmark holiday")
    expect limit_of(bo) == 7
    lead.click("Unmark Mar 3, 2027 for Whole team")
    lead.click("Cancel Mar 3, 2027 for ann")
    expect rows(lead).is_empty() and limit_of(ann) == 8
  })
}

test "a lead who is demoted with the screen open has a teammate's form" with test_tabs {
  play(() => {
    (admin, ann, cy) = (ready_lead(), joined("ann"), joined("cy", :lead))
    tab = cy.open_tab("/away")
    tab.type("For", each(id_of(ann), ""))
    admin.send(giving_role(id_of(cy), :teammate))
    expect becomes_true(15s, () => tab.count(css("form select")) == 0)
    choose_days(tab, "2027-03-10")
    expect tab.texts(css("form button")) == ["Book", "Cancel these days"]
    tab.click("Book")
    expect rows(tab) == ["cy | Mar 10, 2027 | 1"]
  })
}

test "nothing is booked if the person who was chosen has gone" with test_tabs {
  play(() => {
    lead = ready_lead()
    lead.send(inviting("di"))
    (tab, di_id) = (lead.open_tab("/away"), listed_id(lead, "di"))
    tab.type("For", di_id)
    lead.send(Server.people.withdraw(di_id))
    wait(15s)
    choose_days(tab, "2027-03-10")
    tab.click("Book")
    expect tab.is_visible("They're no longer on the team.") and rows(tab).is_empty()
  })
}

test "a locked week's days are listed apart, until that week is past" with test_tabs {
  play(() => {
    lead = ready_lead()
    book(lead, march(4), march(9))
    make_promise(lead, "Report", 1)
    lock_week(lead)
    tab = lead.open_tab("/away")
    next_week = "Admin | Mar 8, 2027 to Mar 9, 2027 | 2"
    expect rows(tab) == ["Admin | Mar 4, 2027 to Mar 5, 2027 | 2", next_week]
    expect tab.texts(css("tbody .buttons")) == ["Locked", "Cancel"]
    tab.close()
    wait_for_monday()
    expect rows(lead.open_tab("/away")) == [next_week]
  })
}

// Each weekday of April 2027 that's on the Away list, and whose it is.
fn days_off(viewer: TestClient) -> List<(Text, Int)> {
  absences = viewer.send(Server.away.list()).absences
  days = absences.flat_map(it => it.first.through(it.last).map(day => (it.name, day)))
  days.filter(((_, day)) => day.weekday() <= 5).map(((name, day)) => (name, Int(day.day))).sorted()
}

// What's typed as a last day, and the day of April that it means, if the first is the 27th.
table LastDay | keys: Str   | means: Int? {
  empty       | ""          | 27
  later       | "04292027"  | 29
  earlier     | "04262027"  | none
  only_month  | "04"        | none
  no_year     | "0429"      | none
  short_year  | "042927"    | none
  long_year   | "042920277" | none
  no_such_day | "04312027"  | none
}

test "each of the form's buttons changes just the days that it shows, or nothing" with test_tabs {
  set_time_limit(5m)
  play(() => {
    lead = ready_lead()
    (whose, id, button, is_away) = each(
      ("Admin", id_of(lead), "Book", true),
      ("Admin", id_of(lead), "Cancel these days", false),
      ("Whole team", "", "Mark holiday", true),
      ("Whole team", "", "Unmark holiday", false),
    )
    (monday, friday) = (date("2027-04-26"), date("2027-04-30"))
    for last in LastDay.all {
      lead.send(Server.away.set_booked(id_of(lead), monday, friday, not is_away))
      lead.send(Server.away.set_holiday(monday, friday, not is_away))
      var expected = days_off(lead)
      if last.means is some(last_day) {
        for day in 27..=last_day {
          if is_away {
            expected.push((whose, day))
          } else {
            expected.retain(it => it != (whose, day))
          }
        }
      }

      tab = lead.open_tab("/away", browser: last.name)
      tab.type("For", id)
      tab.type("First day", "2027-04-27")
      press_keys(tab, "Last day (optional)", last.keys)
      tab.click(button)
      expect days_off(lead) == expected.sorted()
      tab.close()
    }
  })
}

// "For" is chosen, if it's there, and then its viewer is given a role and presses the first button.
type Choice = own | ann | team | unchanged
data Turn { choice: Choice, role: Role }

test "the form books for whoever it shows, whatever role its viewer is given meanwhile" (
  turns: [Turn; 8],
) with test_tabs {
  set_time_limit(5m)
  play(() => {
    (admin, ann, cy) = (ready_lead(), joined("ann"), joined("cy", :lead))
    cy_id = id_of(cy)
    (tab, ids) = (cy.open_tab("/away"), [cy_id, id_of(ann), ""])
    var expected = List<(Text, Int)>()
    for at, turn in turns {
      if tab.count(css("form select")) == 1 and ids.get(Int(turn.choice)) is some(id) {
        tab.type("For", id)
      }

      admin.send(giving_role(cy_id, turn.role))
      wait(15s)
      shown_id = if turn.role is :teammate { copy cy_id } else { tab.value("For") }
      shown = ["cy", "ann", "Whole team"][ids.find(shown_id) else panic("nobody is shown")]
      day = [5, 6, 7, 8, 9, 12, 13, 14][at]
      choose_days(tab, "2027-04-{day.zero_pad(2)}")
      tab.click(if shown_id.is_empty() { "Mark holiday" } else { "Book" })
      expected.push((shown, day))
      expect days_off(admin) == expected.sorted()
    }
  })
}
