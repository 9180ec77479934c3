import test_tabs { css }
import server/scenarios { becomes_true, wait }
import ./main { play }
import ./scenes {
  board_for, book, card_called, close_on_friday, disabling, explaining, finish, holiday, id_of,
  inviting, joined, lock_week, make_promise, march, ready_lead, signed_in, three_weeks,
  wait_for_friday,
}

with scenarios

test "a new team is led to its starting limit, and then to the board" with test_tabs {
  play(() => {
    (lead, ann) = (signed_in("admin").open_tab("/"), joined("ann").open_tab("/"))
    expect ann.is_visible("You can make promises as soon as your lead has set the starting limit.")
    lead.click("Set the starting limit")
    lead.click("Save settings")
    expect lead.is_visible("Week of March 1, 2027")
    expect becomes_true(15s, () => ann.texts(css(".limit")) == ["8 points"])
  })
}

test "the board adds up each person's promises, and the team's" with test_tabs {
  play(() => {
    (_, ann, bo) = (ready_lead(), joined("ann"), joined("bo"))
    make_promise(ann, "Report", 4)
    make_promise(bo, "Survey", 3)
    make_promise(ann, "Slides", 2)
    tab = ann.open_tab("/")
    expect tab.texts(css(".mine .title")) == ["Report", "Slides"]
    expect tab.texts(css(".mine .points")) == ["4 pts", "2 pts"]
    expect tab.texts(css(".mine .summary")) == ["6 of 8 points promised"]
    expect tab.is_visible("You have 2 points left to promise.")
    expect tab.attribute(css(".lane .meter span"), "style") == "width: 37.5%;"
    expect tab.texts(css(".lane h3")) == ["Admin", "bo"]
    expect tab.texts(css(".lane .title")) == ["Survey"]
    expect tab.texts(css(".lane .summary")) == ["0 of 8 points promised", "3 of 8 points promised"]
    expect tab.is_visible("Whole team: 9 points promised")
  })
}

test "after the lock, a bar has a key that tells delivered points from the rest" with test_tabs {
  play(() => {
    (lead, ann) = (ready_lead(), joined("ann"))
    make_promise(ann, "Report", 5)
    make_promise(lead, "Survey", 6)
    make_promise(lead, "Budget", 2)
    tab = ann.open_tab("/")
    expect tab.count(css(".results")) == 0
    lock_week(lead)
    finish(lead, "Survey")
    _ = lead.send(explaining(card_called(lead, "Budget"), :blocked))
    tab.reload()
    expect tab.texts(css(".mine .summary")) == ["0 of 5 points delivered"]
    expect tab.attribute(css(".mine .meter.results .open"), "style") == "width: 62.5%;"
    expect tab.texts(css(".mine .meter-key span"))
      == ["Delivered", "Not finished yet", "Not promised"]
    expect tab.texts(css(".lane .meter-key span")) == ["Delivered", "Won't be finished"]
    close_on_friday(lead)
    tab.visit("/weeks/1")
    expect tab.texts(css(".meter-key span"))
      == ["Delivered", "Missed", "Delivered", "Missed", "Not promised"]
  })
}

test "a promise that doesn't fit is explained, and what was typed stays" with test_tabs {
  play(() => {
    tab = ready_lead().open_tab("/")
    tab.type("Task", "Report")
    tab.type("Points", "0")
    tab.click("Promise")
    expect tab.is_visible("Choose a whole number of points, from 1 to 100.")
    tab.type("Points", "9")
    tab.click("Promise")
    expect tab.is_visible("That would make 9 points, and your limit this week is 8.")
    tab.type("Points", "8")
    tab.click("Promise")
    expect tab.texts(css(".mine .title")) == ["Report"] and tab.value("Task") == ""
  })
}

test "a promise is made once, whatever the network does" with test_tabs {
  play(() => {
    tab = ready_lead().open_tab("/")
    tab.type("Task", "Report")
    tab.type("Points", "2")
    tab.set_network(each(:lost_request(1), :lost_reply(1), :repeat(5s)))
    tab.click("Promise")
    wait(45s)
    expect tab.texts(css(".mine .title")) == ["Report"]
  })
}

test "each card shows its owner's days away, and why they have no promises" with test_tabs {
  play(() => {
    (lead, ann, bo) = (ready_lead(), joined("ann"), joined("bo"))
    book(bo, march(1), march(5))
    book(ann, march(4), march(9))
    lead.send(holiday(march(2)))
    make_promise(ann, "Report", 4)
    tab = ann.open_tab("/")
    expect tab.texts(css(".mine .days-away")) == ["Away Tue, Thu, Fri"]
    expect tab.texts(css(".lane .days-away")) == ["Away Tue", "Away Mon, Tue, Wed, Thu, Fri"]
    expect tab.texts(css(".lane .summary")) == ["0 of 7 points promised", "Away this week"]
    expect tab.texts(css(".lane-limit")) == ["Limit 7", "Limit 0"]
    own = bo.open_tab("/")
    expect own.texts(css(".mine .summary")) == ["Away this week"]
    expect own.is_visible("You're away all week, so there's nothing to promise.")

    lock_week(lead)
    tab.reload()
    expect tab.texts(css(".lane .summary")) == ["No promises this week", "Away this week"]
    close_on_friday(lead)
    tab.visit("/weeks/1")
    expect tab.texts(css(".days-away")) == ["Away Tue, Thu, Fri", "Away Mon, Tue, Wed, Thu, Fri"]
    expect tab.texts(css(".lane-limit")) == ["Limit 4", "Limit 0"]
  })
}

test "someone who has left, or hasn't yet joined, is on the board only if they have a promise" {
  play(() => {
    (lead, ann, bo) = (ready_lead(), joined("ann"), joined("bo"))
    make_promise(ann, "Report", 4)
    lock_week(lead)
    lead.send(inviting("cy"))
    for id in [id_of(ann), id_of(bo)] { lead.send(disabling(id)) }
    expect board_for(lead).standings.map(it => it.name) == ["Admin", "ann"]
  })
}

test "the team sees who owes a reason, and can look back at the miss" with test_tabs {
  play(() => {
    tab = three_weeks().ann.open_tab("/")
    expect tab.texts(css(".owing")) == ["Has 1 miss to explain before promising more."]
    tab.click("See the last results")
    expect tab.texts(css("li.missed .title")) == ["Demo"]
  })
}

test "the keyboard can find out what the mark beside a promise means" with test_tabs {
  play(() => {
    (lead, ann) = (ready_lead(), joined("ann"))
    make_promise(ann, "Report", 5)
    lock_week(lead)
    _ = ann.send(explaining(card_called(ann, "Report"), :away))
    wait_for_friday()
    tab = lead.open_tab("/")
    tab.press_in("Close the week", "tab")
    wait(1s)
    expect tab.texts(css("[role=tooltip]")) == ["Won't be finished"]
  })
}

// A meter is left out, since it only repeats the list below it.
test "every tooltip is on something that the keyboard can reach" with test_tabs {
  play(() => {
    team = three_weeks()
    make_promise(team.ann, "Plan", 1)
    make_promise(team.lead, "Hire", 1)
    if each(false, true) {
      lock_week(team.lead)
      _ = team.ann.send(explaining(card_called(team.ann, "Plan"), :away, note: "In hospital"))
    }

    tab = team.lead.open_tab("/")
    for address in [
      "/", "/backlog", "/away", "/weeks", "/weeks/1", "/insights", "/people", "/settings",
      "/account",
    ] {
      tab.visit(address)
      expect tab.count(css("[data-tip]:not(a, button, [tabindex='0'], .meter > *)")) == 0
    }
  })
}

test "a week's stamp changes with any part of any promise" (week: Week, card: Card, other: Card) {
  stamp = Week { ..week, cards: week.cards + [card] }.stamp()
  expect stamp != week.stamp()
  edits = [
    Card { ..card, task_id: other.task_id },
    Card { ..card, owner_id: other.owner_id },
    Card { ..card, title: other.title },
    Card { ..card, points: other.points },
    Card { ..card, progress: other.progress },
  ]
  for edited in edits {
    expect (Week { ..week, cards: week.cards + [edited] }.stamp() == stamp) == (edited == card)
  }
}
