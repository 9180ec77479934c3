import test_tabs { css }
import server/scenarios
import ./main { play }
import ./scenes {
  book, close_on_friday, disabling, finish, giving_role, holiday, id_of, inviting, joined,
  listed_id, lock_week, make_promise, march, play_week, ready_lead, three_weeks, wait_for_monday,
}
import ./away

with scenarios, test_tabs

test "the closed weeks are listed, the latest first, with what was kept" {
  play(() => {
    tab = three_weeks().bo.open_tab("/weeks")
    expect tab.texts(css("tbody td")).chunks(4).map(cells => cells.join(" | ")) == [
      "March 15, 2027 | 2 of 3 | 7 of 9 | 66%",
      "March 8, 2027 | 0 of 2 | 0 of 7 | 0%",
      "March 1, 2027 | 2 of 4 | 9 of 13 | 50%",
    ]
  })
}

test "a past week shows each outcome, and only its owner can correct a reason" {
  play(() => {
    tab = three_weeks().ann.open_tab("/weeks")
    tab.click("March 1, 2027")
    expect tab.texts(css(".lane h3")) == ["ann", "bo"]
    expect tab.texts(css(".lane-limit")) == ["Limit 8", "Limit 8"]
    expect tab.texts(css("li.kept .title")) == ["Report", "Survey"]
    expect tab.texts(css("li.missed .reason")) == ["Waiting on someone else", "I was away"]
    expect not tab.is_visible("Edit reason: Budget")
    tab.click("Edit reason: Slides")
    tab.type("Reason", "unclear")
    tab.click("Save reason")
    expect tab.texts(css("li.missed .reason")) == ["The task wasn't clear", "I was away"]

    tab.visit("/weeks/3")
    expect tab.texts(css("li.missed .reason")) == ["No reason yet"]
  })
}

test "a past week has a card for anyone who booked one of its days, even if they've left" {
  play(() => {
    (lead, ann, bo, cy, _) = (ready_lead(), joined("ann"), joined("bo"), joined("cy"), joined("di"))
    book(ann, march(1), march(5))
    book(cy, march(3), march(4))
    make_promise(bo, "Survey", 2)
    lock_week(lead)
    finish(bo, "Survey")
    close_on_friday(lead)
    wait_for_monday()
    lead.send(disabling(id_of(cy)))

    tab = bo.open_tab("/weeks/1")
    expect tab.texts(css(".lane h3, .lane-limit, .days-away")) == [
      "ann", "Limit 0", "Away Mon, Tue, Wed, Thu, Fri",
      "bo", "Limit 8",
      "cy", "Limit 5", "Away Wed, Thu",
    ]
    expect tab.texts(css(".team-total")) == ["Whole team: 2 of 2 points delivered"]
    tab.click("Insights")
    expect tab.texts(css("tbody a")) == ["bo"]
  })
}

test "someone who is only invited has a card for their days away, until that's withdrawn" {
  play(() => {
    (lead, bo, cy) = (ready_lead(), joined("bo"), joined("cy", :lead))
    cy.send(inviting("di"))
    cy.send(Server.away.set_booked(listed_id(cy, "di"), march(3), march(4), true))
    play_week(lead, [(bo, "Survey", 2, :finished)])
    tab = bo.open_tab("/weeks/1")
    expect tab.texts(css(".lane h3, .lane-limit")) == ["bo", "Limit 8", "di", "Limit 5"]
    expect tab.texts(css(".team-total")) == ["Whole team: 2 of 2 points delivered"]

    lead.send(giving_role(id_of(cy), :teammate))
    tab.reload()
    expect tab.texts(css(".lane h3")) == ["bo"]
    expect tab.texts(css(".team-total")) == ["Whole team: 2 of 2 points delivered"]
  })
}

test "a holiday alone adds nobody to a past week" {
  play(() => {
    (lead, _, bo) = (ready_lead(), joined("ann"), joined("bo"))
    lead.send(holiday(march(5)))
    play_week(lead, [(bo, "Survey", 2, :finished)])
    expect bo.open_tab("/weeks/1").texts(css(".lane h3")) == ["bo"]
  })
}

test "a week that isn't closed has no page" {
  play(() => {
    tab = ready_lead().open_tab("/weeks")
    expect tab.is_visible("No week has been closed yet.")
    tab.visit(each("/weeks/0", "/weeks/1", "/weeks/2"))
    expect tab.is_visible("There's no such closed week.")
  })
}
