import test_tabs { css }
import server/scenarios
import ./main { play }
import ./scenes { ready_lead, three_weeks }

with scenarios, test_tabs

test "the closed weeks are listed, the latest first, with what was kept" {
  play(() => {
    tab = three_weeks().bo.open_tab("/weeks")
    expect tab.texts(css("tbody td")).chunks(4).map(cells => cells.join(" | ")) == [
      "March 15, 2027 | 2 of 3 | 7 of 9 | 66%",
      "March 8, 2027 | 0 of 2 | 0 of 7 | 0%",
      "March 1, 2027 | 2 of 4 | 9 of 13 | 50%",
    ]
  })
}

test "a past week shows each outcome, and only its owner can correct a reason" {
  play(() => {
    tab = three_weeks().ann.open_tab("/weeks")
    tab.click("March 1, 2027")
    expect tab.texts(css(".lane h3")) == ["ann", "bo"]
    expect tab.texts(css(".lane-limit")) == ["Limit 8", "Limit 8"]
    expect tab.texts(css("li.kept .title")) == ["Report", "Survey"]
    expect tab.texts(css("li.missed .reason")) == ["Waiting on someone else", "I was away"]
    expect not tab.is_visible("Edit reason: Budget")
    tab.click("Edit reason: Slides")
    tab.type("Reason", "unclear")
    tab.click("Save reason")
    expect tab.texts(css("li.missed .reason")) == ["The task wasn't clear", "I was away"]

    tab.visit("/weeks/3")
    expect tab.texts(css("li.missed .reason")) == ["No reason yet"]
  })
}

test "a week that isn't closed has no page" {
  play(() => {
    tab = ready_lead().open_tab("/weeks")
    expect tab.is_visible("No week has been closed yet.")
    tab.visit(each("/weeks/0", "/weeks/1", "/weeks/2"))
    expect tab.is_visible("There's no such closed week.")
  })
}
