// The answers here were worked out by hand from `three_weeks`.
import test_tabs { BrowserTab, css }
import server/scenarios { move_clock }
import ./main { play }
import ./scenes {
  finish, id_of, joined, lock_week, make_promise, play_week, ready_lead, signed_in, three_weeks,
}

with scenarios, test_tabs

// The style that sizes a part of each of a chart's three bars.
fn styles(tab: BrowserTab, chart: Str, part: Str) -> Text {
  [1, 2, 3]
    .map(n => tab.attribute(css("{chart} li:nth-child({n}) {part}"), "style") else "")
    .join(" ")
}

test "the team's charts count each closed week, and leave out the one that's under way" {
  play(() => {
    team = three_weeks()
    make_promise(team.ann, "Extra", 2)
    lock_week(team.lead)
    finish(team.ann, "Extra")

    tab = team.bo.open_tab("/insights")
    expect tab.texts(css(".stats dd")) == ["44%", "4 of 9", "16", "of 29 promised", "0", "of 3"]
    expect tab.texts(css("#promises-chart small")) == ["Mar 1", "Mar 8", "Mar 15"]
    expect tab.texts(css("#promises-chart b")) == ["2/4", "0/2", "2/3"]
    expect styles(tab, "#promises-chart", ".kept") == "height: 50%; height: 0%; height: 50%;"
    expect styles(tab, "#promises-chart", ".missed") == "height: 50%; height: 50%; height: 25%;"

    expect tab.texts(css("tbody a")) == ["ann", "bo"]
    expect tab.texts(css("tbody td:not(:first-child)"))
      == ["2 of 5", "11 of 21", "6", "40%", "2 of 4", "5 of 8", "8", "50%"]
  })
}

test "reasons are ranked by how often they were given, and then by what they cost" {
  play(() => {
    tab = three_weeks().bo.open_tab("/insights")
    expect tab.texts(css(".reasons-chart span"))
      == ["I was away", "Bigger than I thought", "Waiting on someone else"]
    expect tab.texts(css(".reasons-chart small"))
      == ["2 misses · 2 points", "1 miss · 6 points", "1 miss · 3 points"]
    expect styles(tab, ".reasons-chart", ".bar") == "width: 100%; width: 50%; width: 50%;"
    expect tab.is_visible("1 miss has no reason yet.")
  })
}

test "one person's charts have only their promises, against their limit" {
  play(() => {
    tab = three_weeks().bo.open_tab("/insights")
    tab.click(css("tbody a", text: "ann"))
    expect tab.texts(css(".stats dd")) == ["40%", "2 of 5", "11", "of 21 promised", "1", "of 3"]
    expect tab.texts(css("#promises-chart b")) == ["1/2", "0/2", "1/1"]
    expect tab.texts(css("#points-chart b")) == ["5/8", "0/7", "6/6"]
    expect styles(tab, "#points-chart", ".kept") == "height: 62.5%; height: 0%; height: 75%;"
    expect styles(tab, "#points-chart", ".ceiling") == "bottom: 100%; bottom: 100%; bottom: 100%;"
    expect tab.texts(css(".reasons-chart small"))
      == ["1 miss · 6 points", "1 miss · 3 points", "1 miss · 1 point"]
  })
}

test "a shorter period drops the oldest weeks, and each week shows the limit that it had" {
  play(() => {
    _ = three_weeks()
    for points in [2, 3] {
      play_week(signed_in("admin"), [(signed_in("ann"), "Extra", points, :finished)])
    }

    tab = signed_in("bo").open_tab("/insights")  // By now, his first session has expired.
    tab.click("4 weeks")
    tab.click(css("tbody a", text: "ann"))
    expect tab.texts(css("#points-chart small")) == ["Mar 8", "Mar 15", "Mar 22", "Mar 29"]
    expect tab.texts(css(".ceiling")) == ["8", "8", "6", "3"]
  })
}

test "a period is that many closed weeks, however old they are" {
  play(() => {
    play_week(ready_lead(), [(joined("ann"), "Report", 5, :finished)])
    for _ in 0..4 {
      play_week(signed_in("admin"), [(signed_in("admin"), "Memo", 1, :finished)])
    }

    move_clock(70 * 24h)
    ann = signed_in("ann")
    tab = ann.open_tab("/")
    expect tab.is_visible("Week of June 14, 2027")
    tab.click("Insights")
    tab.click("4 weeks")
    expect tab.texts(css("#promises-chart small")) == ["Mar 8", "Mar 15", "Mar 22", "Mar 29"]
    expect tab.texts(css("tbody a")) == ["Admin"]
    tab.type("Whose promises", id_of(ann))
    expect tab.has_text(css("main"), "There's nothing to chart yet.")
    tab.click("12 weeks")
    expect tab.texts(css(".stats dd")) == ["100%", "1 of 1", "5", "of 5 promised", "1", "of 1"]
  })
}

test "a new team is told why there are no charts" {
  play(() => {
    expect ready_lead().open_tab("/insights").has_text(css("main"), "There's nothing to chart yet.")
  })
}
