import test_tabs { css }
import server/scenarios
import ./account { joined }
import ./main { play }
import ./scenes { play_week, ready_lead }

with scenarios

test "one teammate adds a task, and another rewords it and deletes it" with test_tabs {
  play(() => {
    ann = joined("ann").open_tab("/backlog")
    ann.type("New task", "Fix the login")
    ann.click("Add")

    bo = joined("bo").open_tab("/backlog")
    bo.click("Edit Fix the login")
    bo.type("Title", "Fix the logout")
    bo.click("Save")
    expect bo.texts(css("td .title")) == ["Fix the logout"]
    bo.click("Delete Fix the logout")
    bo.click("Delete")
    expect bo.is_visible("Nothing is waiting. Add a task above.")
  })
}

test "a task isn't deleted if it has been reworded since it was seen" {
  play(() => {
    ann = joined("ann")
    ann.send(Server.backlog.add("Old idea"))
    seen = copy ann.send(Server.backlog.list())[0]
    _ = ann.send(Server.backlog.reword(seen.id, Edit.of(seen.title, "Vital fix")))
    expect ann.send(Server.backlog.delete(Seen.of(seen))) fails e and e.code == "changed_elsewhere"
  })
}

test "every miss comes back, ahead of older tasks, and nothing that was finished" with test_tabs {
  play(() => {
    lead = ready_lead()
    for title in ["Idea 1", "Idea 2", "Idea 3"] { lead.send(Server.backlog.add(title)) }
    play_week(lead, [
      (lead, "Report", 1, :finished),
      (lead, "Slides", 1, :explained(:blocked)),
      (lead, "Survey", 1, :unfinished),
    ])

    tab = joined("ann").open_tab("/")
    expect tab.texts(css(".picker button span")) == ["Slides", "Survey", "Idea 1", "Idea 2"]
    tab.click("See all 5")
    expect tab.texts(css("td .title")) == ["Slides", "Survey", "Idea 1", "Idea 2", "Idea 3"]
  })
}

test "a title that's being reworded isn't lost if the list is sorted" with test_tabs {
  play(() => {
    ann = joined("ann")
    ann.send(Server.backlog.add("Old idea"))
    for i in 0..30 { ann.send(Server.backlog.add("Idea {i}")) }
    tab = ann.open_tab("/backlog")
    tab.click("Edit Old idea")
    tab.type("Title", "Vital fix")
    tab.fire_event(css("th button"), "click")
    expect not tab.texts(css("td .title")).has("Old idea") and tab.screen().contains("Vital fix")
  })
}
