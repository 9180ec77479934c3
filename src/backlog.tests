import test_tabs { css }
import server/scenarios { wait }
import ./main { play }
import ./planning
import ./scenes { joined, play_week, ready_lead }

with scenarios

test "one teammate adds a task, and another rewords it and deletes it" with test_tabs {
  play(() => {
    ann = joined("ann").open_tab("/backlog")
    ann.type("New task", "Fix the login")
    ann.click("Add")

    bo = joined("bo").open_tab("/backlog")
    bo.click("Edit Fix the login")
    bo.type("Title", "Fix the logout")
    bo.click("Save")
    expect bo.texts(css("td .title")) == ["Fix the logout"]
    bo.click("Delete Fix the logout")
    bo.click("Delete")
    expect bo.is_visible("Nothing is waiting. Add a task above.")
  })
}

test "a task isn't deleted if it has been reworded since it was seen" {
  play(() => {
    ann = joined("ann")
    ann.send(Server.backlog.add("Old idea"))
    seen = copy ann.send(Server.backlog.list())[0]
    _ = ann.send(Server.backlog.reword(seen.id, Edit.of(seen.title, "Vital fix")))
    expect ann.send(Server.backlog.delete(Seen.of(seen))) fails e and e.code == "changed_elsewhere"
  })
}

test "every miss comes back, ahead of older tasks, and nothing that was finished" with test_tabs {
  play(() => {
    lead = ready_lead()
    for title in ["Idea 1", "Idea 2", "Idea 3"] { lead.send(Server.backlog.add(title)) }
    play_week(lead, [
      (lead, "Report", 1, :finished),
      (lead, "Slides", 1, :explained(:blocked)),
      (lead, "Survey", 1, :unfinished),
    ])

    tab = joined("ann").open_tab("/")
    expect tab.texts(css(".picker button span")) == ["Slides", "Survey", "Idea 1", "Idea 2"]
    tab.click("See all 5")
    expect tab.texts(css("td .title")) == ["Slides", "Survey", "Idea 1", "Idea 2", "Idea 3"]
  })
}

test "someone who is rewording a task that gets promised is told, and keeps their words"
    with test_tabs {
  play(() => {
    lead = ready_lead()
    lead.send(Server.backlog.add("Old idea"))
    tab = joined("ann").open_tab("/backlog")
    tab.click("Edit Old idea")
    tab.type("Title", "Vital fix")
    lead.send(Server.planning.promise_waiting(1, Seen.of(lead.send(Server.backlog.list())[0]), 1))
    wait(5s)
    tab.click("Save")
    expect tab.is_visible("Admin has just promised that task.")
      and tab.value("Title") == "Vital fix"
  })
}
