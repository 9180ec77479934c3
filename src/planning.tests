import tasks
import test_tabs { css }
import server/scenarios { anonymous, becomes_true, kill, start }
import ./main { play }
import ./scenes { board_for, card_called, joined, make_promise, ready_lead, standing_of }

with scenarios

test "a promise is accepted up to its owner's limit, and refused beyond it" {
  play(() => {
    for person in [ready_lead(), joined("ann")] {
      make_promise(person, "Report", 5)
      expect make_promise(person, "Slides", 4) fails e
        and e.message == "That would make 9 points, and your limit this week is 8."
      make_promise(person, "Slides", 3)
      expect standing_of(person).tally.promised == 8
    }
  })
}

test "nobody promises before the team is set up, for another week, or without an account" {
  play(() => {
    ann = joined("ann")
    expect make_promise(ann, "Report", 1) fails e and e.message.contains("starting limit")
    _ = ready_lead()
    for week in [Int.min_value(), 0, 2, Int.max_value()] {
      expect ann.send(Server.planning.promise_new(week, "Report", 1)) fails e and e.kind is :invalid
    }

    visitor = anonymous()
    expect visitor.send(Server.planning.promise_new(1, "Report", 1)) fails e
      and e.kind is :signed_out
    expect board_for(visitor) fails e and e.kind is :signed_out
  })
}

test "of five promises that are sent at once, only those that fit are accepted" {
  play(() => {
    (_, ann) = (ready_lead(), joined("ann"))
    simulate(only: [], () => {
      replies =
        tasks.map_index(5, i => ann.post_call(Server.planning.promise_new(1, "Task {i}", 3)))
      expect replies.count(reply => reply.status() == 200) == 2
      expect standing_of(ann).tally.promised == 6
    })
  })
}

test "a promise is made once, even if it's sent again after the server is killed" {
  play(() => {
    lead = ready_lead()
    same_call = lead.with_header("idempotency-key", "k1")
    same_call.send(Server.planning.promise_new(1, "Report", 2))
    kill()
    start([])
    same_call.send(Server.planning.promise_new(1, "Report", 2))
    expect standing_of(lead).tally.promised == 2
  })
}

test "someone promises a waiting task, resizes it within their limit, and puts it back"
    with test_tabs {
  play(() => {
    (_, ann) = (ready_lead(), joined("ann"))
    ann.send(Server.backlog.add("Report"))
    make_promise(ann, "Slides", 2)
    tab = ann.open_tab(each("/", "/backlog"))
    tab.click("Promise Report")
    tab.type("Size in points", "7")
    tab.click("Promise it")
    expect tab.is_visible("That would make 9 points, and your limit this week is 8.")
    tab.type("Size in points", "5")
    tab.click("Promise it")
    expect ann.send(Server.backlog.list()).is_empty()

    tab.click("This week")
    tab.click("Edit Report")
    tab.type("New size", "8")
    tab.click("Save")
    expect tab.is_visible("That would make 10 points, and your limit this week is 8.")
    tab.type("New size", "6")
    tab.click("Save")
    expect tab.texts(css(".mine .points")) == ["6 pts", "2 pts"]

    tab.click("Put back Report")
    expect tab.texts(css(".mine .title")) == ["Slides"] and tab.is_visible("Promise Report")
  })
}

test "of two people who choose the same task, the second is told who has it" with test_tabs {
  play(() => {
    (lead, ann) = (ready_lead(), joined("ann"))
    ann.send(Server.backlog.add("Report"))
    tab = lead.open_tab("/")
    tab.click("Promise Report")
    tab.type("Size in points", "2")
    ann.send(Server.planning.promise_waiting(1, Seen.of(ann.send(Server.backlog.list())[0]), 3))
    tab.click("Promise it")
    expect becomes_true(5s, () => tab.is_visible("ann has just promised that task."))
    expect board_for(lead).week.cards.map(card => card.points) == [3]
  })
}

test "nobody resizes someone else's promise, and only a lead puts it back" with test_tabs {
  play(() => {
    (lead, ann, bo) = (ready_lead(), joined("ann"), joined("bo"))
    make_promise(ann, "Report", 5)
    card = card_called(ann, "Report")
    shrinking = Edit.of(Terms { title: "Report", points: 5 }, Terms { title: "Report", points: 1 })
    for other in [copy lead, copy bo] {
      expect other.send(Server.planning.revise(1, card.task_id, shrinking)) fails e
        and e.kind is :forbidden
    }

    expect not bo.open_tab("/").is_visible("Put back Report")
    expect bo.send(Server.planning.put_back(Seen.of(card))) fails e and e.kind is :forbidden
    tab = lead.open_tab("/")
    tab.click("Put back Report")
    tab.click("Put it back")
    expect standing_of(ann).tally.promised == 0
  })
}
