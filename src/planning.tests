import tasks
import server/scenarios { anonymous, kill, start }
import ./account { joined }
import ./main { play }
import ./scenes { board_for, make_promise, ready_lead, set_starting_limit, standing_of }

with scenarios

test "a promise is accepted up to its owner's limit, and refused beyond it" {
  play(() => {
    for person in [ready_lead(), joined("ann")] {
      make_promise(person, "Report", 5)
      expect make_promise(person, "Slides", 4) fails e
        and e.message == "That would make 9 points, and your limit this week is 8."
      make_promise(person, "Slides", 3)
      expect standing_of(person).tally.promised == 8
    }
  })
}

test "nobody promises before the team is set up, for another week, or without an account" {
  play(() => {
    ann = joined("ann")
    expect make_promise(ann, "Report", 1) fails e and e.message.contains("starting limit")
    _ = ready_lead()
    for week in [Int.min_value(), 0, 2, Int.max_value()] {
      expect ann.send(Server.planning.promise_new(week, "Report", 1)) fails e and e.kind is :invalid
    }

    visitor = anonymous()
    expect visitor.send(Server.planning.promise_new(1, "Report", 1)) fails e
      and e.kind is :signed_out
    expect board_for(visitor) fails e and e.kind is :signed_out
  })
}

test "of five promises that are sent at once, only those that fit are accepted" {
  play(() => {
    (_, ann) = (ready_lead(), joined("ann"))
    simulate(only: [], () => {
      replies =
        tasks.map_index(5, i => ann.post_call(Server.planning.promise_new(1, "Task {i}", 3)))
      expect replies.count(reply => reply.status() == 200) == 2
      expect standing_of(ann).tally.promised == 6
    })
  })
}

test "a promise is made once, even if it's sent again after the server is killed" {
  play(() => {
    lead = ready_lead()
    same_call = lead.with_header("idempotency-key", "k1")
    same_call.send(Server.planning.promise_new(1, "Report", 2))
    kill()
    start([])
    same_call.send(Server.planning.promise_new(1, "Report", 2))
    expect standing_of(lead).tally.promised == 2
  })
}

test "the starting limit can't go below what a newcomer has promised" {
  play(() => {
    (lead, ann) = (ready_lead(), joined("ann"))
    make_promise(ann, "Report", 5)
    expect set_starting_limit(lead, 4) fails e
      and e.message.starts_with("ann has already promised 5 points")
    set_starting_limit(lead, 5)
    expect standing_of(ann).limit == 5
  })
}
