import calls { ExportCall, Seen }
import tasks
import server/scenarios { TestClient, wait }
import ../share/promise { Points }
import ./account { joined, signed_in }
import ./backlog
import ./history
import ./insights
import ./main { play, play_on_data }
import ./outcomes
import ./people { invited }
import ./planning
import ./scenes {
  board_for, close_on_friday, finish, holiday, limit_of, lock_week, make_promise, march, play_week,
  ready_lead, standing_of,
}
import ./board

with scenarios

fn disabling(id: Str) -> ExportCall<()> { Server.people.set_disabled(id, true) }
fn enabling(id: Str) -> ExportCall<()> { Server.people.set_disabled(id, false) }

fn promised(viewer: TestClient) -> List<Text> {
  board_for(viewer).week.cards.map(it => Text(it.title))
}

// Each task in the backlog, and how often it has been missed.
fn waiting(viewer: TestClient) -> List<(Text, Int)> {
  viewer.send(Server.backlog.list()).map(it => (Text(it.title), it.times_missed))
}

fn taking(person: TestClient, title: Str, points: Points) -> ExportCall<()> {
  task = person.send(Server.backlog.list()).first_where(it => it.title == title) else never
  Server.planning.promise_waiting(board_for(person).week.number, Seen.of(task), points)
}

test "the promises of someone who is disabled no longer hold up a holiday" {
  play(() => {
    (lead, (ann, ann_id), bo) = (ready_lead(), invited("ann"), joined("bo"))
    make_promise(ann, "Report", 8)
    expect lead.send(holiday(march(5))) fails e and e.message.starts_with("ann has already")
    lead.send(disabling(ann_id))
    lead.send(holiday(march(5)))
    expect limit_of(bo) == 7
  })
}

test "someone who is enabled again has their record, and can take their task back" {
  play(() => {
    (lead, (ann, ann_id)) = (ready_lead(), invited("ann"))
    for points in [5, 3, 6] { play_week(lead, [(ann, "Report", points, :finished)]) }
    make_promise(ann, "Launch", 4)
    chart = lead.send(Server.insights.report(ann_id, 12))
    lead.send(disabling(ann_id))
    expect lead.send(Server.insights.report(ann_id, 12)) == chart and chart.total.delivered == 14
    expect lead.send(Server.board.closed(3)).standings.map(it => it.name) == ["ann"]

    lead.send(enabling(ann_id))
    back = signed_in("ann")
    expect promised(back).is_empty() and back.send(Server.outcomes.owed()).is_empty()
    expect limit_of(back) == 6 and waiting(back) == [("Launch", 0)]
    back.send(taking(back, "Launch", 4))
    expect promised(back) == ["Launch"] and waiting(back).is_empty()
  })
}

test "an earlier miss stays a miss, and its task isn't returned a second time" {
  play(() => {
    (lead, (ann, ann_id), bo) = (ready_lead(), invited("ann"), joined("bo"))
    play_week(lead, [(ann, "Report", 5, :unfinished), (ann, "Slides", 3, :unfinished)])
    bo.send(taking(bo, "Report", 2))
    lead.send(disabling(ann_id))
    expect promised(lead) == ["Report"] and waiting(lead) == [("Slides", 1)]
    expect lead.send(Server.insights.report(ann_id, 12)).unexplained == 2
  })
}

test "a locked week keeps the promises of someone who is disabled, and its close returns them" {
  play(() => {
    (lead, (ann, ann_id)) = (ready_lead(), invited("ann"))
    make_promise(ann, "Report", 5)
    make_promise(ann, "Slides", 3)
    lock_week(lead)
    finish(ann, "Slides")
    lead.send(disabling(ann_id))
    expect promised(lead) == ["Report", "Slides"] and waiting(lead).is_empty()
    expect board_for(ann) fails e and e.kind is :signed_out
    close_on_friday(lead)
    expect waiting(lead) == [("Report", 1)]
  })
}

test "a promise that races its owner's disabling leaves the task in the backlog, once" {
  play(() => {
    (lead, (ann, ann_id)) = (ready_lead(), invited("ann"))
    lead.send(Server.backlog.add("Report"))
    calls = [(copy ann, taking(ann, "Report", 5)), (copy lead, disabling(ann_id))]
    simulate(only: [], () => {
      statuses = tasks.map_index(2, i => calls[i].0.post_call(calls[i].1).status())
      expect statuses[0] is 200 | 401 | 403 and statuses[1] == 200
    })

    expect promised(lead).is_empty() and waiting(lead) == [("Report", 0)]
  })
}

// The last release that cleared nothing saved these. Ann promised Report, booked March 10 to 12,
// and was disabled.
const ann_left = embed "../test/ann_left/"

test "someone who was disabled in older data keeps what they had, even if they're disabled again" {
  play_on_data(ann_left, () => {
    // A scene numbers its calls as the one that saved the data did, so let those be forgotten.
    wait(48h)
    lead = signed_in("admin")
    ann_id = people.id_of(lead, "ann")
    expect promised(lead) == ["Report"]
    lead.send(disabling(ann_id))
    lead.send(enabling(ann_id))
    expect promised(lead) == ["Report"] and waiting(lead).is_empty()
    lead.send(disabling(ann_id))
    expect promised(lead).is_empty() and waiting(lead) == [("Report", 0)]
  })
}
