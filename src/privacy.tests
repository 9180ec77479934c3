// Looks for a copy of a note after every call that the server has, including any that's added
// later. It finds the calls by itself, and their arguments by what the server says is missing.
import json
import server/scenarios { Reply, TestClient, checkpoint, served_routes, wait }
import ./backlog
import ./board { Card }
import ./main { play }
import ./scenes {
  card_called, close_on_friday, explaining, joined, lock_week, make_promise, ready_lead,
}

const secret = "In hospital"

// Each argument is tried with each of these, as JSON. If a new export fits none, add one.
fn sample_arguments(card: Card) -> List<Text> {
  [
    "1",
    "2",
    "true",
    "\"{card.task_id}\"",
    "\"{card.owner_id}\"",
    `"teammate"`,
    `"2027-03-10"`,
    json.encode(card),
    "\{\"id\":\"{card.task_id}\",\"title\":\"Report\",\"times_missed\":1}",
    `{"number":2,"monday":"2027-03-08","stage":"planning","cards_hash":""}`,
    `{"was":"Report","now":"Reworded"}`,
    `{"was":{"title":"Report","points":1},"now":{"title":"Report","points":2}}`,
    `{"was":{},"now":{"starting_limit":9}}`,

    // The form for a reason sends the saved note back, though nobody has typed it again.
    `{"was":{"reason":"away","note":"In hospital"},"now":{"reason":"away","note":"In hospital"}}`,
  ]
}

// Returns the reply to each choice of samples that fits the call's parameters.
fn call_every_way(person: TestClient, path: Str, samples: [Text], chosen: [Text]) -> List<Reply> {
  reply = person.post(path, "\{{chosen.join(",")}}")
  if reply.status() != 400 or not reply.contains(`"field"`) { return [reply] }
  (field, message) = (reply.text_at("field"), reply.text_at("message"))
  if not message.starts_with("{field}: ") { return [reply] }
  if message != "{field}: is needed" or field.has('.') { return [] }
  samples.flat_map(sample => {
    call_every_way(person, path, samples, chosen + ["\"{field}\":{sample}"])
  })
}

// The page's stream only repeats the queries, and signing out would end the scene.
fn all_calls() -> List<Text> {
  paths = served_routes().filter(((method, _)) => method == "POST").map(((_, path)) => path)
  paths.filter(path => path is not "/_calls/live" | "/_calls/sign_out")
}

test "no call by its owner or a lead copies a note to where a teammate can read it" with scenarios {
  set_time_limit(5m)
  play(() => {
    (lead, ann, bo, since) = (ready_lead(), joined("ann"), joined("bo"), checkpoint())
    make_promise(ann, "Report", 5)
    lock_week(lead)
    card = card_called(ann, "Report")
    _ = ann.send(explaining(card, :away, note: secret))
    close_on_friday(lead)

    // Each call starts from this point, since an earlier one could use up what it needs.
    (samples, path) = (sample_arguments(card), each(all_calls()))
    for insider in [ann, copy lead] {
      expect not call_every_way(insider, path, samples, []).is_empty()
      expect bo.send(Server.backlog.list()).all(task => not task.title.contains(secret))
    }

    for bos_path in all_calls() {
      expect call_every_way(bo, bos_path, samples, []).all(reply => not reply.contains(secret))
    }

    wait(1m)
    expect since.places_reached(secret).is_empty()
    expect lead.send(Server.board.closed(1)).notes.values() == [secret]
  })
}
