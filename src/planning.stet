// Making promises and changing them, before the week is locked.
import calls
import server/backend { Tx }
import ./access
import ./promise { Points, Promise, Title }
import ./record
import ./state { PromiseKey, State }

// Promises a task that isn't in the backlog.
export mutation promise_new(edit db: State, edit tx: Tx, week: Int, title: Title, points: Points) {
  access.check_may_promise(db, tx.user_id, week)
  key = (week, tx.new_id())
  db.promises.insert(key, Promise { owner_id: tx.user_id, title, points })
  check_limit(db, tx.user_id, week)
}

// This follows the edit that it judges, since a refusal undoes the whole change.
fn check_limit(db: State, person_id: Str, week: Int) {
  claim succeeds
    == (record.tally(db, person_id, week).promised <= record.limit_of(db, person_id, week))

  if record.points_left(db, person_id, week) >= 0 { return }
  promised = record.tally(db, person_id, week).promised
  limit = record.limit_of(db, person_id, week)
  fail calls.invalid("That would make {promised} points, and your limit this week is {limit}.")
}
