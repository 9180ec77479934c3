// What's cleared up when someone is disabled. A locked week stands, whoever leaves, and its close
// returns their misses to the backlog like anyone's.
import time { Date }
import ./mondays { is_in_locked_week, today }
import ./state { PromiseKey, State }

// Their promises in the week that's being planned.
pub fn promises_to_put_back(db: State, person_id: Str) -> List<PromiseKey> {
  week = db.current_week
  if db.stage_of(week) is not :planning { return [] }
  db.promises.all_with_key(it => it.owner_and_week, (person_id, week)).keys()
}

// Their bookings from today on, in weeks that haven't been locked.
pub fn bookings_to_cancel(db: State, person_id: Str, now: Moment) -> List<(Text, Date)> {
  ahead = db.bookings.all().under(person_id).from((person_id, today(db, now))).keys()
  ahead.filter(((_, day)) => not is_in_locked_week(db, day))
}

pub fn clear_up(edit db: State, person_id: Str, now: Moment) {
  for key in bookings_to_cancel(db, person_id, now) { db.bookings.remove(key) }
  for key in promises_to_put_back(db, person_id) {
    promise = db.promises.get(key) else panic("each is listed once")
    if promise.progress is :finished { panic("nothing is finished before its week is locked") }
    db.promises.remove(key)
    db.backlog.put(key.1, promise.title)
  }
}
