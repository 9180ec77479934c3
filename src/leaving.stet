// What's cleared up when someone is disabled. A locked week stands, whoever leaves, and its close
// returns their misses to the backlog like anyone's.
import ./state { PromiseKey, State }

// Their promises in the week that's being planned.
pub fn promises_to_put_back(db: State, person_id: Str) -> List<PromiseKey> {
  week = db.current_week
  if db.stage_of(week) is not :planning { return [] }
  db.promises.all_with_key(it => it.owner_and_week, (person_id, week)).keys()
}

pub fn clear_up(edit db: State, person_id: Str) {
  for key in promises_to_put_back(db, person_id) {
    promise = db.promises.get(key) else panic("each is listed once")
    if promise.progress is :finished { panic("nothing is finished before its week is locked") }
    db.promises.remove(key)
    db.backlog.put(key.1, promise.title)
  }
}
