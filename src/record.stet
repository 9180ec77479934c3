// What each person has promised and delivered, and the limit that it earns them.
import ../share/limit { limit_after, weeks_that_count }
import ../share/promise { Promise, Tally }
import ./state { PromiseKey, State }

pub fn promises_of(db: State, person_id: Str, week: Int) -> List<Promise> {
  db.promises.all_with_key(it => it.owner_and_week, (person_id, week)).values()
}

pub fn tally(db: State, person_id: Str, week: Int) -> Tally {
  Tally.of(promises_of(db, person_id, week))
}

// The points that they delivered in their last three weeks before this one, the latest first. A
// week in which they promised nothing isn't one of theirs.
pub fn recent_deliveries(db: State, person_id: Str, week: Int) -> List<Int> {
  var delivered = List<Int>()
  for earlier in reverse 1..week {
    theirs = tally(db, person_id, earlier)
    if theirs.made > 0 { delivered.push(theirs.delivered) }
    if delivered.size == weeks_that_count { break }
  }

  delivered
}

pub fn limit_of(db: State, person_id: Str, week: Int) -> Int {
  limit_after(recent_deliveries(db, person_id, week), db.starting_limit_in(week))
}

// This is negative if they're over their limit.
pub fn points_left(db: State, person_id: Str, week: Int) -> Int {
  limit_of(db, person_id, week) - tally(db, person_id, week).promised
}

// The id of someone who has promised more than their limit this week, if there is one.
pub fn anyone_over_limit(db: State) -> Text? {
  week = db.current_week
  db.promises_in(week).first_where(promise => points_left(db, promise.owner_id, week) < 0)?.owner_id
}

pub fn unexplained_misses(db: State, person_id: Str) -> List<PromiseKey> {
  unfinished = db.promises.all_with_key(it => it.unfinished_by, person_id).keys()
  unfinished.filter(((week, _)) => db.stage_of(week) is :closed)
}

pub fn weeks_promised(db: State, task_id: Str) -> List<Int> {
  claim every week in result { db.promises.row((week, task_id)) is not none }
  claim every week: Int {
    if db.promises.row((week, task_id)) is not none { result.has(week) }
  }

  db.promises.all_with_key(it => it.task_id, task_id).keys().map(((week, _)) => week)
}

// A finished task is never promised again, so each earlier promise of a task was a miss.
pub fn times_missed(db: State, task_id: Str, before_week: Int) -> Int {
  weeks_promised(db, task_id).count(week => week < before_week)
}
