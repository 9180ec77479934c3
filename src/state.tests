// These tests break each rule in `State.rules` on purpose. The mutations never do, so nothing else
// would notice if a rule were weakened or removed.
import ../share/promise { Progress }

const report: PromiseKey = (1, "report")

// In week 1, which is at the given stage, Ann has promised a report for 5 of her 8 points.
fn sample(stage: Stage, progress: Progress = :unfinished) -> State {
  var db = State {}
  set_starting_limit(edit db, 8)
  db.promises.insert(report, promise_by("ann", 5, progress))
  if stage is not :planning { lock(edit db, 1) }
  if stage is :closed { db.current_week = 2 }
  db
}

fn promise_by(owner_id: Str, points: Points, progress: Progress = :unfinished) -> Promise {
  Promise { owner_id, title: "Report", points, progress }
}

fn set_starting_limit(edit db: State, starting_limit: Points) {
  db.settings = Settings { starting_limit, time_zone: "UTC" }
}

fn lock(edit db: State, week: Int, starting_limit: Points = 8) {
  db.locked_weeks.put(week, LockedWeek { monday: time.date(Moment.epoch()), starting_limit })
}

fn is_allowed(user_id: Str, stage: Stage, make_edit: fn(edit State)) -> Bool {
  is_allowed_in(sample(stage), user_id, make_edit)
}

// Lee is the lead.
fn is_allowed_in(before: State, user_id: Str, make_edit: fn(edit State)) -> Bool {
  role = if user_id == "lee" { Role.lead } else { Role.teammate }
  var after = copy before, tx = saved_state.fake_tx(user_id, Moment.epoch(), role.rank())
  make_edit(edit after)
  saved_state.run_rules(before, after, edit tx)
  tx.broken_rule is none
}

test "only a lead can set someone else's name" {
  expect is_allowed(each("ann", "lee"), :planning, db => db.names.put("ann", "Ann"))
  expect not is_allowed("bo", :planning, db => db.names.put("ann", "Ann"))
}

test "a locked week's promises can't be added to, removed or altered, even by the lead" {
  (who, stage) = (each("ann", "lee"), each(Stage.locked, Stage.closed))
  reworded = Promise { ..promise_by("ann", 5), title: "Half a report" }
  expect not is_allowed(who, stage, db => db.promises.remove(report))
  expect not is_allowed(who, stage, db => db.promises.put(report, promise_by("ann", each(4, 6))))
  expect not is_allowed(who, stage, db => db.promises.put(report, reworded))
  expect not is_allowed(who, stage, db => db.promises.put((1, "more"), promise_by(who, 1)))
}

test "nobody promises more than their limit, or for a week whose limit isn't known yet" {
  expect is_allowed("ann", :planning, db => db.promises.put((1, "more"), promise_by("ann", 3)))
  expect not is_allowed("ann", :planning, db => db.promises.put((1, "more"), promise_by("ann", 4)))
  expect is_allowed("ann", :planning, db => db.promises.put(report, promise_by("ann", 8)))
  expect not is_allowed("ann", :planning, db => db.promises.put(report, promise_by("ann", 9)))
  expect not is_allowed("ann", :planning, db => db.promises.put((2, "more"), promise_by("ann", 1)))
}

test "only its owner makes or changes a promise, though a lead may remove it before the lock" {
  who = each("bo", "lee")
  finished = promise_by("ann", 5, :finished)
  expect not is_allowed(who, :planning, db => db.promises.put((1, "more"), promise_by("ann", 1)))
  expect not is_allowed(who, :planning, db => db.promises.put(report, promise_by("ann", 1)))
  expect not is_allowed(who, :planning, db => db.promises.put(report, promise_by(who, 5)))
  expect not is_allowed("ann", :planning, db => db.promises.put(report, promise_by(who, 5)))
  expect not is_allowed(who, :locked, db => db.promises.put(report, finished))
  expect is_allowed(who, :planning, db => db.promises.remove(report)) == (who == "lee")
}

test "a task is ticked only while its week is locked" (stage: Stage) {
  finished = promise_by("ann", 5, :finished)
  expect is_allowed("ann", stage, db => db.promises.put(report, finished)) == (stage is :locked)
}

test "nobody makes a promise while they owe a reason" {
  explained = promise_by("ann", 5, :explained(:blocked))
  expect not is_allowed("ann", :closed, db => db.promises.put((2, "more"), promise_by("ann", 1)))
  expect is_allowed("bo", :closed, db => db.promises.put((2, "more"), promise_by("bo", 1)))
  expect is_allowed("ann", :closed, db => db.promises.put(report, explained))
}

test "no reason is given before the week is locked" (stage: Stage) {
  explained = promise_by("ann", 5, :explained(:blocked))
  excused = promise_by("bo", 1, :explained(:away))
  expect is_allowed("ann", stage, db => db.promises.put(report, explained)) == (stage != :planning)
  expect not is_allowed("bo", stage, db => db.promises.put((db.current_week, "more"), excused))
}

test "a reason can be corrected, but only finishing the task in time takes it away" {
  stage = each(Stage.locked, Stage.closed)
  before = sample(stage, :explained(:blocked))
  (corrected, finished) = (promise_by("ann", 5, :explained(:away)), promise_by("ann", 5, :finished))
  expect is_allowed_in(before, "ann", db => db.promises.put(report, corrected))
  expect not is_allowed_in(before, "ann", db => db.promises.put(report, promise_by("ann", 5)))
  expect is_allowed_in(before, "ann", db => db.promises.put(report, finished)) == (stage is :locked)
}

test "a week is planned, then locked, then closed" {
  expect not is_allowed("lee", :planning, db => { db.current_week = 2 })
  expect not is_allowed("lee", :planning, db => lock(edit db, 2))
  expect not is_allowed("lee", :locked, db => { db.current_week = 3 })
  expect not is_allowed("lee", :locked, db => db.locked_weeks.remove(1))
  expect not is_allowed("lee", :closed, db => { db.current_week = 1 })
  expect not is_allowed("lee", each(:planning, :locked), db => lock(edit db, 1, starting_limit: 2))
}

test "only a lead locks a week, closes it or changes the settings" {
  who = each("ann", "lee")
  expect is_allowed(who, :planning, db => lock(edit db, 1)) == (who == "lee")
  expect is_allowed(who, :locked, db => { db.current_week = 2 }) == (who == "lee")
  expect is_allowed(who, :planning, db => set_starting_limit(edit db, 9)) == (who == "lee")
}

test "a new starting limit puts nobody over their limit" {
  expect is_allowed("lee", :planning, db => set_starting_limit(edit db, 5))
  expect not is_allowed("lee", :planning, db => set_starting_limit(edit db, 4))
  expect is_allowed("lee", :locked, db => set_starting_limit(edit db, 4))
}

test "only its owner writes a note" {
  (writer, owner) = (each("ann", "lee"), each("ann", "lee"))
  is_saved = is_allowed(writer, :closed, db => db.notes.put(report, Private<Note>(owner, "Ill")))
  expect is_saved == (writer == "ann" and owner == "ann")
}
