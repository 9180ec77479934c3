// These tests break each rule in `State.rules` and `State.invariants` on purpose. The mutations
// never do, so nothing else would notice if a rule were weakened or removed. Each names the rule
// that has to refuse, so that another can't stand in for it.
import ../share/promise { Progress }

const report: PromiseKey = (1, "report")
const more: PromiseKey = (1, "more")

// In week 1, which is at the given stage, Ann has promised a report for 5 of her 8 points.
fn sample(stage: Stage, progress: Progress = :unfinished) -> State {
  var db = State {}
  set_starting_limit(edit db, 8)
  db.promises.insert(report, promise_by("ann", 5, progress))
  if stage is not :planning { lock(edit db, 1) }
  if stage is :closed { close(edit db) }
  db
}

fn promise_by(owner_id: Str, points: Points, progress: Progress = :unfinished) -> Promise {
  Promise { owner_id, title: "Report", points, progress }
}

fn set_starting_limit(edit db: State, starting_limit: Points) {
  db.settings = Settings { starting_limit, time_zone: "UTC" }
}

const monday = time.parse("2027-03-01T00:00:00Z") else never
const friday = monday + 96h

fn lock(edit db: State, week: Int, starting_limit: Points = 8) {
  db.locked_weeks.put(week, LockedWeek { monday: time.date(monday), starting_limit })
}

fn close(edit db: State) {
  if db.promises.get(report)?.progress != :finished { db.backlog.put("report", "Report") }
  db.current_week += 1
}

fn put_back(edit db: State) {
  db.promises.remove(report)
  db.backlog.put("report", "Report")
}

const allowed = "allowed"

// The name of the first rule that the edit breaks, or else `allowed`. Lee is the lead.
fn verdict(before: State, user_id: Str, now: Moment = friday, make_edit: fn(edit State)) -> Text {
  role = if user_id == "lee" { Role.lead } else { Role.teammate }
  var after = copy before
  tx = saved_state.fake_tx(user_id, now, role.rank())
  make_edit(edit after)
  verdict_in(tx, before, after)
}

fn verdict_in(take tx: saved_state.Tx, before: State, after: State) -> Text {
  saved_state.run_rules(before, after, edit tx)
  tx.broken_rule.map(broken => "{broken.text()}") else allowed
}

fn putting(before: State, user_id: Str, key: PromiseKey, promise: Promise) -> Text {
  verdict(before, user_id, db => db.promises.put(key, promise))
}

test "only a lead can set someone else's name" {
  who = each("ann", "lee", "bo")
  expect verdict(sample(:planning), who, db => db.names.put("ann", "Ann"))
    == if who == "bo" { "only a lead can set someone else's name" } else { allowed }
}

test "nobody is given a name that someone else has, though two who share one may keep it" {
  refused = "nobody is given a name that someone else has"
  var before = sample(:planning)
  for (id, name) in [("ann", "Ann Lee"), ("twin", "Ann Lee"), ("bo", "Bo")] {
    before.names.put(id, name)
  }

  expect verdict(before, "lee", db => db.names.put(each("bo", "new"), " ann  LEE ")) == refused
  expect verdict(before, "ann", db => db.names.put("ann", "bo")) == refused
  expect verdict(before, "ann", db => db.names.put("ann", each("ANN LEE", "Ann Park"))) == allowed

  both_at_once = verdict(before, "lee", db => {
    db.names.put("ann", "Cy")
    db.names.put("bo", "Cy")
  })

  expect both_at_once == refused
}

fn add_member(edit tx: saved_state.Tx, name: Str, role: Role) -> Text {
  id = members.add_account(edit tx, "{name}@example.com", members.no_password(), database).id
  members.set_role(edit tx, id, role.rank(), members.allowed_by_app(), database)
  id
}

test "an invitation keeps its last sender until it's accepted or withdrawn" {
  refused = "an invitation keeps its last sender until it's accepted or withdrawn"
  (role, was, now) = each<(Role, Text?, Text?)>(
    (Role.lead, none, some("max")),
    (Role.lead, some("lee"), some("max")),
    (Role.lead, some("max"), none),
    (Role.teammate, none, some("lee")),
  )
  var tx = saved_state.fake_tx("lee", friday, role.rank()), before = State {}, after = State {}
  di = add_member(edit tx, "di", :teammate)
  if was is some(sender_id) { before.invitations.put(di, sender_id) }
  if now is some(sender_id) { after.invitations.put(di, sender_id) }
  expect verdict_in(tx, before, after) == refused
}

test "no invitation outlasts its sender's time as a lead" {
  var tx = saved_state.fake_tx("lee", friday, Role.admin.rank())
  (role, is_disabled) = (each(Role.all), each(false, true))
  (cy, di) = (add_member(edit tx, "cy", role), add_member(edit tx, "di", :teammate))
  if is_disabled {
    members.disable(edit tx, cy, members.allowed_by_app(), database)
  }

  var db = State {}
  db.invitations.put(di, cy)
  refused = "no invitation outlasts its sender's time as a lead"
  expect verdict_in(tx, db, db) == if is_disabled or role is :teammate { refused } else { allowed }
}

test "a locked week's promises can't be added to, removed or altered, even by the lead" {
  refused = "a locked week's promises can't be added to, removed or altered"
  (who, before) = (each("ann", "lee"), sample(each(:locked, :closed)))
  reworded = Promise { ..promise_by("ann", 5), title: "Half a report" }
  expect verdict(before, who, db => db.promises.remove(report)) == refused
  expect putting(before, who, report, promise_by("ann", each(4, 6))) == refused
  expect putting(before, who, report, promise_by("bo", 5)) == refused
  expect putting(before, who, report, reworded) == refused
  expect putting(before, who, more, promise_by(who, 1)) == refused
}

test "nobody promises more than their limit, or for a week whose limit isn't known yet" {
  (before, refused) = (sample(:planning), "nobody adds or enlarges a promise beyond their limit")
  expect putting(before, "ann", more, promise_by("ann", 3)) == allowed
  expect putting(before, "ann", more, promise_by("ann", 4)) == refused
  expect putting(before, "ann", report, promise_by("ann", 8)) == allowed
  expect putting(before, "ann", report, promise_by("ann", 9)) == refused
  expect putting(before, "ann", (2, "more"), promise_by("ann", 1)) == refused
}

test "after three weeks, the limit that's enforced comes from what was delivered" {
  var before = State { current_week: 4 }
  set_starting_limit(edit before, 8)
  for i, points in [2, 6, 3] {
    lock(edit before, i + 1)
    before.promises.put((i + 1, "kept {i}"), promise_by("ann", points, :finished))
    before.promises.put((i + 1, "missed {i}"), promise_by("ann", 2, :explained(:away)))
  }

  refused = "nobody adds or enlarges a promise beyond their limit"
  expect putting(before, "ann", (4, "more"), promise_by("ann", 4)) == allowed
  expect putting(before, "ann", (4, "more"), promise_by("ann", 5)) == refused
  expect putting(before, "bo", (4, "more"), promise_by("bo", 8)) == allowed
}

test "only its owner makes or changes a promise, though a lead may remove it before the lock" {
  refused = "only its owner makes or changes a promise"
  (who, before) = (each("bo", "lee"), sample(:planning))
  expect putting(before, who, more, promise_by("ann", 1)) == refused
  expect putting(before, who, report, promise_by("ann", 1)) == refused
  expect putting(before, who, report, promise_by(who, 5)) == refused
  expect putting(before, "ann", report, promise_by(who, 5)) == refused
  expect putting(sample(:locked), who, report, promise_by("ann", 5, :finished)) == refused
  expect verdict(before, who, db => put_back(edit db))
    == if who == "lee" { allowed } else { refused }
}

test "a task is ticked or unticked only while its week is locked" {
  refused = "a task is ticked or unticked only while its week is locked"
  for stage in Stage.all {
    expected = if stage is :locked { allowed } else { refused }
    expect putting(sample(stage), "ann", report, promise_by("ann", 5, :finished)) == expected
    expect putting(sample(stage, :finished), "ann", report, promise_by("ann", 5)) == expected
  }
}

test "nobody makes a promise while they owe a reason" {
  (before, refused) = (sample(:closed), "nobody makes a promise while they owe a reason")
  expect putting(before, "ann", (2, "more"), promise_by("ann", 1)) == refused
  expect putting(before, "bo", (2, "more"), promise_by("bo", 1)) == allowed
  expect putting(before, "ann", report, promise_by("ann", 5, :explained(:blocked))) == allowed
}

test "no reason is given before the week is locked" {
  refused = "no reason is given before the week is locked"
  explained = promise_by("ann", 5, :explained(:blocked))
  expect putting(sample(:planning), "ann", report, explained) == refused
  expect putting(sample(:planning), "bo", more, promise_by("bo", 1, :explained(:away))) == refused
  expect putting(sample(each(:locked, :closed)), "ann", report, explained) == allowed
}

test "a reason can be corrected, but only finishing the task in time takes it away" {
  stage = each(Stage.locked, Stage.closed)
  before = sample(stage, :explained(:blocked))
  too_late = "a task is ticked or unticked only while its week is locked"
  expect putting(before, "ann", report, promise_by("ann", 5, :explained(:away))) == allowed
  expect putting(before, "ann", report, promise_by("ann", 5))
    == "a reason is never taken off a miss"
  expect putting(before, "ann", report, promise_by("ann", 5, :finished))
    == if stage is :locked { allowed } else { too_late }
}

test "a week is planned, then locked, then closed" {
  refused = "a week is planned, then locked, then closed"
  expect verdict(sample(:planning), "lee", db => { db.current_week = 2 }) == refused
  expect verdict(sample(:planning), "lee", db => lock(edit db, 2)) == refused
  expect verdict(sample(:locked), "lee", db => { db.current_week = 3 }) == refused
  expect verdict(sample(:locked), "lee", db => db.locked_weeks.remove(1)) == refused
  expect verdict(sample(:closed), "lee", db => { db.current_week = 1 }) == refused
  expect verdict(sample(each(:planning, :locked)), "lee", db => lock(edit db, 1, starting_limit: 2))
    == refused
}

test "locking or closing a week changes no promise, not even the lead's own" {
  refused = "locking or closing a week changes no promise"
  dropping = verdict(sample(:planning), "lee", db => {
    put_back(edit db)
    lock(edit db, 1)
  })

  var before = sample(:locked)
  before.promises.put(more, promise_by("lee", 1))
  ticking = verdict(before, "lee", db => {
    db.promises.put(more, promise_by("lee", 1, :finished))
    close(edit db)
  })

  expect dropping == refused and ticking == refused
}

test "no promise becomes a miss before its week's Friday" {
  refused = "no promise becomes a miss before its week's Friday"
  early = each(monday - 168h, monday, friday - 1ms)
  before = sample(:locked, each(:unfinished, :explained(:away)))
  expect verdict(before, "lee", now: early, db => close(edit db)) == refused
  expect verdict(before, "lee", now: each(friday, monday + 192h), db => close(edit db)) == allowed
  expect verdict(sample(:locked, :finished), "lee", now: early, db => close(edit db)) == allowed
}

test "a week falls in a later calendar week than the one before it" {
  refused = "a week falls in a later calendar week than the one before it"
  first = LockedWeek { monday: time.Date.parse("2027-03-01") else never, starting_limit: 8 }
  var before = sample(:closed)
  before.locked_weeks.put(1, first)
  days = each(-7, 0, 6, 7, 70)
  second = LockedWeek { ..first, monday: first.monday.plus_days(days) else never }
  expect verdict(before, "lee", db => db.locked_weeks.put(2, second))
    == if days >= 7 { allowed } else { refused }
}

test "only a lead locks a week, closes it or changes the settings" {
  refused = "only a lead locks a week, closes it or changes the settings"
  who = each("ann", "lee")
  expected = if who == "lee" { allowed } else { refused }
  expect verdict(sample(:planning), who, db => lock(edit db, 1)) == expected
  expect verdict(sample(:locked), who, db => close(edit db)) == expected
  expect verdict(sample(:planning), who, db => set_starting_limit(edit db, 9)) == expected
}

test "a task that's put back returns to the backlog, under its own title" {
  (who, title) = (each("ann", "lee"), each(none, some("Half a report")))
  given = verdict(sample(:planning), who, db => {
    db.promises.remove(report)
    if title is some(other) { db.backlog.put("report", other) }
  })

  expect given == "a task that's put back returns to the backlog"
}

test "closing a week returns each miss to the backlog, under its own title" {
  refused = "closing a week returns each miss to the backlog"
  var before = sample(:locked)
  before.promises.put(more, promise_by("bo", 1, each(:unfinished, :explained(:away))))
  title = each(none, some("Half a report"), some("Report"))
  given = verdict(before, "lee", db => {
    close(edit db)
    if title is some(returned) { db.backlog.put("more", returned) }
  })

  expect given == if title == "Report" { allowed } else { refused }
  expect verdict(sample(:locked, :finished), "lee", db => { db.current_week = 2 }) == allowed
}

const squeezing = "nobody's limit is lowered to below what they've promised"

test "a new starting limit puts nobody over their limit" {
  expect verdict(sample(:planning), "lee", db => set_starting_limit(edit db, 5)) == allowed
  expect verdict(sample(:planning), "lee", db => set_starting_limit(edit db, 4)) == squeezing
  expect verdict(sample(:locked), "lee", db => set_starting_limit(edit db, 4)) == allowed
}

fn march(day: time.Day) -> time.Date { time.Date { year: 2027, month: 3, day } }

fn book(edit db: State, person_id: Str, days: [time.Date]) {
  for day in days { db.bookings.put((person_id, day), ()) }
}

test "a booking or a holiday puts nobody over their limit" {
  before = sample(:planning)
  expect verdict(before, "ann", db => book(edit db, "ann", march(4).through(march(5)))) == allowed
  expect verdict(before, "ann", db => book(edit db, "ann", march(3).through(march(5)))) == squeezing

  var short = copy before
  book(edit short, "ann", [march(4), march(5)])
  expect verdict(short, "lee", db => db.holidays.put(march(5), ())) == allowed
  expect verdict(short, "lee", db => db.holidays.put(march(3), ())) == squeezing
}

// Ann has promised 5, and her week has moved on to dates that give her a limit of 2.
fn ann_is_over() -> State {
  var db = sample(:planning)
  book(edit db, "ann", march(2).through(march(5)))
  db
}

test "someone who is over their limit may shrink a promise, but not add or enlarge one" {
  (before, refused) = (ann_is_over(), "nobody adds or enlarges a promise beyond their limit")
  expect putting(before, "ann", report, promise_by("ann", 4)) == allowed
  expect putting(before, "ann", report, promise_by("ann", 6)) == refused
  expect putting(before, "ann", more, promise_by("ann", 1)) == refused
}

test "someone who is over their limit holds up only the lock, and what would lower it further" {
  before = ann_is_over()
  expect verdict(before, "lee", db => lock(edit db, 1))
    == "no week is locked with anyone over their limit"
  expect verdict(before, "ann", db => book(edit db, "ann", [march(1)])) == squeezing
  expect verdict(before, "lee", db => set_starting_limit(edit db, 5)) == squeezing
  expect verdict(before, "lee", db => set_starting_limit(edit db, each(6, 9))) == allowed
  expect verdict(before, "ann", db => db.bookings.remove(("ann", march(2)))) == allowed
  expect verdict(before, "bo", db => book(edit db, "bo", [march(1)])) == allowed
}

test "only a lead changes someone else's days away, or a holiday" {
  refused = "only a lead changes someone else's days away, or a holiday"
  var before = sample(:planning)
  book(edit before, "ann", [march(8)])
  before.holidays.put(march(8), ())
  who = each("ann", "bo", "lee")
  for_ann = if who == "bo" { refused } else { allowed }
  expect verdict(before, who, db => book(edit db, "ann", [march(9)])) == for_ann
  expect verdict(before, who, db => db.bookings.remove(("ann", march(8)))) == for_ann
  for_all = if who == "lee" { allowed } else { refused }
  expect verdict(before, who, db => db.holidays.put(march(9), ())) == for_all
  expect verdict(before, who, db => db.holidays.remove(march(8))) == for_all
}

test "a locked week's days away never change" {
  refused = "a locked week's days away never change"
  var before = sample(each(:locked, :closed))
  book(edit before, "bo", [march(2)])
  before.holidays.put(march(2), ())
  day = each(march(1), march(5), march(8))
  expected = if day == march(8) { allowed } else { refused }
  expect verdict(before, "lee", db => book(edit db, "bo", [day])) == expected
  expect verdict(before, "lee", db => db.holidays.put(day, ())) == expected
  expect verdict(before, "lee", db => db.bookings.remove(("bo", march(2)))) == refused
  expect verdict(before, "lee", db => db.holidays.remove(march(2))) == refused
}

test "only another lead excuses someone's week or takes that back, in their own name" {
  refused = "only another lead excuses someone's week or takes that back, in their own name"
  var before = sample(:locked)
  before.promises.put(more, promise_by("lee", 1))
  (who, whose) = (each("ann", "bo", "lee"), each("ann", "lee"))
  expected = if who == "lee" and whose == "ann" { allowed } else { refused }
  expect verdict(before, who, db => db.excuses.put((1, whose), who)) == expected
  expect verdict(before, who, db => db.excuses.put((1, whose), "max")) == refused
  before.excuses.put((1, whose), "max")
  expect verdict(before, who, db => db.excuses.remove((1, whose))) == expected
}

test "an excuse is for promises in the latest week to be locked" {
  refused = "an excuse is for promises in the latest week to be locked"
  for stage in Stage.all {
    expect verdict(sample(stage), "lee", db => db.excuses.put((1, "ann"), "lee"))
      == if stage is :planning { refused } else { allowed }
    expect verdict(sample(stage), "lee", db => db.excuses.put((1, "bo"), "lee")) == refused
  }

  var before = sample(:closed)
  before.locked_weeks.put(2, LockedWeek { monday: march(8), starting_limit: 8 })
  expect verdict(before, "lee", db => db.excuses.put((1, "ann"), "lee")) == refused
  before.excuses.put((1, "ann"), "lee")
  expect verdict(before, "lee", db => db.excuses.remove((1, "ann"))) == refused
}

test "taking an excuse back puts nobody over their limit" {
  var before = State { current_week: 4 }
  set_starting_limit(edit before, 8)
  for week in 1..=3 {
    lock(edit before, week)
    before.promises.put((week, "kept {week}"), promise_by("ann", 2, :finished))
  }

  before.excuses.put((3, "ann"), "lee")
  points: Points = each(3, 4)
  before.promises.put((4, "more"), promise_by("ann", points))
  expect verdict(before, "lee", db => db.excuses.remove((3, "ann")))
    == if points == 3 { allowed } else { squeezing }
}

const not_alone = "booking or excusing changes no promise, reason or tick"

test "an excuse changes no promise, not even the lead's own" {
  var before = sample(:locked)
  before.promises.put(more, promise_by("lee", 1))
  given = verdict(before, "lee", db => {
    db.excuses.put((1, "ann"), "lee")
    db.promises.put(more, promise_by("lee", 1, :finished))
  })

  expect given == not_alone
}

test "a booking changes no promise, reason or tick" {
  (stage, changed) = each(
    (Stage.planning, promise_by("ann", 4)),
    (Stage.locked, promise_by("ann", 5, :finished)),
    (Stage.closed, promise_by("ann", 5, :explained(:away))),
  )
  given = verdict(sample(stage), "ann", db => {
    book(edit db, "ann", [march(9)])
    db.promises.put(report, changed)
  })

  expect given == not_alone
}

test "only clearing up after someone who is disabled changes both days away and promises" {
  var tx = saved_state.fake_tx("lee", friday, Role.lead.rank())
  leaver = members.add_account(edit tx, "cy@example.com", members.no_password(), database).id
  members.disable(edit tx, leaver, members.allowed_by_app(), database)
  stayer = members.add_account(edit tx, "di@example.com", members.no_password(), database).id

  var before = sample(:closed)
  for id in [leaver, stayer] {
    before.promises.put((2, id), promise_by(id, 1))
    book(edit before, id, [march(9)])
  }

  var after = copy before
  after.bookings.remove((leaver, march(9)))
  after.promises.remove((2, leaver))
  after.backlog.put(leaver, "Report")
  extra = each("nothing", "book", "cancel", "put back", "delete", "holiday", "excuse", "settings")
  match extra {
    "book" => book(edit after, leaver, [march(10)])
    "cancel" => after.bookings.remove((stayer, march(9)))
    "put back" => {
      after.promises.remove((2, stayer))
      after.backlog.put(stayer, "Report")
    }
    "delete" => after.backlog.remove("report")
    "holiday" => after.holidays.put(march(10), ())
    "excuse" => after.excuses.put((1, "ann"), "lee")
    "settings" => set_starting_limit(edit after, 9)
    else => {}
  }

  expect verdict_in(tx, before, after) == if extra == "nothing" { allowed } else { not_alone }
}

test "only its owner writes a note" {
  (writer, owner) = (each("ann", "lee"), each("ann", "lee"))
  before = sample(:closed, :explained(:away))
  expect verdict(before, writer, db => db.notes.put(report, Private<Note>(owner, "Ill")))
    == if writer == "ann" and owner == "ann" { allowed } else { only_own_notes }
}

test "only its owner removes a note" {
  var before = sample(:closed, :explained(:away))
  before.notes.put(report, Private<Note>("ann", "Ill"))
  expect verdict(before, "ann", db => db.notes.remove(report)) == allowed
  expect verdict(before, each("bo", "lee"), db => db.notes.remove(report)) == only_own_notes
}

test "a change to a note saves nothing else but a reason or a tick" {
  place = each("nowhere", "backlog", "name", "promise")
  given = verdict(sample(:closed, :explained(:away)), "ann", db => {
    db.promises.put(report, promise_by("ann", 5, :explained(:other)))
    db.notes.put(report, Private<Note>("ann", "Ill"))
    match place {
      "backlog" => db.backlog.put(each("report", "more"), "Ill")
      "name" => db.names.put("ann", "Ill")
      "promise" => db.promises.put((2, "more"), Promise { ..promise_by("ann", 1), title: "Ill" })
      else => {}
    }
  })

  refused = "a change to a note saves nothing else but a reason or a tick"
  expect given == if place == "nowhere" { allowed } else { refused }
}

test "a change to a note forgets no invitation" {
  var before = sample(:closed, :explained(:away))
  before.invitations.put("di", "lee")
  given = verdict(before, "ann", db => {
    db.notes.put(report, Private<Note>("ann", "Ill"))
    db.invitations.remove("di")
  })

  expect given == "a change to a note saves nothing else but a reason or a tick"
}

test "a change to a note books nothing" {
  given = verdict(sample(:closed, :explained(:away)), "ann", db => {
    db.notes.put(report, Private<Note>("ann", "Ill"))
    book(edit db, "ann", [march(9)])
  })

  expect given == "a change to a note saves nothing else but a reason or a tick"
}

const only_own_notes = "only its owner writes or removes a note"

// ## Invariants

// Bo takes the report in week 2.
fn promise_again(edit db: State) {
  db.backlog.remove("report")
  db.promises.put((2, "report"), promise_by("bo", 1))
}

test "a task isn't in the backlog while it's promised" {
  refused = "a task isn't in the backlog while it's promised"
  before = sample(each(:planning, :locked))
  expect verdict(before, "bo", db => db.backlog.put("report", "Report")) == refused
  expect putting(sample(:closed), "bo", (2, "report"), promise_by("bo", 1)) == refused
  expect verdict(sample(:closed), "bo", db => promise_again(edit db)) == allowed
}

test "a finished task is never promised again, or returned to the backlog" {
  refused = "a finished task is never promised again, or returned to the backlog"
  before = sample(:closed, :finished)
  expect verdict(before, "bo", db => promise_again(edit db)) == refused
  expect verdict(before, "bo", db => db.backlog.put("report", "Report")) == refused

  returning_everything = verdict(sample(:locked, :finished), "lee", db => {
    close(edit db)
    db.backlog.put("report", "Report")
  })

  expect returning_everything == refused
}

// The rules refuse to add such a promise, so here it's one that another release has saved.
test "a promise is for a week that has opened" {
  var before = sample(:closed)
  key: PromiseKey = (each(0, 3), "more")
  before.promises.put(key, promise_by("bo", 1, :explained(:away)))
  lock(edit before, key.0)
  expect putting(before, "bo", key, promise_by("bo", 1, :explained(:blocked)))
    == "a promise is for a week that has opened"
}

test "a note goes with a reason, so finishing the task after all has to remove it" {
  refused = "a note goes with a reason, and has the same owner"
  note = Private<Note>("ann", "Ill")
  unexplained = sample(:locked, each(:unfinished, :finished))
  expect verdict(unexplained, "ann", db => db.notes.put(report, note)) == refused

  var before = sample(:locked, :explained(:away))
  before.notes.put(report, note)
  expect putting(before, "ann", report, promise_by("ann", 5, :finished)) == refused
}
