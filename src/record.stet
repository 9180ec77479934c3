// What each person has promised and delivered, and the limit that it earns them.
import time { Date }
import ../share/limit { Delivery, limit_after, limit_for_days, weeks_that_count, working_days }
import ../share/promise { Promise, Tally }
import ./plain
import ./state { PromiseKey, State }

pub fn promises_of(db: State, person_id: Str, week: Int) -> List<Promise> {
  claim result == plain.promises_of(db, person_id, week)

  rows = db.promises.all_with_key(it => it.owner_and_week, (person_id, week)).to_list()
  proof plain.walk_is_filter(db, rows, row => row.0.0 == week and row.1.owner_id == person_id)
  rows.map(row => row.1)
}

pub fn tally(db: State, person_id: Str, week: Int) -> Tally {
  claim result.promised == plain.promised(db, person_id, week)
  claim result.delivered == plain.delivered(db, person_id, week)

  Tally.of(promises_of(db, person_id, week))
}

// The days from that Monday to its Friday that they've booked, or that are holidays.
pub fn days_away(db: State, person_id: Str, monday: Date) -> List<Date> {
  claim result.size == 5 - plain.days_worked(db, person_id, monday)
  claim every day: Date {
    result.has(day)
      == (0 <= day.day_number() - monday.day_number() < 5 and plain.is_away(db, person_id, day))
  }

  friday = monday.plus_days(4) else panic("the calendar has run out")
  days = monday.through(friday)
  prove every n in 0..5 { monday.plus_days(n) == days[n] }
  prove days == [days[0], days[1], days[2], days[3], days[4]]
  prove days.count(day => plain.is_away(db, person_id, day))
    == [0, 1, 2, 3, 4].count(n => plain.is_away(db, person_id, days[n]))
  proof count_same(
    [0, 1, 2, 3, 4],
    n => plain.is_away(db, person_id, days[n]),
    n => monday.plus_days(n) is some(day) and plain.is_away(db, person_id, day),
  )
  days.filter(day => db.holidays.has(day) or db.bookings.has((person_id, day)))
}

// The ids of those who booked a day of that week, if it has been locked.
pub fn bookers(db: State, week: Int) -> List<Text> {
  claim every id: Text {
    result.has(id) == (db.names.row(id) is not none and plain.has_booked_in(db, id, week))
  }

  db.names.all().keys().filter(id => has_booked_in(db, id, week))
}

fn has_booked_in(db: State, person_id: Str, week: Int) -> Bool {
  claim result == plain.has_booked_in(db, person_id, week)

  locked = db.locked_weeks.get(week) else return false
  days_away(db, person_id, locked.monday).any(day => db.bookings.has((person_id, day)))
}

pub fn days_worked(db: State, person_id: Str, monday: Date) -> Int {
  claim result == plain.days_worked(db, person_id, monday)

  working_days - days_away(db, person_id, monday).size
}

// What they delivered in their last three weeks before this one, the latest first. A week in which
// they promised nothing isn't one of theirs, and nor is one that's excused.
pub fn recent_deliveries(db: State, person_id: Str, week: Int) -> List<Delivery> {
  spec all = plain.deliveries(db, person_id, 1, week)
  claim result.map(it => (it.points, it.days_worked)) == all[..min(all.size, 3)]

  var recent = List<Delivery>()
  for earlier in reverse 1..week {
    invariant recent.size < 3
    invariant recent.map(it => (it.points, it.days_worked))
      == plain.deliveries(db, person_id, earlier, week)

    theirs = tally(db, person_id, earlier)
    if theirs.made > 0 and not db.excuses.has((earlier, person_id)) {
      locked = db.locked_weeks.get(earlier) else panic("a week is locked before it's closed")
      days = days_worked(db, person_id, locked.monday)
      recent.push(Delivery { points: theirs.delivered, days_worked: days })
    }

    proof plain.deliveries_split(db, person_id, 1, earlier, week)
    if recent.size == weeks_that_count { break }
  }

  recent
}

pub fn full_limit_of(db: State, person_id: Str, week: Int) -> Int {
  claim result == plain.full_limit(db, person_id, week)

  // Nobody is locked out, or given a limit of their own that they haven't come near twice.
  claim if db.settings is not none { result >= 1 }
  claim result == plain.starting_limit(db, week)
    or plain.deliveries(db, person_id, 1, week).count(it => plain.counts_as(it) + 1 >= result) >= 2

  counted = recent_deliveries(db, person_id, week).map(it => it.counts_as())
  limit_after(counted, db.starting_limit_in(week))
}

// `monday` is the week's own, which follows the calendar until the lock (mondays.stet).
pub fn limit_of(db: State, person_id: Str, week: Int, monday: Date) -> Int {
  claim result == plain.limit(db, person_id, week, monday)

  // Only someone who's away all week can promise nothing.
  claim if db.settings is not none {
    (result >= 1) == (plain.days_worked(db, person_id, monday) > 0)
  }

  limit_for_days(full_limit_of(db, person_id, week), days_worked(db, person_id, monday))
}

// This is negative if they're over their limit.
pub fn points_left(db: State, person_id: Str, week: Int, monday: Date) -> Int {
  claim result == plain.limit(db, person_id, week, monday) - plain.promised(db, person_id, week)

  limit_of(db, person_id, week, monday) - tally(db, person_id, week).promised
}

// The ids of those who have promised more than their limit this week.
pub fn over_limit(db: State, monday: Date) -> List<Text> {
  claim every id: Text { result.has(id) == plain.is_over(db, id, monday) }
  claim result.is_empty() == every id: Text { not plain.is_over(db, id, monday) }

  week = db.current_week
  owners = Set.of(db.promises_in(week).map(promise => promise.owner_id))
  prove every id: Text { owners.has(id) or plain.promises_of(db, id, week).is_empty() }
  owners.keys().filter(id => points_left(db, id, week, monday) < 0)
}

// The ids of those whose limit this week a change has lowered, to below what they've promised.
pub fn squeezed(before: State, after: State, monday: Date) -> List<Text> {
  claim every id: Text {
    result.has(id) == plain.is_squeezed(before, after, id, monday)
  }

  claim result.is_empty() == plain.squeezes_nobody(before, after, monday)

  week = after.current_week
  over_limit(after, monday)
    .filter(id => limit_of(after, id, week, monday) < limit_of(before, id, week, monday))
}

pub fn unexplained_misses(db: State, person_id: Str) -> List<PromiseKey> {
  claim every key: PromiseKey { result.has(key) == plain.owes_reason_for(db, person_id, key) }

  unfinished = db.promises.all_with_key(it => it.unfinished_by, person_id).keys()
  unfinished.filter(((week, _)) => db.stage_of(week) is :closed)
}

pub fn weeks_promised(db: State, task_id: Str) -> List<Int> {
  claim every week in result { db.promises.row((week, task_id)) is not none }
  claim every week: Int {
    if db.promises.row((week, task_id)) is not none { result.has(week) }
  }

  db.promises.all_with_key(it => it.task_id, task_id).keys().map(((week, _)) => week)
}

// A finished task is never promised again, so each earlier promise of a task was a miss.
pub fn times_missed(db: State, task_id: Str, before_week: Int) -> Int {
  weeks_promised(db, task_id).count(week => week < before_week)
}
