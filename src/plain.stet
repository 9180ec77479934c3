// What the brief's words mean, defined from the list of all the saved rows. None of this runs. The
// claims in other files compare the real code with it, so don't have it call that code.
part proofs/leaving
part proofs/locks
part proofs/plain

import time { Date }
import ../share/promise { Promise, Tally }
import ./state { PromiseKey, State }

pub spec fn promises_in(db: State, week: Int) -> [Promise] {
  db.promises.entries().filter(row => row.0.0 == week).map(row => row.1)
}

pub spec fn promises_of(db: State, person_id: Str, week: Int) -> [Promise] {
  db.promises.entries()
    .filter(row => row.0.0 == week and row.1.owner_id == person_id)
    .map(row => row.1)
}

pub spec fn promised(db: State, person_id: Str, week: Int) -> Int {
  promises_of(db, person_id, week).sum(it => it.points)
}

pub spec fn delivered(db: State, person_id: Str, week: Int) -> Int {
  promises_of(db, person_id, week).sum(it => if it.progress is :finished { it.points } else { 0 })
}

pub spec fn is_away(db: State, person_id: Str, day: Date) -> Bool {
  db.holidays.row(day) is not none or db.bookings.row((person_id, day)) is not none
}

// They booked one of the five days of that week, which has been locked. A holiday isn't a booking.
pub spec fn has_booked_in(db: State, person_id: Str, week: Int) -> Bool {
  db.locked_weeks.row(week) is some(locked) and any day: Date {
    db.bookings.row((person_id, day)) is not none
      and 0 <= day.day_number() - locked.monday.day_number() < 5
  }
}

pub spec fn days_worked(db: State, person_id: Str, monday: Date) -> Int {
  claim 0 <= result <= 5

  5 - [0, 1, 2, 3, 4].count(n => monday.plus_days(n) is some(day) and is_away(db, person_id, day))
}

// The points delivered and the days worked in each week of `from..week` in which they promised
// something and weren't excused, the latest first.
pub spec fn deliveries(db: State, person_id: Str, from: Int, week: Int) -> [(Int, Int)] {
  decreases week - from
  claim every (points, _) in result { points >= 0 }

  if from >= week { return [] }
  later = deliveries(db, person_id, from + 1, week)
  locked = db.locked_weeks.row(from) else return later
  if promises_of(db, person_id, from).is_empty() or db.excuses.row((from, person_id)) is not none {
    later
  } else {
    later + [(delivered(db, person_id, from), days_worked(db, person_id, locked.monday))]
  }
}

pub spec fn counts_as(delivery: (Int, Int)) -> Int {
  (points, days) = delivery
  if days > 0 { points * 5 / days } else { 0 }
}

pub spec fn starting_limit(db: State, week: Int) -> Int {
  match (db.locked_weeks.row(week), db.settings) {
    (some(locked), _) => locked.starting_limit
    (none, some(settings)) => settings.starting_limit
    (none, none) => 0
  }
}

pub spec fn full_limit(db: State, person_id: Str, week: Int) -> Int {
  claim result >= 0

  [x, y, z, ..] = deliveries(db, person_id, 1, week) else return starting_limit(db, week)
  (a, b, c) = (counts_as(x), counts_as(y), counts_as(z))
  middle = a + b + c - min(a, min(b, c)) - max(a, max(b, c))
  middle + 1
}

// The limit in a week that begins on that Monday.
pub spec fn limit(db: State, person_id: Str, week: Int, monday: Date) -> Int {
  claim result >= 0

  (full_limit(db, person_id, week) * days_worked(db, person_id, monday) + 4).floor_div(5)
}

pub spec fn has_room(db: State, person_id: Str, week: Int, monday: Date, more_points: Int) -> Bool {
  promised(db, person_id, week) + more_points <= limit(db, person_id, week, monday)
}

pub spec fn is_over(db: State, person_id: Str, monday: Date) -> Bool {
  promised(db, person_id, db.current_week) > limit(db, person_id, db.current_week, monday)
}

pub spec fn is_squeezed(before: State, after: State, person_id: Str, monday: Date) -> Bool {
  week = after.current_week
  is_over(after, person_id, monday)
    and limit(after, person_id, week, monday) < limit(before, person_id, week, monday)
}

pub spec fn squeezes_nobody(before: State, after: State, monday: Date) -> Bool {
  every id: Text { not is_squeezed(before, after, id, monday) }
}

pub spec fn is_in_locked_week(db: State, day: Date) -> Bool {
  any week: Int {
    db.locked_weeks.row(week) is some(locked)
      and locked.monday.day_number() <= day.day_number() <= locked.monday.day_number() + 6
  }
}

pub spec fn is_weekday_of(first: Date, last: Date, day: Date) -> Bool {
  first.day_number() <= day.day_number() <= last.day_number() and day.weekday() <= 5
}

pub spec fn may_change(db: State, day: Date, today: Date) -> Bool {
  days_ahead = day.day_number() - today.monday().day_number()
  0 <= days_ahead < 7 + 52 * 7 and not is_in_locked_week(db, day)
}

pub spec fn may_change_range(db: State, first: Date, last: Date, today: Date) -> Bool {
  (any day: Date { is_weekday_of(first, last, day) }) and every day: Date {
    if is_weekday_of(first, last, day) { may_change(db, day, today) }
  }
}

pub spec fn owes_reason_for(db: State, person_id: Str, key: PromiseKey) -> Bool {
  promise = db.promises.row(key) else return false
  key.0 < db.current_week and promise.owner_id == person_id and promise.progress is :unfinished
}

pub spec fn is_being_planned(db: State, week: Int) -> Bool {
  week == db.current_week and db.locked_weeks.row(week) is none
}

pub spec fn is_under_way(db: State, week: Int) -> Bool {
  week == db.current_week and db.locked_weeks.row(week) is not none
}

// The week has been locked, and the next one hasn't.
pub spec fn is_latest_locked(db: State, week: Int) -> Bool {
  is_under_way(db, week) or is_being_planned(db, week + 1)
}

pub spec fn is_all_finished(db: State, week: Int) -> Bool {
  every task_id: Text {
    if db.promises.row((week, task_id)) is some(promise) { promise.progress is :finished }
  }
}

pub spec fn is_friday_or_later(db: State, week: Int, day: Date) -> Bool {
  db.locked_weeks.row(week) is some(locked) and day.day_number() >= locked.monday.day_number() + 4
}

pub spec fn may_promise(db: State, person_id: Str, week: Int, monday: Date, points: Int) -> Bool {
  is_being_planned(db, week)
    and db.settings is not none
    and has_room(db, person_id, week, monday, points)
    and every key: PromiseKey { not owes_reason_for(db, person_id, key) }
}

pub spec fn goes_back(db: State, leaver_id: Str, key: PromiseKey) -> Bool {
  is_being_planned(db, key.0) and db.promises.row(key)?.owner_id == leaver_id
}

pub spec fn is_cancelled(db: State, leaver_id: Str, key: (Text, Date), today: Date) -> Bool {
  (id, day) = key
  db.bookings.row(key) is not none
    and id == leaver_id
    and day >= today
    and not is_in_locked_week(db, day)
}

// The invitations that they were the last to send are gone, with those people's names, and every
// other invitation and name is as it was.
pub spec fn are_invitations_withdrawn(before: State, after: State, sender_id: Str) -> Bool {
  every id: Text {
    if before.invitations.row(id) == sender_id {
      after.invitations.row(id) is none and after.names.row(id) is none
    } else {
      after.invitations.row(id) == before.invitations.row(id)
        and after.names.row(id) == before.names.row(id)
    }
  }
}

// All that disabling someone does to the team's data.
pub spec fn is_cleared_up(before: State, after: State, leaver_id: Str, today: Date) -> Bool {
  are_put_back = every key: PromiseKey {
    after.promises.row(key)
      == if goes_back(before, leaver_id, key) { none } else { before.promises.row(key) }
  }

  are_returned = every task_id: Text {
    key = (before.current_week, task_id)
    after.backlog.row(task_id)
      == if goes_back(before, leaver_id, key) {
        before.promises.row(key)?.title
      } else {
        before.backlog.row(task_id)
      }
  }

  are_cancelled = every key: (Text, Date) {
    after.bookings.row(key)
      == if is_cancelled(before, leaver_id, key, today) { none } else { before.bookings.row(key) }
  }

  rest_stands = identical(after, State {
    ..before,
    promises: after.promises,
    backlog: after.backlog,
    bookings: after.bookings,
    invitations: after.invitations,
    names: after.names,
  })

  are_invitations_withdrawn(before, after, leaver_id)
    and are_put_back
    and are_returned
    and are_cancelled
    and rest_stands
}

pub spec fn is_tally_of(tally: Tally, promises: [Promise]) -> Bool {
  tally.made == promises.size
    and tally.kept == promises.count(it => it.progress is :finished)
    and tally.promised == promises.sum(it => it.points)
    and tally.delivered == promises.sum(it => if it.progress is :finished { it.points } else { 0 })
}
