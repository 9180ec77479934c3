// Which dates a week covers.
import time { Date }
import tzdata
import ./plain
import ./state { State }

pub fn today(db: State, now: Moment) -> Date {
  settings = db.settings else return time.date(now)
  zone = tzdata.load(settings.time_zone) else panic("a time zone is checked before it's saved")
  zone.to_local(now).date
}

// A week's dates are fixed when it's locked. Until then it follows the calendar, but never overlaps
// the week before it.
pub fn monday_of(db: State, week: Int, now: Moment) -> Date {
  if db.locked_weeks.get(week) is some(locked) { return locked.monday }
  this_monday = today(db, now).monday()
  previous = db.locked_weeks.get(week - 1) else return this_monday
  if previous.monday < this_monday { return this_monday }
  previous.monday.plus_days(7) else panic("the calendar has run out")
}

pub fn has_reached_friday(db: State, week: Int, now: Moment) -> Bool {
  today(db, now).day_number() - monday_of(db, week, now).day_number() >= 4
}

// A closed week was locked too.
pub fn is_in_locked_week(db: State, day: Date) -> Bool {
  claim result == plain.is_in_locked_week(db, day)

  db.locked_weeks.all().values().any(it => 0 <= day.day_number() - it.monday.day_number() < 7)
}
