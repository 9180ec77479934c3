// Booking days away, and marking the whole team's holidays.
import calls
import fields
import time { Date }
import server/backend { Now, Staff, Tx, User }
import server/store
import ../share/limit { working_days }
import ./access
import ./limits
import ./mondays { is_in_locked_week, monday_of, today }
import ./plain
import ./roles { Role }
import ./state { State }

// A run of weekdays that someone has booked. A holiday has no `person_id`. A run is cut in two at
// the edge of a locked week, so that the rest of it can still be cancelled.
pub data Absence {
  person_id: Text?,
  name: Text,
  first: Date,
  last: Date,
  days: Int,
  is_locked: Bool,
  is_viewers_to_change: Bool,
}

pub Absence is fields.Fields

pub data Calendar { absences: List<Absence>, viewer_id: Text, viewer_is_lead: Bool }

// Everyone's days away from this week's Monday on, the earliest first.
export query list(user: User, db: State, now: Now) -> Calendar {
  (monday, is_lead) = (today(db, now).monday(), access.is_lead(user.role))
  locked = db.locked_weeks.all().values().map(it => it.monday).filter(it => it >= monday)
  holidays = runs(db.holidays.all().from(monday).keys(), locked, none, "Whole team", is_lead)
  booked = db.names.all().to_list().flat_map(((id, name)) => {
    days = db.bookings.all().under(id).from((id, monday)).keys().map(((_, day)) => day)
    runs(days, locked, id, name, access.may_book(user.id, user.role, id))
  })

  absences = (holidays + booked).sorted_by(it => it.first)
  Calendar { absences, viewer_id: user.id, viewer_is_lead: is_lead }
}

// `days` are in order.
fn runs(
  days: [Date],
  locked_mondays: [Date],
  person_id: Text?,
  name: Str,
  is_viewers_to_change: Bool,
) -> List<Absence> {
  var found = List<Absence>()
  for day in days {
    is_locked = locked_mondays.has(day.monday())
    step = if day.weekday() == 1 { 3 } else { 1 }
    if edit found.last() is some(run)
        and run.is_locked == is_locked
        and time.days_between(run.last, day) == step {
      (run.last, run.days) = (day, run.days + 1)
    } else {
      found.push(Absence {
        person_id,
        name,
        first: day,
        last: day,
        days: 1,
        is_locked,
        is_viewers_to_change,
      })
    }
  }

  found
}

// Books or cancels each weekday from `first` to `last`.
export mutation set_booked(
  edit db: State,
  edit tx: Tx,
  person_id: Text,
  first: Date,
  last: Date,
  is_booked: Bool,
) {
  spec is_allowed = (person_id == (old tx).user_id or (old tx).role >= Role.lead.rank())
    and (old db).names.row(person_id) is not none
    and plain.may_change_range(old db, first, last, today(old db, (old tx).now))
  spec monday = monday_of(old db, (old db).current_week, (old tx).now)
  claim succeeds == (is_allowed and plain.squeezes_nobody(old db, db, monday))

  // What's judged is just what was asked for. The store undoes it if it's refused.
  claim identical(db, State { ..old db, bookings: db.bookings })
  claim if is_allowed {
    every id: Text, day: Date {
      is_chosen = id == person_id and plain.is_weekday_of(first, last, day)
      (db.bookings.row((id, day)) is not none)
        == if is_chosen { is_booked } else { (old db).bookings.row((id, day)) is not none }
    }
  }

  access.check_may_book(db, tx.user_id, tx.role, person_id)
  before = copy db
  days = days_to_change(before, first, last, tx.now)
  set_all(edit db.bookings, days.map(day => (person_id, day)), is_booked)
  limits.check_nobody_is_squeezed(before, db, tx.now)
}

// Marks or unmarks each weekday from `first` to `last`.
export mutation set_holiday(
  _: Staff,
  edit db: State,
  now: Now,
  first: Date,
  last: Date,
  is_holiday: Bool,
) {
  spec is_allowed = plain.may_change_range(old db, first, last, today(old db, now))
  spec monday = monday_of(old db, (old db).current_week, now)
  claim succeeds == (is_allowed and plain.squeezes_nobody(old db, db, monday))
  claim identical(db, State { ..old db, holidays: db.holidays })
  claim if is_allowed {
    every day: Date {
      (db.holidays.row(day) is not none)
        == if plain.is_weekday_of(first, last, day) {
          is_holiday
        } else {
          (old db).holidays.row(day) is not none
        }
    }
  }

  before = copy db
  set_all(edit db.holidays, days_to_change(before, first, last, now), is_holiday)
  limits.check_nobody_is_squeezed(before, db, now)
}

const weeks_ahead = 52

// The weekdays from `first` to `last`, if all of them can be changed.
fn days_to_change(db: State, first: Date, last: Date, now: Moment) -> List<Date> {
  claim if today(db, now) returns day { succeeds == plain.may_change_range(db, first, last, day) }
  claim if succeeds {
    every day: Date { result.has(day) == plain.is_weekday_of(first, last, day) }
  }

  if last.day_number() < first.day_number() {
    fail calls.invalid("The last day is before the first.")
  }

  this_monday = today(db, now).monday()

  // This stops at the first refusal, so a range of centuries costs no more than one of a year.
  var days = List<Date>()
  for number in first.day_number()..=last.day_number() {
    invariant every done: Date {
      days.has(done) == (plain.is_weekday_of(first, last, done) and done.day_number() < number)
    }

    invariant every done in days { plain.may_change(db, done, today(db, now)) }

    day = Date.from_day_number(number)
    if day.weekday() > working_days { continue }
    if not (0 <= number - this_monday.day_number() < 7 * (weeks_ahead + 1)) {
      fail calls.invalid("Choose dates in this week or the {weeks_ahead} after it.")
    }

    if is_in_locked_week(db, day) {
      fail calls.invalid(
        "The week of {day.monday()} has been locked, so its days away can't be changed."
      )
    }

    days.push(day)
  }

  if days.is_empty() { fail calls.invalid("Only Monday to Friday count.") }
  days
}

// This isn't given the State, which is how privacy.stet's proof knows that no note affects it.
fn set_all<K: store.SavedKey>(edit table: store.Table<K, ()>, keys: [K], is_set: Bool) {
  claim every key: K {
    (table.row(key) is not none)
      == if keys.has(key) { is_set } else { (old table).row(key) is not none }
  }

  for key in keys {
    if is_set { table.put(key, ()) } else { table.remove(key) }
  }
}
