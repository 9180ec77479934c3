// Booking days away, and marking the whole team's holidays.
import time { Date }
import server/backend { Now, Staff, Tx }
import ./access
import ./mondays { monday_of, today }
import ./plain
import ./roles { Role }
import ./state { State }

// Books or cancels each weekday from `first` to `last`.
export mutation set_booked(
  edit db: State,
  edit tx: Tx,
  person_id: Text,
  first: Date,
  last: Date,
  is_booked: Bool,
) {
  spec is_theirs = person_id == (old tx).user_id or (old tx).role >= Role.lead.rank()
  claim if today(old db, tx.now) returns day
      and monday_of(old db, db.current_week, tx.now) returns monday {
    succeeds
      == (is_theirs
        and db.names.row(person_id) is not none
        and plain.may_change_range(old db, first, last, day)
        and plain.squeezes_nobody(old db, db, monday))
  }

  claim if succeeds {
    every id: Text, day: Date {
      is_chosen = id == person_id and plain.is_weekday_of(first, last, day)
      (db.bookings.row((id, day)) is not none)
        == if is_chosen { is_booked } else { (old db).bookings.row((id, day)) is not none }
    }
  }

  access.check_may_book(db, tx.user_id, tx.role, person_id)
  before = copy db
  for day in access.days_to_change(before, first, last, tx.now) {
    if is_booked {
      db.bookings.put((person_id, day), ())
    } else {
      db.bookings.remove((person_id, day))
    }
  }

  access.check_nobody_is_squeezed(before, db, tx.now)
}

// Marks or unmarks each weekday from `first` to `last`.
export mutation set_holiday(
  _: Staff,
  edit db: State,
  now: Now,
  first: Date,
  last: Date,
  is_holiday: Bool,
) {
  claim if today(old db, now) returns day
      and monday_of(old db, db.current_week, now) returns monday {
    succeeds
      == (plain.may_change_range(old db, first, last, day)
        and plain.squeezes_nobody(old db, db, monday))
  }

  claim if succeeds {
    every day: Date {
      (db.holidays.row(day) is not none)
        == if plain.is_weekday_of(first, last, day) {
          is_holiday
        } else {
          (old db).holidays.row(day) is not none
        }
    }
  }

  before = copy db
  for day in access.days_to_change(before, first, last, now) {
    if is_holiday { db.holidays.put(day, ()) } else { db.holidays.remove(day) }
  }

  access.check_nobody_is_squeezed(before, db, now)
}
