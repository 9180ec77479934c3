// What's cleared up when someone is disabled: the invitations that they sent, their promises and
// their bookings. A locked week stands, whoever leaves, and its close returns their misses to the
// backlog like anyone's.
import time { Date }
import server/backend { Staff, Tx }
import ./invitations
import ./mondays
import ./mondays { is_in_locked_week }
import ./plain
import ./state { PromiseKey, State }

// For someone who has just been disabled, in the same change.
pub fn clear_up(staff: Staff, edit db: State, edit tx: Tx, person_id: Str) {
  claim if mondays.today(old db, (old tx).now) returns date {
    if succeeds { plain.is_cleared_up(old db, db, person_id, date) }
  }

  claim if succeeds {
    every monday: Date {
      if plain.may_begin_on(db, monday) { plain.squeezes_nobody(old db, db, monday) }
    }
  }

  claim if fails { identical(db, old db) }

  invitations.withdraw_sent_by(staff, edit db, edit tx, person_id)

  // `State.rules` relies on this, and a proof doesn't know it unless it's tested here.
  if tx.members.get(person_id)?.disabled != true { panic("they've just been disabled") }
  today = mondays.today(db, tx.now)
  put_back_promises(edit db, person_id)
  cancel_bookings(edit db, person_id, today)
  proof plain.leaving_squeezes_nobody(old db, db, person_id, today)
}

// Their promises in the week that's being planned.
pub fn promises_to_put_back(db: State, person_id: Str) -> List<PromiseKey> {
  claim every key: PromiseKey { result.has(key) == plain.goes_back(db, person_id, key) }
  claim result.all_distinct(key => key)

  week = db.current_week
  if db.stage_of(week) is not :planning { return [] }
  db.promises.all_with_key(it => it.owner_and_week, (person_id, week)).keys()
}

fn put_back_promises(edit db: State, person_id: Str) {
  promises = promises_to_put_back(db, person_id)
  for done, key in promises {
    invariant every other: PromiseKey {
      db.promises.row(other)
        == if promises[..done].has(other) { none } else { (old db).promises.row(other) }
    }

    invariant every id: Text {
      db.backlog.row(id)
        == if promises[..done].has((db.current_week, id)) {
          (old db).promises.row((db.current_week, id))?.title
        } else {
          (old db).backlog.row(id)
        }
    }

    promise = db.promises.get(key) else panic("each is listed once")
    if promise.progress is :finished { panic("nothing is finished before its week is locked") }
    db.promises.remove(key)
    db.backlog.put(key.1, promise.title)
  }
}

// Their bookings from today on, in weeks that haven't been locked.
pub fn bookings_to_cancel(db: State, person_id: Str, today: Date) -> List<(Text, Date)> {
  claim every key: (Text, Date) {
    result.has(key) == plain.is_cancelled(db, person_id, key, today)
  }

  claim result.all_distinct(key => key)

  theirs = db.bookings.all().under(person_id).keys()
  theirs.filter(((_, day)) => day >= today and not is_in_locked_week(db, day))
}

fn cancel_bookings(edit db: State, person_id: Str, today: Date) {
  bookings = bookings_to_cancel(db, person_id, today)
  for done, key in bookings {
    invariant every other: (Text, Date) {
      db.bookings.row(other)
        == if bookings[..done].has(other) { none } else { (old db).bookings.row(other) }
    }

    db.bookings.remove(key)
  }
}
