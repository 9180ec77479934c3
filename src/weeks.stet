// A lead locks the week, and later closes it. Neither can be undone, so each takes the week as the
// lead saw it, and is refused if it has changed since.
import calls { Seen }
import server/backend { Now, Staff }
import ./access
import ./board { WeekStamp, week_of }
import ./mondays { today }
import ./plain
import ./state { LockedWeek, State }

const changed = "The promises have changed since you looked. Check them, and try again."

export mutation lock(_: Staff, edit db: State, now: Now, seen: Seen<WeekStamp>) {
  spec is_ready = plain.is_being_planned(old db, seen.value.number)
    and (old db).settings is not none
    and (old db).promises.count_in(:under(seen.value.number)) > 0
  claim if week_of(old db, seen.value.number, now) returns shown {
    is_due = today(old db, now) >= shown.monday
    all_fit = every id: Text { not plain.is_over(old db, id, shown.monday) }
    succeeds == (is_ready and seen.value == shown.stamp() and is_due and all_fit)
  }

  claim if succeeds {
    db.locked_weeks.row(db.current_week)?.monday == seen.value.monday
  }

  number = seen.value.number
  if access.lock_refusal(db, number, now) is some(reason) { fail calls.invalid(reason) }
  settings = db.settings else fail calls.invalid("Set the starting limit first.")
  week = week_of(db, number, now)
  seen.check_unchanged(week.stamp(), message: changed)
  db.locked_weeks.insert(number, LockedWeek {
    monday: week.monday,
    starting_limit: settings.starting_limit,
  })

  prove every id: Text { not plain.is_over(db, id, week.monday) } by {
    plain.after_locking(old db, db, id, 1)
  }
}

// Each missed task goes back to the backlog, and the next week opens.
export mutation close(_: Staff, edit db: State, now: Now, seen: Seen<WeekStamp>) {
  spec is_ready = plain.is_under_way(old db, seen.value.number)
  claim if today(old db, now) returns day {
    is_due = plain.is_friday_or_later(old db, seen.value.number, day)
      or plain.is_all_finished(old db, seen.value.number)
    succeeds
      == (is_ready and is_due and seen.value == week_of(old db, seen.value.number, now).stamp())
  }

  claim if succeeds { db.current_week == seen.value.number + 1 }

  access.check_locked(db, seen.value.number)
  week = db.current_week
  if access.close_refusal(db, week, now) is some(reason) { fail calls.invalid(reason) }
  seen.check_unchanged(week_of(db, week, now).stamp(), message: changed)
  for row in db.promises.all().under(week) {
    invariant every id: Text {
      is_done = not _rest.rows_left().has((week, id))
      if is_done and db.promises.row((week, id)) is some(missed) and missed.progress != :finished {
        db.backlog.row(id) == missed.title
      } else {
        db.backlog.row(id) == (old db).backlog.row(id)
      }
    }

    ((_, task_id), promise) = (row.key(), row.value())
    if promise.progress is not :finished { db.backlog.put(task_id, promise.title) }
  }

  db.current_week += 1
}
