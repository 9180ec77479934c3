// A lead locks the week, and later closes it. Neither can be undone, so each takes the week as the
// lead saw it, and is refused if it has changed since.
import calls { Seen }
import server/backend { Now, Staff }
import ./access
import ./board { Week, week_of }
import ./state { LockedWeek, State }

const changed = "The promises have changed since you looked. Check them, and try again."

export mutation lock(_: Staff, edit db: State, now: Now, seen: Seen<Week>) {
  number = seen.value.number
  if access.lock_refusal(db, number, now) is some(reason) { fail calls.invalid(reason) }
  settings = db.settings else fail calls.invalid("Set the starting limit first.")
  week = week_of(db, number, now)
  seen.check_unchanged(week, message: changed)
  db.locked_weeks.insert(number, LockedWeek {
    monday: week.monday,
    starting_limit: settings.starting_limit,
  })
}

// Each missed task goes back to the backlog, and the next week opens.
export mutation close(_: Staff, edit db: State, now: Now, seen: Seen<Week>) {
  access.check_locked(db, seen.value.number)
  week = week_of(db, seen.value.number, now)
  seen.check_unchanged(week, message: changed)
  for card in week.cards {
    if card.progress is not :finished { db.backlog.put(card.task_id, card.title) }
  }

  db.current_week += 1
}
