// The harm that disabling someone must never do.
part of plain

import ../invariants
import ../../share/promise { Title }

// Each task is still in one place, under its title, or in none if it was in none.
pub proof fn leaving_keeps_each_task(
  before: State,
  after: State,
  leaver_id: Str,
  today: Date,
  task_id: Text,
) {
  require invariants.is_valid(before) and is_cleared_up(before, after, leaver_id, today)
  claim open_copies(after, task_id) == open_copies(before, task_id)
  claim open_copies(after, task_id).size <= 1
}

// The task's title, once if it's in the backlog and once if it's on this week's board.
spec fn open_copies(db: State, task_id: Text) -> [Title] {
  match (db.backlog.row(task_id), db.promises.row((db.current_week, task_id))) {
    (some(title), some(promise)) => [title, promise.title]
    (some(title), none) => [title]
    (none, some(promise)) => [promise.title]
    (none, none) => []
  }
}

pub proof fn leaving_spares_others(
  before: State,
  after: State,
  leaver_id: Str,
  today: Date,
  id: Text,
  week: Int,
) {
  require is_cleared_up(before, after, leaver_id, today) and id != leaver_id
  claim promises_of(after, id, week) == promises_of(before, id, week)
  claim every day: Date { is_away(after, id, day) == is_away(before, id, day) }
  claim every monday: Date {
    limit(after, id, week, monday) == limit(before, id, week, monday)
  }

  others_promises_stand(before, after, leaver_id, today, id, week)
  others_deliveries_stand(before, after, leaver_id, today, id, 1, week)
}

// So `State.rules` never refuses a disabling for lowering a limit.
pub proof fn leaving_squeezes_nobody(before: State, after: State, leaver_id: Str, today: Date) {
  require is_cleared_up(before, after, leaver_id, today)
  claim every monday: Date {
    if may_begin_on(after, monday) { squeezes_nobody(before, after, monday) }
  }

  week = before.current_week
  prove every id: Text, monday: Date {
    if may_begin_on(after, monday) { not is_squeezed(before, after, id, monday) }
  } by {
    if id != leaver_id {
      leaving_spares_others(before, after, leaver_id, today, id, week)
    } else if is_being_planned(before, week) {
      prove promises_of(after, id, week).is_empty()
    } else {
      locked_limits_stand(before, after, id, week)
    }
  }
}

// Until it's locked, the current week may move to any Monday.
pub spec fn may_begin_on(db: State, monday: Date) -> Bool {
  if db.locked_weeks.row(db.current_week) is some(locked) { monday == locked.monday } else { true }
}

proof fn others_deliveries_stand(
  before: State,
  after: State,
  leaver_id: Str,
  today: Date,
  id: Text,
  from: Int,
  week: Int,
) {
  require is_cleared_up(before, after, leaver_id, today) and id != leaver_id
  decreases week - from
  claim deliveries(after, id, from, week) == deliveries(before, id, from, week)

  if from < week {
    others_promises_stand(before, after, leaver_id, today, id, from)
    others_deliveries_stand(before, after, leaver_id, today, id, from + 1, week)
  }
}

proof fn others_promises_stand(
  before: State,
  after: State,
  leaver_id: Str,
  today: Date,
  id: Text,
  week: Int,
) {
  require is_cleared_up(before, after, leaver_id, today) and id != leaver_id
  claim promises_of(after, id, week) == promises_of(before, id, week)

  prove before.promises.entries().strictly_sorted((a, b) => a.0 < b.0)

  theirs = before.promises.entries().filter(row => row.0.0 == week and row.1.owner_id == id)
  walk_is_filter(after, theirs, row => row.0.0 == week and row.1.owner_id == id)
}
