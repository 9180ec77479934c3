// The tests behind the rules that `State.rules` names. Each compares the data as it was before a
// change with the data after it. They're in the same order here as there.
import server/members { Members }
import server/store
import ../share/promise { Promise }
import ./mondays { is_in_locked_week, monday_of, today }
import ./names { normalized }
import ./record
import ./roles { Role }
import ./state { State }

// ## Names

pub fn names_are_their_owners(before: State, after: State, user_id: Str) -> Bool {
  after.names.all_changes(before.names, (id, _, _) => id == user_id)
}

// This isn't an invariant or a unique index, since older data may have two people of one name.
pub fn new_names_are_free(before: State, after: State) -> Bool {
  after.names.all_changes(before.names, (id, old_row, new_row) => {
    given = new_row else return true
    is_kept = old_row is some(was) and normalized(was) == normalized(given)
    is_kept or is_only_theirs(after, id, given)
  })
}

fn is_only_theirs(db: State, person_id: Str, name: Str) -> Bool {
  claim result == every id: Text {
    if db.names.row(id) is some(other) { id == person_id or normalized(other) != normalized(name) }
  }

  wanted = normalized(name)
  db.names.all().to_list().all(((id, other)) => id == person_id or normalized(other) != wanted)
}

// ## Invitations

pub fn invitations_name_their_senders(
  before: State,
  after: State,
  user_id: Str,
  is_lead: Bool,
  team: Members,
) -> Bool {
  after.invitations.all_changes(before.invitations, (id, _, new_row) => {
    is_open = team.get(id)?.invited == true
    if new_row is some(sender_id) {
      is_open and is_lead and sender_id == user_id
    } else {
      not is_open
    }
  })
}

pub fn senders_are_leads(db: State, team: Members) -> Bool {
  db.invitations.all().values().all(sender_id => {
    team.get(sender_id) is some(sender) and not sender.disabled and sender.role >= Role.lead.rank()
  })
}

// ## Promises

pub fn locked_promises_stand(before: State, after: State) -> Bool {
  after.promises.all_changes(before.promises, ((week, _), old_row, new_row) => {
    before.stage_of(week) is :planning or only_progress_differs(old_row, new_row)
  })
}

// A lead may remove someone else's promise, but can't make or change one.
pub fn promises_are_their_owners(before: State, after: State, user_id: Str, is_lead: Bool) -> Bool {
  after.promises.all_changes(before.promises, (_, old_row, new_row) => match (old_row, new_row) {
    (some(was), some(now)) => was.owner_id == user_id and now.owner_id == user_id
    (some(was), none) => was.owner_id == user_id or is_lead
    (none, _) => new_row?.owner_id == user_id
  })
}

pub fn ticks_change_only_while_locked(before: State, after: State) -> Bool {
  after.promises.all_changes(before.promises, ((week, _), old_row, new_row) => {
    (old_row?.progress == :finished) == (new_row?.progress == :finished)
      or before.stage_of(week) is :locked
  })
}

// ## Reasons

pub fn reasons_come_first(before: State, after: State) -> Bool {
  after.promises.all_changes(before.promises, (_, old_row, new_row) => {
    (none, some(added)) = (old_row, new_row) else return true
    record.unexplained_misses(before, added.owner_id).is_empty()
  })
}

pub fn reasons_wait_for_the_lock(before: State, after: State) -> Bool {
  after.promises.all_changes(before.promises, ((week, _), old_row, new_row) => {
    is_given = new_row?.progress is some(:explained(_)) and new_row?.progress != old_row?.progress
    not (is_given and before.stage_of(week) is :planning)
  })
}

// Finishing the task after all does remove its reason. The rule about ticks says until when.
pub fn reasons_stay(before: State, after: State) -> Bool {
  after.promises.all_changes(before.promises, (_, old_row, new_row) => {
    (old_row?.progress, new_row?.progress) is not (some(:explained(_)), some(:unfinished))
  })
}

// ## Weeks and settings

pub fn weeks_go_forward(before: State, after: State) -> Bool {
  week = before.current_week
  only_locks_this_week = after.locked_weeks.all_changes(before.locked_weeks, (number, was, now) => {
    number == week and was is none and now?.starting_limit == before.starting_limit_in(week)
  })

  closes_it = after.current_week - 1 == week and before.stage_of(week) is :locked
  only_locks_this_week and (after.current_week == week or closes_it)
}

// The rules about promises go by the stage before a change, so they'd let a lock drop one.
pub fn promises_outlast_the_stage(before: State, after: State) -> Bool {
  week = before.current_week
  after.stage_of(week) == before.stage_of(week) or is_unchanged(before.promises, after.promises)
}

// Only a close makes a miss, since a closed week's ticks are final.
pub fn misses_wait_for_friday(before: State, after: State, now: Moment) -> Bool {
  week = before.current_week
  if after.current_week == week { return true }
  locked = before.locked_weeks.get(week) else return false
  today(before, now).day_number() >= locked.monday.day_number() + 4
    or after.promises_in(week).all(promise => promise.progress is :finished)
}

pub fn weeks_never_overlap(before: State, after: State) -> Bool {
  after.locked_weeks.all_changes(before.locked_weeks, (number, _, new_row) => {
    (some(previous), some(locked)) = (after.locked_weeks.get(number - 1), new_row) else return true
    previous.monday < locked.monday.monday()
  })
}

pub fn weeks_and_settings_are_unchanged(before: State, after: State) -> Bool {
  after.settings == before.settings
    and after.current_week == before.current_week
    and is_unchanged(before.locked_weeks, after.locked_weeks)
}

// ## The backlog

pub fn withdrawn_tasks_return(before: State, after: State) -> Bool {
  after.promises.all_changes(before.promises, ((_, task_id), old_row, new_row) => {
    (some(withdrawn), none) = (old_row, new_row) else return true
    after.backlog.get(task_id) == withdrawn.title
  })
}

pub fn misses_return(before: State, after: State) -> Bool {
  week = before.current_week
  after.current_week == week
    or after.promises.all().under(week).to_list().all((((_, task_id), promise)) => {
      promise.progress is :finished or after.backlog.get(task_id) == promise.title
    })
}

// ## Limits

pub fn promises_fit_limits(before: State, after: State, now: Moment) -> Bool {
  after.promises.all_changes(before.promises, ((week, _), old_row, new_row) => {
    made = new_row else return true
    if old_row is some(was) and was.owner_id == made.owner_id and was.points >= made.points {
      return true
    }

    week == after.current_week
      and record.points_left(after, made.owner_id, week, monday_of(after, week, now)) >= 0
  })
}

pub fn locks_wait_until_all_fit(before: State, after: State) -> Bool {
  after.locked_weeks.all_changes(before.locked_weeks, (_, _, new_row) => {
    locked = new_row else return true
    record.over_limit(after, locked.monday).is_empty()
  })
}

// Both limits are for the week's dates as they are afterwards, so a week that a new time zone moves
// is like any other that moves on.
pub fn nobody_is_squeezed(before: State, after: State, now: Moment) -> Bool {
  if after.settings == before.settings and time_off_is_unchanged(before, after) { return true }
  record.squeezed(before, after, monday_of(after, after.current_week, now)).is_empty()
}

// ## Time off

pub fn days_away_are_their_owners(before: State, after: State, user_id: Str) -> Bool {
  after.bookings.all_changes(before.bookings, ((person_id, _), _, _) => person_id == user_id)
    and is_unchanged(before.holidays, after.holidays)
}

pub fn locked_days_stand(before: State, after: State) -> Bool {
  after.bookings.all_changes(before.bookings, ((_, day), _, _) => not is_in_locked_week(after, day))
    and after.holidays.all_changes(
      before.holidays,
      (day, _, _) => not is_in_locked_week(after, day),
    )
}

pub fn excuses_are_another_leads(before: State, after: State, user_id: Str, is_lead: Bool) -> Bool {
  after.excuses.all_changes(before.excuses, ((_, person_id), _, new_row) => {
    is_lead and person_id != user_id and (new_row is none or new_row == user_id)
  })
}

pub fn excuses_are_timely(before: State, after: State) -> Bool {
  current = before.current_week
  after.excuses.all_changes(before.excuses, ((week, person_id), _, _) => {
    latest_locked = if before.locked_weeks.has(current) { current } else { current - 1 }
    week == latest_locked and not record.promises_of(before, person_id, week).is_empty()
  })
}

pub fn time_off_changes_alone(before: State, after: State, team: Members) -> Bool {
  if time_off_is_unchanged(before, after) { return true }
  tasks_stand =
    is_unchanged(before.promises, after.promises) and is_unchanged(before.backlog, after.backlog)

  (tasks_stand or only_clears_up(before, after, team))
    and weeks_and_settings_are_unchanged(before, after)
}

// Disabling someone isn't a booking, though it cancels theirs as it puts their promises back.
fn only_clears_up(before: State, after: State, team: Members) -> Bool {
  week = before.current_week
  only_cancels = after.bookings.all_changes(before.bookings, ((person_id, _), _, new_row) => {
    new_row is none and team.get(person_id)?.disabled == true
  })

  only_withdraws = after.promises.all_changes(before.promises, (_, old_row, new_row) => {
    (some(withdrawn), none) = (old_row, new_row) else return false
    team.get(withdrawn.owner_id)?.disabled == true
  })

  only_returns = after.backlog.all_changes(before.backlog, (task_id, _, _) => {
    before.promises.has((week, task_id)) and not after.promises.has((week, task_id))
  })

  only_cancels
    and only_withdraws
    and only_returns
    and is_unchanged(before.holidays, after.holidays)
    and is_unchanged(before.excuses, after.excuses)
}

// ## Notes

pub fn notes_are_their_owners(before: State, after: State, user_id: Str) -> Bool {
  after.notes.all_changes(before.notes, (key, _, new_row) => {
    after.promises.get(key)?.owner_id == user_id and (new_row is none or new_row?.owner == user_id)
  })
}

// So a mutation that calls `explain` can't also save the note that it gets back.
pub fn notes_change_alone(before: State, after: State) -> Bool {
  if is_unchanged(before.notes, after.notes) { return true }
  only_progress = after.promises.all_changes(before.promises, (_, old_row, new_row) => {
    only_progress_differs(old_row, new_row)
  })

  only_progress
    and is_unchanged(before.backlog, after.backlog)
    and is_unchanged(before.names, after.names)
    and is_unchanged(before.invitations, after.invitations)
    and weeks_and_settings_are_unchanged(before, after)
    and time_off_is_unchanged(before, after)
}

// ## What several rules share

inline fn is_unchanged<K: store.SavedKey, V: Copy + Owned + Equal, By: store.Indexes<K, V>>(
  before: store.Table<K, V, store.InMemory, By>,
  after: store.Table<K, V, store.InMemory, By>,
) -> Bool {
  after.all_changes(before, (_, _, _) => false)
}

fn time_off_is_unchanged(before: State, after: State) -> Bool {
  is_unchanged(before.bookings, after.bookings)
    and is_unchanged(before.holidays, after.holidays)
    and is_unchanged(before.excuses, after.excuses)
}

// A promise that's added or removed differs by more than that.
fn only_progress_differs(old_row: Promise?, new_row: Promise?) -> Bool {
  (some(was), some(now)) = (old_row, new_row) else return false
  now == Promise { ..was, progress: now.progress }
}
