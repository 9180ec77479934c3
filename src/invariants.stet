// The tests behind the rules that `State.invariants` names, which are about how rows agree with one
// another. `is_valid` says the same of all the rows at once, for the proofs.
import ./record
import ./state { PromiseKey, State }

// ## What's proved of all the rows

pub spec fn is_valid(db: State) -> Bool {
  db.current_week >= 1 and every week: Int, task_id: Text {
    is_valid_promise(db, week, task_id) and is_valid_note(db, (week, task_id))
  }
}

spec fn is_valid_promise(db: State, week: Int, task_id: Text) -> Bool {
  promise = db.promises.row((week, task_id)) else return true
  is_waiting = db.backlog.row(task_id) is not none
  is_last = every later: Int {
    if later > week { db.promises.row((later, task_id)) is none }
  }

  1 <= week <= db.current_week
    and (if week == db.current_week { not is_waiting })
    and (if db.stage_of(week) is :planning { promise.progress is :unfinished })
    and (if promise.progress is :finished { is_last and not is_waiting })
}

spec fn is_valid_note(db: State, key: PromiseKey) -> Bool {
  note = db.notes.row(key) else return true
  promise = db.promises.row(key) else return false
  promise.progress is :explained(_) and promise.owner_id == note.owner
}

pub proof fn new_state_is_valid() { claim is_valid(State {}) }

pub proof fn no_task_earns_points_twice(db: State, task_id: Text, week: Int, other_week: Int) {
  require is_valid(db) and week != other_week
  claim db.promises.row((week, task_id))?.progress != :finished
    or db.promises.row((other_week, task_id))?.progress != :finished
}

// ## What's tested of the rows that a change touched

pub fn promises_are_in_open_weeks(before: State, after: State) -> Bool {
  after.promises.all_changes(before.promises, ((week, _), _, _) => has_opened(after, week))
}

pub fn promised_tasks_are_not_waiting(before: State, after: State) -> Bool {
  all_changed_tasks(before, after, task_id => is_in_one_place(after, task_id))
}

pub fn finished_tasks_stay_finished(before: State, after: State) -> Bool {
  all_changed_tasks(before, after, task_id => stays_finished(after, task_id))
}

pub fn notes_go_with_reasons(before: State, after: State) -> Bool {
  after.notes.all_changes(before.notes, (key, _, _) => note_goes_with_reason(after, key))
    and after.promises.all_changes(
      before.promises,
      (key, _, _) => note_goes_with_reason(after, key),
    )
}

inline fn all_changed_tasks(before: State, after: State, rule: fn(Str) -> Bool) -> Bool {
  after.promises.all_changes(before.promises, ((_, task_id), _, _) => rule(task_id))
    and after.backlog.all_changes(before.backlog, (task_id, _, _) => rule(task_id))
}

// ## What's tested of the rows that a release starts with

// A proof can't follow `stays_finished` through `all_changes`, but it can through a plain loop.
pub fn all_rows_agree(db: State) -> Bool {
  claim if result { is_valid(db) }

  promises_agree = db.promises.all().to_list().all((((week, task_id), promise)) => {
    has_opened(db, week)
      and is_in_one_place(db, task_id)
      and stays_finished(db, task_id)
      and (promise.progress is :unfinished or db.stage_of(week) is not :planning)
  })

  notes_agree = db.notes.all().keys().all(key => note_goes_with_reason(db, key))
  db.current_week >= 1 and promises_agree and notes_agree
}

// ## The tests of one row

fn has_opened(db: State, week: Int) -> Bool { 1 <= week <= db.current_week }

fn is_in_one_place(db: State, task_id: Str) -> Bool {
  not (db.backlog.has(task_id) and db.promises.has((db.current_week, task_id)))
}

fn stays_finished(db: State, task_id: Str) -> Bool {
  claim result == every week: Int {
    if db.promises.row((week, task_id))?.progress == :finished {
      db.backlog.row(task_id) is none and every later: Int {
        if later > week { db.promises.row((later, task_id)) is none }
      }
    }
  }

  weeks = record.weeks_promised(db, task_id)
  last = weeks.max() else return true
  weeks.all(week => {
    db.promises.get((week, task_id))?.progress != :finished
      or (week == last and not db.backlog.has(task_id))
  })
}

fn note_goes_with_reason(db: State, key: PromiseKey) -> Bool {
  note = db.notes.get(key) else return true
  promise = db.promises.get(key) else return false
  promise.progress is :explained(_) and promise.owner_id == note.owner
}
