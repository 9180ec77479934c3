// Who may do what, and when. Each refusal here is in words that the person will read.
import calls
import server/backend { User }
import server/members { Member }
import server/private_rows
import ../share/promise { Note, Promise }
import ./mondays { has_reached_friday, monday_of, today }
import ./names
import ./plain
import ./record
import ./roles { Role }
import ./state { PromiseKey, State }

// ## Roles and accounts

pub fn is_lead(rank: Int) -> Bool { rank >= Role.lead.rank() }
pub fn is_admin(rank: Int) -> Bool { rank >= Role.admin.rank() }

pub fn check_is_admin(rank: Int) {
  if not is_admin(rank) { fail calls.forbidden("You aren't allowed to do that.") }
}

pub fn check_may_invite_as(rank: Int, role: Role) {
  if role is not :teammate { check_is_admin(rank) }
}

// This is what the People screen offers. The store enforces it, by `top_role` in state.stet.
pub fn may_change_account(user_id: Str, rank: Int, member: Member) -> Bool {
  member.role < rank or (member.role == rank and is_admin(rank) and member.id != user_id)
}

// ## Weeks

// Calls name their week, so that a screen that's out of date can't act on a later one.
pub fn check_planning(db: State, week: Int) {
  claim succeeds == (week == db.current_week and not db.locked_weeks.has(week))

  if week > db.current_week { fail calls.invalid("That week isn't open yet.") }
  match db.stage_of(week) {
    :planning => {}
    :locked => fail calls.invalid("The week is locked, so its promises can't be changed.")
    :closed => fail calls.invalid("That week is closed, so its promises can't be changed.")
  }
}

pub fn check_locked(db: State, week: Int) {
  claim succeeds == (week == db.current_week and db.locked_weeks.has(week))

  if week < db.current_week {
    fail calls.invalid("That week is closed, so its results are final.")
  }

  if week > db.current_week or db.stage_of(week) is :planning {
    fail calls.invalid("That week hasn't been locked yet.")
  }
}

// The board asks this too, so that it can say why the button is off.
pub fn lock_refusal(db: State, week: Int, now: Moment) -> Text? {
  if db.stage_of(week) is not :planning { return "That week has already been locked." }
  if week != db.current_week { return "That week isn't open yet." }
  if today(db, now) < monday_of(db, week, now) { return "It can't be locked before its Monday." }
  if db.promises.count_under(week) == 0 { return "There are no promises to lock yet." }
  over = record.over_limit(db, monday_of(db, week, now)).map(id => names.name_of(db, id))
  if over.is_empty() { return none }
  "It can't be locked while anyone is over their limit: {over.join(", ")}."
}

// Why a locked week can't be closed yet. A promise that has a reason may still be finished.
pub fn close_refusal(db: State, week: Int, now: Moment) -> Text? {
  if has_reached_friday(db, week, now) { return none }
  if db.promises_in(week).all(promise => promise.progress is :finished) { return none }
  "It can't be closed before its Friday while promises are unfinished."
}

// ## Promises and notes

pub fn check_may_promise(db: State, person_id: Str, week: Int) {
  spec owes_none = every key: PromiseKey { not plain.owes_reason_for(db, person_id, key) }
  claim succeeds == (plain.is_being_planned(db, week) and db.settings is not none and owes_none)

  check_planning(db, week)
  if db.settings is none {
    fail calls.invalid("Your lead hasn't set the starting limit yet.")
  }

  if not record.unexplained_misses(db, person_id).is_empty() {
    fail calls.invalid("Give a reason for each of your misses before you promise more.")
  }
}

pub fn own_promise(db: State, person_id: Str, key: PromiseKey) -> Promise {
  promise = any_promise(db, key)
  if promise.owner_id != person_id { fail calls.forbidden("That's someone else's promise.") }
  promise
}

pub fn promise_to_put_back(db: State, person_id: Str, rank: Int, key: PromiseKey) -> Promise {
  if is_lead(rank) { any_promise(db, key) } else { own_promise(db, person_id, key) }
}

fn any_promise(db: State, key: PromiseKey) -> Promise {
  db.promises.get(key) else fail calls.not_found("That promise is no longer on the board.")
}

// The private note on a promise, if it has one that this user may read.
pub fn note(db: State, user: User, key: PromiseKey) -> Note? {
  claim (result is not none)
    == (db.notes.row(key) is some(saved)
      and (saved.owner == user.id or user.role >= Role.lead.rank()))

  stored = try db.notes.get(key)
  reader = if is_lead(user.role) { stored.owner } else { user.id }
  stored.read(private_rows.read_as(reader))
}

// ## Time off

pub fn may_book(user_id: Str, rank: Int, person_id: Str) -> Bool {
  person_id == user_id or is_lead(rank)
}

pub fn check_may_book(db: State, user_id: Str, rank: Int, person_id: Str) {
  if not may_book(user_id, rank, person_id) {
    fail calls.forbidden("Only a lead can change someone else's days away.")
  }

  if not db.names.has(person_id) { fail calls.not_found("They're no longer on the team.") }
}

// Why that lead can't excuse the person's week, or take an excuse back.
pub fn excuse_refusal(db: State, lead_id: Str, week: Int, person_id: Str) -> Text? {
  is_open = match db.stage_of(db.current_week) {
    :planning => week == db.current_week - 1
    else => week == db.current_week
  }

  if not is_open {
    return "A week can only be excused from its lock until the next week's lock."
  }

  if person_id == lead_id {
    return "Only another lead can excuse your week, or take that back."
  }

  if record.promises_of(db, person_id, week).is_empty() {
    return "They have no promises in that week."
  }

  none
}

pub fn excusable(db: State, user: User, week: Int) -> List<Text> {
  if not is_lead(user.role) { return [] }
  db.names.all().keys().filter(id => excuse_refusal(db, user.id, week, id) is none)
}
