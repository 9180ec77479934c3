// Proves that a teammate learns nothing about someone else's private note, not even that there is
// one. Nothing calls this code. Each function makes a call twice, on data that differs only in such
// a note, and claims that the outcome is the same. Add one for each new export that takes `db`,
// unless it's only for leads.
import calls { Edit, Seen }
import time { Date }
import server/backend { Now, Tx, User }
import server/private_rows { Private }
import ../share/promise { Note, Points, Title }
import ./access
import ./account
import ./away
import ./backlog { Task }
import ./board { Card }
import ./history
import ./insights { WeekCount }
import ./outcomes { Explanation }
import ./planning { Terms }
import ./roles { Role }
import ./state { PromiseKey, State, UserName }

// The second world is the first with the note at `key` written, rewritten or removed. A mutation
// starts from the same `tx` in each.
pub data Worlds { first: State, key: PromiseKey, other_note: Private<Note>?, tx: Tx }

fn Worlds.second(self) -> State {
  var db = copy @first
  if @other_note is some(note) { db.notes.put(@key, note) } else { db.notes.remove(@key) }
  db
}

// This doesn't call access.stet, or a mistake there would change the rule along with the code.
fn Worlds.may_tell_apart(self, user: User) -> Bool {
  user.role >= Role.lead.rank()
    or @first.notes.get(@key)?.owner == user.id
    or @other_note?.owner == user.id
}

proof fn same_notes_are_readable(worlds: Worlds, second: State, user: User) {
  require not worlds.may_tell_apart(user) and second.notes.row(worlds.key) == worlds.other_note
  require second.notes.differs_only_at(worlds.first.notes, worlds.key)
  claim every key: PromiseKey {
    access.note(worlds.first, user, key) == access.note(second, user, key)
  }
}

pub type Alike = ProofOnly<Bool>
type Outcome<T, E> = replied(T) | refused(E)

inline fn outcome<T, E>(call: fn() -> T fails E) -> Outcome<T, E> {
  :replied(call() catch refusal { return :refused(refusal) })
}

inline fn Worlds.read_alike<T, E>(self, user: User, query: fn(State) -> T fails E) -> Alike
    fails nothing {
  if @may_tell_apart(user) { return proof_only(true) }
  second = @second()
  proof same_notes_are_readable(self, second, user)
  one = outcome(() => query(@first))
  other = outcome(() => query(second))
  proof_only(identical(one, other))
}

// ## Queries

pub fn my_name(worlds: Worlds, user: User) -> Alike {
  claim result

  worlds.read_alike(user, db => account.my_name(user, db))
}

pub fn away_list(worlds: Worlds, user: User, now: Now) -> Alike {
  claim result

  worlds.read_alike(user, db => away.list(user, db, now))
}

pub fn backlog_list(worlds: Worlds, user: User) -> Alike {
  claim result

  worlds.read_alike(user, db => backlog.list(user, db))
}

// `board.current` reads the store itself, so this is about the call that makes its reply.
pub fn current_board(worlds: Worlds, user: User, now: Now, members: [Text]) -> Alike {
  claim result

  worlds.read_alike(user, db => board.board_of(db, user, db.current_week, now, members))
}

pub fn closed_board(worlds: Worlds, user: User, now: Now, week: Int) -> Alike {
  claim result

  worlds.read_alike(user, db => board.closed(user, db, now, week))
}

pub fn closed_weeks(worlds: Worlds, user: User) -> Alike {
  claim result

  worlds.read_alike(user, db => history.closed_weeks(user, db))
}

pub fn report(worlds: Worlds, user: User, person_id: Text, weeks: WeekCount) -> Alike {
  claim result

  worlds.read_alike(user, db => insights.report(user, db, person_id, weeks))
}

pub fn people(worlds: Worlds, user: User, now: Now, weeks: WeekCount) -> Alike {
  claim result

  worlds.read_alike(user, db => insights.people(user, db, now, weeks))
}

pub fn names(worlds: Worlds, user: User) -> Alike {
  claim result

  worlds.read_alike(user, db => insights.names(user, db))
}

pub fn owed(worlds: Worlds, user: User) -> Alike {
  claim result

  worlds.read_alike(user, db => outcomes.owed(user, db))
}

// ## Mutations

// Besides having the same outcome, the two worlds still differ only in that note afterward.
inline fn Worlds.change_alike<T, E>(
  self,
  user: User,
  mutation: fn(edit State, edit Tx) -> T fails E,
) -> Alike fails nothing {
  if @may_tell_apart(user) { return proof_only(true) }
  second = @second()
  proof same_notes_are_readable(self, second, user)
  (one, first_after, _) = outcome_and_data(copy @first, copy @tx, mutation)
  (other, second_after, _) = outcome_and_data(second, copy @tx, mutation)
  proof_only(
    identical(one, other)
      and identical(State { ..first_after, notes: second_after.notes }, second_after)
      and every key: PromiseKey {
        key == @key or first_after.notes.row(key) == second_after.notes.row(key)
      }
  )
}

inline fn outcome_and_data<T, E>(
  take db: State,
  take tx: Tx,
  mutation: fn(edit State, edit Tx) -> T fails E,
) -> (Outcome<T, E>, State, Tx) {
  given = outcome(() => mutation(edit db, edit tx))
  (given, db, tx)
}

pub fn rename(worlds: Worlds, user: User, name: Edit<UserName>) -> Alike {
  claim result

  worlds.change_alike(user, (db, _) => account.rename(user, edit db, name))
}

pub fn add(worlds: Worlds, user: User, title: Title) -> Alike {
  claim result

  worlds.change_alike(user, (db, tx) => backlog.add(user, edit db, edit tx, title))
}

pub fn reword(worlds: Worlds, user: User, id: Text, title: Edit<Title>) -> Alike {
  claim result

  worlds.change_alike(user, (db, _) => backlog.reword(user, edit db, id, title))
}

pub fn delete(worlds: Worlds, user: User, seen: Seen<Task>) -> Alike {
  claim result

  worlds.change_alike(user, (db, _) => backlog.delete(user, edit db, seen))
}

pub fn promise_new(worlds: Worlds, user: User, week: Int, title: Title, size: Points) -> Alike {
  claim result

  worlds.change_alike(user, (db, tx) => planning.promise_new(edit db, edit tx, week, title, size))
}

pub fn promise_waiting(
  worlds: Worlds,
  user: User,
  week: Int,
  seen: Seen<Task>,
  size: Points,
) -> Alike {
  claim result

  worlds.change_alike(
    user,
    (db, tx) => planning.promise_waiting(edit db, edit tx, week, seen, size),
  )
}

pub fn revise(worlds: Worlds, user: User, week: Int, id: Text, change: Edit<Terms>) -> Alike {
  claim result

  worlds.change_alike(user, (db, tx) => planning.revise(edit db, edit tx, week, id, change))
}

pub fn put_back(worlds: Worlds, user: User, seen: Seen<Card>) -> Alike {
  claim result

  worlds.change_alike(user, (db, tx) => planning.put_back(edit db, edit tx, seen))
}

pub fn set_finished(
  worlds: Worlds,
  user: User,
  id: Text,
  week: Int,
  is_done: Bool,
  has_agreed: Bool,
) -> Alike {
  require worlds.tx.user_id == user.id  // It looks for the caller's own note.
  claim result

  worlds.change_alike(
    user,
    (db, tx) => outcomes.set_finished(
      edit db,
      edit tx,
      id,
      week,
      is_done,
      may_delete_note: has_agreed,
    ),
  )
}

pub fn explain(worlds: Worlds, user: User, id: Text, week: Int, why: Edit<Explanation>) -> Alike {
  claim result

  worlds.change_alike(user, (db, tx) => outcomes.explain(user, edit db, edit tx, id, week, why))
}

pub fn set_booked(
  worlds: Worlds,
  user: User,
  id: Text,
  first: Date,
  last: Date,
  is_booked: Bool,
) -> Alike {
  claim result

  worlds.change_alike(
    user,
    (db, tx) => away.set_booked(edit db, edit tx, id, first, last, is_booked),
  )
}
