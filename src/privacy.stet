// Proves that a teammate learns nothing about someone else's private note, not even that there is
// one. Nothing calls this code. Each function makes a call twice, on data that differs only in such
// a note, and claims that the outcome is the same. Add one for each new export that takes `db`.
import server/backend { Now, User }
import server/private_rows { Private }
import ../share/promise { Note }
import ./access
import ./account
import ./backlog
import ./board
import ./history
import ./insights { WeekCount }
import ./outcomes
import ./roles { Role }
import ./state { PromiseKey, State }

// The second world is the first with the note at `key` written, rewritten or removed.
pub data Worlds { first: State, key: PromiseKey, other_note: Private<Note>? }

fn Worlds.second(self) -> State {
  var db = copy @first
  if @other_note is some(note) { db.notes.put(@key, note) } else { db.notes.remove(@key) }
  db
}

// This doesn't call access.stet, or a mistake there would change the rule along with the code.
fn Worlds.may_tell_apart(self, user: User) -> Bool {
  user.role >= Role.lead.rank()
    or @first.notes.get(@key)?.owner == user.id
    or @other_note?.owner == user.id
}

proof fn same_notes_are_readable(worlds: Worlds, second: State, user: User) {
  require not worlds.may_tell_apart(user) and second.notes.row(worlds.key) == worlds.other_note
  require second.notes.differs_only_at(worlds.first.notes, worlds.key)
  claim every key: PromiseKey {
    access.note(worlds.first, user, key) == access.note(second, user, key)
  }
}

type Outcome<T, E> = replied(T) | refused(E)

inline fn outcome<T, E>(call: fn() -> T fails E) -> Outcome<T, E> {
  :replied(call() catch refusal { return :refused(refusal) })
}

inline fn Worlds.read_alike<T, E>(
  self,
  user: User,
  query: fn(State) -> T fails E,
) -> ProofOnly<Bool> fails nothing {
  if @may_tell_apart(user) { return proof_only(true) }
  second = @second()
  proof same_notes_are_readable(self, second, user)
  one = outcome(() => query(@first))
  other = outcome(() => query(second))
  proof_only(identical(one, other))
}

// ## Queries

pub fn my_name(worlds: Worlds, user: User) -> ProofOnly<Bool> {
  claim result

  worlds.read_alike(user, db => account.my_name(user, db))
}

pub fn backlog_list(worlds: Worlds, user: User) -> ProofOnly<Bool> {
  claim result

  worlds.read_alike(user, db => backlog.list(user, db))
}

// `board.current` reads the store itself, so this is about the call that makes its reply.
pub fn current_board(worlds: Worlds, user: User, now: Now, members: [Text]) -> ProofOnly<Bool> {
  claim result

  worlds.read_alike(user, db => board.board_of(db, user, db.current_week, now, members))
}

pub fn closed_board(worlds: Worlds, user: User, now: Now, week: Int) -> ProofOnly<Bool> {
  claim result

  worlds.read_alike(user, db => board.closed(user, db, now, week))
}

pub fn closed_weeks(worlds: Worlds, user: User) -> ProofOnly<Bool> {
  claim result

  worlds.read_alike(user, db => history.closed_weeks(user, db))
}

pub fn report(worlds: Worlds, user: User, person_id: Text, weeks: WeekCount) -> ProofOnly<Bool> {
  claim result

  worlds.read_alike(user, db => insights.report(user, db, person_id, weeks))
}

pub fn people(worlds: Worlds, user: User, weeks: WeekCount) -> ProofOnly<Bool> {
  claim result

  worlds.read_alike(user, db => insights.people(user, db, weeks))
}

pub fn names(worlds: Worlds, user: User) -> ProofOnly<Bool> {
  claim result

  worlds.read_alike(user, db => insights.names(user, db))
}

pub fn owed(worlds: Worlds, user: User) -> ProofOnly<Bool> {
  claim result

  worlds.read_alike(user, db => outcomes.owed(user, db))
}
