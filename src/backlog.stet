// The tasks that are waiting to be promised. The whole team shares them.
import calls { Edit, Seen }
import fields
import server/backend { Tx, User }
import ../share/promise { Title }
import ./names
import ./record
import ./state { State }

pub data Task { key id: Text, title: Title, times_missed: Int }

pub Task is fields.Fields

pub fn task_of(db: State, id: Str, title: Title) -> Task {
  Task { id, title, times_missed: record.times_missed(db, id, db.current_week) }
}

// The title of a task that's in the backlog, where anyone on the team may change it.
pub fn waiting_task(db: State, id: Str) -> Title {
  if db.promises.get((db.current_week, id)) is some(promise) {
    fail calls.invalid("{names.name_of(db, promise.owner_id)} has just promised that task.")
  }

  db.backlog.get(id) else fail calls.not_found("That task is no longer in the backlog.")
}

// The store never repeats an id, but a proof doesn't know that unless it's tested here.
pub fn check_unused(db: State, id: Str) {
  claim db.backlog.row(id) is none
  claim every week: Int { db.promises.row((week, id)) is none }

  was_promised = not record.weeks_promised(db, id).is_empty()
  if was_promised or db.backlog.has(id) { panic("a new id has never been used") }
}

// Those that have been missed most come first, and then the oldest.
export query list(_: User, db: State) -> List<Task> {
  tasks = db.backlog.all().map(row => task_of(db, row.key(), row.value()))
  tasks.sorted_by(it => -it.times_missed)
}

export mutation add(_: User, edit db: State, edit tx: Tx, title: Title) {
  id = tx.new_id()
  check_unused(db, id)
  db.backlog.insert(id, title)
}

export mutation reword(_: User, edit db: State, id: Text, title: Edit<Title>) -> Title {
  new_title = title.over(waiting_task(db, id))
  db.backlog.put(id, new_title)
  new_title
}

export mutation delete(_: User, edit db: State, seen: Seen<Task>) {
  id = seen.value.id
  seen.check_unchanged(task_of(db, id, waiting_task(db, id)))
  db.backlog.remove(id)
}
