// The tasks that are waiting to be promised. The whole team shares them.
import server/backend { Tx, User }
import ./promise { Title }
import ./state { State }

pub data Task { key id: Text, title: Title }

export query list(_: User, db: State) -> List<Task> {
  db.backlog.all().map(row => Task { id: row.key(), title: row.value() })
}

export mutation add(_: User, edit db: State, edit tx: Tx, title: Title) {
  db.backlog.insert(tx.new_id(), title)
}
