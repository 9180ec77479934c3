// Making promises and changing them, before the week is locked.
import calls { Edit, Seen }
import server/backend { Tx }
import ../share/promise { Points, Promise, Title }
import ./access
import ./backlog { Task, task_of }
import ./board { Card, card_of }
import ./limits
import ./mondays { monday_of }
import ./plain
import ./record
import ./state { State }

pub data Terms { title: Title, points: Points }

// Promises a task that isn't in the backlog.
export mutation promise_new(edit db: State, edit tx: Tx, week: Int, title: Title, points: Points) {
  claim if monday_of(old db, week, tx.now) returns monday {
    succeeds == plain.may_promise(old db, tx.user_id, week, monday, points)
  }

  claim if succeeds {
    plain.promised(db, tx.user_id, week) == plain.promised(old db, tx.user_id, week) + points
  }

  access.check_may_promise(db, tx.user_id, week)
  key = (week, tx.new_id())
  backlog.check_unused(db, key.1)
  db.promises.insert(key, Promise { owner_id: tx.user_id, title, points })
  proof plain.after_promising(old db, db, key, tx.user_id)
  limits.check_is_within(db, tx.user_id, week, monday_of(db, week, tx.now))
}

export mutation promise_waiting(
  edit db: State,
  edit tx: Tx,
  week: Int,
  seen: Seen<Task>,
  points: Points,
) {
  spec task = seen.value
  spec is_as_seen = (old db).backlog.row(task.id) == task.title
    and (old db).promises.row((week, task.id)) is none
    and record.times_missed(old db, task.id, week) == task.times_missed
  claim if monday_of(old db, week, tx.now) returns monday {
    succeeds == (is_as_seen and plain.may_promise(old db, tx.user_id, week, monday, points))
  }

  claim if succeeds {
    db.promises.row((week, task.id)) == Promise { owner_id: tx.user_id, title: task.title, points }
  }

  task_id = seen.value.id
  access.check_may_promise(db, tx.user_id, week)
  title = backlog.waiting_task(db, task_id)
  seen.check_unchanged(task_of(db, task_id, title))
  db.backlog.remove(task_id)
  db.promises.insert((week, task_id), Promise { owner_id: tx.user_id, title, points })
  proof plain.after_promising(old db, db, (week, task_id), tx.user_id)
  limits.check_is_within(db, tx.user_id, week, monday_of(db, week, tx.now))
}

export mutation revise(
  edit db: State,
  edit tx: Tx,
  week: Int,
  task_id: Text,
  change: Edit<Terms>,
) -> Terms {
  spec own = (old db).promises.row((week, task_id))
  claim if own is some(was)
      and monday_of(old db, week, tx.now) returns monday
      and change.over(Terms { title: was.title, points: was.points }) returns asked {
    succeeds
        == (plain.is_being_planned(old db, week)
          and was.owner_id == tx.user_id
          and (asked.points <= was.points
            or plain.has_room(old db, tx.user_id, week, monday, asked.points - was.points)))
      and (fails
        or db.promises.row((week, task_id))
          == Promise { ..was, title: asked.title, points: asked.points })
  }

  access.check_planning(db, week)
  saved = access.own_promise(db, tx.user_id, (week, task_id))
  terms = change.over(Terms { title: saved.title, points: saved.points })
  db.promises.put((week, task_id), Promise { ..saved, title: terms.title, points: terms.points })
  proof plain.after_promising(old db, db, (week, task_id), tx.user_id)

  // Someone whose week has moved on to shorter dates may be over their limit already.
  if terms.points > saved.points {
    limits.check_is_within(db, tx.user_id, week, monday_of(db, week, tx.now))
  }

  terms
}

// Withdraws a promise, and leaves its task in the backlog.
export mutation put_back(edit db: State, edit tx: Tx, seen: Seen<Card>) {
  Card { week, task_id, .. } = seen.value
  access.check_planning(db, week)
  saved = access.promise_to_put_back(db, tx.user_id, tx.role, (week, task_id))
  seen.check_unchanged(card_of(db, (week, task_id), saved))
  if saved.progress is :finished { panic("nothing is finished before its week is locked") }
  db.promises.remove((week, task_id))
  db.backlog.put(task_id, saved.title)
}
