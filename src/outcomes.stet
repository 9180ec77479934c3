// How a promise turned out, which only its owner can say.
import calls { Edit }
import server/backend { Tx, User }
import server/private_rows { Private }
import ../share/promise { Note, Promise, Reason }
import ./access
import ./board { Card, card_of }
import ./plain
import ./record
import ./state { State }

// `reason` is none only until one has been given.
pub data Explanation { reason: Reason?, note: Note }

// Finishing a task deletes its reason and any note. The page may not have heard of the note, so it
// says whether its owner agreed to that.
export mutation set_finished(
  edit db: State,
  edit tx: Tx,
  task_id: Text,
  week: Int,
  is_finished: Bool,
  may_delete_note: Bool = false,
) {
  spec was = (old db).promises.row((week, task_id))
  spec is_theirs = was?.owner_id == (old tx).user_id
  spec would_lose_note = is_finished
    and was?.progress != :finished
    and (old db).notes.row((week, task_id))?.owner == (old tx).user_id
  claim succeeds
    == (is_theirs and plain.is_under_way(old db, week) and (may_delete_note or not would_lose_note))
  claim if succeeds {
    (db.promises.row((week, task_id))?.progress == :finished) == is_finished
  }

  // No note goes unless its owner agreed.
  claim if not (may_delete_note and is_theirs) { identical(db.notes, (old db).notes) }

  // No other task gains or loses its points, or its note.
  claim db.promises.differs_only_at((old db).promises, (week, task_id))
  claim db.notes.differs_only_at((old db).notes, (week, task_id))

  access.check_locked(db, week)
  var promise = access.own_promise(db, tx.user_id, (week, task_id))
  if is_finished == (promise.progress is :finished) { return }
  if may_delete_note {
    db.notes.remove((week, task_id))
  } else if is_finished and db.notes.get((week, task_id))?.owner == tx.user_id {
    fail calls.invalid(
      "“{promise.title}” wasn't ticked off, since it now has a private note that this would delete. Tick it again if it's finished."
    )
  }

  promise.progress = if is_finished { :finished } else { :unfinished }
  db.promises.put((week, task_id), promise)
}

// Gives the reason for a miss, or corrects it. It may come before the week closes, as a warning.
export mutation explain(
  user: User,
  edit db: State,
  edit tx: Tx,
  task_id: Text,
  week: Int,
  change: Edit<Explanation>,
) -> Explanation {
  // An explanation that's accepted always settles what was owed.
  claim if succeeds {
    result.reason is some(chosen)
      and db.promises.row((week, task_id))?.progress == :explained(chosen)
  }

  // Of what the team can see, only that reason changes. So the note isn't copied there.
  spec was = (old db).promises.row((week, task_id))
  claim identical(db, State { ..old db, promises: db.promises, notes: db.notes })
  claim db.promises.differs_only_at((old db).promises, (week, task_id))
  claim db.notes.differs_only_at((old db).notes, (week, task_id))
  claim if db.promises.row((week, task_id)) is some(now) {
    was is some(promised) and now == Promise { ..promised, progress: now.progress }
  }

  // Nobody is left owing a reason that they can't give, and what's saved is what they wrote.
  spec old_note = access.note(old db, user, (week, task_id)) else ""
  claim if was is some(missed)
      and change.over(Explanation {
        reason: missed.progress.reason(),
        note: old_note,
      }) returns asked {
    is_locked_or_closed =
      week < (old db).current_week or (old db).locked_weeks.row(week) is not none
    is_due = missed.owner_id == tx.user_id and missed.progress != :finished and is_locked_or_closed
    has_note = if asked.note.is_blank() {
      db.notes.row((week, task_id)) is none
    } else {
      db.notes.row((week, task_id)) == Private(tx.user_id, asked.note)
    }

    succeeds == (is_due and asked.reason is not none)
      and (fails or (result.reason == asked.reason and has_note))
  }

  key = (week, task_id)
  promise = access.own_promise(db, tx.user_id, key)
  if db.stage_of(week) is :planning { fail calls.invalid("That week hasn't been locked yet.") }
  if promise.progress is :finished {
    fail calls.invalid("That task is finished, so it needs no reason.")
  }

  saved = Explanation {
    reason: promise.progress.reason(),
    note: access.note(db, user, key) else "",
  }

  given = change.over(saved)
  reason = given.reason else fail calls.invalid("Choose a reason.")
  db.promises.put(key, Promise { ..promise, progress: :explained(reason) })
  if given.note.is_blank() {
    db.notes.remove(key)
    return Explanation { reason, note: "" }
  }

  db.notes.put(key, Private(tx.user_id, given.note))
  given
}

// The user's misses that have no reason yet.
export query owed(user: User, db: State) -> List<Card> {
  misses = db.promises.get_all(record.unexplained_misses(db, user.id))
  misses.map(((key, promise)) => card_of(db, key, promise))
}
