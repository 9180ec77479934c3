// A lead excuses someone's week, so that their later limits skip it.
import calls
import server/backend { Staff, Tx }
import ./access
import ./limits
import ./mondays { monday_of }
import ./plain
import ./state { State }

export mutation set_excused(
  _: Staff,
  edit db: State,
  edit tx: Tx,
  week: Int,
  person_id: Text,
  is_excused: Bool,
) {
  spec is_allowed = person_id != (old tx).user_id
    and plain.promises_of(old db, person_id, week).size > 0
    and plain.is_latest_locked(old db, week)
  claim if monday_of(old db, db.current_week, tx.now) returns monday {
    succeeds == (is_allowed and plain.squeezes_nobody(old db, db, monday))
  }

  // What's judged is just what was asked for. The store undoes it if it's refused.
  claim if is_allowed {
    (db.excuses.row((week, person_id)) is not none) == is_excused
  }

  claim identical(db, State { ..old db, excuses: db.excuses })
  claim db.excuses.differs_only_at((old db).excuses, (week, person_id))

  if access.excuse_refusal(db, tx.user_id, week, person_id) is some(reason) {
    fail calls.invalid(reason)
  }

  before = copy db
  if not is_excused {
    db.excuses.remove((week, person_id))
  } else if not db.excuses.has((week, person_id)) {
    db.excuses.insert((week, person_id), tx.user_id)
  }

  limits.check_nobody_is_squeezed(before, db, tx.now)
}
