// Refuses a change that would put someone over their limit, which record.stet works out. Each check
// follows the edit that it judges, since a refusal undoes the whole change.
import calls
import time { Date }
import ./mondays { monday_of }
import ./names
import ./plain
import ./record
import ./state { State }

// For a promise that's new or larger.
pub fn check_is_within(db: State, person_id: Str, week: Int, monday: Date) {
  claim succeeds == plain.has_room(db, person_id, week, monday, 0)

  if record.points_left(db, person_id, week, monday) >= 0 { return }
  promised = record.tally(db, person_id, week).promised
  limit = record.limit_of(db, person_id, week, monday)
  fail calls.invalid("That would make {promised} points, and your limit this week is {limit}.")
}

const over_advice = "That would put them over their limit, so put some back first."

// For a change that can lower a limit.
pub fn check_nobody_is_squeezed(
  before: State,
  after: State,
  now: Moment,
  advice: Str = over_advice,
) {
  week = after.current_week
  squeezed = record.squeezed(before, after, monday_of(after, week, now))
  if squeezed.is_empty() { return }
  sentences = squeezed.map(id => {
    promised = record.tally(after, id, week).promised.with_noun("point", "points")
    "{names.name_of(after, id)} has already promised {promised} this week."
  })

  fail calls.invalid("{sentences.join(" ")} {advice}")
}
