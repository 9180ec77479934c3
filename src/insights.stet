// The figures behind the charts. They count closed weeks only.
part proofs/insights

import fields
import time { Date }
import server/backend { Now, User }
import ../share/promise { Promise, Reason, Tally }
import ./mondays { monday_of }
import ./plain
import ./record
import ./state { State, UserName }

pub type WeekCount = Int where 1 <= it <= 52, "Choose from 1 to 52 weeks."

// In a report on the whole team, `limit` is none and no week is excused.
pub data WeekResult { key number: Int, monday: Date, tally: Tally, limit: Int?, is_excused: Bool }

pub data ReasonCount { key reason: Reason, misses: Int, points: Int }

pub data Report {
  weeks: List<WeekResult>,
  total: Tally,
  reasons: List<ReasonCount>,
  unexplained: Int,
}

// `limit` is the one that they have this week.
pub data PersonResult { key id: Text, name: Text, tally: Tally, percent_kept: Int, limit: Int }

pub PersonResult is fields.Fields

// Covers one person, or the whole team if `person_id` is empty. The oldest week comes first.
export query report(_: User, db: State, person_id: Text, week_count: WeekCount) -> Report {
  claim succeeds and are_the_period(db, result.weeks.map(week => week.number), week_count)
  claim succeeds and every week in result.weeks { is_true_week(week, db, person_id) }
  claim succeeds and adds_up_its_weeks(result, db, person_id)

  // No miss is hidden, or counted twice.
  claim succeeds
    and result.reasons.sum(it => it.misses) + result.unexplained
      == result.total.made - result.total.kept

  is_team = person_id.is_empty()
  var weeks = List<WeekResult>(), all_promises = List<Promise>()
  period = latest_weeks(db, week_count)
  for at, (number, monday) in period {
    invariant weeks.map(week => week.number) == period[..at].map(week => week.0)
    invariant every week in weeks { is_true_week(week, db, person_id) }
    invariant all_promises == weeks.flat_map(week => charted(db, person_id, week.number))

    promises = if is_team {
      db.promises_in(number)
    } else {
      record.promises_of(db, person_id, number)
    }

    limit = if is_team { none } else { some(record.limit_of(db, person_id, number, monday)) }
    is_excused = db.excuses.has((number, person_id))
    weeks.push(WeekResult { number, monday, tally: Tally.of(promises), limit, is_excused })
    all_promises.append(promises)
  }

  Report {
    weeks,
    total: Tally.of(all_promises),
    reasons: common_reasons(all_promises),
    unexplained: all_promises.count(promise => promise.progress is :unfinished),
  }
}

// Everyone who made a promise in those weeks.
export query people(_: User, db: State, now: Now, week_count: WeekCount) -> List<PersonResult> {
  spec its_monday = monday_of(db, db.current_week, now)
  claim succeeds and every person in result {
    is_true_person(person, db, latest_weeks(db, week_count), its_monday)
  }

  claim succeeds and every id: Text {
    is_active =
      db.names.row(id) is not none and promises_over(db, id, latest_weeks(db, week_count)).size > 0
    is_active == any person in result { person.id == id }
  }

  (weeks, monday) = (latest_weeks(db, week_count), monday_of(db, db.current_week, now))
  var results = List<PersonResult>()
  everyone = db.names.all().to_list()
  for at, (id, name) in everyone {
    invariant every (done, _) in everyone[..at] {
      promises_over(db, done, weeks).is_empty() or any person in results { person.id == done }
    }

    tally = Tally.of(weeks.flat_map(((number, _)) => record.promises_of(db, id, number)))
    if tally.made == 0 { continue }
    limit = record.limit_of(db, id, db.current_week, monday)
    results.push(PersonResult { id, name, tally, percent_kept: tally.percent_kept(), limit })
  }

  results
}

// Everyone's name, by id.
export query names(_: User, db: State) -> Map<Text, UserName> { db.names.all().to_map() }

fn latest_weeks(db: State, count: WeekCount) -> List<(Int, Date)> {
  claim are_the_period(db, result.map(week => week.0), count)
  claim every (number, monday) in result { db.locked_weeks.row(number)?.monday == monday }

  closed = db.locked_weeks.all().from(db.current_week - count).before(db.current_week)
  closed.to_list().map(((number, locked)) => (number, locked.monday))
}

// The commonest comes first. Of two that tie, it's the one that cost more points.
fn common_reasons(promises: [Promise]) -> List<ReasonCount> {
  claim are_reasons_of(result, promises)
  claim result.sum(it => it.misses) == promises.count(it => it.progress is :explained(_))

  counts = Reason.all.map(reason => {
    missed = Tally.of(promises.filter(promise => promise.progress == :explained(reason)))
    ReasonCount { reason, misses: missed.made, points: missed.promised }
  })

  ranked = counts.filter(it => it.misses > 0).sorted_by(it => (-it.misses, -it.points))
  prove are_reasons_of(ranked, promises)
  proof each_miss_has_one_reason(ranked, promises)
  ranked
}

// ## What the figures mean, for the claims above

// Each week of the period comes once, the oldest first.
spec fn are_the_period(db: State, weeks: [Int], count: Int) -> Bool {
  weeks.strictly_sorted((a, b) => a < b)
    and every week: Int { weeks.has(week) == is_in_period(db, week, count) }
}

// Whether the week is among the latest `count` that have been closed.
spec fn is_in_period(db: State, week: Int, count: Int) -> Bool {
  db.current_week - count <= week < db.current_week and db.locked_weeks.row(week) is not none
}

// An empty id stands for the whole team.
spec fn charted(db: State, person_id: Str, week: Int) -> [Promise] {
  if person_id == "" { plain.promises_in(db, week) } else { plain.promises_of(db, person_id, week) }
}

// Each reason that was given is listed once, with its own misses, and the commonest comes first.
spec fn are_reasons_of(counts: [ReasonCount], promises: [Promise]) -> Bool {
  are_right = every counted in counts {
    missed = promises.filter(it => it.progress == :explained(counted.reason))
    counted.misses == missed.size
      and missed.size > 0
      and counted.points == missed.sum(it => it.points)
  }

  has_each = every promise in promises {
    if promise.progress is :explained(reason) {
      any counted in counts { counted.reason == reason }
    }
  }

  are_ranked = every j in 0..counts.size {
    every i in 0..j {
      counts[i].reason != counts[j].reason and counts[i].misses >= counts[j].misses
    }
  }

  are_right and has_each and are_ranked
}

spec fn is_true_week(week: WeekResult, db: State, person_id: Str) -> Bool {
  plain.is_tally_of(week.tally, charted(db, person_id, week.number))
    and db.locked_weeks.row(week.number)?.monday == week.monday
    and week.is_excused == (db.excuses.row((week.number, person_id)) is not none)
    and if week.limit is some(limit) {
      limit == plain.limit(db, person_id, week.number, week.monday)
    } else {
      person_id == ""
    }
}

spec fn adds_up_its_weeks(figures: Report, db: State, person_id: Str) -> Bool {
  promises = figures.weeks.flat_map(week => charted(db, person_id, week.number))
  plain.is_tally_of(figures.total, promises)
    and are_reasons_of(figures.reasons, promises)
    and figures.unexplained == promises.count(promise => promise.progress is :unfinished)
}

spec fn promises_over(db: State, person_id: Str, weeks: [(Int, Date)]) -> [Promise] {
  weeks.flat_map(((number, _)) => plain.promises_of(db, person_id, number))
}

spec fn is_true_person(
  person: PersonResult,
  db: State,
  weeks: [(Int, Date)],
  monday: Date,
) -> Bool {
  db.names.row(person.id) == person.name
    and plain.is_tally_of(person.tally, promises_over(db, person.id, weeks))
    and person.percent_kept == person.tally.percent_kept()
    and person.limit == plain.limit(db, person.id, db.current_week, monday)
}
