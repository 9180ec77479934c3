// The figures behind the charts. They count closed weeks only.
import fields
import time { Date }
import server/backend { User }
import ../share/promise { Promise, Reason, Tally }
import ./record
import ./state { State, UserName }

pub type WeekCount = Int where 1 <= it <= 52, "Choose from 1 to 52 weeks."

// `limit` is none in a report on the whole team.
pub data WeekResult { key number: Int, monday: Date, tally: Tally, limit: Int? }

pub data ReasonCount { key reason: Reason, misses: Int, points: Int }

pub data Report {
  weeks: List<WeekResult>,
  total: Tally,
  reasons: List<ReasonCount>,
  unexplained: Int,
}

// `limit` is the one that they have this week.
pub data PersonResult { key id: Text, name: Text, tally: Tally, percent_kept: Int, limit: Int }

pub PersonResult is fields.Fields

// Covers one person, or the whole team if `person_id` is empty. The oldest week comes first.
export query report(_: User, db: State, person_id: Text, week_count: WeekCount) -> Report {
  is_team = person_id.is_empty()
  var weeks = List<WeekResult>(), all_promises = List<Promise>()
  for (number, monday) in latest_weeks(db, week_count) {
    promises = if is_team {
      db.promises_in(number)
    } else {
      record.promises_of(db, person_id, number)
    }

    limit = if is_team { none } else { some(record.limit_of(db, person_id, number)) }
    weeks.push(WeekResult { number, monday, tally: Tally.of(promises), limit })
    all_promises.append(promises)
  }

  Report {
    weeks,
    total: Tally.of(all_promises),
    reasons: common_reasons(all_promises),
    unexplained: all_promises.count(promise => promise.progress is :unfinished),
  }
}

// Everyone who made a promise in those weeks.
export query people(_: User, db: State, week_count: WeekCount) -> List<PersonResult> {
  weeks = latest_weeks(db, week_count)
  var results = List<PersonResult>()
  for (id, name) in db.names.all().to_list() {
    tally = Tally.of(weeks.flat_map(((number, _)) => record.promises_of(db, id, number)))
    if tally.made == 0 { continue }
    limit = record.limit_of(db, id, db.current_week)
    results.push(PersonResult { id, name, tally, percent_kept: tally.percent_kept(), limit })
  }

  results
}

// Everyone's name, by id.
export query names(_: User, db: State) -> Map<Text, UserName> { db.names.all().to_map() }

fn latest_weeks(db: State, count: WeekCount) -> List<(Int, Date)> {
  closed = db.locked_weeks.all().from(db.current_week - count).before(db.current_week)
  closed.map(row => (row.key(), row.value().monday))
}

// The commonest comes first. Of two that tie, it's the one that cost more points.
fn common_reasons(promises: [Promise]) -> List<ReasonCount> {
  counts = Reason.all.map(reason => {
    missed = Tally.of(promises.filter(promise => promise.progress == :explained(reason)))
    ReasonCount { reason, misses: missed.made, points: missed.promised }
  })

  counts.filter(it => it.misses > 0).sorted_by(it => (-it.misses, -it.points))
}
