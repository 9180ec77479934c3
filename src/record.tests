import ../share/promise { Points, Progress }
import ./state { LockedWeek, Settings }

// The first week begins on March 1, 2027. Day 0 of a week is its Monday.
fn day_of(week: Int, day: Int = 0) -> Date {
  Date { year: 2027, month: 3, day: 1 }.plus_days(7 * (week - 1) + day) else never
}

fn limit_in(db: State, person_id: Str, week: Int) -> Int {
  limit_of(db, person_id, week, day_of(week))
}

fn recent_points(db: State, week: Int) -> List<Int> {
  recent_deliveries(db, "ann", week).map(it => it.points)
}

// Each row is a week, an owner, a size and how it ended. The starting limit is 8.
fn team(current_week: Int, rows: [(Int, Str, Points, Progress)]) -> State {
  var db = State { current_week, settings: Settings { starting_limit: 8, time_zone: "UTC" } }
  for week in 1..current_week {
    db.locked_weeks.insert(week, LockedWeek { monday: day_of(week), starting_limit: 8 })
  }

  for i, (week, owner_id, points, progress) in rows {
    db.promises.insert((week, "{i}"), Promise { owner_id, title: "Task", points, progress })
  }

  db
}

test "a limit comes from the owner's last three weeks, and from nobody else's" {
  db = team(5, [
    (1, "ann", 9, :finished),
    (2, "ann", 2, :finished),
    (3, "ann", 3, :finished),
    (3, "ann", 1, :finished),
    (3, "bo", 7, :finished),
    (4, "ann", 6, :finished),
  ])
  expect recent_points(db, 5) == [6, 4, 2] and limit_in(db, "ann", 5) == 5
  expect recent_points(db, 4) == [4, 2, 9]
  expect limit_in(db, "ann", 3) == 8 and limit_in(db, "bo", 5) == 8
}

test "a week off is skipped, but a week of misses counts as zero" {
  db = team(7, [
    (1, "ann", 5, :finished),
    (3, "ann", 5, :explained(:away)),
    (5, "ann", 5, :unfinished),
  ])
  expect recent_points(db, 7) == [0, 0, 5] and limit_in(db, "ann", 7) == 1
}

test "a date counts once, only for whoever is away, and only from Monday to Friday" {
  var db = team(1, [])
  for day in [-1, 0, 4, 5, 6, 7] { db.bookings.put(("ann", day_of(1, day: day)), ()) }
  db.holidays.put(day_of(1, day: 4), ())
  expect days_away(db, "ann", day_of(1)) == [day_of(1), day_of(1, day: 4)]
  expect limit_in(db, "ann", 1) == 5 and limit_in(db, "bo", 1) == 7
}

test "a short week counts as a whole one at the same pace" {
  var db = team(4, [(1, "ann", 4, :finished), (2, "ann", 2, :finished), (3, "ann", 5, :finished)])
  for week in 1..=4 {
    db.bookings.put(("ann", day_of(week, day: 3)), ())
    db.holidays.put(day_of(week, day: 4), ())
  }

  expect full_limit_of(db, "ann", 4) == 7 and limit_in(db, "ann", 4) == 5
}

test "someone at their limit isn't over it, and each who is over is listed once" {
  at_limit = team(1, [(1, "ann", 8, :unfinished), (1, "bo", 8, :unfinished)])
  expect over_limit(at_limit, day_of(1)).is_empty()
  over = team(1, [(1, "bo", 8, :unfinished), (1, "ann", 9, :unfinished), (1, "bo", 1, :unfinished)])
  expect over_limit(over, day_of(1)) == ["bo", "ann"]
}

test "a reason is owed only for one's own unexplained misses in closed weeks" {
  db = team(2, [
    (1, "ann", 1, :unfinished),
    (1, "ann", 1, :explained(:blocked)),
    (1, "ann", 1, :finished),
    (1, "bo", 1, :unfinished),
    (2, "ann", 1, :unfinished),
  ])
  expect unexplained_misses(db, "ann") == [(1, "0")]
}

type SomeWeek = Int where 1 <= it <= 7

test "limits match a plain model" (history: List<(SomeWeek, Bool, Points, Progress)>) {
  var rows = List<(Int, Str, Points, Progress)>(), delivered = Map<Int, Int>()
  for (week, is_anns, points, progress) in history {
    rows.push((week, if is_anns { "ann" } else { "bo" }, points, progress))
    if is_anns {
      delivered.get_or_insert(week, 0) += if progress is :finished { points } else { 0 }
    }
  }

  db = team(8, rows)
  for week in 1..=8 {
    hers = delivered.keys().filter(it => it < week).sorted().map(it => delivered.get(it) else never)
    expected = if hers.size < 3 { 8 } else { hers[hers.size - 3..].sorted()[1] + 1 }
    expect limit_in(db, "ann", week) == expected
  }
}
