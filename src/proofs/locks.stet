// Once a week is locked, nobody's limit or days away in it ever change.
part of plain

pub proof fn locked_limits_stand(before: State, after: State, person_id: Text, week: Int) {
  require keeps_the_past(before, after)
  require week <= before.current_week and before.locked_weeks.row(week) is not none
  claim after.locked_weeks.row(week) == before.locked_weeks.row(week)
  claim before.locked_weeks.row(week) is some(locked)
    and limit(after, person_id, week, locked.monday)
      == limit(before, person_id, week, locked.monday)
    and every day: Date {
      if 0 <= day.day_number() - locked.monday.day_number() < 7 {
        is_away(after, person_id, day) == is_away(before, person_id, day)
      }
    }

  same_days(before, after, person_id, week)
  same_deliveries(before, after, person_id, 1, week)
}

// `State.rules` has this proved of every change.
pub spec fn keeps_the_past(before: State, after: State) -> Bool {
  current = before.current_week
  weeks_stand = every week: Int {
    if week != current or before.locked_weeks.row(week) is not none {
      after.locked_weeks.row(week) == before.locked_weeks.row(week)
    }
  }

  days_stand = every id: Text, day: Date {
    if is_in_locked_week(before, day) { is_away(after, id, day) == is_away(before, id, day) }
  }

  points_stand = every id: Text, key: PromiseKey {
    if key.0 < current { earned(after, id, key) == earned(before, id, key) }
  }

  excuses_stand = every key: (Int, Text) {
    is_latest_locked(before, key.0) or after.excuses.row(key) == before.excuses.row(key)
  }

  after.current_week >= current and weeks_stand and days_stand and points_stand and excuses_stand
}

proof fn same_days(before: State, after: State, id: Text, week: Int) {
  require keeps_the_past(before, after)
  claim if before.locked_weeks.row(week) is some(locked) {
    after.locked_weeks.row(week) == locked
      and days_worked(after, id, locked.monday) == days_worked(before, id, locked.monday)
      and every day: Date {
        if 0 <= day.day_number() - locked.monday.day_number() < 7 {
          is_away(after, id, day) == is_away(before, id, day)
        }
      }
  }
}

proof fn same_deliveries(before: State, after: State, id: Text, from: Int, week: Int) {
  require keeps_the_past(before, after)
  require week <= before.current_week and before.locked_weeks.row(week) is not none
  decreases week - from
  claim deliveries(after, id, from, week) == deliveries(before, id, from, week)

  if from < week {
    same_days(before, after, id, from)
    same_points(before, after, id, from)
    prove after.locked_weeks.row(from) == before.locked_weeks.row(from)
    prove after.excuses.row((from, id)) == before.excuses.row((from, id))
    same_deliveries(before, after, id, from + 1, week)
  }
}

// A closed week's reasons may change, but not what each of its promises earned.
proof fn same_points(before: State, after: State, id: Text, week: Int) {
  require keeps_the_past(before, after)
  require week < before.current_week
  claim promises_of(after, id, week).size == promises_of(before, id, week).size
  claim delivered(after, id, week) == delivered(before, id, week)

  same_members_sorted(earnings(before, id, week), earnings(after, id, week), (a, b) => a.0 < b.0)
}

spec fn earned(db: State, id: Text, key: PromiseKey) -> Int? {
  promise = try db.promises.row(key)
  if promise.owner_id != id { return none }
  if promise.progress is :finished { promise.points } else { 0 }
}

spec fn earnings(db: State, id: Text, week: Int) -> [(PromiseKey, Int)] {
  claim result.strictly_sorted((a, b) => a.0 < b.0)
  claim every (key, points) in result { key.0 == week and earned(db, id, key) == points }
  claim every key: PromiseKey {
    if key.0 == week and earned(db, id, key) is some(points) { result.has((key, points)) }
  }

  claim result.size == promises_of(db, id, week).size
  claim result.sum(it => it.1) == delivered(db, id, week)

  db.promises.entries()
    .filter(row => row.0.0 == week and row.1.owner_id == id)
    .map(row => (row.0, if row.1.progress is :finished { Int(row.1.points) } else { 0 }))
}
