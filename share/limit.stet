// The arithmetic of a person's limit.

pub const weeks_that_count = 3
pub const working_days = 5

pub fn middle(a: Int, b: Int, c: Int) -> Int {
  claim [a, b, c].has(result)
  claim [a, b, c].count(n => n <= result) >= 2 and [a, b, c].count(n => n >= result) >= 2

  max(min(a, b), min(max(a, b), c))
}

// The full limit. `delivered` has what each of someone's weeks counts as, the latest first.
pub fn limit_after(delivered: [Int], starting_limit: Int) -> Int {
  claim if delivered.size < 3 { result == starting_limit }
  claim if delivered.size >= 3 {
    result == middle(delivered[0], delivered[1], delivered[2]) + 1
  }

  // However badly their weeks went, nobody is left unable to promise anything.
  claim if starting_limit >= 1 and delivered.all(points => points >= 0) { result >= 1 }

  [latest, second, third, ..] = delivered else return starting_limit
  middle(latest, second, third) + 1
}

// One freak week, however good or bad, can't take a limit outside what the other two would give.
pub proof fn one_week_cannot_swing_it(freak: Int, low: Int, high: Int, starting_limit: Int) {
  require low <= high
  claim low < limit_after([freak, low, high], starting_limit) <= high + 1
  claim low < limit_after([high, freak, low], starting_limit) <= high + 1
  claim low < limit_after([low, high, freak], starting_limit) <= high + 1
}

// The part of a full limit that goes with the days worked. It's rounded up.
pub fn limit_for_days(full_limit: Int, days_worked: Int) -> Int {
  claim result == (full_limit * days_worked + 4).floor_div(5)

  // Time away never raises a limit, and only a whole week of it leaves nothing to promise.
  claim if full_limit >= 1 and 0 <= days_worked <= 5 {
    0 <= result <= full_limit and (result == 0) == (days_worked == 0)
  }

  (full_limit * days_worked).ceil_div(working_days)
}

// What someone delivered in one week.
pub data Delivery { points: Int, days_worked: Int }

// What it counts as towards later limits. It's rounded down. A week with no days worked has a limit
// of 0, so it can't be locked with a promise in it, and is never counted.
pub fn Delivery.counts_as(self) -> Int {
  require @days_worked > 0
  claim result * @days_worked <= @points * 5 < (result + 1) * @days_worked

  (@points * working_days).floor_div(@days_worked)
}

// Someone who delivers all that a short week allows loses nothing by having been away.
pub proof fn time_away_costs_nothing(full_limit: Int, days_worked: Int) {
  require 1 <= days_worked <= 5
  claim Delivery { points: limit_for_days(full_limit, days_worked), days_worked }.counts_as()
    >= full_limit
}

expect [0, 1, 2, 3, 4, 5].map(days => limit_for_days(8, days)) == [0, 2, 4, 5, 7, 8]
expect limit_for_days(1, 1) == 1 and limit_for_days(10, 3) == 6
expect [4, 2, 5].map(points => Delivery { points, days_worked: 3 }.counts_as()) == [6, 3, 8]
expect Delivery { points: 7, days_worked: 5 }.counts_as() == 7

expect limit_after([], 8) == 8
expect limit_after([20, 20], 8) == 8
expect limit_after([2, 13, 6], 8) == 7
expect limit_after([5, 5, 9], 8) == 6
expect limit_after([0, 0, 0], 8) == 1
expect limit_after([1, 2, 3, 50, 50], 8) == 3

test "the middle value is the one that sorting puts second" (a: u8, b: u8, c: u8) {
  expect middle(a, b, c) == [a, b, c].sorted()[1]
}
