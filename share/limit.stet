// The arithmetic of a person's limit.

pub const weeks_that_count = 3

pub fn middle(a: Int, b: Int, c: Int) -> Int {
  claim [a, b, c].has(result)
  claim [a, b, c].count(n => n <= result) >= 2 and [a, b, c].count(n => n >= result) >= 2

  max(min(a, b), min(max(a, b), c))
}

// `delivered` has the points that someone delivered in each of their weeks, the latest first.
pub fn limit_after(delivered: [Int], starting_limit: Int) -> Int {
  claim if delivered.size < 3 { result == starting_limit }
  claim if delivered.size >= 3 {
    result == middle(delivered[0], delivered[1], delivered[2]) + 1
  }

  // However badly their weeks went, nobody is left unable to promise anything.
  claim if starting_limit >= 1 and delivered.all(points => points >= 0) { result >= 1 }

  [latest, second, third, ..] = delivered else return starting_limit
  middle(latest, second, third) + 1
}

// One freak week, however good or bad, can't take a limit outside what the other two would give.
pub proof fn one_week_cannot_swing_it(freak: Int, low: Int, high: Int, starting_limit: Int) {
  require low <= high
  claim low < limit_after([freak, low, high], starting_limit) <= high + 1
  claim low < limit_after([high, freak, low], starting_limit) <= high + 1
  claim low < limit_after([low, high, freak], starting_limit) <= high + 1
}

expect limit_after([], 8) == 8
expect limit_after([20, 20], 8) == 8
expect limit_after([2, 13, 6], 8) == 7
expect limit_after([5, 5, 9], 8) == 6
expect limit_after([0, 0, 0], 8) == 1
expect limit_after([1, 2, 3, 50, 50], 8) == 3

test "the middle value is the one that sorting puts second" (a: u8, b: u8, c: u8) {
  expect middle(a, b, c) == [a, b, c].sorted()[1]
}
