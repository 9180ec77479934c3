import ./state { LockedWeek, Settings }

// The team is in Auckland, and its first week was that of March 1.
fn auckland() -> State {
  var db = State { settings: Settings { starting_limit: 8, time_zone: "Pacific/Auckland" } }
  monday = Date.parse("2027-03-01") else never
  db.locked_weeks.insert(1, LockedWeek { monday, starting_limit: 8 })
  db
}

fn monday_at(week: Int, moment: Str) -> Text {
  "{monday_of(auckland(), week, time.parse(moment) else never)}"
}

test "a locked week keeps its dates" { expect monday_at(1, "2031-01-01T00:00:00Z") == "2027-03-01" }

test "the week after one that closes on a Friday begins on the next Monday" {
  expect monday_at(2, "2027-03-05T03:00:00Z") == "2027-03-08"
}

test "a week that isn't locked moves on at midnight on Sunday, in the team's time zone" {
  expect monday_at(2, "2027-03-14T10:59:00Z") == "2027-03-08"
  expect monday_at(2, "2027-03-14T11:00:00Z") == "2027-03-15"
}

test "Friday begins at midnight in the team's time zone, and the week stays past it for good" {
  for moment in ["2027-02-26T12:00:00Z", "2027-03-01T00:00:00Z", "2027-03-04T10:59:59.999Z"] {
    expect not has_reached_friday(auckland(), 1, time.parse(moment) else never)
  }

  for moment in ["2027-03-04T11:00:00Z", "2027-03-09T00:00:00Z", "2131-01-01T00:00:00Z"] {
    expect has_reached_friday(auckland(), 1, time.parse(moment) else never)
  }
}
