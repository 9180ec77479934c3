// The starting limit and the time zone, which a lead sets.
import calls { Edit }
import tzdata
import server/backend { Now, Staff }
import ../share/promise { Points }
import ./limits
import ./state { Settings, State }

// The defaults are what the form offers until a lead has saved it.
pub data Choices { starting_limit: Points = 8, time_zone: Text = "UTC" }

fn saved_choices(db: State) -> Choices {
  saved = db.settings else return Choices {}
  Choices { starting_limit: saved.starting_limit, time_zone: saved.time_zone }
}

export query current(_: Staff, db: State) -> Choices { saved_choices(db) }

export query time_zones(_: Staff) -> List<Text> { tzdata.names() }

export mutation save(_: Staff, edit db: State, now: Now, change: Edit<Choices>) -> Choices {
  chosen = change.over(saved_choices(db))
  if tzdata.load(chosen.time_zone) is none {
    fail calls.invalid("Choose a time zone from the list, such as Europe/Berlin.")
  }

  before = copy db
  db.settings = Settings { starting_limit: chosen.starting_limit, time_zone: chosen.time_zone }
  advice = "Put some back first, or wait until the week is locked."
  limits.check_nobody_is_squeezed(before, db, now, advice: advice)
  chosen
}
