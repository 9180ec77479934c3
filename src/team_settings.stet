// The starting limit and the time zone, which a lead sets.
import calls { Edit }
import tzdata
import server/backend { Now, Staff }
import ../share/promise { Points }
import ./account
import ./mondays { monday_of }
import ./record
import ./state { Settings, State }

// The defaults are what the form offers until a lead has saved it.
pub data Choices { starting_limit: Points = 8, time_zone: Text = "UTC" }

fn saved_choices(db: State) -> Choices {
  saved = db.settings else return Choices {}
  Choices { starting_limit: saved.starting_limit, time_zone: saved.time_zone }
}

export query current(_: Staff, db: State) -> Choices { saved_choices(db) }

export query time_zones(_: Staff) -> List<Text> { tzdata.names() }

export mutation save(_: Staff, edit db: State, now: Now, change: Edit<Choices>) -> Choices {
  chosen = change.over(saved_choices(db))
  if tzdata.load(chosen.time_zone) is none {
    fail calls.invalid("Choose a time zone from the list, such as Europe/Berlin.")
  }

  db.settings = Settings { starting_limit: chosen.starting_limit, time_zone: chosen.time_zone }
  if record.anyone_over_limit(db, monday_of(db, db.current_week, now)) is some(person_id) {
    name = account.name_of(db, person_id)
    promised = record.tally(db, person_id, db.current_week).promised
    fail calls.invalid(
      "{name} has already promised {promised} points this week. Put some back first, or wait until the week is locked."
    )
  }

  chosen
}
