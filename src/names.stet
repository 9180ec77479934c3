// The names that the team knows people by. Nobody is given one that someone else has.
import calls
import unicode
import ./state { State, UserName }

pub fn name_of(db: State, person_id: Str) -> Text { db.names.get(person_id) else "" }

// Two names count as the same if this gives the same for both.
pub fn normalized(name: Str) -> Text { unicode.name_key(unicode.words(name).join(" ")) }

expect normalized(" ann  LEE ") == normalized("Ann Lee")
expect normalized("\u{a0}Ann\t\u{a0}Lee\n") == normalized("Ann Lee")
expect normalized("ÉLODIE") == normalized("e\u{301}lodie")
expect normalized("AnnLee") != normalized("Ann Lee")
expect normalized("Élodie") != normalized("Elodie")

// Someone may always keep the name that they have, even if an older release let another share it.
pub fn give(edit db: State, person_id: Str, name: UserName) {
  claim succeeds == (is_called(old db, person_id, name) or not is_in_use(old db, name))
  claim if succeeds { db.names.row(person_id) == name }
  claim db.names.differs_only_at((old db).names, person_id)

  is_own = db.names.get(person_id) is some(current) and normalized(current) == normalized(name)
  if not is_own and is_taken(db, name) {
    fail calls.invalid("Someone on the team already has that name.", field: "name")
  }

  db.names.put(person_id, name)
}

// "Admin", or else the first that's free of "Admin 2", "Admin 3" and so on.
pub fn free_for_admin(db: State) -> UserName {
  claim not is_in_use(db, result)

  var name: Text = "Admin", number = 1
  while is_taken(db, name) {
    number += 1
    name = "Admin {number}"
  }

  UserName.of(name) else panic("that's short enough")
}

fn is_taken(db: State, name: Str) -> Bool {
  claim result == is_in_use(db, name)

  wanted = normalized(name)
  namesake = db.names.all().to_list().first_where(((_, other)) => normalized(other) == wanted)
  prove if namesake is some((person_id, _)) { is_called(db, person_id, name) }
  namesake is not none
}

spec fn is_called(db: State, person_id: Str, name: Str) -> Bool {
  db.names.row(person_id) is some(theirs) and normalized(theirs) == normalized(name)
}

spec fn is_in_use(db: State, name: Str) -> Bool {
  any person_id: Text { is_called(db, person_id, name) }
}
