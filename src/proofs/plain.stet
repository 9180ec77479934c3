// Lemmas that tie the real code to plain.stet's definitions.
part of plain

pub proof fn deliveries_split(db: State, person_id: Str, from: Int, at: Int, week: Int) {
  require from <= at <= week
  decreases at - from
  claim deliveries(db, person_id, from, week)
    == deliveries(db, person_id, at, week) + deliveries(db, person_id, from, at)

  if from < at { deliveries_split(db, person_id, from + 1, at, week) }
}

// A walk that finds just the rows that pass `keep`, in order, is the same as filtering all the
// rows.
pub proof fn walk_is_filter(
  db: State,
  found: [(PromiseKey, Promise)],
  keep: fn((PromiseKey, Promise)) -> Bool,
) {
  require found.strictly_sorted((a, b) => a.0 < b.0)
  require every row in found { db.promises.row(row.0) == row.1 and keep(row) }
  require every key: PromiseKey {
    if db.promises.row(key) is some(promise) and keep((key, promise)) {
      found.map(row => row.0).has(key)
    }
  }

  claim found == db.promises.entries().filter(keep)

  kept = db.promises.entries().filter(keep)
  prove db.promises.entries().strictly_sorted((a, b) => a.0 < b.0)
  prove kept.strictly_sorted((a, b) => a.0 < b.0)
  prove every row in found { kept.has(row) }
  prove every row in kept { found.has(row) } by {
    prove db.promises.row(row.0) == row.1
    prove found.map(it => it.0).has(row.0)
  }

  same_members_sorted(found, kept, (a, b) => a.0 < b.0)
}
