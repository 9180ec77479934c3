// Lemmas that tie the real code to plain.stet's definitions.
part of plain

pub type Row = (PromiseKey, Promise)

pub proof fn deliveries_split(db: State, person_id: Str, from: Int, at: Int, week: Int) {
  require from <= at <= week
  decreases at - from
  claim deliveries(db, person_id, from, week)
    == deliveries(db, person_id, at, week) + deliveries(db, person_id, from, at)

  if from < at { deliveries_split(db, person_id, from + 1, at, week) }
}

// A walk that finds just the rows that pass `keep`, in order, is the same as filtering all the
// rows.
pub proof fn walk_is_filter(db: State, found: [Row], keep: fn(Row) -> Bool) {
  require found.strictly_sorted((a, b) => a.0 < b.0)
  require every row in found { db.promises.row(row.0) == row.1 and keep(row) }
  require every key: PromiseKey {
    if db.promises.row(key) is some(promise) and keep((key, promise)) {
      found.map(row => row.0).has(key)
    }
  }

  claim found == db.promises.entries().filter(keep)

  kept = db.promises.entries().filter(keep)
  prove db.promises.entries().strictly_sorted((a, b) => a.0 < b.0)
  prove kept.strictly_sorted((a, b) => a.0 < b.0)
  prove every row in kept { found.has(row) } by {
    prove db.promises.row(row.0) == row.1
    prove found.map(it => it.0).has(row.0)
  }

  same_members_sorted(found, kept, (a, b) => a.0 < b.0)
}

// Making or resizing a promise moves its owner's total by the difference, and not their limit.
pub proof fn after_promising(before: State, after: State, key: PromiseKey, person_id: Str) {
  require after.promises.differs_only_at(before.promises, key)
  require identical(after, State { ..before, promises: after.promises, backlog: after.backlog })
  claim every monday: Date {
    limit(after, person_id, key.0, monday) == limit(before, person_id, key.0, monday)
  }

  claim promised(after, person_id, key.0) - points_at(after, key, person_id)
    == promised(before, person_id, key.0) - points_at(before, key, person_id)

  earlier_weeks_stand(before, after, key, person_id, 1)
  other_rows_stand(before, after, key, row => is_beside(row, key, person_id))
  promised_beside(before, key, person_id)
  promised_beside(after, key, person_id)
}

// Locking a week changes none of the weeks that its limits come from.
pub proof fn after_locking(before: State, after: State, id: Str, from: Int) {
  require identical(after, State { ..before, locked_weeks: after.locked_weeks })
  require after.locked_weeks.differs_only_at(before.locked_weeks, before.current_week)
  decreases before.current_week - from
  claim deliveries(after, id, from, before.current_week)
    == deliveries(before, id, from, before.current_week)

  if from < before.current_week { after_locking(before, after, id, from + 1) }
}

pub spec fn points_at(db: State, key: PromiseKey, person_id: Str) -> Int {
  promise = db.promises.row(key) else return 0
  if promise.owner_id == person_id { promise.points } else { 0 }
}

// Whether the row is another of their promises in the same week.
spec fn is_beside(row: Row, key: PromiseKey, person_id: Str) -> Bool {
  row.0 != key and row.0.0 == key.0 and row.1.owner_id == person_id
}

proof fn promised_beside(db: State, key: PromiseKey, person_id: Str) {
  spec beside = db.promises.entries().filter(row => is_beside(row, key, person_id))
  claim promised(db, person_id, key.0)
    == points_at(db, key, person_id) + beside.sum(row => row.1.points)

  rows = db.promises.entries()
  filter_sum(rows, row => is_beside(row, key, person_id), row => row.1.points)
  filter_sum(rows, row => row.0.0 == key.0 and row.1.owner_id == person_id, row => row.1.points)
  if rows.find_where(row => row.0 == key) is some(at) {
    sum_differs_at(
      rows,
      at,
      row => if row.0.0 == key.0 and row.1.owner_id == person_id { row.1.points } else { 0 },
      row => if is_beside(row, key, person_id) { row.1.points } else { 0 },
    )
  } else {
    filter_same(
      rows,
      row => is_beside(row, key, person_id),
      row => row.0.0 == key.0 and row.1.owner_id == person_id,
    )
  }
}

proof fn earlier_weeks_stand(before: State, after: State, key: PromiseKey, id: Str, from: Int) {
  require after.promises.differs_only_at(before.promises, key)
  require identical(after, State { ..before, promises: after.promises, backlog: after.backlog })
  decreases key.0 - from
  claim deliveries(after, id, from, key.0) == deliveries(before, id, from, key.0)

  if from < key.0 {
    other_rows_stand(before, after, key, row => row.0.0 == from and row.1.owner_id == id)
    earlier_weeks_stand(before, after, key, id, from + 1)
  }
}

proof fn other_rows_stand(before: State, after: State, key: PromiseKey, keep: fn(Row) -> Bool) {
  require after.promises.differs_only_at(before.promises, key)
  require every promise: Promise { not keep((key, promise)) }
  claim before.promises.entries().filter(keep) == after.promises.entries().filter(keep)

  prove before.promises.entries().strictly_sorted((a, b) => a.0 < b.0)

  walk_is_filter(after, before.promises.entries().filter(keep), keep)
}
