// Why the reasons' counts add up to the explained misses.
part of insights

proof fn each_miss_has_one_reason(counts: [ReasonCount], promises: [Promise]) {
  require are_reasons_of(counts, promises)
  claim counts.sum(it => it.misses) == promises.count(it => it.progress is :explained(_))

  // In a table of reasons by promises, each explained miss has a single 1 in its column.
  prove every promise in promises {
    counts.sum(it => share_in(it, promise)) == if promise.progress is :explained(_) { 1 } else { 0 }
  } by {
    if counts.find_where(it => promise.progress == :explained(it.reason)) is some(at) {
      sum_differs_at(counts, at, it => share_in(it, promise), _ => 0)
    }
  }

  sum_by_rows_or_columns(
    counts,
    promises,
    (counted, promise) => share_in(counted, promise),
    it => it.misses,
    promise => if promise.progress is :explained(_) { 1 } else { 0 },
  )
}

spec fn share_in(counted: ReasonCount, promise: Promise) -> Int {
  if promise.progress == :explained(counted.reason) { 1 } else { 0 }
}
