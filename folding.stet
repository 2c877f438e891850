// What it means to fold a plain list. Each part of a queue claims to fold as its list would.

// Where a fold has got to.
pub spec type Outcome<A, E> = so_far(A) | stopped(E)

// Calls `combine` with the result so far and each item in turn, until it fails.
pub spec fn list_fold<T: Owned, A, E>(
  items: [T],
  start: Outcome<A, E>,
  combine: fn(take A, T) -> A fails E,
) -> Outcome<A, E> {
  claim if start is not :so_far(_) { identical(result, start) }

  last = items.last() else return start
  earlier = list_fold(items[..items.size - 1], start, combine)
  :so_far(folded) = earlier else return earlier
  Outcome<A, E>.so_far(combine(folded, last)) catch problem { :stopped(problem) }
}

// A list can be folded a piece at a time.
pub proof fn fold_of_joined<T: Owned, A, E>(
  older: [T],
  newer: [T],
  start: Outcome<A, E>,
  combine: fn(take A, T) -> A fails E,
) {
  claim identical(
    list_fold(older + newer, start, combine),
    list_fold(newer, list_fold(older, start, combine), combine),
  )
}
