// What it means to fold a plain list. Each part of a queue claims to fold as its list would.

// Where a fold has got to. It's `stopped` if `combine` failed, and `unfinished` if that panicked or
// never returned.
internal spec type Outcome<A, E> = so_far(A) | stopped(E) | unfinished

// Calls `combine` with the result so far and each item in turn, until it fails.
internal spec fn list_fold<T: Owned, A, E>(
  items: [T],
  start: Outcome<A, E>,
  combine: fn(take A, T) -> A fails E,
) -> Outcome<A, E> {
  claim if start is not :so_far(_) { identical(result, start) }

  last = items.last() else return start
  earlier = list_fold(items[..items.size - 1], start, combine)
  :so_far(folded) = earlier else return earlier
  if combine(folded, last) returns next { return :so_far(next) }
  if combine(folded, last) fails problem { return :stopped(problem) }
  :unfinished
}

// A list can be folded a piece at a time.
internal proof fn fold_of_joined<T: Owned, A, E>(
  earlier: [T],
  later: [T],
  start: Outcome<A, E>,
  combine: fn(take A, T) -> A fails E,
) {
  claim identical(
    list_fold(earlier + later, start, combine),
    list_fold(later, list_fold(earlier, start, combine), combine),
  )
}

// Whether this function adds its item to the end of the list.
internal spec fn appends<T: Owned + Copy, E>(
  append: fn(take List<T>, T) -> List<T> fails E,
) -> Bool {
  every list: List<T> {
    every item: T {
      if append(list, item) returns longer { identical(longer, list + [item]) }
    }
  }
}

// A fold that appends each item to an empty list gives the items.
internal proof fn fold_collects<T: Owned + Copy, E>(
  items: [T],
  append: fn(take List<T>, T) -> List<T> fails E,
) {
  require appends(append)
  claim if list_fold(items, Outcome<List<T>, E>.so_far([]), append) is :so_far(list) {
    identical(list, items)
  }

  if items.size > 0 { fold_collects(items[..items.size - 1], append) }
}

// The next two say the same of a list of borrows, whose items needn't be copyable.

internal spec fn lends<T: Owned, E>(
  lend: fn(take List<read T>, T) -> List<read T> fails E,
) -> Bool {
  every list: List<read T> {
    every item: T {
      if lend(list, item) returns longer { identical(longer, list + [item]) }
    }
  }
}

internal proof fn fold_lends<T: Owned, E>(
  items: [T],
  lend: fn(take List<read T>, T) -> List<read T> fails E,
) {
  require lends(lend)
  claim if list_fold(items, Outcome<List<read T>, E>.so_far([]), lend) is :so_far(list) {
    identical(list, items)
  }

  if items.size > 0 { fold_lends(items[..items.size - 1], lend) }
}
