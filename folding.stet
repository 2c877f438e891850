// What it means to fold a plain list. Each part of a queue claims to fold as its list would.

// Where a fold has got to. It's `stopped` if `combine` failed, and `unfinished` if that panicked or
// never returned.
internal spec type Outcome<A, E> = so_far(A) | stopped(E) | unfinished

// Calls `combine` with the result so far and each item in turn, until it fails.
internal spec fn list_fold<T: Owned, A, E>(
  items: [T],
  start: Outcome<A, E>,
  combine: fn(take A, T) -> A fails E,
) -> Outcome<A, E> {
  claim if start is not :so_far(_) { identical(result, start) }

  last = items.last() else return start
  earlier = list_fold(items[..items.size - 1], start, combine)
  :so_far(folded) = earlier else return earlier
  if combine(folded, last) returns next { return :so_far(next) }
  if combine(folded, last) fails problem { return :stopped(problem) }
  :unfinished
}

// A list can be folded a piece at a time.
internal proof fn fold_of_joined<T: Owned, A, E>(
  earlier: [T],
  later: [T],
  start: Outcome<A, E>,
  combine: fn(take A, T) -> A fails E,
) {
  claim identical(
    list_fold(earlier + later, start, combine),
    list_fold(later, list_fold(earlier, start, combine), combine),
  )
}

// A fold that adds each item to the end of a list gives the items. The list may hold copies or
// borrows, so `items_of` says which items it stands for.
internal proof fn fold_collects<T: Owned, A, E>(
  items: [T],
  empty: A,
  append: fn(take A, T) -> A fails E,
  items_of: fn(A) -> [T],
) {
  require items_of(empty).size == 0
  require every list: A {
    every item: T {
      if append(list, item) returns longer { identical(items_of(longer), items_of(list) + [item]) }
    }
  }

  claim if list_fold(items, Outcome<A, E>.so_far(empty), append) is :so_far(list) {
    identical(items_of(list), items)
  }

  if items.size > 0 {
    fold_collects(items[..items.size - 1], empty, append, items_of)
  }
}
