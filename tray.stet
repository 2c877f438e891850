// A tray holds a version's first or last few items in the version itself, so that most pushes and
// pops allocate nothing but their item, whether or not another version shares the queue.
//
// It's a variant because an array of optionals measured a tenth slower in a search, which copies
// and drops a tray at every step.
import ./folding { list_fold }

// Each item has a Frozen of its own, so that it can be shared even when a T can't be copied.
internal type Item<T: Owned> = Frozen<T>

// The item that doesn't fit in a tray makes a batch with those that did.
internal const batch_size = 8

// A batch and a tray both list their items from the front.
internal type Batch<T: Owned> = [Item<T>; batch_size]

internal type Tray<T: Owned> =
  | empty
  | one(Item<T>)
  | two(Item<T>, Item<T>)
  | three(Item<T>, Item<T>, Item<T>)
  | four(Item<T>, Item<T>, Item<T>, Item<T>)
  | five(Item<T>, Item<T>, Item<T>, Item<T>, Item<T>)
  | six(Item<T>, Item<T>, Item<T>, Item<T>, Item<T>, Item<T>)
  | seven(Item<T>, Item<T>, Item<T>, Item<T>, Item<T>, Item<T>, Item<T>)

internal spec fn Tray.count(self) -> Int {
  match self {
    :empty => 0
    :one(_) => 1
    :two(_, _) => 2
    :three(_, _, _) => 3
    :four(_, _, _, _) => 4
    :five(_, _, _, _, _) => 5
    :six(_, _, _, _, _, _) => 6
    :seven(_, _, _, _, _, _, _) => 7
  }
}

// The list that a tray stands for, from the front.
internal spec fn Tray.items(self) -> [T] {
  claim result.size == @count()

  match self {
    :empty => []
    :one(a) => [a.value]
    :two(a, b) => [a.value, b.value]
    :three(a, b, c) => [a.value, b.value, c.value]
    :four(a, b, c, d) => [a.value, b.value, c.value, d.value]
    :five(a, b, c, d, e) => [a.value, b.value, c.value, d.value, e.value]
    :six(a, b, c, d, e, f) => [a.value, b.value, c.value, d.value, e.value, f.value]
    :seven(a, b, c, d, e, f, g) => [a.value, b.value, c.value, d.value, e.value, f.value, g.value]
  }
}

// The list that a batch stands for, from the front.
internal spec fn batch_items<T: Owned>(batch: Batch<T>) -> [T] {
  claim result.size == batch_size
  claim every at in 0..batch_size { identical(result[at], batch[at].value) }

  [a, b, c, d, e, f, g, h] = batch
  [a.value, b.value, c.value, d.value, e.value, f.value, g.value, h.value]
}

// Folds a batch's items, from the front.
internal inline fn fold_batch<T: Owned, A, E>(
  batch: Batch<T>,
  take initial: A,
  combine: fn(take A, T) -> A fails E,
) -> A fails E {
  spec expected = list_fold(batch_items(batch), :so_far(old initial), combine)
  claim if succeeds { identical(expected, :so_far(result)) }
  claim if fails problem { identical(expected, :stopped(problem)) }

  var folded = initial
  for at, item in batch {
    invariant identical(
      list_fold(batch_items(batch)[..at], :so_far(old initial), combine),
      :so_far(folded),
    )

    folded = combine(folded, item.value)
  }

  folded
}

// Adds an item. If the tray was full, this empties it and returns the batch.
internal inline fn Tray.add_last(edit self, take item: Item<T>) -> Batch<T>? {
  claim if result is some(batch) {
    identical(batch_items(batch), (old self).items() + [(old item).value]) and @items().size == 0
  } else {
    identical(@items(), (old self).items() + [(old item).value])
  }

  claim @count() + (if result is none { 0 } else { batch_size }) == (old self).count() + 1

  self = match replace(edit self, :empty) {
    :empty => :one(item)
    :one(a) => :two(a, item)
    :two(a, b) => :three(a, b, item)
    :three(a, b, c) => :four(a, b, c, item)
    :four(a, b, c, d) => :five(a, b, c, d, item)
    :five(a, b, c, d, e) => :six(a, b, c, d, e, item)
    :six(a, b, c, d, e, f) => :seven(a, b, c, d, e, f, item)
    :seven(a, b, c, d, e, f, g) => return [a, b, c, d, e, f, g, item]
  }

  none
}

// Adds an item ahead of the others. If the tray was full, this empties it and returns the batch.
internal fn Tray.add_first(edit self, take item: Item<T>) -> Batch<T>? {
  claim if result is some(batch) {
    identical(batch_items(batch), [(old item).value] + (old self).items()) and @items().size == 0
  } else {
    identical(@items(), [(old item).value] + (old self).items())
  }

  claim @count() + (if result is none { 0 } else { batch_size }) == (old self).count() + 1

  self = match replace(edit self, :empty) {
    :empty => :one(item)
    :one(a) => :two(item, a)
    :two(a, b) => :three(item, a, b)
    :three(a, b, c) => :four(item, a, b, c)
    :four(a, b, c, d) => :five(item, a, b, c, d)
    :five(a, b, c, d, e) => :six(item, a, b, c, d, e)
    :six(a, b, c, d, e, f) => :seven(item, a, b, c, d, e, f)
    :seven(a, b, c, d, e, f, g) => return [item, a, b, c, d, e, f, g]
  }

  none
}

// A tray of all of a batch's items but the first.
internal fn tray_after_first<T: Owned>(batch: Batch<T>) -> Tray<T> {
  claim identical(result.items(), batch_items(batch)[1..])
  claim result.count() == batch_size - 1

  [_, b, c, d, e, f, g, h] = batch
  :seven(b, c, d, e, f, g, h)
}

internal fn Tray.first(self) -> read Item<T>? {
  claim if result is some(item) {
    identical(@items().first(), some(item.value))
  } else {
    @items().size == 0
  }

  claim (result is none) == (@count() == 0)

  match self {
    :empty => none
    :one(a) | :two(a, _) | :three(a, _, _) | :four(a, _, _, _) => a
    :five(a, _, _, _, _) | :six(a, _, _, _, _, _) | :seven(a, _, _, _, _, _, _) => a
  }
}

internal fn Tray.remove_first(edit self) {
  claim identical(@items(), (old self).items()[min(1, (old self).items().size)..])
  claim @count() == max((old self).count() - 1, 0)

  self = match replace(edit self, :empty) {
    :empty | :one(_) => :empty
    :two(_, b) => :one(b)
    :three(_, b, c) => :two(b, c)
    :four(_, b, c, d) => :three(b, c, d)
    :five(_, b, c, d, e) => :four(b, c, d, e)
    :six(_, b, c, d, e, f) => :five(b, c, d, e, f)
    :seven(_, b, c, d, e, f, g) => :six(b, c, d, e, f, g)
  }
}

// A borrow of each item, from the front.
internal fn Tray.in_order(self) -> List<read T> {
  claim identical(result, @items())

  match self {
    :empty => []
    :one(a) => [a.value]
    :two(a, b) => [a.value, b.value]
    :three(a, b, c) => [a.value, b.value, c.value]
    :four(a, b, c, d) => [a.value, b.value, c.value, d.value]
    :five(a, b, c, d, e) => [a.value, b.value, c.value, d.value, e.value]
    :six(a, b, c, d, e, f) => [a.value, b.value, c.value, d.value, e.value, f.value]
    :seven(a, b, c, d, e, f, g) => [a.value, b.value, c.value, d.value, e.value, f.value, g.value]
  }
}

// Folds a tray's items, from the front.
internal inline fn Tray.fold<T: Owned, A, E>(
  self,
  take initial: A,
  combine: fn(take A, T) -> A fails E,
) -> A fails E {
  spec expected = list_fold(@items(), :so_far(old initial), combine)
  claim if succeeds { identical(expected, :so_far(result)) }
  claim if fails problem { identical(expected, :stopped(problem)) }

  var folded = initial
  for at, item in @in_order() {
    // The first `at` items have been folded. Without this, the proof takes a long search.
    invariant identical(list_fold(@items()[..at], :so_far(old initial), combine), :so_far(folded))

    folded = combine(folded, item)
  }

  folded
}
