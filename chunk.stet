// Batches of items collect in a pile, which copies share as they do a linked stack. A pile then
// becomes a chunk, which gives them up from the front. No item is moved or copied on the way.
import ./folding { Outcome, fold_of_joined, list_fold }
import ./tray { Batch, batch_items, batch_size, fold_batch }

// This bounds the work of making a chunk. Doubling it saved 1% of the benchmark's time, and would
// double that of the slowest call.
internal const most_batches = 32

// The batch has a Frozen of its own, so that a chunk can hold it without holding the earlier ones.
type Link<T: Owned> { batch: Frozen<Batch<T>>, earlier: Frozen<Link<T>>? }

internal type Pile<T: Owned> { last: Frozen<Link<T>>?, internal readonly batch_count: Size }
  claim @batch_count == link_count(@last)
  claim @batch_count <= most_batches

// Its batches run from back to front, because they come and go at the front, and a List is only
// quick to change at its end.
internal type Chunk<T: Owned> { batches: List<Frozen<Batch<T>>> }
  claim 1 <= @batches.size <= most_batches

internal spec fn Chunk.count(self) -> Int { @batches.size * batch_size }

spec fn link_count<T: Owned>(last: Frozen<Link<T>>?) -> Int {
  claim result >= 0

  if last is some(link) { link_count(link.earlier) + 1 } else { 0 }
}

// These are the lists that a pile and a chunk stand for, from the front.

internal spec fn Pile.items(self) -> [T] { linked_items(@last) }

internal spec fn Chunk.items(self) -> [T] { batched_items(@batches) }

spec fn linked_items<T: Owned>(last: Frozen<Link<T>>?) -> [T] {
  claim result.size == link_count(last) * batch_size

  link = last else return []
  linked_items(link.earlier) + batch_items(link.batch)
}

// The items of some batches that are listed from back to front.
spec fn batched_items<T: Owned>(batches: [Frozen<Batch<T>>]) -> [T] {
  claim result.size == batches.size * batch_size

  if batches.size == 0 { return [] }
  batched_items(batches[1..]) + batch_items(batches[0])
}

// The batches from `at` on hold the first of the items.
proof fn batches_split<T: Owned>(batches: [Frozen<Batch<T>>], at: Int) {
  require 0 <= at <= batches.size
  claim identical(
    batched_items(batches),
    batched_items(batches[at..]) + batched_items(batches[..at]),
  )
}

// A fold takes the batch at `at` after those that follow it in the list, and then takes the rest.
proof fn fold_reaches_batch<T: Owned, A, E>(
  batches: [Frozen<Batch<T>>],
  at: Int,
  start: Outcome<A, E>,
  combine: fn(take A, T) -> A fails E,
) {
  require 0 <= at < batches.size

  spec before = list_fold(batched_items(batches[at + 1..]), start, combine)
  spec after = list_fold(batched_items(batches[at..]), start, combine)
  claim identical(after, list_fold(batch_items(batches[at]), before, combine))
  claim identical(
    list_fold(batched_items(batches), start, combine),
    list_fold(batched_items(batches[..at]), after, combine),
  )

  batches_split(batches, at)
  fold_of_joined(batched_items(batches[at + 1..]), batch_items(batches[at]), start, combine)

  // This gives the second claim, which carries a failure through to the end.
  fold_of_joined(batched_items(batches[at..]), batched_items(batches[..at]), start, combine)
}

internal fn Pile.new() -> Pile<T> { Pile { last: none, batch_count: 0 } }

internal inline fn Pile.add_last(edit self, take batch: Batch<T>) {
  proved require @batch_count < most_batches
  claim identical(@items(), (old self).items() + batch_items(old batch))
  claim @batch_count == old @batch_count + 1

  @last = Frozen.of(Link { batch: Frozen.of(batch), earlier: @last.take() })
  @batch_count += 1
}

// A borrow of each batch, from the back.
internal fn Pile.batches(self) -> List<read Frozen<Batch<T>>> {
  claim identical(batched_items(result), @items())
  claim terminates

  var batches = List<read Frozen<Batch<T>>>()
  batches.reserve_exact(@batch_count)

  var rest: read Frozen<Link<T>> = @last else return batches
  loop {
    invariant identical(linked_items(some(rest)) + batched_items(batches), @items())
    decreases linked_items(some(rest)).size

    batches.push(rest.batch)
    proof batches_split(batches, batches.size - 1)
    rest = rest.earlier else return batches
  }
}

// Folds a pile's items, from the front. It can't hand them to `Chunk.fold`, or its list to a loop
// that both share: a fold's result may borrow, so Stet won't let it outlive a temporary argument.
internal inline fn Pile.fold<T: Owned, A, E>(
  self,
  take initial: A,
  combine: fn(take A, T) -> A fails E,
) -> A fails E {
  spec start = Outcome<A, E>.so_far(old initial)
  claim if succeeds {
    identical(list_fold(@items(), start, combine), :so_far(result))
  }

  claim if fails problem {
    identical(list_fold(@items(), start, combine), :stopped(problem))
  }

  var folded = initial
  batches = @batches()
  for at, batch in reverse batches {
    invariant identical(list_fold(batched_items(batches[at..]), start, combine), :so_far(folded))

    proof fold_reaches_batch(batches, at, start, combine)
    folded = fold_batch(batch, folded, combine)
  }

  folded
}

// This walks the pile as `Pile.batches` does, but keeps each batch. Copying them from that list
// would add an allocation, and a tenth more work, to the slowest push.
internal fn Chunk.of(pile: Pile<T>) -> Chunk<T> {
  proved require pile.batch_count > 0
  claim result.count() == pile.batch_count * batch_size
  claim identical(result.items(), pile.items())

  var batches = List<Frozen<Batch<T>>>()
  batches.reserve_exact(pile.batch_count)

  var rest: read Frozen<Link<T>> = pile.last else return Chunk { batches }
  loop {
    // What's left and what's been listed make up the whole pile.
    invariant link_count(some(rest)) + batches.size == pile.batch_count
    invariant identical(linked_items(some(rest)) + batched_items(batches), pile.items())
    decreases pile.batch_count - batches.size

    batches.push(rest.batch)
    proof batches_split(batches, batches.size - 1)
    rest = rest.earlier else return Chunk { batches }
  }
}

internal fn Chunk.of_batch(take batch: Batch<T>) -> Chunk<T> {
  claim result.count() == batch_size
  claim identical(result.items(), batch_items(old batch))

  Chunk { batches: [Frozen.of(batch)] }
}

internal fn Chunk.batch_count(self) -> Size {
  claim result * batch_size == @count() and 1 <= result <= most_batches

  @batches.size
}

internal inline fn Chunk.first_batch(self) -> read Batch<T> {
  claim identical(batch_items(result), @items()[..batch_size])

  proof batches_split(@batches, @batches.size - 1)
  @batches[@batches.size - 1].value
}

internal fn Chunk.remove_first_batch(edit self) {
  proved require @count() > batch_size
  claim @count() == (old self).count() - batch_size
  claim identical(@items(), (old self).items()[batch_size..])

  proof batches_split(@batches, @batches.size - 1)
  _ = @batches.pop()
}

internal fn Chunk.add_first_batch(edit self, take batch: Batch<T>) {
  proved require @count() < most_batches * batch_size
  claim @count() == (old self).count() + batch_size
  claim identical(@items(), batch_items(old batch) + (old self).items())

  @batches.push(Frozen.of(batch))
  proof batches_split(@batches, @batches.size - 1)
}

// Folds a chunk's items, from the front.
internal fn Chunk.fold<T: Owned, A, E>(
  self,
  take initial: A,
  combine: fn(take A, T) -> A fails E,
) -> A fails E {
  spec start = Outcome<A, E>.so_far(old initial)
  claim if succeeds {
    identical(list_fold(@items(), start, combine), :so_far(result))
  }

  claim if fails problem {
    identical(list_fold(@items(), start, combine), :stopped(problem))
  }

  var folded = initial
  for at, batch in reverse @batches {
    invariant identical(list_fold(batched_items(@batches[at..]), start, combine), :so_far(folded))

    proof fold_reaches_batch(@batches, at, start, combine)
    folded = fold_batch(batch, folded, combine)
  }

  folded
}
