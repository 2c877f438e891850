// Batches of items collect in a pile, which copies share as they do a linked stack. A pile then
// becomes a chunk, which can be read in any order. No item is moved or copied on the way.
import ./folding { Outcome, fold_of_joined, list_fold }
import ./tray { Batch, Item, batch_items, batch_size, fold_batch }

// This bounds the work of making a chunk. Doubling it saved 1% of the benchmark's time, and would
// double that of the slowest call.
internal const most_batches = 32

// How many of a chunk's items come after one of them.
internal type Position = Int where 0 <= it < most_batches * batch_size

type Link<T: Owned> { batch: Batch<T>, older: Frozen<Link<T>>? }

internal type Pile<T: Owned> { newest: Frozen<Link<T>>?, internal readonly batch_count: Size }
  claim @batch_count == link_count(@newest)
  claim @batch_count <= most_batches

// Its links are newest first, so that dropping them in order doesn't recurse.
internal type Chunk<T: Owned> { links: List<Frozen<Link<T>>> }
  claim 1 <= @links.size <= most_batches

internal spec fn Chunk.count(self) -> Int { @links.size * batch_size }

spec fn link_count<T: Owned>(newest: Frozen<Link<T>>?) -> Int {
  claim result >= 0

  if newest is some(link) { link_count(link.older) + 1 } else { 0 }
}

// These are the lists that a pile and a chunk stand for, oldest first.

internal spec fn Pile.items(self) -> [T] { linked_items(@newest) }

internal spec fn Chunk.items(self) -> [T] { listed_items(@links) }

spec fn linked_items<T: Owned>(newest: Frozen<Link<T>>?) -> [T] {
  claim result.size == link_count(newest) * batch_size

  link = newest else return []
  linked_items(link.older) + batch_items(link.batch)
}

spec fn listed_items<T: Owned>(links: [Frozen<Link<T>>]) -> [T] {
  claim result.size == links.size * batch_size

  oldest = links.last() else return []
  batch_items(oldest.batch) + listed_items(links[..links.size - 1])
}

// The items of some batches that are listed newest first.
spec fn batched_items<T: Owned>(batches: [Batch<T>]) -> [T] {
  if batches.size == 0 { return [] }
  batched_items(batches[1..]) + batch_items(batches[0])
}

// These two split the items where a fold has got to.

proof fn batches_split<T: Owned>(batches: [Batch<T>], at: Int) {
  require 0 <= at <= batches.size
  claim identical(
    batched_items(batches),
    batched_items(batches[at..]) + batched_items(batches[..at]),
  )
}

proof fn links_split<T: Owned>(links: [Frozen<Link<T>>], at: Int) {
  require 0 <= at <= links.size
  claim identical(listed_items(links), listed_items(links[at..]) + listed_items(links[..at]))
}

proof fn listed_item<T: Owned>(links: [Frozen<Link<T>>], newer: Int) {
  require 0 <= newer < links.size * batch_size
  claim identical(
    listed_items(links)[links.size * batch_size - 1 - newer],
    links[newer / batch_size].batch[newer % batch_size].value,
  )

  if newer / batch_size < links.size - 1 { listed_item(links[..links.size - 1], newer) }
}

internal fn Pile.new() -> Pile<T> { Pile { newest: none, batch_count: 0 } }

internal inline fn Pile.add(edit self, take batch: Batch<T>) {
  proved require @batch_count < most_batches
  claim identical(@items(), (old self).items() + batch_items(old batch))
  claim @batch_count == old @batch_count + 1

  @newest = Frozen.of(Link { batch, older: @newest.take() })
  @batch_count += 1
}

// A borrow of each batch, newest first.
internal fn Pile.batches(self) -> List<read Batch<T>> {
  claim identical(batched_items(result), @items())
  claim terminates

  var batches = List<read Batch<T>>()
  batches.reserve_exact(@batch_count)

  var rest: read Frozen<Link<T>> = @newest else return batches
  loop {
    invariant identical(linked_items(some(rest)) + batched_items(batches), @items())
    decreases linked_items(some(rest)).size

    batches.push(rest.batch)
    proof batches_split(batches, batches.size - 1)
    rest = rest.older else return batches
  }
}

// Folds a pile's items, oldest first.
internal inline fn Pile.fold<T: Owned, A, E>(
  self,
  take initial: A,
  combine: fn(take A, T) -> A fails E,
) -> A fails E {
  spec start = Outcome<A, E>.so_far(old initial)
  claim if succeeds {
    identical(list_fold(@items(), start, combine), :so_far(result))
  }

  claim if fails problem {
    identical(list_fold(@items(), start, combine), :stopped(problem))
  }

  var folded = initial
  batches = @batches()
  for at, batch in reverse batches {
    invariant identical(list_fold(batched_items(batches[at..]), start, combine), :so_far(folded))

    proof {
      batches_split(batches, at)
      fold_of_joined(batched_items(batches[at + 1..]), batch_items(batch), start, combine)
      fold_of_joined(batched_items(batches[at..]), batched_items(batches[..at]), start, combine)
    }

    folded = fold_batch(batch, folded, combine)
  }

  folded
}

internal fn Chunk.of(pile: Pile<T>) -> Chunk<T> {
  proved require pile.batch_count > 0
  claim result.count() == pile.batch_count * batch_size
  claim identical(result.items(), pile.items())

  var links = List<Frozen<Link<T>>>()
  links.reserve_exact(pile.batch_count)

  var rest: read Frozen<Link<T>> = pile.newest else return Chunk { links }
  loop {
    // What's left and what's been listed make up the whole pile.
    invariant link_count(some(rest)) + links.size == pile.batch_count
    invariant identical(linked_items(some(rest)) + listed_items(links), pile.items())
    decreases pile.batch_count - links.size

    links.push(rest)
    rest = rest.older else return Chunk { links }
  }
}

// A chunk of one batch, which has this item in every place.
internal fn Chunk.filled(item: Item<T>) -> Chunk<T> {
  claim result.count() == batch_size
  claim identical(result.items().last_items(1), [item.value])

  Chunk { links: [Frozen.of(Link { batch: [item; batch_size], older: none })] }
}

internal fn Chunk.size(self) -> Size {
  claim result == @count() and result > 0

  @links.size * batch_size
}

// The item that has `newer` items after it.
internal inline fn Chunk.item(self, newer: Size) -> read Item<T> {
  proved require newer < @count()
  claim identical(result.value, @items()[@items().size - 1 - newer])

  proof listed_item(@links, newer)
  @links[newer / batch_size].batch[newer % batch_size]
}

// Replaces the item that has `newer` items after it, and drops the batches before that item's. The
// links still lead to the original batches, so keeping edited ones too could double the memory.
internal fn Chunk.restart_at(edit self, newer: Size, item: Item<T>) {
  proved require newer < @count()
  claim newer < @count()
  claim identical(
    @items().last_items(newer + 1),
    [item.value] + (old self).items().last_items(newer),
  )

  at = newer / batch_size
  proof links_split(@links, at + 1)
  @links.truncate(at + 1)

  spec before = @links
  @links[at].edit_value(link => { link.batch[newer % batch_size] = item })

  // Only the oldest batch has changed.
  prove identical(@links[..at], before[..at])
  prove identical(listed_items(before), batch_items(before[at].batch) + listed_items(before[..at]))
  prove identical(@items(), batch_items(@links[at].batch) + listed_items(before[..at]))
  prove identical(
    batch_items(@links[at].batch).last_items(newer % batch_size + 1),
    [item.value] + batch_items(before[at].batch).last_items(newer % batch_size),
  )
}

// Folds the newest `count` items, oldest first.
internal fn Chunk.fold<T: Owned, A, E>(
  self,
  count: Size,
  take initial: A,
  combine: fn(take A, T) -> A fails E,
) -> A fails E {
  spec start = Outcome<A, E>.so_far(old initial)
  spec items = @items().last_items(count)
  proved require count <= @count()
  claim if succeeds { identical(list_fold(items, start, combine), :so_far(result)) }
  claim if fails problem {
    identical(list_fold(items, start, combine), :stopped(problem))
  }

  var folded = initial
  whole_batches = count / batch_size
  for newer in reverse whole_batches * batch_size..count {
    invariant identical(list_fold(items[..count - newer], start, combine), :so_far(folded))

    proof fold_of_joined(items[..count - newer], items[count - newer..], start, combine)
    folded = combine(folded, @item(newer).value)
  }

  for at, link in reverse @links.first_items(whole_batches) {
    invariant identical(
      list_fold(items[..count - at * batch_size], start, combine),
      :so_far(folded),
    )

    spec from = count - (at + 1) * batch_size
    spec to = count - at * batch_size
    proof {
      links_split(@links, at + 1)
      prove identical(items[..to], items[..from] + batch_items(link.batch))
      fold_of_joined(items[..from], batch_items(link.batch), start, combine)
      fold_of_joined(items[..to], items[to..], start, combine)
    }

    folded = fold_batch(link.batch, folded, combine)
  }

  folded
}
