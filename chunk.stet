// Batches of items collect in a pile, which copies share as they do a linked stack. A pile then
// becomes a chunk, which can be read in any order. No item is moved or copied on the way.
import ./tray { Batch, Item, batch_items, batch_size, fold_batch }

// This bounds the work of making a chunk. Doubling it saved 1% of the benchmark's time, and would
// double that of the slowest call.
pub const most_batches = 32

type Link<T: Owned> { batch: Batch<T>, older: Frozen<Link<T>>? }

pub type Pile<T: Owned> { newest: Frozen<Link<T>>?, pub readonly batch_count: Size }
  claim @items().size == @batch_count * batch_size
  claim @batch_count <= most_batches

// Its links are newest first, so that dropping them in order doesn't recurse.
pub type Chunk<T: Owned> { links: List<Frozen<Link<T>>> }
  claim 1 <= @links.size <= most_batches

// These are the lists that a pile and a chunk stand for, oldest first.

pub spec fn Pile.items(self) -> [T] { linked_items(@newest) }

pub spec fn Chunk.items(self) -> [T] { listed_items(@links) }

spec fn linked_items<T: Owned>(newest: Frozen<Link<T>>?) -> [T] {
  link = newest else return []
  linked_items(link.older) + batch_items(link.batch)
}

spec fn listed_items<T: Owned>(links: [Frozen<Link<T>>]) -> [T] {
  claim result.size == links.size * batch_size

  oldest = links.last() else return []
  batch_items(oldest.batch) + listed_items(links[..links.size - 1])
}

proof fn listed_item<T: Owned>(links: [Frozen<Link<T>>], newer: Int) {
  require 0 <= newer < links.size * batch_size
  claim identical(
    listed_items(links)[links.size * batch_size - 1 - newer],
    links[newer / batch_size].batch[newer % batch_size].value,
  )

  if newer / batch_size < links.size - 1 { listed_item(links[..links.size - 1], newer) }
}

pub fn Pile.new() -> Pile<T> { Pile { newest: none, batch_count: 0 } }

pub inline fn Pile.add(edit self, take batch: Batch<T>) {
  proved require @batch_count < most_batches
  claim identical(@items(), (old self).items() + batch_items(old batch))
  claim @batch_count == old @batch_count + 1

  @newest = Frozen.of(Link { batch, older: @newest.take() })
  @batch_count += 1
}

// A borrow of each batch, newest first.
pub fn Pile.batches(self) -> List<read Batch<T>> {
  claim terminates

  var batches = List<read Batch<T>>()
  batches.reserve_exact(@batch_count)

  var rest: read Frozen<Link<T>> = @newest else return batches
  loop {
    decreases linked_items(some(rest)).size

    batches.push(rest.batch)
    rest = rest.older else return batches
  }
}

pub fn Chunk.of(pile: Pile<T>) -> Chunk<T> {
  proved require pile.batch_count > 0
  claim identical(result.items(), pile.items())

  var links = List<Frozen<Link<T>>>()
  links.reserve_exact(pile.batch_count)

  var rest: read Frozen<Link<T>> = pile.newest else return Chunk { links }
  loop {
    // What's left and what's been listed make up the whole pile.
    invariant identical(linked_items(some(rest)) + listed_items(links), pile.items())
    decreases pile.batch_count - links.size

    links.push(rest)
    rest = rest.older else return Chunk { links }
  }
}

pub fn Chunk.size(self) -> Size {
  claim result == @items().size and result > 0

  @links.size * batch_size
}

// The item that has `newer` items after it.
pub inline fn Chunk.item(self, newer: Size) -> read Item<T> {
  proved require newer < @items().size
  claim identical(result.value, @items()[@items().size - 1 - newer])

  proof listed_item(@links, newer)
  @links[newer / batch_size].batch[newer % batch_size]
}

// Folds the newest `count` items, oldest first.
pub fn Chunk.fold<T: Owned, A, E>(
  self,
  count: Size,
  take initial: A,
  combine: fn(take A, T) -> A fails E,
) -> A fails E {
  proved require count <= @items().size

  var folded = initial
  whole_batches = count / batch_size
  for newer in reverse whole_batches * batch_size..count {
    folded = combine(folded, @item(newer).value)
  }

  for link in reverse @links[..whole_batches] { folded = fold_batch(link.batch, folded, combine) }

  folded
}
