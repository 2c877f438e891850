// A persistent first-in, first-out queue, by the method of Hood and Melville.
//
// Pushing or popping returns a new version, and leaves the old one usable. Both take constant time
// in the worst case, however often a version is reused, and so does copying a version.

pub module

import ./chunk { Chunk, Pile, most_batches }
import ./chunk_queue { ChunkQueue }
import ./folding { Outcome, appends, fold_collects, fold_lends, fold_of_joined, lends, list_fold }
import ./hood_melville { most_items }
import ./register
import ./scored
import ./tray { Item, Tray, batch_size, tray_after_first }

// A queue that also gives a fingerprint of its items.
pub type ScoredQueue<T: Owned> = scored.ScoredQueue<T>

// Gives each distinct version an id, so that a search can recognize those that it has seen.
pub type Register<T: Owned + Equal> = register.Register<T>

// A program with any claim proves the types' claims and each `proved require` again, for its own
// items. The prover can't compare lists of some items, such as functions. So in every module that
// holds items, those only count, and a function claims its count apart from its items.
// test/counts.sh checks it.
pub type Queue<T: Owned> { parts: Parts<T>, pub readonly size: Size }
  claim @size == @parts.count()
  claim @parts.is_settled()

// A rotation costs far more than the rest of a call, so it moves whole chunks of items, and few
// calls have to advance it. An item passes through these parts from right to left:
//
//     front           chunks                       pile                  back
//     is popped from  rotate, and give up a batch  fills up to a chunk   fills up to a batch
//
// In a short queue, the pile becomes the first chunk before it's full. With no chunks the pile is
// empty, and once the front is too, items are popped from the back. An item that's pushed at the
// front goes the other way, into the front, and from there into the first chunk.
//
// No part keeps an item that has been popped, even for a moment. That item might hold an earlier
// version, which would keep another, and so on without limit.
type Parts<T: Owned> { front: Tray<T>, chunks: ChunkQueue<T>, pile: Pile<T>, back: Tray<T> }

// The plain list that a version stands for, front first. The claims are written in terms of it.
pub spec fn Queue.items(self) -> [T] {
  claim result.size == @size

  @parts.items()
}

// A call makes or edits at most one chunk, and advances the rotation by one call's worth. It walks
// nothing but that chunk's batches. This only counts calls of the functions that it names, so
// work.tests counts every step.
internal spec fn does_bounded_work() -> Bool {
  chunks_made = Chunk.of.calls.size + Chunk.of_batch.calls.size
  chunks_edited = Chunk.add_first_batch.calls.size + Chunk.remove_first_batch.calls.size
  chunks_made + chunks_edited <= 1
    and hood_melville.changes_few_cells()
    and Pile.batches never called
    and Chunk.fold never called
}

// An empty queue.
pub fn Queue.new() -> Queue<T> {
  claim result.items().size == 0
  claim terminates
  claim never panics

  Queue {
    parts: Parts { front: :empty, chunks: ChunkQueue.new(), pile: Pile.new(), back: :empty },
    size: 0,
  }
}

// A queue of these items, whose first is at the front.
pub fn Queue.of(take items: List<T>) -> Queue<T> {
  claim identical(result.items(), old items)
  claim terminates
  claim never panics

  var queue = Queue<T>.new()
  for item in take items { queue = queue.push(item) }
  queue
}

pub fn Queue.is_empty(self) -> Bool {
  claim result == (@items().size == 0)
  claim terminates
  claim never panics

  // An empty queue holds no items, whatever it once held.
  claim if result { identical(self, Queue<T>.new()) }

  @size == 0
}

// The item at the front, or none if the queue is empty.
pub inline fn Queue.peek(self) -> read T? {
  claim identical(result, @items().first())
  claim does_bounded_work()
  claim terminates
  claim never panics
  claim never allocates

  (try @parts.first_item()).value
}

// Returns a version that has `item` at the back. A caller that goes on using the old version keeps
// it, since `take` then gets a copy. One that doesn't lets its parts be reused.
pub inline fn Queue.push(take self, take item: T) -> Queue<T> {
  claim identical(result.items(), (old self).items() + [old item])
  claim does_bounded_work()
  claim terminates
  claim never panics

  if @size >= most_items { out_of_memory() }
  @size += 1
  if @parts.back.add_last(Frozen.of(item)) is some(batch) {
    @parts.pile.add_last(batch)
    if @parts.pile.batch_count == most_batches or @parts.chunks.is_empty() {
      @parts = @parts.with_pile_as_chunk()
    }
  }

  self
}

// Returns a version that has `item` at the front, so that it's the next to be popped.
pub fn Queue.push_front(take self, take item: T) -> Queue<T> {
  claim identical(result.items(), [old item] + (old self).items())
  claim does_bounded_work()
  claim terminates
  claim never panics

  if @size >= most_items { out_of_memory() }
  @size += 1
  if @parts.front.add_first(Frozen.of(item)) is some(batch) { @parts.chunks.add_first_batch(batch) }

  self
}

// Returns the item at the front and a version without it, or none if the queue is empty. The item
// is Frozen because other versions may still hold it.
pub inline fn Queue.pop(take self) -> (Frozen<T>, Queue<T>)? {
  claim if result is some((first, rest)) {
    identical([first.value] + rest.items(), (old self).items())
  } else {
    (old self).items().size == 0
  }

  claim does_bounded_work()
  claim terminates
  claim never panics

  item: Frozen<T> = try @parts.first_item()
  @size -= 1
  if @parts.front is :empty {
    @parts = @parts.with_front_refilled()
  } else {
    @parts.front.remove_first()
  }

  (item, self)
}

// Calls `combine` with the result so far and each item, from the front. If it fails, the fold stops
// and passes the failure on. This takes linear time.
pub fn Queue.fold<T: Owned, A, E>(self, take initial: A, combine: fn(take A, T) -> A fails E) -> A
    fails E {
  spec start = Outcome<A, E>.so_far(old initial)
  claim if succeeds {
    identical(list_fold(@items(), start, combine), :so_far(result))
  }

  claim if fails problem {
    identical(list_fold(@items(), start, combine), :stopped(problem))
  }

  claim terminates

  // The items are four lists end to end, and each is folded from where the last left off.
  spec front = @parts.front.items()
  spec chunked = @parts.chunks.items()
  spec piled = @parts.pile.items()
  proof {
    fold_of_joined(front, chunked, start, combine)
    fold_of_joined(front + chunked, piled, start, combine)  // This adds the pile.
    fold_of_joined(front + chunked + piled, @parts.back.items(), start, combine)
  }

  var folded = @parts.front.fold(initial, combine)
  folded = @parts.chunks.fold(folded, combine)
  folded = @parts.pile.fold(folded, combine)
  @parts.back.fold(folded, combine)
}

// A copy of each item, from the front.
pub fn Queue.to_list<T: Owned + Copy>(self) -> List<T> {
  claim identical(result, @items())
  claim terminates
  claim never panics

  @collected((take list, item) => {
    list.push(item)
    list
  })
}

// This takes the closure as a parameter so that the lemma and the fold can name the same one.
inline fn Queue.collected<T: Owned + Copy>(
  self,
  append: fn(take List<T>, T) -> List<T>,
) -> List<T> {
  claim if appends(append) { identical(result, @items()) }

  proof if appends(append) { fold_collects(@items(), append) }
  @fold(List<T>(), append)
}

// Equal versions may be at different stages of a rotation, so their parts can't be compared.
//
// Nothing that this calls may have a `proved require`, and that includes all of a fold. If items
// hold queues of their own type, its proof and this function wait for each other (test/nested.sh).
Queue<T: Owned + Equal> is Equal {
  fn equals(self, other: Self) -> Bool { @size == other.size and @in_order() == other.in_order() }
}

// This is `==` for a proof's lists, which may be longer than that allows.
internal spec fn lists_match<T: Owned + Equal>(left: [T], right: [T]) -> Bool {
  left.size == right.size and every at in 0..left.size { left[at] == right[at] }
}

Queue<T: Owned + Shown> is Shown {
  fn text(self) -> Text { "{@in_order()}" }
}

// A borrow of each item, from the front.
internal fn Queue.in_order(self) -> List<read T> {
  claim identical(result, @items())
  claim terminates
  claim never panics

  @lent((take list, item) => {
    list.push(item)
    list
  })
}

// This is `collected` for borrows.
inline fn Queue.lent(self, lend: fn(take List<read T>, T) -> List<read T>) -> List<read T> {
  claim if lends(lend) { identical(result, @items()) }

  proof if lends(lend) { fold_lends(@items(), lend) }
  var list = List<read T>()
  list.reserve_exact(@size)
  @fold(list, lend)
}

inline fn Parts.first_item(self) -> read Item<T>? {
  proved require @is_settled()
  claim (result is none) == (@count() == 0)
  claim if result is some(item) {
    identical(@items().first(), some(item.value))
  } else {
    @items().size == 0
  }

  if @front.first() is some(item) { return item }
  if @chunks.first_batch() is some(batch) { return batch[batch_size - 1] }

  @back.first()
}

// The next two take their Parts by value, since editing it in place made a search 5% slower.

fn Parts.with_pile_as_chunk(take self) -> Parts<T> {
  proved require @pile.batch_count > 0
  claim result.count() == (old self).count() and result.is_settled()
  claim identical(result.items(), (old self).items())

  @chunks.add_last(Chunk.of(replace(edit @pile, Pile.new())))
  self
}

// Removes an item when the front is empty. If it's in a batch, the others there become the front.
fn Parts.with_front_refilled(take self) -> Parts<T> {
  proved require @is_settled() and @front.count() == 0 and @count() > 0
  claim result.count() == (old self).count() - 1 and result.is_settled()
  claim identical(result.items(), (old self).items()[1..])

  batch = @chunks.first_batch() else {
    @back.remove_first()
    return self
  }

  @front = tray_after_first(batch)
  @chunks.remove_first_batch()
  if @chunks.is_empty() and @pile.batch_count > 0 { return @with_pile_as_chunk() }
  self
}

spec fn Parts.items(self) -> [T] {
  claim result.size == @count()

  @front.items() + @chunks.items() + @pile.items() + @back.items()
}

// How many items there are, worked out without looking at any.
spec fn Parts.count(self) -> Int {
  @front.count() + @chunks.count() + @pile.batch_count * batch_size + @back.count()
}

// Whether the first item is where `first_item` looks for it, and the pile has room.
spec fn Parts.is_settled(self) -> Bool {
  if @chunks.count() == 0 { @pile.batch_count == 0 } else { @pile.batch_count < most_batches }
}
