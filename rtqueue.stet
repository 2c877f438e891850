// A persistent first-in, first-out queue, by the method of Hood and Melville.
//
// Pushing or popping returns a new version, and leaves the old one usable. Both take constant time
// in the worst case, however often a version is reused, and so does copying a version.
//
// These are the public calls. parts.stet says how a version holds its items.

pub module

import ./folding { Outcome, fold_collects, list_fold }
import ./hood_melville { most_items }
import ./parts { Parts, does_bounded_work }
import ./register
import ./scored

// A queue that also gives a fingerprint of its items.
pub type ScoredQueue<T: Owned> = scored.ScoredQueue<T>

// Gives each distinct version an id, so that a search can recognize those that it has seen.
pub type Register<T: Owned + Equal> = register.Register<T>

// A program with any claim proves the types' claims and each `proved require` again, for its own
// items. The prover can't compare lists of some items, such as functions. So in every module that
// holds items, those only count, and a function claims its count apart from its items.
// test/required_proofs_only_count.sh checks it.
pub type Queue<T: Owned> { parts: Parts<T>, pub readonly size: Size }
  claim @size == @parts.count()
  claim @parts.is_settled()

// The plain list that a version stands for, front first. The claims are written in terms of it.
pub spec fn Queue.items(self) -> [T] {
  claim result.size == @size

  @parts.items()
}

// An empty queue.
pub fn Queue.new() -> Queue<T> {
  claim result.items().size == 0
  claim terminates
  claim never panics

  Queue { parts: Parts.new(), size: 0 }
}

// A queue of these items, whose first is at the front.
pub fn Queue.of(take items: List<T>) -> Queue<T> {
  claim identical(result.items(), old items)
  claim terminates
  claim never panics

  var queue = Queue<T>.new()
  for item in take items { queue = queue.push(item) }
  queue
}

pub fn Queue.is_empty(self) -> Bool {
  claim result == (@items().size == 0)
  claim terminates
  claim never panics

  // An empty queue holds no items, whatever it once held.
  claim if result { identical(self, Queue<T>.new()) }

  @size == 0
}

// The item at the front, or none if the queue is empty.
pub inline fn Queue.peek(self) -> read T? {
  claim identical(result, @items().first())
  claim does_bounded_work()
  claim terminates
  claim never panics
  claim never allocates

  (try @parts.first()).value
}

// Returns a version that has `item` at the back. A caller that goes on using the old version keeps
// it, since `take` then gets a copy. One that doesn't lets its parts be reused.
pub inline fn Queue.push(take self, take item: T) -> Queue<T> {
  claim identical(result.items(), (old self).items() + [old item])
  claim does_bounded_work()
  claim terminates
  claim never panics

  if @size >= most_items { out_of_memory() }
  @size += 1
  @parts.add_last(Frozen.of(item))
  self
}

// Returns a version that has `item` at the front, so that it's the next to be popped.
pub fn Queue.push_front(take self, take item: T) -> Queue<T> {
  claim identical(result.items(), [old item] + (old self).items())
  claim does_bounded_work()
  claim terminates
  claim never panics

  if @size >= most_items { out_of_memory() }
  @size += 1
  @parts.add_first(Frozen.of(item))
  self
}

// Returns the item at the front and a version without it, or none if the queue is empty. The item
// is Frozen because other versions may still hold it.
pub inline fn Queue.pop(take self) -> (Frozen<T>, Queue<T>)? {
  claim if result is some((first, rest)) {
    identical([first.value] + rest.items(), (old self).items())
  } else {
    (old self).items().size == 0
  }

  claim does_bounded_work()
  claim terminates
  claim never panics

  item: Frozen<T> = try @parts.first()
  @size -= 1
  @parts.remove_first()
  (item, self)
}

// Calls `combine` with the result so far and each item, from the front. If it fails, the fold stops
// and passes the failure on. This takes linear time.
pub fn Queue.fold<T: Owned, A, E>(self, take initial: A, combine: fn(take A, T) -> A fails E) -> A
    fails E {
  spec start = Outcome<A, E>.so_far(old initial)
  claim if succeeds {
    identical(list_fold(@items(), start, combine), :so_far(result))
  }

  claim if fails problem {
    identical(list_fold(@items(), start, combine), :stopped(problem))
  }

  claim terminates

  @parts.fold(initial, combine)
}

// A copy of each item, from the front.
pub fn Queue.to_list<T: Owned + Copy>(self) -> List<T> {
  claim identical(result, @items())
  claim terminates
  claim never panics

  proof fold_collects(@items(), List<T>(), with_copy<T>, list => list)
  @fold(List<T>(), with_copy<T>)
}

// Equal versions may be at different stages of a rotation, so their parts can't be compared.
//
// Nothing that this calls may have a `proved require`, and that includes all of a fold. If items
// hold queues of their own type, its proof and this function wait for each other
// (test/nested_queues_release.sh).
Queue<T: Owned + Equal> is Equal {
  fn equals(self, other: Self) -> Bool { @size == other.size and @in_order() == other.in_order() }
}

// This is `==` for a proof's lists, which may be longer than that allows.
internal spec fn lists_match<T: Owned + Equal>(left: [T], right: [T]) -> Bool {
  left.size == right.size and every at in 0..left.size { left[at] == right[at] }
}

Queue<T: Owned + Shown> is Shown {
  fn text(self) -> Text { "{@in_order()}" }
}

// A borrow of each item, from the front.
internal fn Queue.in_order(self) -> List<read T> {
  claim identical(result, @items())
  claim terminates
  claim never panics

  var borrows = List<read T>()
  borrows.reserve_exact(@size)
  proof fold_collects(@items(), borrows, with_borrow<T>, list => list)
  @fold(borrows, with_borrow<T>)
}

// These are named so that a lemma and a fold can refer to the same one. There are two because
// copying from `in_order` would double the work of `to_list` on a long queue.

inline fn with_copy<T: Owned + Copy>(take list: List<T>, item: T) -> List<T> {
  list.push(item)
  list
}

inline fn with_borrow<T: Owned>(take list: List<read T>, item: T) -> List<read T> {
  list.push(item)
  list
}
