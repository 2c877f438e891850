// A persistent first-in, first-out queue, by the method of Hood and Melville.
//
// Pushing or popping returns a new version, and leaves the old one usable. Both take constant time
// in the worst case, however often a version is reused, and so does copying a version.

pub module

must only panic explicitly

import ./hood_melville { LinkedQueue, does_bounded_work }

pub type Queue<T: Owned> { linked: LinkedQueue<T>, pub readonly size: Size }
  claim @size == @linked.items().size

// The plain list that a version stands for, oldest first. The claims are written in terms of it.
pub spec fn Queue.items(self) -> [T] { @linked.items() }

// An empty queue.
pub fn Queue.new() -> Queue<T> {
  claim result.items().size == 0

  Queue { linked: LinkedQueue.new(), size: 0 }
}

// A queue of these items, whose first is the oldest.
pub fn Queue.of(take items: List<T>) -> Queue<T> {
  claim identical(result.items(), old items)

  size = items.size
  Queue { linked: LinkedQueue.of(items), size }
}

pub fn Queue.is_empty(self) -> Bool {
  claim result == (@items().size == 0)

  @size == 0
}

// The oldest item, or none if the queue is empty.
pub fn Queue.peek(self) -> read T? {
  claim identical(result, @items().first())
  claim does_bounded_work()
  claim never panics
  claim never allocates

  @linked.peek()
}

// Returns a version that has `item` at the back. A caller that goes on using the old version keeps
// it, since `take` then gets a copy. One that doesn't lets its cells be reused.
pub fn Queue.push(take self, take item: T) -> Queue<T> {
  claim identical(result.items(), (old self).items() + [old item])
  claim does_bounded_work()
  claim never panics except [LinkedQueue.push]  // Its counts would overflow at 2^56 items.

  @linked = @linked.push(item)
  @size = @linked.size
  self
}

// Returns the oldest item and a version without it, or none if the queue is empty. The item is
// Frozen because other versions may still hold it.
pub fn Queue.pop(take self) -> (Frozen<T>, Queue<T>)? {
  claim if result is some((oldest, rest)) {
    identical([oldest.value] + rest.items(), (old self).items())
  } else {
    (old self).items().size == 0
  }

  claim does_bounded_work()
  claim never panics

  (item, linked) = try @linked.pop()
  size = linked.size
  (item, Queue { linked, size })
}

// Calls `combine` with the result so far and each item, oldest first. If it fails, the fold stops
// and passes the failure on. This takes linear time, and makes a temporary list of borrows.
pub fn Queue.fold<T: Owned, A, E>(self, take initial: A, combine: fn(take A, T) -> A fails E) -> A
    fails E {
  var folded = initial
  for item in @linked.in_order() { folded = combine(folded, item) }
  folded
}

// A copy of each item, oldest first.
pub fn Queue.to_list<T: Owned + Copy>(self) -> List<T> {
  claim identical(result, @items())

  @fold(List<T>(), (take list, item) => {
    list.push(item)
    list
  })
}
