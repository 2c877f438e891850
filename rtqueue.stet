// A persistent first-in, first-out queue, by the method of Hood and Melville.
//
// Pushing or popping returns a new version, and leaves the old one usable. Both take constant time
// in the worst case, however often a version is reused, and so does copying a version.

pub module

import ./rotation { Rotation }
import ./stack { Stack }

// Items are popped from `front` and pushed on `back`. As soon as the back holds more than half of
// them, a rotation takes it over and starts to build the next front. Each push and pop advances
// that, so it's finished before the front runs out, and before another has to start.
pub type Queue<T: Owned> {
  front: Stack<T>,
  rotation: Rotation<T>?,
  back: Stack<T>,
  back_size: Size,
  pub readonly size: Size,
}

// An empty queue.
pub fn Queue.new() -> Queue<T> {
  Queue { front: Stack.new(), rotation: none, back: Stack.new(), back_size: 0, size: 0 }
}

// A queue of these items, whose first is the oldest.
pub fn Queue.of(take items: List<T>) -> Queue<T> {
  size = items.size
  var front = Stack<T>.new()
  while items.pop() is some(item) { front.push(Frozen.of(item)) }
  Queue { front, rotation: none, back: Stack.new(), back_size: 0, size }
}

pub fn Queue.is_empty(self) -> Bool { @size == 0 }

// The oldest item, or none if the queue is empty.
pub fn Queue.peek(self) -> read T? { @front.peek() }

// Returns a version that has `item` at the back.
pub fn Queue.push(take self, take item: T) -> Queue<T> {
  @back.push(Frozen.of(item))
  @back_size += 1
  @size += 1
  @rotate()
  self
}

// Returns the oldest item and a version without it, or none if the queue is empty. The item is
// Frozen because other versions may still hold it.
pub fn Queue.pop(take self) -> (Frozen<T>, Queue<T>)? {
  item = try @front.pop()
  if edit @rotation is some(rotation) { rotation.skip_oldest() }
  @size -= 1
  @rotate()
  (item, self)
}

// Calls `combine` with the result so far and each item, oldest first. If it fails, the fold stops
// and passes the failure on. This takes linear time, and borrows the items without copying them.
pub fn Queue.fold<T: Owned, A, E>(self, take initial: A, combine: fn(take A, T) -> A fails E) -> A
    fails E {
  var folded = initial
  for item in @in_order() { folded = combine(folded, item) }
  folded
}

// A copy of each item, oldest first.
pub fn Queue.to_list<T: Owned + Copy>(self) -> List<T> {
  @fold(List<T>(), (take list, item) => {
    list.push(item)
    list
  })
}

// A borrow of each item, oldest first.
fn Queue.in_order(self) -> List<read T> {
  var list = List<read T>()
  list.reserve(@size)
  @front.lend_top_first(edit list)
  if @rotation is some(rotation) { rotation.lend_items(edit list) }
  @back.lend_bottom_first(edit list)
  list
}

// Starts a rotation if one is due, and advances the one that's under way.
fn Queue.rotate(edit self) {
  front_size = @size - @back_size
  if @back_size > front_size {
    @rotation = Rotation.new(@front, front_size, replace(edit @back, Stack.new()))
    @back_size = 0
  }

  edit rotation = @rotation else return
  rotation.step()
  rotation.step()
  if rotation.is_finished() {
    @front = rotation.into_front()
    @rotation = none
  }
}
