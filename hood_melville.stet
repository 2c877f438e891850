// A persistent queue with a linked cell for each item, by the method of Hood and Melville.
import ./rotation { Rotation }
import ./stack { Stack }

// The largest Size. No machine has room for that many items, so a push past it stops as a full List
// does. A guard on the count would keep programs under `must not panic` from pushing.
internal const most_items = 1 << 56

internal type LinkedQueue<T: Owned> {
  // What was pushed at the front. It's popped first, and never takes part in a rotation.
  ahead: Stack<T>,
  ahead_size: Size,
  parts: Parts<T>,
  internal readonly size: Size,
}
  claim @ahead_size == @ahead.items().size and @size == @ahead_size + @parts.items().size
  claim @parts.is_on_schedule(calls_behind: 0)
  claim @parts.frees_in_time(calls_behind: 0)

// Items are popped from `front` and pushed on `back`. As soon as the back holds more than half of
// them, a rotation takes it over and starts to build the next front. Each push and pop advances
// that, so it's finished before the front runs out, and before another has to start.
type Parts<T: Owned> {
  front: Stack<T>,
  rotation: Rotation<T>?,
  back: Stack<T>,
  back_size: Size,
  leftovers: Leftovers<T>,
}

// What the last rotation no longer needs. Freeing that all at once would stall the call that
// finished it, so each later call frees a little.
type Leftovers<T: Owned> { old_front: Stack<T>, skipped: Stack<T> }

// The plain list that a version stands for, oldest first. The claims are written in terms of it.
internal spec fn LinkedQueue.items(self) -> [T] { @ahead.items() + @parts.items() }

// A call changes only a few cells, and never walks a stack, whatever the size of the queue.
internal spec fn does_bounded_work() -> Bool {
  Stack.push.calls.size <= 1
    and Stack.pop.calls.size <= 3
    and Stack.move_top_to.calls.size <= 4
    and Stack.lend_top_first never called
}

// An empty queue.
internal fn LinkedQueue.new() -> LinkedQueue<T> {
  claim result.items().size == 0

  leftovers = Leftovers<T> { old_front: Stack.new(), skipped: Stack.new() }
  parts = Parts { front: Stack.new(), rotation: none, back: Stack.new(), back_size: 0, leftovers }
  LinkedQueue { ahead: Stack.new(), ahead_size: 0, parts, size: 0 }
}

internal fn LinkedQueue.push(take self, take item: T) -> LinkedQueue<T> {
  claim identical(result.items(), (old self).items() + [old item])
  claim does_bounded_work()
  claim never panics

  if @size >= most_items { out_of_memory() }
  @parts.back.push(Frozen.of(item))
  @parts.back_size += 1
  @size += 1
  @parts.rotate(@size - @ahead_size)
  self
}

internal fn LinkedQueue.push_front(take self, take item: Frozen<T>) -> LinkedQueue<T> {
  claim identical(result.items(), [(old item).value] + (old self).items())
  claim does_bounded_work()
  claim never panics

  if @size >= most_items { out_of_memory() }
  @ahead.push(item)
  @ahead_size += 1
  @size += 1
  self
}

internal fn LinkedQueue.pop(take self) -> (Frozen<T>, LinkedQueue<T>)? {
  claim if result is some((oldest, rest)) {
    identical([oldest.value] + rest.items(), (old self).items())
  } else {
    (old self).items().size == 0
  }

  claim does_bounded_work()
  claim never panics

  if @ahead_size > 0 {
    first = try @ahead.pop()
    @ahead_size -= 1
    @size -= 1
    return (first, self)
  }

  item = try @parts.front.pop()
  if edit @parts.rotation is some(rotation) { rotation.skip_oldest() }
  @size -= 1
  @parts.rotate(@size)
  (item, self)
}

// A borrow of each item, oldest first.
internal fn LinkedQueue.in_order(self) -> List<read T> {
  claim identical(result, @items())
  claim terminates
  claim never panics

  var list = List<read T>()
  list.reserve(@size)
  @ahead.lend_top_first(edit list)
  @parts.front.lend_top_first(edit list)
  if @parts.rotation is some(rotation) { rotation.lend_items(edit list, start: @ahead_size) }
  @parts.back.lend_bottom_first(edit list)
  list
}

// Starts a rotation if one is due, and advances the one that's under way.
fn Parts.rotate(edit self, size: Size) {
  proved require size == @items().size and @is_on_schedule(calls_behind: 1)
  proved require @frees_in_time(calls_behind: 1)
  claim identical(@items(), (old self).items())
  claim @is_on_schedule(calls_behind: 0)
  claim @frees_in_time(calls_behind: 0)

  // A rotation's leftovers are gone before the next one starts.
  claim before Rotation.new { (old self).leftovers.pops_left() == 0 }

  front_size = size - @back_size
  if @back_size > front_size {
    @rotation = Rotation.new(@front, front_size, replace(edit @back, Stack.new()))
    @back_size = 0
  }

  edit rotation = @rotation else return @leftovers.free_some()
  rotation.step()
  rotation.step()
  if rotation.is_finished() {
    (new_front, skipped) = rotation.into_stacks()
    @rotation = none
    @leftovers = Leftovers { old_front: replace(edit @front, new_front), skipped }
  }
}

fn Leftovers.free_some(edit self) {
  claim @pops_left() == max((old self).pops_left() - 1, 0)

  _ = @old_front.pop()
  _ = @skipped.pop()
}

// How many calls of `free_some` it will take to free them all.
spec fn Leftovers.pops_left(self) -> Int { max(@old_front.items().size, @skipped.items().size) }

spec fn Parts.items(self) -> [T] {
  older = if @rotation is some(rotation) { rotation.items() } else { @front.items() }
  older + @back.bottom_first()
}

// How many more calls can be made before the back holds more than half of the items.
spec fn Parts.slack(self) -> Int { @items().size - 2 * @back_size }

// Whether the rotation will finish in time. A push or a pop leaves it one call behind, until
// `rotate` catches up.
spec fn Parts.is_on_schedule(self, calls_behind: Int) -> Bool {
  slack = @slack()
  if @back_size != @back.items().size { return false }
  rotation = @rotation else return slack + calls_behind >= 0

  identical(@front.items().first_items(rotation.pending), rotation.pending_items())
    and @front.items().size <= rotation.items().size
    // The front won't run out first.
    and rotation.pending + calls_behind >= max(rotation.reversals_left(), 1)
    // Nor will the next rotation be due.
    and slack + calls_behind >= max(rotation.reversals_left() + rotation.pending, calls_behind)
}

// Whether the leftovers will be gone by the time that the next rotation is due.
spec fn Parts.frees_in_time(self, calls_behind: Int) -> Bool {
  calls_left = @slack() + calls_behind
  rotation = @rotation else return @leftovers.pops_left() <= calls_left

  // A rotation takes two steps in each call, and will leave the rest of the front, and the part
  // that it has skipped.
  steps_left = max(rotation.reversals_left() + rotation.pending, 1)
  @leftovers.pops_left() == 0
    and steps_left + 2 * (@front.items().size + rotation.skipped()) <= 2 * calls_left
}
