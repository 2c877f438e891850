// A persistent queue with a linked cell for each item, by the method of Hood and Melville.
import ./rotation { Rotation }
import ./stack { Stack }

// The largest Size. No machine has room for that many items, so a push past it stops as a full List
// does. A guard on the count would keep programs under `must not panic` from pushing.
internal const most_items = 1 << 56

internal type LinkedQueue<T: Owned> {
  // What was pushed at the front. It's popped first, and never takes part in a rotation.
  ahead: Stack<T>,
  ahead_size: Size,
  stacks: Stacks<T>,
  internal readonly size: Size,
}
  claim @ahead_size == @ahead.items().size and @size == @ahead_size + @stacks.items().size
  claim @stacks.is_on_schedule(calls_behind: 0)
  claim @stacks.frees_in_time(calls_behind: 0)

// Items are popped from `front` and pushed on `back`. As soon as the back holds more than half of
// them, a rotation takes it over and starts to build the next middle. Each push and pop advances
// that, so it's finished before the front and middle run out, and before another has to start.
//
// Hood and Melville rotate the front itself, but then the rotation's copy keeps what's popped. Here
// the front is never copied, and the middle replaces it when it runs out.
type Stacks<T: Owned> {
  front: Stack<T>,
  middle: Stack<T>,
  rotation: Rotation<T>?,
  back: Stack<T>,
  back_size: Size,

  // The middle that the last rotation replaced. Freeing that all at once would stall the call that
  // finished it, so each later call frees a cell, which keeps it ahead of the pops.
  leftovers: Stack<T>,
}

// The plain list that a version stands for, from the front. The claims are written in terms of it.
internal spec fn LinkedQueue.items(self) -> [T] { @ahead.items() + @stacks.items() }

// A call changes only a few cells, and never walks a stack, whatever the size of the queue.
internal spec fn changes_few_cells() -> Bool {
  Stack.push.calls.size <= 1
    and Stack.pop.calls.size <= 2
    and Stack.move_top_to.calls.size <= 4
    and Stack.lend_top_first never called
}

// An empty queue.
internal fn LinkedQueue.new() -> LinkedQueue<T> {
  claim result.items().size == 0

  stacks = Stacks<T> {
    front: Stack.new(),
    middle: Stack.new(),
    rotation: none,
    back: Stack.new(),
    back_size: 0,
    leftovers: Stack.new(),
  }

  LinkedQueue { ahead: Stack.new(), ahead_size: 0, stacks, size: 0 }
}

internal fn LinkedQueue.push(take self, take item: T) -> LinkedQueue<T> {
  claim identical(result.items(), (old self).items() + [old item])
  claim changes_few_cells()
  claim never panics

  if @size >= most_items { out_of_memory() }
  @stacks.back.push(Frozen.of(item))
  @stacks.back_size += 1
  @size += 1
  @stacks.rotate(@size - @ahead_size)
  self
}

internal fn LinkedQueue.push_front(take self, take item: Frozen<T>) -> LinkedQueue<T> {
  claim identical(result.items(), [(old item).value] + (old self).items())
  claim changes_few_cells()
  claim never panics

  if @size >= most_items { out_of_memory() }
  @ahead.push(item)
  @ahead_size += 1
  @size += 1
  self
}

internal fn LinkedQueue.pop(take self) -> (Frozen<T>, LinkedQueue<T>)? {
  claim if result is some((first, rest)) {
    identical([first.value] + rest.items(), (old self).items())
  } else {
    (old self).items().size == 0
  }

  claim changes_few_cells()
  claim never panics

  if @ahead_size > 0 {
    first = try @ahead.pop()
    @ahead_size -= 1
    @size -= 1
    return (first, self)
  }

  if @stacks.front.is_empty() {
    @stacks.front = replace(edit @stacks.middle, Stack.new())
    if edit @stacks.rotation is some(rotation) { rotation.give_up_middle() }
  }

  item = try @stacks.front.pop()
  @size -= 1
  @stacks.rotate(@size)
  (item, self)
}

// A borrow of each item, from the front.
internal fn LinkedQueue.in_order(self) -> List<read T> {
  claim identical(result, @items())
  claim terminates
  claim never panics

  var list = List<read T>()
  list.reserve(@size)
  @ahead.lend_top_first(edit list)
  @stacks.front.lend_top_first(edit list)
  @stacks.middle.lend_top_first(edit list)
  if @stacks.rotation is some(rotation) { rotation.lend_items(edit list) }
  @stacks.back.lend_bottom_first(edit list)
  list
}

// Starts a rotation if one is due, and advances the one that's under way.
fn Stacks.rotate(edit self, size: Size) {
  proved require size == @items().size and @is_on_schedule(calls_behind: 1)
  proved require @frees_in_time(calls_behind: 1)
  claim identical(@items(), (old self).items())
  claim @is_on_schedule(calls_behind: 0)
  claim @frees_in_time(calls_behind: 0)

  // A rotation's leftovers are gone before the next one starts.
  claim before Rotation.new { (old self).leftovers.items().size == 0 }

  if @back_size > size - @back_size {
    @rotation = Rotation.new(@middle, replace(edit @back, Stack.new()))
    @back_size = 0
  }

  edit rotation = @rotation else {
    _ = @leftovers.pop()
    return
  }

  rotation.step()
  rotation.step()
  if rotation.is_finished() {
    @leftovers = replace(edit @middle, rotation.into_middle())
    @rotation = none
  }
}

spec fn Stacks.items(self) -> [T] {
  rotating: [T] = if @rotation is some(rotation) { rotation.items() } else { [] }
  @front.items() + @middle.items() + rotating + @back.bottom_first()
}

// How many more calls can be made before the back holds more than half of the items.
spec fn Stacks.slack(self) -> Int { @items().size - 2 * @back_size }

// Whether the rotation will finish in time. A push or a pop leaves it one call behind, until
// `rotate` catches up.
spec fn Stacks.is_on_schedule(self, calls_behind: Int) -> Bool {
  slack = @slack()
  if @back_size != @back.items().size { return false }
  rotation = @rotation else return slack + calls_behind >= 0

  identical(rotation.outcome(), @middle.items() + rotation.items())
    and rotation.appends_left() <= @middle.items().size
    // The front and middle won't run out first.
    and @front.items().size + @middle.items().size + calls_behind
      >= max(rotation.reversals_left(), 1)
    // Nor will the next rotation be due.
    and slack + calls_behind
      >= max(rotation.reversals_left() + rotation.appends_left(), calls_behind)
}

// Whether the leftovers will be gone by the time that the next rotation is due.
spec fn Stacks.frees_in_time(self, calls_behind: Int) -> Bool {
  calls_left = @slack() + calls_behind
  rotation = @rotation else return @leftovers.items().size <= calls_left

  // A rotation takes two steps in each call, and will leave the middle.
  steps_left = max(rotation.reversals_left() + rotation.appends_left(), 1)
  @leftovers.items().size == 0 and steps_left + 2 * @middle.items().size <= 2 * calls_left
}
