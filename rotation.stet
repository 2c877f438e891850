// A rotation works out a queue's next middle, which is its middle followed by its back in reverse.
// It does that a step at a time, and is plain data in between, so every version has its own
// progress.
//
// It has two phases. Each line shows the stacks, top first, for a middle of 1 and 2:
//
//                 old_middle  old_back  reversed_middle  reversed_back  new_middle
//     start       1 2         5 4 3
//     reversed                          2 1              3 4 5          3 4 5
//     appended                                           3 4 5          1 2 3 4 5
//
// The first item is at the bottom of reversed_middle, where no pop could release it. So before the
// queue pops from its middle, the rotation gives up its copy, and goes on with the back alone.
import ./stack { Stack }

internal type Rotation<T: Owned> {
  old_middle: Stack<T>,
  old_back: Stack<T>,
  reversed_middle: Stack<T>,
  reversed_back: Stack<T>,
  new_middle: Stack<T>,
}
  // The back is no shorter, so the first phase can end when the back runs out.
  claim @old_middle.items().size <= @old_back.items().size
  claim if @old_back.items().size > 0 { identical(@new_middle.items(), @reversed_back.items()) }

// The items that it took from the back, in the queue's order.
internal spec fn Rotation.items(self) -> [T] { @old_back.bottom_first() + @reversed_back.items() }

// What the new middle will be, from the front. Together with `items`, it's all that the stacks
// hold.
internal spec fn Rotation.outcome(self) -> [T] {
  @reversed_middle.bottom_first()
    + @old_middle.items()
    + @old_back.bottom_first()
    + @new_middle.items()
}

// The steps that are left in the first phase.
internal spec fn Rotation.reversals_left(self) -> Int { @old_back.items().size }

// The steps that are left in the second.
internal spec fn Rotation.appends_left(self) -> Int {
  @old_middle.items().size + @reversed_middle.items().size
}

internal fn Rotation.new(take middle: Stack<T>, take back: Stack<T>) -> Rotation<T> {
  proved require middle.items().size <= back.items().size
  claim identical(result.items(), (old back).bottom_first())
  claim identical(result.outcome(), (old middle).items() + result.items())
  claim result.reversals_left() == (old back).items().size
  claim result.appends_left() == (old middle).items().size

  Rotation {
    old_middle: middle,
    old_back: back,
    reversed_middle: Stack.new(),
    reversed_back: Stack.new(),
    new_middle: Stack.new(),
  }
}

internal fn Rotation.is_finished(self) -> Bool {
  claim result == (@reversals_left() == 0 and @appends_left() == 0)

  @old_back.is_empty() and @reversed_middle.is_empty()
}

// Moves at most two items. It does nothing once the rotation is finished.
internal fn Rotation.step(edit self) {
  spec before = old self

  claim identical(@items(), before.items())
  claim identical(@outcome(), before.outcome())
  claim @reversals_left() == max(before.reversals_left() - 1, 0)
  claim @appends_left()
    == max(before.appends_left() - if before.reversals_left() > 0 { 0 } else { 1 }, 0)

  if not @old_back.is_empty() {
    @old_back.move_top_to(edit @reversed_back)
    @new_middle = @reversed_back
    if not @old_middle.is_empty() { @old_middle.move_top_to(edit @reversed_middle) }
  } else if not @reversed_middle.is_empty() {
    @reversed_middle.move_top_to(edit @new_middle)
  }
}

// Drops all that it has of the middle, because the queue is about to pop from that.
internal fn Rotation.give_up_middle(edit self) {
  claim identical(@items(), (old self).items())
  claim identical(@outcome(), @items())
  claim @reversals_left() == (old self).reversals_left() and @appends_left() == 0

  @old_middle = Stack.new()
  @reversed_middle = Stack.new()
  @new_middle = @reversed_back
}

internal fn Rotation.into_middle(take self) -> Stack<T> {
  proved require @reversals_left() == 0 and @appends_left() == 0
  claim identical(result.items(), (old self).outcome())

  @new_middle
}

// Adds a borrow of each item that it took from the back, in the queue's order.
internal fn Rotation.lend_items(self, edit list: List<read T>) {
  from self
  claim identical(list, old list + @items())

  @old_back.lend_bottom_first(edit list)
  @reversed_back.lend_top_first(edit list)
}
