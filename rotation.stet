// A rotation works out a queue's next front, which is its front followed by its back in reverse. It
// does that a step at a time, and is plain data in between, so every version has its own progress.
//
// It has two phases. Each line shows the stacks, top first, for a queue of 1 to 5:
//
//                 old_front  old_back  reversed_front  new_front
//     start       1 2        5 4 3
//     reversed                         2 1             3 4 5
//     appended                                         1 2 3 4 5
//
// Meanwhile the queue pops from its own copy of the old front. What it pops is at the bottom of
// reversed_front, so the second phase leaves those items out by stopping early.
import ./stack { Stack }

internal type Rotation<T: Owned> {
  old_front: Stack<T>,
  old_back: Stack<T>,
  reversed_front: Stack<T>,
  new_front: Stack<T>,

  // How many items of the old front have been neither popped nor put on the new front.
  internal readonly pending: Size,
}
  // The back is one item longer, so the first phase can end when the back runs out.
  claim @old_front.items().size == max(@old_back.items().size - 1, 0)
  claim @pending <= @old_front.items().size + @reversed_front.items().size

// The pending items, oldest first.
internal spec fn Rotation.pending_items(self) -> [T] {
  whole_front = @reversed_front.bottom_first() + @old_front.items()
  whole_front[whole_front.size - @pending..]
}

// What the new front will be, oldest first.
internal spec fn Rotation.items(self) -> [T] {
  @pending_items() + @old_back.bottom_first() + @new_front.items()
}

// The steps that are left in the first phase.
internal spec fn Rotation.reversals_left(self) -> Int { @old_back.items().size }

// How many items of the old front the queue has popped. They're left over when the rotation ends.
internal spec fn Rotation.skipped(self) -> Int {
  @old_front.items().size + @reversed_front.items().size - @pending
}

// The back has to have one more item than the front, which has `front_size`.
internal fn Rotation.new(
  take front: Stack<T>,
  front_size: Size,
  take back: Stack<T>,
) -> Rotation<T> {
  proved require front.items().size == front_size and back.items().size == front_size + 1
  claim identical(result.items(), (old front).items() + (old back).bottom_first())
  claim identical(result.pending_items(), (old front).items())
  claim result.pending == front_size and result.reversals_left() == front_size + 1
  claim result.skipped() == 0

  Rotation {
    old_front: front,
    old_back: back,
    reversed_front: Stack.new(),
    new_front: Stack.new(),
    pending: front_size,
  }
}

internal fn Rotation.is_finished(self) -> Bool {
  claim result == (@pending == 0 and @reversals_left() == 0)

  @pending == 0 and @old_back.is_empty()
}

// Moves at most two items. It does nothing once the rotation is finished.
internal fn Rotation.step(edit self) {
  spec before = old self

  claim identical(@items(), before.items())
  claim identical(@pending_items(), before.pending_items()[..@pending])
  claim @reversals_left() == max(before.reversals_left() - 1, 0)
  claim @pending
    == if before.reversals_left() > 0 { before.pending } else { max(before.pending - 1, 0) }
  claim @skipped() == before.skipped()

  if not @old_back.is_empty() {
    @old_back.move_top_to(edit @new_front)
    if not @old_front.is_empty() { @old_front.move_top_to(edit @reversed_front) }
  } else if @pending > 0 {
    @reversed_front.move_top_to(edit @new_front)
    @pending -= 1
  }
}

// Leaves the oldest item out of the new front, because the queue has popped it.
internal fn Rotation.skip_oldest(edit self) {
  proved require @pending > 0
  claim identical(@items(), (old self).items()[1..])
  claim identical(@pending_items(), (old self).pending_items()[1..])
  claim @pending == old @pending - 1 and @reversals_left() == (old self).reversals_left()
  claim @skipped() == (old self).skipped() + 1

  @pending -= 1
}

// Takes a finished rotation apart, into the new front and the items that were left out of it.
internal fn Rotation.into_stacks(take self) -> (Stack<T>, Stack<T>) {
  proved require @pending == 0 and @reversals_left() == 0
  claim identical(result.0.items(), (old self).items())
  claim result.1.items().size == (old self).skipped()

  (@new_front, @reversed_front)
}

// Turns a list that has the queue's front at `start` into one with what the new front will be.
internal fn Rotation.lend_items(self, edit list: List<read T>, start: Size) {
  from self
  proved require start + @pending <= list.size
  proved require identical(list[start..start + @pending], @pending_items())
  claim identical(list, (old list)[..start] + @items())

  list.truncate(start + @pending)  // The rest are on the new front already.
  @old_back.lend_bottom_first(edit list)
  @new_front.lend_top_first(edit list)
}
