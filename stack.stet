// A linked stack whose copies share their cells. Copying one takes constant time, and changing a
// copy leaves the original as it was.

// The item has a Frozen of its own, so that a cell can be copied even when a T can't be, and
// however large the T is.
type Cell<T: Owned> { item: Frozen<T>, below: Stack<T> }

internal type Stack<T: Owned> { top: Frozen<Cell<T>>? }

// The list that a stack stands for, top first.
internal spec fn Stack.items(self) -> [T] {
  if @top is some(cell) { [cell.item.value] + cell.below.items() } else { [] }
}

// Claims use this in place of `items().reversed()`. That's ordinary code, which the prover can't
// follow in an importer whose items hold a queue of their own type.
internal spec fn Stack.bottom_first(self) -> [T] {
  claim result.size == @items().size
  claim every at in 0..result.size { identical(result[at], @items()[result.size - 1 - at]) }

  if @top is some(cell) { cell.below.bottom_first() + [cell.item.value] } else { [] }
}

internal fn Stack.new() -> Stack<T> {
  claim result.items().size == 0

  Stack { top: none }
}

internal fn Stack.is_empty(self) -> Bool {
  claim result == (@items().size == 0)

  @top is none
}

internal fn Stack.push(edit self, take item: Frozen<T>) {
  claim identical(@items(), [(old item).value] + (old self).items())

  @top = Frozen.of(Cell { item, below: Stack { top: @top.take() } })
}

internal fn Stack.pop(edit self) -> Frozen<T>? {
  claim if result is some(item) {
    identical((old self).items(), [item.value] + @items())
  } else {
    (old self).items().size == 0 and @items().size == 0
  }

  Cell { item, below } = (try @top.take()).into_owned()
  self = below
  item
}

// Pops an item and pushes it on `other`. If no other stack shares the item's cell, the cell is
// relinked and nothing is allocated.
internal fn Stack.move_top_to(edit self, edit other: Stack<T>) {
  proved require @items().size > 0
  claim identical(@items(), (old self).items()[1..])
  claim identical(other.items(), [(old self).items()[0]] + (old other).items())

  var cell = @top.take() else panic("the stack is empty")
  self = cell.edit_value(moved => replace(edit moved.below, Stack { top: other.top.take() }))
  other.top = cell
}

// Adds a borrow of each item to the list, top first.
internal fn Stack.lend_top_first(self, edit list: List<read T>) {
  from self
  claim identical(list, old list + @items())
  claim terminates

  var rest: read Stack<T> = self
  while rest.top is some(cell) {
    // What's been added and what's left make up the whole stack.
    invariant identical(list + rest.items(), old list + @items())
    decreases rest.items().size

    list.push(cell.item.value)
    rest = cell.below
  }
}

// Adds a borrow of each item to the list, bottom first.
internal fn Stack.lend_bottom_first(self, edit list: List<read T>) {
  from self
  claim identical(list, old list + @bottom_first())

  start = list.size
  @lend_top_first(edit list)
  list[start..].reverse()
}
