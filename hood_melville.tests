import ./helpers { Modeled, explore }

type Version { queue: LinkedQueue<Int>, model: List<Int> }

fn Version.new() -> Version { Version { queue: LinkedQueue.new(), model: [] } }

Version is Modeled {
  fn pushed(self, item: Int) -> Version {
    Version { queue: @queue.push(item), model: @model + [item] }
  }

  fn pushed_front(self, item: Int) -> Version {
    Version { queue: @queue.push_front(Frozen.of(item)), model: [item] + @model }
  }

  fn popped(self) -> Version {
    (item, rest) = @queue.pop() else {
      expect @model.is_empty()
      return self
    }

    expect @model.first() == item.value
    Version { queue: rest, model: @model[1..] }
  }

  fn expect_agreement(self) {
    expect @queue.size == @model.size
    expect drained(@queue) == @model
    expect @queue.in_order().map(item => Int(item)) == @model

    // Leftovers are gone before the next rotation makes more, and an empty queue keeps no items
    // alive.
    if @queue.stacks.rotation is not none or @queue.size == 0 {
      expect @queue.stacks.leftovers.is_empty()
    }
  }
}

fn drained(take queue: LinkedQueue<Int>) -> List<Int> {
  var items = List<Int>()
  while queue.pop() is some((item, rest)) {
    items.push(item)
    queue = rest
  }

  items
}

test "every sequence of up to 13 pushes and pops agrees with a list" {
  explore(Version.new(), 13, :at_back)
}

// Each call is a push if it's true, so these go through longer rotations.
test "a long sequence agrees with a list" (size: u8, calls: List<Bool>) {
  var version = Version.new()
  for item in 0..Int(size) { version = version.pushed(-item) }
  for at, is_push in calls {
    version = if is_push { version.pushed(at) } else { version.popped() }
    version.expect_agreement()
  }
}

// The sizes reach both phases of a rotation.
test "every sequence of up to 6 calls that may push at the front agrees with a list" {
  var version = Version.new()
  for item in 0..each(0..=24) { version = version.pushed(100 + item) }
  explore(version, 6, :at_both_ends)
}
