// Laws about several calls, which are only here to be proved.
import ./rtqueue { Queue }

// A push and a pop of the same version each start from all of its items.
pub fn branch(version: Queue<Text>, take item: Text) -> (Queue<Text>, Queue<Text>?) {
  claim result.0.items() == version.items() + [old item]
  claim if result.1 is some(rest) {
    rest.items() == version.items()[1..]
  } else {
    version.size == 0
  }

  (version.push(item), version.pop().map(popped => popped.1))
}

// Popping until nothing is left gives all of the items, oldest first.
pub fn popped_items(version: Queue<Text>) -> List<Text> {
  claim result == version.items()

  var queue = version, popped = List<Text>()
  while queue.pop() is some((item, rest)) {
    decreases queue.size

    popped.push(item)
    queue = rest
  }

  popped
}

pub fn pops_round_trip(items: List<Text>) -> Bool {
  claim result

  popped_items(Queue.of(items)) == items
}

// A fold visits the items that popping gives, in the same order.
pub fn pops_match_fold(version: Queue<Text>) -> Bool {
  claim result

  popped_items(version) == version.to_list()
}

pub fn list_round_trip(items: List<Text>) -> Bool {
  claim result

  Queue.of(items).to_list() == items
}

// A fold only panics if its closure does. That can't be a claim of `fold` itself, which takes
// closures that may panic, so it's proved here for any that doesn't.
pub fn fold_with<A, E>(
  version: Queue<Text>,
  take initial: A,
  combine: fn(take A, Text) -> A fails E,
) -> A fails E {
  claim never panics

  version.fold(initial, combine)
}

// Keeping a version copies none of its items, and nothing else that grows with the queue.
pub fn snapshot(version: Queue<Text>) -> Queue<Text> {
  claim identical(result, version)
  claim never allocates

  version
}
