// Laws about several calls, which are only here to be proved. They use Text, so that a copy of an
// item would count toward a cost.
import cost
import ./rtqueue { Queue }

// Each call here is given a copy of the version, so the limit covers the copying too.
pub fn branch(version: Queue<Text>, take item: Text) -> (Queue<Text>, Queue<Text>?) {
  claim result.0.items() == version.items() + [old item]
  claim if result.1 is some(rest) {
    rest.items() == version.items()[1..]
  } else {
    version.size == 0
  }

  claim cost.steps() <= 1

  (version.push(item), version.pop().map(popped => popped.1))
}

// Popping until nothing is left gives the items that a fold visits, in the same order.
pub fn pops_match_fold(version: Queue<Text>) -> Bool {
  claim result

  var queue = version, popped = List<Text>()
  while queue.pop() is some((item, rest)) {
    decreases queue.size

    popped.push(item)
    queue = rest
  }

  popped == version.to_list()
}

// A fold whose closure takes constant time is linear.
pub fn longest(version: Queue<Text>) -> Size {
  claim cost.steps() <= 4 * version.size
  claim never panics

  version.fold(Size(0), (so_far, item) => max(so_far, item.size))
}

pub fn list_round_trip(items: List<Text>) -> Bool {
  claim result

  Queue.of(items).to_list() == items
}
