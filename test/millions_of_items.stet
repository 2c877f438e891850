// Runs queues of millions of items. A recursion would overflow the stack here, and a call that took
// linear time wouldn't finish.
import parallel
import rtqueue { Queue, Register, ScoredQueue }

// The first 8 items become a chunk, and so do each 256 after them. The next push to this many
// adds waiting chunk number 2^k - 1, which starts a rotation of all of them.
const rotation_due = 8 + 256 * ((1 << 13) - 1) - 1
const reuses = 100_000

fn check(holds: Bool, what: Str) {
  if not holds { panic("failed: {what}") }
}

data OutOfOrder { item: Int }

fn check_fold(queue: Queue<Int>, first: Int, size: Size) {
  end = queue.fold(first, (expected, item) => {
    if item != expected { fail OutOfOrder { item } }
    expected + 1
  })

  check(end == first + size and queue.size == size, "a fold visits every item")
}

fn check_reuse(queue: Queue<Int>) {
  for item in 0..reuses {
    (first, rest) = queue.push(item).pop() else panic("an item was just pushed")
    check(first.value == 0 and rest.peek() == 1, "a reused version gives the same answer")
  }
}

fn check_drain(take queue: Queue<Int>, size: Size) {
  for expected in 0..size {
    (item, rest) = queue.pop() else panic("failed: an item was lost")
    check(item.value == expected, "items are popped in order")
    queue = rest
  }

  check(queue.is_empty() and queue.pop() is none, "nothing is left")
}

fn own_score(number: Int) -> Int { number }

// The same items, at another stage of a rotation, are equal, print alike and get the same id.
fn check_recognition(queue: Queue<Int>) {
  items = List.filled_by(queue.size + 1, i => i - 1)
  (_, scored) = ScoredQueue.of(items, own_score).pop() else panic("failed: an item was lost")
  check(scored.to_plain() == queue and "{scored}" == "{items[1..]}", "history doesn't show")

  var seen = Register<Int>.new(own_score)
  check(seen.enter(queue) == (0, true), "the first version is new")
  for item in 1..=reuses {
    check(seen.enter(scored.push(item)) == (item, true), "a new version gets the next id")
  }

  check(seen.enter(scored) == (0, false), "an equal version gets the same id")
}

// The first half of these items go in at the front, while the second half go in at the back.
fn pushed_at_both_ends(half: Size) -> Queue<Int> {
  var queue = Queue<Int>.new()
  for step in 0..half { queue = queue.push_front(half - 1 - step).push(half + step) }
  queue
}

fn check_front_pushes(queue: Queue<Int>) {
  (_, rest) = queue.pop() else panic("failed: an item was lost")
  for item in 1..=reuses {
    (first, again) = rest.push_front(-item).pop() else panic("an item was just pushed")
    check(first.value == -item and again.peek() == 1, "a push at the front is popped first")
    check(queue.push_front(-item).peek() == -item and queue.peek() == 0, "it changes no version")
  }
}

fn main() {
  // These are just before a rotation, in its first phase, in its second and after it.
  var sizes = [0, 1000, 750_000, 1_100_000].map(extra => rotation_due + extra)
  var queue = Queue<Int>.new(), versions = List<Queue<Int>>()
  for size in sizes {
    while queue.size < size { queue = queue.push(queue.size) }
    versions.push(queue)
  }

  sizes.push(4_000_000)
  versions.push(pushed_at_both_ends(2_000_000))

  // The first four share most of their items, and several cores work on them at once.
  _ = parallel.map(versions, version => {
    check_reuse(version)
    check_front_pushes(version)
    check_recognition(version)
    check_drain(version, version.size)
  })

  for at, size in sizes { check_fold(versions[at], 0, size) }

  // This frees millions of items in one go.
  queue = Queue.new()
  versions.clear()
  check_fold(queue.push(7), 7, 1)
}
