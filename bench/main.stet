// Times the queue at several sizes. The time for each call should hardly depend on the size.
import rtqueue { Queue }

const calls = 10_000_000

// Pushes the items one by one, so the result may be in mid-rotation.
fn pushed(size: Size) -> Queue<Int> {
  var queue = Queue<Int>.new()
  for item in 0..size { queue = queue.push(item) }
  queue
}

// Each workload returns a checksum, so that the compiler can't leave its work out.

fn fill_and_drain(size: Size) -> Int {
  var sum = 0
  for _ in 0..calls / (2 * size) {
    var queue = pushed(size)
    while queue.pop() is some((item, rest)) {
      sum += item.value
      queue = rest
    }
  }

  sum
}

fn turn_over(take queue: Queue<Int>) -> Int {
  var sum = 0
  for item in 0..calls / 2 {
    (first, rest) = queue.push(item).pop() else panic("an item was just pushed")
    sum += first.value
    queue = rest
  }

  sum
}

fn reuse(queue: Queue<Int>) -> Int {
  var sum = 0
  for item in 0..calls / 2 {
    (first, rest) = queue.pop() else panic("the queue is empty")
    sum += first.value + rest.size + queue.push(item).size
  }

  sum
}

fn interrupt(take queue: Queue<Int>) -> Int {
  var sum = 0
  for item in 0..calls / 2 {
    (first, rest) = queue.pop() else panic("the queue is empty")
    sum += first.value
    queue = rest.push_front(item)
  }

  sum
}

fn reuse_front(queue: Queue<Int>) -> Int {
  var sum = 0
  for item in 0..calls { sum += queue.push_front(item).size }
  sum
}

fn fold(queue: Queue<Int>) -> Int {
  var sum = 0
  for _ in 0..calls / queue.size { sum = queue.fold(sum, (so_far, item) => so_far + item) }
  sum
}

fn report(name: Str, size: Size, workload: fn() -> Int) {
  start = Clock.monotonic()
  checksum = workload()
  nanoseconds = (Clock.monotonic() - start).float_seconds() * 1e9 / F64(calls)
  columns = "{name.pad_end(28)}{size.with_commas().pad_start(10)} items"
  Console.print("{columns}{nanoseconds.to_fixed(1).pad_start(8)} ns  (checksum {checksum})")
}

fn main() {
  // The next push to a queue of 256 * (2^k - 1) + 7 items makes a chunk and starts a rotation.
  // That's the call which takes an amortized queue linear time, each time that the version is
  // reused.
  for size in [1, 14, 775, 1_048_327] {
    queue = pushed(size)
    report("fill and drain, per call", size, () => fill_and_drain(size))
    report("push and pop, per call", size, () => turn_over(queue))
    report("reuse one version, per call", size, () => reuse(queue))
    report("pop and put back, per call", size, () => interrupt(queue))
    report("reuse at the front, per call", size, () => reuse_front(queue))
    report("fold, per item", size, () => fold(queue))
  }
}
