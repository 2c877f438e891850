// Measures the memory that a queue holds. The claims say that a rotation's leftovers are gone in
// time, but not that they go a little at a time, or that nothing else keeps popped items.
import runtime
import tasks
import ./rtqueue { Queue, Register, ScoredQueue }

const chunk_size = 256

// This is only exact inside a task that has a limit on its memory.
fn bytes_left() -> Int {
  runtime.read(:memory_left) else panic("memory isn't being counted")
}

fn bytes_per_chunk() -> Int {
  before = bytes_left()
  queue = Queue.of(List.filled(8 * chunk_size, 0))
  held = before - bytes_left()

  // If items stopped being counted, the test would pass whatever the queue did.
  expect held >= 8 * queue.size
  held / 8
}

fn fill_turn_over_and_drain(size: Int) {
  chunk_bytes = bytes_per_chunk()
  at_start = bytes_left()

  var queue = Queue.of(List.filled(size, 0))
  for round in 0..4 * size {
    before = bytes_left()
    if round < 3 * size { queue = queue.push(0) }
    (_, rest) = queue.pop() else panic("an item was lost")
    queue = rest

    expect bytes_left() - before <= 4 * chunk_bytes
    expect at_start - bytes_left() <= (2 * queue.size / chunk_size + 2) * chunk_bytes
  }
}

test "popped items don't pile up, and are freed a few chunks at a time" {
  size = each(5, 300, 4000, 20_000)
  tasks.isolated(limits: tasks.Limits { memory: 1 << 26 }, () => fill_turn_over_and_drain(size))
}

// Each item is popped and put back a few times, and then left out.
fn fill_at_front_and_interrupt(size: Int) {
  chunk_bytes = bytes_per_chunk()
  at_start = bytes_left()

  var queue = Queue.of(List.filled(size, 0))
  for _ in 0..size { queue = queue.push_front(0) }
  for round in 1..=4 * queue.size {
    before = bytes_left()
    (_, rest) = queue.pop() else panic("an item was lost")
    queue = if round % 4 == 0 { rest } else { rest.push_front(round) }

    expect bytes_left() - before <= 4 * chunk_bytes
    expect at_start - bytes_left() <= (2 * queue.size / chunk_size + 2) * chunk_bytes
  }
}

test "items that were pushed at the front don't pile up, and are freed a few chunks at a time" {
  size = each(5, 300, 4000, 20_000)
  tasks.isolated(limits: tasks.Limits { memory: 1 << 26 }, () => fill_at_front_and_interrupt(size))
}

type Payload = List<u8>

const payload_size = 200

fn payload() -> Payload { List.filled(payload_size, u8(0)) }

// An item may hold any amount of memory, such as earlier versions, so not even one may be kept.
// With `is_shared`, the old version outlives the pop, which then has to copy what it changes.
fn expect_pop_lets_go(take queue: Queue<Payload>, is_shared: Bool) -> Queue<Payload> {
  var old_versions = List<Queue<Payload>>()
  if is_shared { old_versions.push(queue) }
  (item, rest) = queue.pop() else panic("an item was lost")
  old_versions.clear()

  var popped: List<Frozen<Payload>> = [item]
  before = bytes_left()
  popped.clear()
  expect bytes_left() - before >= payload_size
  rest
}

data Run { rounds: u8, pushes: RunLength, front_pushes: RunLength, pops: RunLength }
type RunLength = Int where 0 <= it <= 8

fn run_and_drain(start_size: Int, runs: [Run], is_shared: Bool) {
  var queue = Queue.of(List.filled(start_size, payload()))
  for run in runs {
    for _ in 0..run.rounds {
      for _ in 0..run.pushes { queue = queue.push(payload()) }
      for _ in 0..run.front_pushes { queue = queue.push_front(payload()) }
      for _ in 0..min(run.pops, queue.size) { queue = expect_pop_lets_go(queue, is_shared) }
    }
  }

  while not queue.is_empty() { queue = expect_pop_lets_go(queue, is_shared) }
}

test "no version holds an item that it has popped" (chunks: u8, runs: [Run; 4], is_shared: Bool) {
  set_time_limit(120s)
  start_size = Int(chunks) % 32 * chunk_size
  tasks.isolated(limits: tasks.Limits { memory: 1 << 26 }, () => {
    run_and_drain(start_size, runs, is_shared)
  })
}

// Each chunk advances a rotation, so these start to drain at every stage of one.
test "a version that's drained in mid-rotation holds no item that it has popped" {
  (chunks, is_shared) = (each(1..=32), each(false, true))
  tasks.isolated(limits: tasks.Limits { memory: 1 << 26 }, () => {
    run_and_drain(chunks * chunk_size + 20, [], is_shared)
  })
}

fn own_score(number: Int) -> Int { number }

// Returns how many visits it made.
fn visit(edit seen: Register<Int>, version: ScoredQueue<Int>, depth: Int) -> Int {
  (_, is_new) = seen.enter(version)
  if not is_new or depth == 12 { return 1 }

  (_, rest) = version.pop() else panic("an item was lost")
  var visits = 1
  for next in [rest, rest.push(1), rest.push(1).push(2)] {
    visits += visit(edit seen, next, depth + 1)
  }

  visits
}

test "a register's versions share their items, so a search of long queues fits in 50 MB" {
  set_time_limit(120s)
  tasks.isolated(limits: tasks.Limits { memory: 50_000_000 }, () => {
    var seen = Register<Int>.new(own_score)
    expect visit(edit seen, ScoredQueue.of(List.filled_by(5000, i => i), own_score), 0) == 24_535
    expect seen.id_count() == 16_369
  })
}
