// Counts the work that calls do. The claims on bounded work only count calls of the functions that
// they name, but the steps that a test counts include every loop's passes. Unlike times, they're
// the same on every run and every machine.
import runtime
import sim
import ./rtqueue { Queue, Register, ScoredQueue }

data Work { steps: Int = 0, bytes: Int = 0 }

// The steps that `call` takes, and the bytes that it allocates.
fn work_of(call: fn()) -> Work {
  bytes = Sim.bytes_allocated()
  steps = steps_so_far()
  call()
  Work { steps: steps_so_far() - steps, bytes: Sim.bytes_allocated() - bytes }
}

fn steps_so_far() -> Int {
  runtime.read(:test_steps) else panic("steps aren't being counted")
}

// If these stopped being counted, the other tests would pass whatever the queue did.
test "an empty loop and a copy both count as work" {
  expect work_of(() => for _ in 0..1000 {}).steps >= 1000

  list = List.filled(1000, 7)
  var copies = List<List<Int>>()
  expect work_of(() => copies.push(list)).bytes >= 8 * list.size
}

// Checks each call as it's made, since a slow one could keep a long run from ever finishing. The
// slowest takes 451 steps and 824 bytes, and this leaves room for Stet to count differently.
fn add_cost(edit costs: Set<Work>, call: fn()) {
  work = work_of(call)
  expect work.steps <= 600 and work.bytes <= 1024
  costs.add(work)
}

// Each amount of work that a call has done. The greatest alone would hide a cheap call that grows.
data Costs {
  push: Set<Work> = Set(),
  push_front: Set<Work> = Set(),
  pop: Set<Work> = Set(),
  peek: Set<Work> = Set(),
}

// Tries each call on a version that stays in use, so the work includes copying it.
fn Costs.try_calls(edit self, version: Queue<Int>) {
  add_cost(edit @push, () => { _ = version.push(0) })
  add_cost(edit @push_front, () => { _ = version.push_front(0) })
  add_cost(edit @pop, () => { _ = version.pop() })
  add_cost(edit @peek, () => { _ = version.peek() })
}

// Pushes and then pops in each round, and tries every version on the way.
fn Costs.run(
  edit self,
  edit queue: Queue<Int>,
  rounds: Int,
  pushes: Int = 0,
  pops: Int = 0,
  front_pushes: Int = 0,
) {
  for _ in 0..rounds {
    for _ in 0..front_pushes {
      queue = queue.push_front(0)
      @try_calls(queue)
    }

    for _ in 0..pushes {
      queue = queue.push(0)
      @try_calls(queue)
    }

    for _ in 0..min(pops, queue.size) {
      (_, rest) = queue.pop() else panic("an item was lost")
      queue = rest
      @try_calls(queue)
    }
  }
}

// Fills a queue, turns it over and drains it, which meets every stage of its rotations.
fn costs_with(size: Int) -> Costs {
  var costs = Costs {}, queue = Queue<Int>.new()
  costs.run(edit queue, size, pushes: 1)
  costs.run(edit queue, size, pushes: 1, pops: 1)
  costs.run(edit queue, size, pops: 1)
  costs
}

// A queue of 32 chunks already takes every path through a call. The sizes are whole chunks, so that
// each queue ends with the same pile, which is as large as a pile can be.
const small_size = 32 * 256

test "calls cost the same in a queue of 260,000 items as in one of 8,000" {
  set_time_limit(120s)
  expect costs_with(32 * small_size) == costs_with(small_size)
}

// Fills a queue from the front and then from the back, and drains it.
fn front_costs_with(size: Int) -> Costs {
  var costs = Costs {}, queue = Queue<Int>.new()
  costs.run(edit queue, size, front_pushes: 1)
  costs.run(edit queue, size, pushes: 1)
  costs.run(edit queue, 2 * size, pops: 1)
  costs
}

test "calls cost the same after 65,000 pushes at the front as after 8,000" {
  set_time_limit(120s)
  expect front_costs_with(8 * small_size) == front_costs_with(small_size)
}

data Run { rounds: u8, pushes: RunLength, pops: RunLength, front_pushes: RunLength }
type RunLength = Int where 0 <= it <= 8

test "every call does little work, in any mix of pushes and pops" (runs: [Run; 6]) {
  var costs = Costs {}, queue = Queue<Int>.new()
  for run in runs {
    costs.run(edit queue, run.rounds, run.pushes, run.pops, run.front_pushes)
  }
}

// The two largest sizes are in the first and second phases of a rotation of 511 chunks.
test "a fold and the conversions take linear time" {
  size = each(0, 7, 263, 2000, 150_000, 180_000)
  items = List.filled(size, 1)
  var queue = Queue<Int>.new()
  expect work_of(() => { queue = Queue.of(items) }).steps <= 100 + 40 * size
  expect work_of(() => { _ = queue.fold(0, (sum, item) => sum + item) }).steps <= 100 + 20 * size
  expect work_of(() => { _ = queue.to_list() }).steps <= 100 + 20 * size
}

test "a fold of items that were pushed at the front takes linear time" {
  size = each(7, 263, 150_000)
  var queue = Queue<Int>.new()
  for _ in 0..size { queue = queue.push_front(1) }
  expect work_of(() => { _ = queue.fold(0, (sum, item) => sum + item) }).steps <= 100 + 20 * size
}

test "comparing and printing take linear time, and telling sizes apart takes constant time" {
  size = each(0, 7, 263, 2000, 150_000, 180_000)
  items = List.filled(size, 1)
  queue = Queue.of(items)
  longer = queue.push(1)
  (_, same) = try longer.pop()
  expect queue == same and queue != longer

  // Each takes what it would for a list, and a fold of each queue.
  fold_steps = 100 + 20 * size
  same_items = same.to_list()
  expect work_of(() => { _ = queue == same }).steps
    <= work_of(() => { _ = items == same_items }).steps + 2 * fold_steps
  expect work_of(() => { _ = "{queue}" }).steps
    <= work_of(() => { _ = "{items}" }).steps + fold_steps

  (empty, single) = (Queue<Int>.new(), Queue.of([1]))
  expect work_of(() => { _ = queue == longer }) == work_of(() => { _ = empty == single })
}

fn weight(item: Int, weights: [Int]) -> Int { weights[item] }

// Its stored argument is large, so that a call which copied that would go over the limit.
fn scored_costs_with(size: Int) -> Costs {
  var costs = Costs {}, queue = ScoredQueue<Int>.new(weight(_, List.filled(10_000, -1)))
  for round in 0..4 * size {
    // It fills, turns over and drains.
    is_push = round < size or (round < 3 * size and round % 2 == 0)
    queue = if is_push { queue.push(0) } else { (queue.pop() else panic("an item was lost")).1 }
    add_cost(edit costs.push, () => { _ = queue.push(0) })
    add_cost(edit costs.push_front, () => { _ = queue.push_front(0) })
    add_cost(edit costs.pop, () => { _ = queue.pop() })
    add_cost(edit costs.peek, () => { _ = (queue.peek(), queue.fingerprint(), queue.to_plain()) })
  }

  costs
}

test "a scored queue's calls cost the same with 65,000 items as with 8,000" {
  set_time_limit(120s)
  expect scored_costs_with(8 * small_size) == scored_costs_with(small_size)
}

fn times(number: Int, factor: Int) -> Int { number * factor }

// The versions have one size, so that doesn't tell them apart.
test "a register does little work on a new fingerprint, however large it or the queue is" {
  (size, versions) = each((10, 20_000), (100_000, 100))
  queue = ScoredQueue.of(List.filled(size, 1), times(_, 3))
  var register = Register<Int>.new(times(_, 3)), total = Work {}
  for last in 0..versions {
    version = queue.push(last)
    work = work_of(() => { _ = (register.id_of(version), register.enter(version)) })
    total = Work { steps: total.steps + work.steps, bytes: total.bytes + work.bytes }
  }

  expect register.id_count() == versions
  expect total.steps <= 600 * versions and total.bytes <= 1024 * versions
}

test "a register takes linear time on a version that's plain, known or scored another way" {
  size = each(0, 263, 100_000)
  own = ScoredQueue.of(List.filled(size, 1), times(_, 3))
  other = ScoredQueue.of(List.filled(size, 1), times(_, 2))
  var register = Register<Int>.new(times(_, 3))
  expect work_of(() => { _ = register.enter(own.to_plain()) }).steps <= 1000 + 100 * size
  expect work_of(() => { _ = register.enter(own) }).steps <= 1000 + 100 * size
  expect work_of(() => { _ = register.enter(other) }).steps <= 1000 + 100 * size
}

fn zero(_number: F64) -> Int { 0 }

const nan = 0.0 / 0.0

// A register of floats that all score 0, which is given versions of one kind.
data FloatSearch { is_scored: Bool, seen: Register<F64> = Register.new(zero) }

fn FloatSearch.enter(edit self, take items: List<F64>) -> (Int, Bool) {
  if @is_scored { @seen.enter(ScoredQueue.of(items, zero)) } else { @seen.enter(Queue.of(items)) }
}

fn FloatSearch.id_of(self, take items: List<F64>) -> Int? {
  if @is_scored { @seen.id_of(ScoredQueue.of(items, zero)) } else { @seen.id_of(Queue.of(items)) }
}

// Making a version of a few items, and comparing it a few times, takes fewer steps than this.
const entry_steps = 2000

test "a version that holds a NaN gets a new id 40,000 times, and no slower" {
  var search = FloatSearch { is_scored: each(false, true) }
  expect search.enter([1.0, 2.0]) == (0, true)

  start = steps_so_far()
  for id in 1..=40_000 {
    expect search.enter([1.0, nan]) == (id, true)
    expect steps_so_far() - start <= id * entry_steps
  }

  expect work_of(() => {
    expect search.id_of([1.0, nan]) is none
    expect search.enter([1.0, 2.0]) == (0, false)
    expect search.enter([1.0, 3.0]) == (40_001, true)
    expect search.id_of([1.0, 3.0]) == 40_001
  }).steps <= 4 * entry_steps
}

// Versions of one size all have one fingerprint, and few numbers make them recur.
data Entry { items: [Digit?; 2], is_short: Bool, times: u8 }
type Digit = Int where 0 <= it <= 5

test "a version with a NaN is new and quick, and hides no other" (entries: List<Entry>) {
  var search = FloatSearch { is_scored: each(false, true) }, model = List<List<F64>>()

  // The limit is on the average, since a register's lists grow by doubling.
  var spare_steps = 0
  for entry in entries.first_items(20) {
    numbers = entry.items.map(digit => if digit is some(known) { F64(known) } else { nan })
    items = copy numbers.first_items(if entry.is_short { 1 } else { 2 })
    if items.any(item => item.is_nan()) {
      for _ in 0..=entry.times {
        work = work_of(() => {
          expect search.enter(items) == (model.size, true) and search.id_of(items) is none
        })

        spare_steps += 2 * entry_steps - work.steps
        expect spare_steps >= 0
        model.push(items)
      }
    } else {
      known = model.find(items)
      expect search.id_of(items) == known
      expect search.enter(items) == (known else model.size, known is none)
      model.push_unique(items)
    }
  }
}
