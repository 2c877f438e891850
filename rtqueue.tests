import ./chunk { most_batches }
import ./helpers { Modeled, explore }
import ./tray { batch_size }

type Version { queue: Queue<Int>, model: List<Int> }

fn Version.new() -> Version { Version { queue: Queue.new(), model: [] } }

Version is Modeled {
  fn pushed(self, item: Int) -> Version {
    Version { queue: @queue.push(item), model: @model + [item] }
  }

  fn pushed_front(self, item: Int) -> Version {
    Version { queue: @queue.push_front(item), model: [item] + @model }
  }

  fn popped(self) -> Version {
    (item, rest) = @queue.pop() else {
      expect @model.is_empty()
      return self
    }

    expect @model.first() == item.value
    Version { queue: rest, model: @model[1..] }
  }

  fn expect_agreement(self) {
    expect @queue.size == @model.size
    expect @queue.is_empty() == @model.is_empty()
    expect @queue.peek() == @model.first()
    expect drained(@queue) == @model
    expect @queue.fold(List<Int>(), (visited, item) => visited + [item]) == @model
    expect @queue.to_list() == @model
    expect @queue == Queue.of(@model)
    expect "{@queue}" == "{@model}"

    // The fold's claims leave out a closure that edits a variable.
    var seen = List<Int>()
    @queue.fold((), (_, item) => seen.push(item))
    expect seen == @model

    // An empty queue keeps no items alive.
    if @queue.is_empty() { expect @queue.parts == Parts.new() }
  }
}

fn drained(take queue: Queue<Int>) -> List<Int> {
  var items = List<Int>()
  while queue.pop() is some((item, rest)) {
    items.push(item)
    queue = rest
  }

  items
}

fn after_pops<T: Owned>(take queue: Queue<T>, pops: Int) -> Queue<T> {
  for _ in 0..pops { queue = (queue.pop() else panic("too few items")).1 }
  queue
}

const chunk_size = most_batches * batch_size

// The first batch becomes a chunk by itself, so a queue of this size has just added a chunk behind
// it.
fn size_with(waiting_chunks: Int) -> Int { batch_size + waiting_chunks * chunk_size }

fn version_of(size: Int, popped: Int) -> Version {
  queue = after_pops(Queue.of(List.filled_by(size, i => 100 + i)), popped)
  Version { queue, model: List.filled_by(size - popped, i => 100 + popped + i) }
}

unique type Ticket { number: Int }

// ---- Pushing and popping ----

test "an empty queue has nothing to peek at or pop" {
  queue = Queue<Int>.new()
  expect queue.is_empty() and queue.size == 0
  expect queue.peek() is none and queue.pop() is none
}

test "two branches of one version don't see each other's changes" {
  trunk = Queue<Int>.new().push(1).push(2).push(3)
  left = trunk.push(4)
  (first, rest) = try trunk.pop()
  right = rest.push(5)
  expect first.value == 1
  expect drained(left) == [1, 2, 3, 4]
  expect drained(right) == [2, 3, 5]
  expect drained(trunk) == [1, 2, 3]
}

test "changing a popped item doesn't change the versions that hold it" {
  queue = Queue<Text>.new().push("do")
  (item, _) = try queue.pop()
  var note = item.into_owned()
  note.add("#")
  expect note == "do#" and queue.peek() == "do"
}

test "a version that's kept halfway through 100,000 rounds still has its items at the end" {
  var queue = Queue<Int>.new(), kept = Queue<Int>.new()
  for round in 1..=100_000 {
    for item in 3 * (round - 1)..3 * round { queue = queue.push(item) }
    queue = after_pops(queue, 1)
    if round == 50_000 { kept = queue }
  }

  expect queue.to_list() == List.filled_by(200_000, i => 100_000 + i)
  expect kept.to_list() == List.filled_by(100_000, i => 50_000 + i)
}

// ---- Pushing at the front ----

test "a push at the front goes ahead of the rest, and leaves the old version alone" {
  before = Queue<Int>.new().push(1).push(2).push(3)
  after = before.push_front(0)
  expect after.size == 4 and after.peek() == 0 and "{after}" == "[0, 1, 2, 3]"
  expect "{before}" == "[1, 2, 3]"
}

test "an empty queue takes a push at the front" {
  seven = Queue<Int>.new().push_front(7)
  (item, rest) = try seven.pop()
  expect not seven.is_empty() and item.value == 7
  expect rest.is_empty() and rest.pop() is none
  expect seven.push(8).to_list() == [7, 8]
}

test "the item that was pushed at the front last comes out first" {
  queue = Queue.of([3]).push_front(2).push_front(1).push(4).push_front(0)
  Version { queue, model: [0, 1, 2, 3, 4] }.expect_agreement()
}

test "two pushes at the front of one version don't see each other" {
  trunk = Queue.of([1, 2])
  (eight, nine) = (trunk.push_front(8), trunk.push_front(9))
  expect eight.to_list() == [8, 1, 2] and nine.to_list() == [9, 1, 2]
  expect eight != nine and eight == Queue.of([8, 1, 2])
  expect after_pops(eight, 1) == trunk and after_pops(nine, 1) == trunk
}

test "what's left of a note plays in the next block" {
  var notes = Queue.of([5, 3, 4]), played = List<Int>(), snapshots = List<Queue<Int>>()
  while notes.pop() is some((length, rest)) {
    played.push(min(length.value, 2))
    notes = if length.value > 2 { rest.push_front(length.value - 2) } else { rest }
    snapshots.push(notes)
  }

  expect played == [2, 2, 1, 2, 1, 2, 2]
  expect snapshots[0].to_list() == [3, 3, 4]
}

// A pop and a push at the front may each edit a chunk that the first version still needs.
test "a pop and a push at the front don't disturb the versions before them, anywhere in a chunk" {
  var version = version_of(size_with(1) + 12, popped: 0)
  while not version.model.is_empty() {
    rest = version.popped()
    replaced = rest.pushed_front(-1)
    for checked in [version, rest, replaced, replaced.popped()] { checked.expect_agreement() }
    version = rest
  }
}

// ---- Short sequences of calls, against a list ----

test "every sequence of up to 13 pushes and pops agrees with a list" {
  explore(Version.new(), 13, :at_back)
}

test "a queue that was made from a list agrees with it through any 9 pushes and pops" {
  items = List.filled_by(each(0..=8), i => 100 + i)
  explore(Version { queue: Queue.of(items), model: items }, 9, :at_back)
}

test "any 4 pushes and pops agree with a list, where a chunk is about to fill and one to run out" {
  chunks = each(1..=4)
  chunks_popped = each(0, chunks - 1)
  explore(version_of(size_with(chunks) - 2, size_with(chunks_popped) - 2), 4, :at_back)
}

test "every sequence of up to 6 calls that may push at the front agrees with a list" {
  explore(version_of(each(0..=10), popped: 0), 6, :at_both_ends)
}

test "any 3 calls at either end agree with a list, where the first chunk is full or runs out" {
  chunks = each(2, 3)
  var version = version_of(size_with(chunks) - 1, size_with(1) + each(-2..=1))

  // With these, the front is about to fill, and give that chunk another batch.
  for item in 0..each(0, batch_size - 2) { version = version.pushed_front(item) }
  explore(version, 3, :at_both_ends)
}

// ---- Long runs of calls, against a model ----

test "a queue agrees with a list at every size, on the way up and on the way down" {
  var version = Version.new()
  for item in 0..size_with(2) + 20 {
    version = version.pushed(item)
    version.expect_agreement()
  }

  while not version.model.is_empty() {
    version = version.popped()
    version.expect_agreement()
  }
}

// A run of calls on an earlier version, which `versions_back` picks.
type Branch { versions_back: u8, calls: List<Call> }
type Call = push(RunLength) | push_front(RunLength) | pop(RunLength)
type RunLength = Int where 1 <= it <= 20

test "a tree of versions agrees with a tree of lists" (branches: List<Branch>) {
  var versions: List<Version> = [Version.new()], next_item = 0
  for branch in branches {
    var version = versions[versions.size - 1 - Int(branch.versions_back) % versions.size]
    for call in branch.calls {
      match call {
        :push(count) => for _ in 0..count {
          version = version.pushed(next_item)
          next_item += 1
        }
        :push_front(count) => for _ in 0..count {
          version = version.pushed_front(next_item)
          next_item += 1
        }
        :pop(count) => for _ in 0..count { version = version.popped() }
      }

      versions.push(version)
    }
  }

  for version in versions { version.expect_agreement() }
}

// A queue of the numbers in `first..end`, which is a model that's cheap enough for long runs.
type Counting { queue: Queue<Int>, first: Int = 0, end: Int = 0 }

fn Counting.after(take self, call: Call, scale: Int) -> Counting {
  match call {
    :push(count) => for _ in 0..count * scale {
      @queue = @queue.push(@end)
      @end += 1
    }
    :push_front(count) => for _ in 0..count * scale {
      @first -= 1
      @queue = @queue.push_front(@first)
    }
    :pop(count) => for _ in 0..min(count * scale, @end - @first) {
      expect @queue.peek() == @first
      (item, rest) = @queue.pop() else panic("an item was lost")
      expect item.value == @first
      @queue = rest
      @first += 1
    }
  }

  self
}

// The scale is odd, so that runs end anywhere in a batch.
test "a tree of versions that spans many chunks agrees with its model" (branches: [Branch; 4]) {
  var versions: List<Counting> = [Counting { queue: Queue.new() }]
  for branch in branches {
    var version = versions[versions.size - 1 - Int(branch.versions_back) % versions.size]
    for call in branch.calls.first_items(6) {
      version = version.after(call, scale: 37)
      versions.push(version)
    }
  }

  for Counting { queue, first, end } in versions {
    Version { queue, model: List.filled_by(end - first, i => first + i) }.expect_agreement()
  }
}

// With no other version alive, the queue reuses its parts instead of copying them.
test "a queue that has no other versions agrees with a list" (calls: List<Call>) {
  var queue = Queue<Int>.new(), model = List<Int>(), pushed = 0
  for call in calls {
    match call {
      :push(count) => for _ in 0..count {
        queue = queue.push(pushed)
        model.push(pushed)
        pushed += 1
      }
      :push_front(count) => for _ in 0..count {
        queue = queue.push_front(pushed)
        model.insert(0, pushed)
        pushed += 1
      }
      :pop(count) => for _ in 0..min(count, model.size) {
        (item, rest) = try queue.pop()
        expect item.value == model.remove(0)
        queue = rest
      }
    }
  }

  expect drained(queue) == model
}

// ---- Folding ----

test "folding an empty queue gives the initial value" {
  expect Queue<Int>.new().fold(7, (_, item) => item) == 7
}

test "a fold's result may borrow from the items" {
  queue = Queue.of(List.filled_by<Text>(size_with(1) + 10, i => "note {i}"))
  none_yet: Str = ""
  expect queue.fold(none_yet, (longest, item) => if item.size > longest.size {
    item[..]
  } else {
    longest
  }) == "note 100"
}

test "a fold's closure may fold the same version" {
  queue = Queue.of([1, 2, 3])
  expect queue.fold(0, (sum, outer) => queue.fold(sum, (so_far, inner) => so_far + outer * inner))
    == 36
}

data TooLarge { item: Int }

test "a fold stops at its closure's first failure" {
  var visited = List<Int>()
  expect Queue.of([1, 8, 9]).fold(0, (sum, item) => {
    visited.push(item)
    if item > 5 { fail TooLarge { item } }
    sum + item
  }) fails TooLarge { item: 8 }

  expect visited == [1, 8]
}

test "a fold stops at a failure wherever the item is kept" {
  // These are in the front tray, the first chunk, a waiting one, the pile and the back tray.
  limit = each(0, 3, 100, size_with(1) + 4, size_with(1) + 10)
  var calls = 0
  expect Queue.of(List.filled_by(size_with(1) + 12, i => i + 1))
    .push_front(0)
    .fold(0, (sum, item) => {
      calls += 1
      if item >= limit { fail TooLarge { item } }
      sum + item
    }) fails TooLarge { item: limit }

  expect calls == limit + 1
}

test "a fold that fails among items pushed at the front leaves the queue as it was" {
  var queue = Queue<Int>.new(), calls = 0
  for item in 1..=1000 { queue = queue.push_front(item) }
  expect queue.fold(0, (sum, item) => {
    calls += 1
    if item == 400 { fail TooLarge { item } }
    sum + item
  }) fails TooLarge { item: 400 }

  expect calls == 601
  expect queue.size == 1000 and queue.fold(0, (sum, item) => sum + item) == 500_500
}

// ---- Comparing and printing ----

data State { pending: Queue<Int>, clock: Int }

test "versions with the same items are equal and print alike, however they were reached" {
  pushed = Queue<Int>.new().push(1).push(2).push(3)
  popped = after_pops(Queue<Int>.new().push(0).push(1).push(2).push(3), 1)
  expect pushed == popped
  expect State { pending: pushed, clock: 5 } == State { pending: popped, clock: 5 }
  expect Queue.of([pushed]) == Queue.of([popped])

  queue = each(pushed, popped)
  expect "{queue}" == "[1, 2, 3]"
  expect "{State { pending: queue, clock: 5 }}" == `State { pending: [1, 2, 3], clock: 5 }`
  expect queue != Queue.of([1, 3, 2]) and queue != Queue.of([1, 2])
  expect after_pops(queue, 3) == Queue.new() and "{after_pops(queue, 3)}" == "[]"
}

test "one different item makes versions unequal, wherever it's kept" {
  Version { queue, model } = version_of(size_with(3) + 12, popped: 3)
  for at in 0..model.size {
    var changed = copy model
    changed[at] = -1
    expect queue != Queue.of(changed)
  }
}

test "floats compare as they do in a list" {
  nan = Queue.of([0.0 / 0.0])
  same = nan
  expect nan != same
  expect Queue.of([0.0]) == Queue.of([-0.0])
}

expect "{Queue<Text>.new().push("do").push("re")}" == `["do", "re"]`

test "texts print as they do in a list" (texts: List<Text>) {
  expect "{Queue.of(texts)}" == "{texts}"
  expect "{Queue.of([Queue.of(texts)])}" == "{[texts]}"
}

// Stet can't print an optional by itself, so these queues can only be printed through their lists.
expect "{Queue<Int?>.new().push(none).push(1).to_list()}" == "[none, some(1)]"

type Pattern = note(Int) | group(Queue<Pattern>)

fn nested(note: Int) -> Pattern {
  :group(Queue.of([Pattern.group(Queue.of([Pattern.note(note)]))]))
}

test "items that hold queues of their own type can be compared and printed" {
  expect nested(60) == nested(60) and nested(60) != nested(61)
  expect "{nested(60)}" == "group([group([note(60)])])"
}

type Booking { ticket: Ticket }

Booking is Equal {
  fn equals(self, other: Self) -> Bool { @ticket.number == other.ticket.number }
}

Booking is Shown {
  fn text(self) -> Text { "booking {@ticket.number}" }
}

fn booked(number: Int) -> Queue<Booking> { Queue.of([Booking { ticket: Ticket { number } }]) }

test "items that can't be copied can be compared and printed" {
  expect booked(1) == booked(1) and booked(1) != booked(2)
  expect "{booked(1)}" == "[booking 1]"
}

// ---- Optional items, and those that can't be copied ----

test "a queue holds items that can't be copied, compared or printed" {
  one = Queue<Ticket>.new().push(Ticket { number: 1 })
  two = one.push(Ticket { number: 2 })
  (first, rest) = try two.pop()
  expect first.number == 1 and rest.peek()?.number == 2
  expect one.peek()?.number == 1 and two.peek()?.number == 1

  total = two.fold(Ticket { number: 0 }, (sum, item) => Ticket { number: sum.number + item.number })
  expect total.number == 3
}

test "an item that can't be copied, compared or printed can be pushed at the front" {
  queue = Queue<Ticket>.new().push(Ticket { number: 1 }).push(Ticket { number: 2 })
  (first, rest) = try after_pops(queue, 1).push_front(Ticket { number: 3 }).pop()
  (second, last) = try rest.pop()
  expect first.number == 3 and second.number == 2 and last.is_empty()
}

// A pop gives a Frozen of the item, which here is a Frozen too, and so can be copied.
test "a job that can't be copied can be put back at either end, if it's queued as a Frozen" {
  jobs = Queue.of([Frozen.of(Ticket { number: 1 }), Frozen.of(Ticket { number: 2 })])
  (popped, rest) = try jobs.pop()
  job = popped.into_owned()
  (queue, numbers) = each((rest.push_front(job), [1, 2]), (rest.push(job), [2, 1]))
  (first, others) = try queue.pop()
  (second, last) = try others.pop()
  expect [first.number, second.number] == numbers and last.is_empty()
}

test "an item that's none isn't mistaken for an empty queue" {
  queue = Queue<Int?>.new().push(none)
  expect queue.peek() is some(peeked) and peeked is none
  (item, rest) = try queue.pop()
  expect item.value is none and rest.is_empty()
}
