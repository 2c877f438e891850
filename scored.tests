import ./rtqueue { Register }

fn own_score(number: Int) -> Int { number }
fn times(number: Int, factor: Int) -> Int { number *% factor }

fn queue_of(take items: List<Int>) -> ScoredQueue<Int> { ScoredQueue.of(items, own_score) }

fn after_pops<T: Owned>(take queue: ScoredQueue<T>, pops: Int) -> ScoredQueue<T> {
  for _ in 0..pops { queue = (queue.pop() else panic("too few items")).1 }
  queue
}

fn expect_agreement(queue: ScoredQueue<Int>, model: List<Int>) {
  expect queue.size == model.size and queue.is_empty() == model.is_empty()
  expect queue.peek() == model.first()
  expect queue.pop().map(popped => popped.0.value) == model.first()
  expect queue.fold(List<Int>(), (visited, item) => visited + [item]) == model
  expect queue.to_list() == model and queue.to_plain() == Queue.of(model)
  expect queue == queue_of(model) and "{queue}" == "{model}"
  expect queue.fingerprint() == queue_of(model).fingerprint()
}

// ---- The calls that a plain queue has too ----

// Some pushes at each end and then some pops, on an earlier version that `versions_back` picks.
data Branch { versions_back: u8, pushed: List<Int>, pushed_front: List<Int>, pops: PopCount }
type PopCount = Int where 0 <= it <= 12

test "a tree of scored versions agrees with a tree of lists" (branches: List<Branch>) {
  var versions: List<(ScoredQueue<Int>, List<Int>)> = [(ScoredQueue.new(own_score), [])]
  for branch in branches {
    (parent, items) = versions[versions.size - 1 - Int(branch.versions_back) % versions.size]
    var queue = parent
    for item in branch.pushed { queue = queue.push(item) }
    for item in branch.pushed_front { queue = queue.push_front(item) }
    model = branch.pushed_front.reversed() + items + branch.pushed
    pops = min(branch.pops, model.size)
    versions.push((after_pops(queue, pops), model[pops..]))
  }

  for (queue, model) in versions { expect_agreement(queue, model) }
}

data TooLarge { item: Int }

test "a fold of a scored queue stops at its closure's first failure" {
  expect queue_of([1, 8, 9]).fold(0, (sum, item) => {
    if item > 5 { fail TooLarge { item } }
    sum + item
  }) fails TooLarge { item: 8 }
}

test "a push on the plain version leaves the scored queue alone" {
  scored = queue_of([1, 2])
  expect "{scored.to_plain().push(3)}" == "[1, 2, 3]"
  expect "{scored}" == "[1, 2]"
}

fn pitch_score(pitch: Int?) -> Int { pitch else -1 }

expect "{ScoredQueue<Int?>.new(pitch_score).push(none).push(1).to_list()}" == "[none, some(1)]"

// ---- Pushing at the front ----

test "a push at the front goes ahead of the rest, and leaves the old version alone" {
  before = queue_of([]).push(1).push(2).push(3)
  after = before.push_front(0)
  expect after.size == 4 and after.peek() == 0 and "{after}" == "[0, 1, 2, 3]"
  expect "{before}" == "[1, 2, 3]"
}

test "an empty queue takes a push at the front" {
  seven = queue_of([]).push_front(7)
  expect_agreement(seven, [7])
  expect_agreement(after_pops(seven, 1), [])
  expect_agreement(seven.push(8), [7, 8])
}

test "the item that was pushed at the front last comes out first" {
  queue = queue_of([3]).push_front(2).push_front(1).push(4).push_front(0)
  items: List<Int> = [0, 1, 2, 3, 4]
  for pops in 0..=5 { expect_agreement(after_pops(queue, pops), items[pops..]) }
}

test "two pushes at the front of one version don't see each other" {
  trunk = queue_of([1, 2])
  (eight, nine) = (trunk.push_front(8), trunk.push_front(9))
  expect eight != nine
  expect_agreement(eight, [8, 1, 2])
  expect_agreement(nine, [9, 1, 2])
  expect_agreement(after_pops(each(eight, nine), 1), [1, 2])
}

test "what's left of a note plays in the next block" {
  var notes = queue_of([5, 3, 4]), played = List<Int>(), snapshots = List<ScoredQueue<Int>>()
  while notes.pop() is some((length, rest)) {
    played.push(min(length.value, 2))
    notes = if length.value > 2 { rest.push_front(length.value - 2) } else { rest }
    snapshots.push(notes)
  }

  expect played == [2, 2, 1, 2, 1, 2, 2]
  expect_agreement(snapshots[0], [3, 3, 4])
}

// ---- Fingerprints ----

test "a long queue equals one that's made from its items, and has its fingerprint" {
  var pushed = ScoredQueue<Int>.new(own_score)
  for item in 0..10_000 { pushed = pushed.push(item) }
  popped = after_pops(pushed, 3000)
  listed = queue_of(List.filled_by(7000, i => 3000 + i))
  expect popped.push(1) != listed.push(2)
  expect popped == listed and popped.fingerprint() == listed.fingerprint()
}

test "a queue that was filled from both ends has its list's fingerprint and id" {
  var pushed = ScoredQueue<Int>.new(own_score)
  for item in reverse 0..600 { pushed = pushed.push_front(item) }
  for item in 600..1200 { pushed = pushed.push(item) }
  popped = after_pops(pushed, 300)
  items = List.filled_by(900, i => 300 + i)
  expect popped == queue_of(items)
  expect each(popped, queue_of(items)).fingerprint() == 1_908_956_081_213_828_043

  var register = Register<Int>.new(own_score)
  expect register.enter(popped) == (0, true)
  expect register.enter(Queue.of(items)) == (0, false)
}

test "order and zeros change a fingerprint" {
  lists: List<List<Int>> = [[], [0], [0, 0], [1, 2], [2, 1], [3]]
  expect Set.of(lists.map(items => queue_of(items).fingerprint())).size == 6
}

test "the largest and smallest scores leave no trace" {
  queue = queue_of([]).push(Int.max_value()).push(Int.min_value()).push(7)
  expect after_pops(queue, 2).fingerprint() == queue_of([7]).fingerprint()
  expect after_pops(queue, 3).fingerprint() == queue_of([]).fingerprint()
}

test "a fingerprint goes by the scores, but comparing and printing go by the items" {
  doubled = ScoredQueue.of([1, 2], times(_, 2))
  expect doubled.fingerprint() == queue_of([2, 4]).fingerprint() and doubled != queue_of([2, 4])
  expect doubled.fingerprint() != queue_of([1, 2]).fingerprint() and doubled == queue_of([1, 2])
  expect "{doubled}" == "[1, 2]"
}

// ---- Items that can't be copied ----

unique type Ticket { number: Int }

fn ticket_score(ticket: Ticket) -> Int { ticket.number }

test "items that can't be copied, compared or printed have a fingerprint" {
  one = ScoredQueue<Ticket>.new(ticket_score).push(Ticket { number: 1 })
  two = one.push(Ticket { number: 2 })
  expect two.fingerprint() == queue_of([1, 2]).fingerprint()
  expect after_pops(two, 1).fingerprint() == queue_of([2]).fingerprint()
  expect one.fingerprint() == queue_of([1]).fingerprint() and two.peek()?.number == 1
}

test "an item that can't be copied, compared or printed can be pushed at the front" {
  queue = ScoredQueue.of([Ticket { number: 1 }], ticket_score).push(Ticket { number: 2 })
  replaced = after_pops(queue, 1).push_front(Ticket { number: 3 })
  (first, rest) = try replaced.pop()
  (second, last) = try rest.pop()
  expect first.number == 3 and second.number == 2 and last.is_empty()
  expect replaced.fingerprint() == queue_of([3, 2]).fingerprint()
}

fn job_score(job: Frozen<Ticket>) -> Int { job.number }

test "a job that can't be copied can be put back at either end, if it's queued as a Frozen" {
  jobs =
    ScoredQueue.of([Frozen.of(Ticket { number: 1 }), Frozen.of(Ticket { number: 2 })], job_score)
  (popped, rest) = try jobs.pop()
  job = popped.into_owned()
  (queue, numbers) = each((rest.push_front(job), [1, 2]), (rest.push(job), [2, 1]))
  (first, others) = try queue.pop()
  (second, last) = try others.pop()
  expect [first.number, second.number] == numbers and last.is_empty()
  expect queue.fingerprint() == queue_of(numbers).fingerprint()
}
