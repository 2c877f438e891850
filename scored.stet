// A queue that keeps a fingerprint of its items' scores. It's a plain queue with that beside it, so
// plain queues don't pay for one.
import ./fingerprint { Fingerprint, follows_pop, follows_push, follows_push_front, value_of }
import ./folding { Outcome, list_fold }
import ./parts { does_bounded_work }
import ./rtqueue { Queue, lists_match }

pub type ScoredQueue<T: Owned> {
  internal readonly queue: Queue<T>,

  // It's Frozen so that copying a version doesn't copy the arguments that the function stores.
  internal readonly scoring: Frozen<Scoring<T>>,
  rolling: Fingerprint,
  pub readonly size: Size,
} where size == queue.size

internal data Scoring<T: Owned> { score: fn(T) -> Int }

// The plain list that a version stands for, front first. The claims are written in terms of it.
pub spec fn ScoredQueue.items(self) -> [T] {
  claim result.size == @size

  @queue.items()
}

// Whether the fingerprint is that of the items now queued. Each call that makes a version claims
// this. It can't be the type's claim, which may only count items (see Queue).
internal spec fn ScoredQueue.has_true_fingerprint(self) -> Bool {
  @rolling.is_of(@scoring.scores(@items()))
}

// An item isn't queued unless scoring it returns, so the 0 is never a queued item's.
internal spec fn Scoring.scores(self, items: [T]) -> [Int] {
  items.map(item => @known_score(item) else 0)
}

internal spec fn Scoring.scores_equal_items_alike<T: Owned + Equal>(self) -> Bool {
  every left: T {
    every right: T {
      if left == right { @known_score(left) == @known_score(right) }
    }
  }
}

// To a proof, this is none if the call doesn't return.
fn Scoring.known_score(self, item: T) -> Int? { @score(item) }

// An empty queue, whose descendants all use this function. It must give equal items the same score.
pub fn ScoredQueue.new(take score: fn(T) -> Int) -> ScoredQueue<T> {
  claim result.items().size == 0
  claim result.has_true_fingerprint() and identical(result.scoring.score, old score)
  claim terminates
  claim never panics

  scoring = Frozen.of(Scoring { score })
  ScoredQueue { queue: Queue.new(), scoring, rolling: Fingerprint.new(), size: 0 }
}

// A queue of these items, whose first is at the front.
pub fn ScoredQueue.of(take items: List<T>, take score: fn(T) -> Int) -> ScoredQueue<T> {
  claim identical(result.items(), old items)
  claim result.has_true_fingerprint() and identical(result.scoring.score, old score)

  var queue = ScoredQueue<T>.new(score)
  for item in take items { queue = queue.push(item) }
  queue
}

// A number that depends only on the scores of the items, in their order.
pub fn ScoredQueue.fingerprint(self) -> Int {
  claim if @has_true_fingerprint() { result == value_of(@scoring.scores(@items())) }
  claim terminates
  claim never panics
  claim never allocates

  @rolling.value
}

// A plain version that shares these items. This takes constant time.
pub fn ScoredQueue.to_plain(self) -> Queue<T> {
  claim identical(result.items(), @items())
  claim terminates
  claim never panics
  claim never allocates

  @queue
}

pub fn ScoredQueue.is_empty(self) -> Bool {
  claim result == (@items().size == 0)
  claim terminates
  claim never panics

  @queue.is_empty()
}

// The item at the front, or none if the queue is empty.
pub fn ScoredQueue.peek(self) -> read T? {
  claim identical(result, @items().first())
  claim does_bounded_work()
  claim terminates
  claim never panics
  claim never allocates

  @queue.peek()
}

// Scores `item`, and returns a version that has it at the back.
pub fn ScoredQueue.push(take self, take item: T) -> ScoredQueue<T> {
  claim identical(result.items(), (old self).items() + [old item])
  claim identical(result.scoring, old @scoring)
  claim if (old self).has_true_fingerprint() { result.has_true_fingerprint() }
  claim does_bounded_work()

  score = @scoring.score(item)
  proof if @has_true_fingerprint() { follows_push(@rolling, @scoring.scores(@items()), score) }
  queue = (take @queue).push(item)
  ScoredQueue { size: queue.size, queue, scoring: @scoring, rolling: @rolling.with_last(score) }
}

// Scores `item`, and returns a version that has it at the front, so that it's the next to be
// popped.
pub fn ScoredQueue.push_front(take self, take item: T) -> ScoredQueue<T> {
  claim identical(result.items(), [old item] + (old self).items())
  claim identical(result.scoring, old @scoring)
  claim if (old self).has_true_fingerprint() { result.has_true_fingerprint() }
  claim does_bounded_work()

  score = @scoring.score(item)
  proof if @has_true_fingerprint() {
    follows_push_front(@rolling, @scoring.scores(@items()), score)
  }

  queue = (take @queue).push_front(item)
  ScoredQueue { size: queue.size, queue, scoring: @scoring, rolling: @rolling.with_first(score) }
}

// Returns the item at the front and a version without it, or none if the queue is empty. Scores
// aren't kept, so it scores that item again.
pub fn ScoredQueue.pop(take self) -> (Frozen<T>, ScoredQueue<T>)? {
  claim if result is some((first, rest)) {
    identical([first.value] + rest.items(), (old self).items())
  } else {
    (old self).items().size == 0
  }

  claim if result is some((_, rest)) { identical(rest.scoring, old @scoring) }
  claim if result is some((_, rest)) and (old self).has_true_fingerprint() {
    rest.has_true_fingerprint()
  }

  claim does_bounded_work()

  proof if @has_true_fingerprint() and @size > 0 {
    follows_pop(@rolling, @scoring.scores(@items()))
  }

  (item, queue) = try (take @queue).pop()
  rolling = @rolling.without_first(@scoring.score(item))
  (item, ScoredQueue { size: queue.size, queue, scoring: @scoring, rolling })
}

// Calls `combine` with the result so far and each item, from the front. If it fails, the fold stops
// and passes the failure on. This takes linear time.
pub fn ScoredQueue.fold<T: Owned, A, E>(
  self,
  take initial: A,
  combine: fn(take A, T) -> A fails E,
) -> A fails E {
  spec start = Outcome<A, E>.so_far(old initial)
  claim if succeeds {
    identical(list_fold(@items(), start, combine), :so_far(result))
  }

  claim if fails problem {
    identical(list_fold(@items(), start, combine), :stopped(problem))
  }

  claim terminates

  @queue.fold(initial, combine)
}

// A copy of each item, from the front.
pub fn ScoredQueue.to_list<T: Owned + Copy>(self) -> List<T> {
  claim identical(result, @items())
  claim terminates
  claim never panics

  @queue.to_list()
}

ScoredQueue<T: Owned + Equal> is Equal {
  fn equals(self, other: Self) -> Bool { @queue == other.queue }
}

ScoredQueue<T: Owned + Shown> is Shown {
  fn text(self) -> Text { "{@queue}" }
}
