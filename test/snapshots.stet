// Runs sequencers whose items hold snapshots of their own queue. If a version kept a popped item,
// each snapshot could keep the one before it, and these would take gigabytes.
import rtqueue { Queue, ScoredQueue }
import tasks

type Event = note(Int) | checkpoint(Pending)
type Pending = plain(Queue<Event>) | scored(ScoredQueue<Event>)

fn score(event: Event) -> Int {
  if event is :note(pitch) { pitch } else { -1 }
}

fn Pending.of(pitches: [Int], is_scored: Bool) -> Pending {
  notes = pitches.map(pitch => Event.note(pitch))
  if is_scored { :scored(ScoredQueue.of(notes, score)) } else { :plain(Queue.of(notes)) }
}

fn Pending.push(take self, take event: Event) -> Pending {
  match take self {
    :plain(queue) => :plain(queue.push(event))
    :scored(queue) => :scored(queue.push(event))
  }
}

fn Pending.push_front(take self, take event: Event) -> Pending {
  match take self {
    :plain(queue) => :plain(queue.push_front(event))
    :scored(queue) => :scored(queue.push_front(event))
  }
}

fn Pending.pop(take self) -> (Frozen<Event>, Pending) {
  match take self {
    :plain(queue) => {
      (event, rest) = queue.pop() else panic("failed: an item was lost")
      (event, :plain(rest))
    }
    :scored(queue) => {
      (event, rest) = queue.pop() else panic("failed: an item was lost")
      (event, :scored(rest))
    }
  }
}

fn Pending.size(self) -> Size {
  match self {
    :plain(queue) => queue.size
    :scored(queue) => queue.size
  }
}

fn check(holds: Bool, what: Str) {
  if not holds { panic("failed: {what}") }
}

// Plays the notes and a checkpoint over and over, and replaces the checkpoint each time round.
fn looped(take notes: Pending, rounds: Int) -> Pending {
  var pending = notes.push(:checkpoint(notes))
  for _ in 0..rounds {
    (event, rest) = pending.pop()
    pending = rest.push(if event.value is :note(pitch) { :note(pitch) } else { :checkpoint(rest) })
  }

  pending
}

fn interrupted(take pending: Pending, rounds: Int) -> Pending {
  for _ in 0..rounds { pending = pending.push_front(:checkpoint(pending)).pop().1 }
  pending
}

fn within_50_mb(run: fn()) {
  tasks.isolated(limits: tasks.Limits { memory: 50_000_000 }, run)
}

fn check_kind(is_scored: Bool) {
  within_50_mb(() => {
    notes = Pending.of(List.filled_by(511, i => i), is_scored)
    check(looped(notes, 10_240_000) == notes.push(:checkpoint(notes)), "the loop comes round")
  })

  for size in [7, 100, 767, 999, 1023, 2047, 4095, 5000, 10_000] {
    within_50_mb(() => {
      notes = Pending.of(List.filled_by(size, i => i), is_scored)
      check(looped(notes, 10_000_000).size() == size + 1, "the loop keeps its size")
    })
  }

  within_50_mb(() => {
    left = interrupted(Pending.of([60], is_scored).push_front(:note(59)), 5_000_000)
    check(left == Pending.of([59, 60], is_scored), "the two notes are left")
  })
}

fn main() {
  for is_scored in [false, true] { check_kind(is_scored) }
}
