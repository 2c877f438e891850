// Times three callers' work. With no argument it runs all of them, and otherwise the one that's
// named, so that its peak memory can be measured alone.
import rtqueue { Queue }

// Each caller returns a checksum, so that the compiler can't leave its work out.

data Note { start: Int, length: Int, pitch: Int, volume: Int }

fn note_at(start: Int) -> Note {
  Note { start, length: 1 + start % 8, pitch: start % 128, volume: 64 + start % 32 }
}

// Plays notes from a queue that stays the same size, and keeps its latest snapshots.
fn sequencer() -> Int {
  var notes = Queue<Note>.new(), snapshots = Deque<Queue<Note>>(), sum = 0
  for start in 0..10_000 { notes = notes.push(note_at(start)) }

  for round in 1..=20_000_000 {
    notes = notes.push(note_at(10_000 + round))
    (played, rest) = notes.pop() else panic("a note was just pushed")
    notes = rest
    sum += played.pitch + (notes.peek()?.length else 0)

    if round % 100 == 0 {
      snapshots.push_back(notes)
      if snapshots.size > 64 { _ = snapshots.pop_front() }
      if round % 10_000 == 0 {
        sum = notes.fold(sum, (so_far, note) => so_far + note.volume)
      }
    }
  }

  sum + snapshots.size
}

data Event { time: Int, name: Text }

// Pops an event, and goes on from the rest with none, one and two new events.
// allow(may-not-terminate): Each call has less depth left, and the first has 15.
fn search(pending: Queue<Event>, depth: Int) -> Int {
  if depth <= 0 { return pending.size }
  (event, rest) = pending.pop() else return 0
  time = event.time + depth

  event.time
    + event.name.size
    + search(rest, depth - 1)
    + search(rest.push(Event { time, name: "retry" }), depth - 1)
    + search(rest.push(Event { time, name: "send" }).push(Event { time, name: "reply" }), depth - 1)
}

fn simulator() -> Int {
  var pending = Queue<Event>.new()
  for time in 0..5000 { pending = pending.push(Event { time, name: "event {time}" }) }
  search(pending, 15)
}

fn backlog() -> Int {
  var queue = Queue<Int>.new()
  for item in 0..5_000_000 { queue = queue.push(item) }

  var sum = queue.fold(0, (so_far, item) => so_far + item)
  while queue.pop() is some((item, rest)) {
    sum += item.value
    queue = rest
  }

  sum
}

fn report(name: Str, caller: fn() -> Int) {
  if Env.args().first() is some(wanted) and wanted != name { return }

  start = Clock.monotonic()
  checksum = caller()
  milliseconds = (Clock.monotonic() - start).float_seconds() * 1e3
  Console.print(
    "{name.pad_end(12)}{milliseconds.to_fixed(1).pad_start(8)} ms  (checksum {checksum})"
  )
}

fn main() {
  report("sequencer", sequencer)
  report("simulator", simulator)
  report("backlog", backlog)
}
