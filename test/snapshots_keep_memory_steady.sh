#!/bin/sh
# Runs sequencers whose items hold snapshots of their own queue. If a version kept a popped item,
# each snapshot could keep the one before it, and these would take gigabytes.
. test/support/program.sh

# Its arguments are a kind of queue, and how to make one of `notes`.
check_kind() {
  cat > src/main.stet <<END
import local/rtqueue { $1 }

type Pending = $1<Event>
type Event = note(Int) | checkpoint($1<Event>)

fn pending_of(pitches: [Int]) -> Pending {
  notes = pitches.map(pitch => Event.note(pitch))
  $2
}

pub fn score(event: Event) -> Int { if event is :note(pitch) { pitch } else { -1 } }

// Plays the notes and a checkpoint over and over, and replaces the checkpoint each time round.
fn looped(notes: Pending, rounds: Int) -> Pending {
  var pending = notes.push(:checkpoint(notes))
  for _ in 0..rounds {
    (event, rest) = pending.pop() else panic("an item was lost")
    pending = rest.push(if event.value is :note(pitch) { :note(pitch) } else { :checkpoint(rest) })
  }

  pending
}

fn main() {
  notes = pending_of(List.filled_by(511, i => i))
  Console.print("{looped(notes, 10_240_000) == notes.push(:checkpoint(notes))}")

  sizes = [7, 100, 767, 999, 1023, 2047, 4095, 5000, 10_000]
  looped_sizes = sizes.map(size => looped(pending_of(List.filled_by(size, i => i)), 10_000_000).size)
  Console.print("{looped_sizes}")

  var pending = pending_of([60]).push_front(:note(59))
  for _ in 0..5_000_000 {
    pending = (pending.push_front(:checkpoint(pending)).pop() else panic("an item was lost")).1
  }

  Console.print("{pending}")
}
END

  stet build
  env time -f %M -o peak_kb.txt tmp/main > printed.txt
  test "$(cat printed.txt)" = "true
[8, 101, 768, 1000, 1024, 2048, 4096, 5001, 10001]
[note(59), note(60)]"

  echo "$1 took $(cat peak_kb.txt) KB."
  test $(($(cat peak_kb.txt) * 1024)) -lt 50000000
}

check_kind Queue 'Queue.of(notes)'
check_kind ScoredQueue 'ScoredQueue.of(notes, score)'
