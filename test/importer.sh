#!/bin/sh
# Adds the package to a new program, and proves the queue's claims for that program's own item types,
# as README.md tells importers to.
set -eu

package=$PWD
program=$(mktemp -d)
trap 'rm -rf "$program"' EXIT
stet new "$program/player" tool empty
cd "$program/player"
stet add "$package" local/rtqueue

cat > src/main.stet <<'END'
must only panic explicitly

import local/rtqueue { Queue }

data Note { pitch: F64, tags: Map<Text, Int> = Map() }

fn with_note(notes: Queue<Note>, take note: Note) -> Queue<Note> {
  claim identical(result.items(), notes.items() + [old note])

  notes.push(note)
}

fn without_oldest(notes: Queue<Note>) -> Queue<Note>? {
  claim if result is some(rest) { identical(rest.items(), notes.items()[1..]) }
  claim never panics

  (try notes.pop()).1
}

fn listed(notes: Queue<Note>) -> List<Note> {
  claim identical(result, notes.items())

  notes.to_list()
}

fn last_pitch(notes: Queue<Note>) -> F64 {
  claim if notes.items().last() is some(note) { identical(result, note.pitch) }
  claim terminates
  claim never panics

  notes.fold(0.0, (_, note) => note.pitch)
}

// Once a program has a claim, the queue's types are proved again for every item type that it uses.
type Pattern = note(Int) | group(Queue<Pattern>)

fn repeated<T: Owned + Copy>(item: T) -> List<T> {
  claim identical(result, [item, item])

  (_, rest) = Queue<T>.of([item, item]).push(item).pop() else panic("an item was lost")
  rest.to_list()
}

fn main() {
  Console.print("{repeated(Pattern.group(Queue.new())).size} {repeated(()).size}")

  notes = with_note(with_note(Queue.new(), Note { pitch: 440.0 }), Note { pitch: 220.0 })
  Console.print("{listed(notes).size} {without_oldest(notes)?.size else 0} {last_pitch(notes)}")

  // The fold's claims leave out a closure that prints, but that mustn't get in its way.
  notes.fold((), (_, note) => Console.print("{note.pitch}"))
}
END

stet prove
test "$(stet run)" = "2 2
2 1 220
440
220"
