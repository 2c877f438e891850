#!/bin/sh
# Adds the package to a new program, and proves the queue's claims for that program's own item types,
# as README.md tells importers to.
. test/support/program.sh

cat > src/main.stet <<'END'
must only panic explicitly

import local/rtqueue { Queue, Register, ScoredQueue }

data Note { pitch: F64, tags: Map<Text, Int> = Map() }

fn with_first(notes: Queue<Note>, take note: Note) -> Queue<Note> {
  claim identical(result.items(), [old note] + notes.items())

  notes.push_front(note)
}

fn without_first(notes: Queue<Note>) -> Queue<Note>? {
  claim if result is some(rest) { identical(rest.items(), notes.items()[1..]) }
  claim never panics

  (try notes.pop()).1
}

fn listed(notes: Queue<Note>) -> List<Note> {
  claim identical(result, notes.items())

  notes.to_list()
}

fn last_pitch(notes: Queue<Note>) -> F64 {
  claim if notes.items().last() is some(note) { identical(result, note.pitch) }
  claim terminates
  claim never panics

  notes.fold(0.0, (_, note) => note.pitch)
}

fn tag_count(note: Note) -> Int { note.tags.size }

fn next_notes(notes: ScoredQueue<Note>, take note: Note) -> ScoredQueue<Note> {
  claim identical(result.items(), (notes.items() + [old note])[1..])
  claim never panics

  (notes.push(note).pop() else panic("an item was lost")).1
}

fn is_repeat(edit seen: Register<Note>, notes: ScoredQueue<Note>) -> Bool {
  claim seen.id_count() == (old seen).id_count() + if result { 0 } else { 1 }
  claim never panics

  not seen.enter(notes).1
}

// Once a program has a claim, the queue's types are proved again for every item type that it uses.
type Pattern = note(Int) | group(Queue<Pattern>)

fn repeated<T: Owned + Copy>(item: T) -> List<T> {
  claim identical(result, [item, item])

  (_, rest) = Queue<T>.of([item, item]).push(item).pop() else panic("an item was lost")
  rest.to_list()
}

fn alone_at_front<T: Owned + Copy>(item: T) -> List<T> {
  claim identical(result, [item])

  Queue<T>.new().push_front(item).to_list()
}

fn pattern_score(pattern: Pattern) -> Int { if pattern is :note(pitch) { pitch } else { 0 } }

fn main() {
  group = Pattern.group(Queue.of([Pattern.note(60)]))
  patterns = ScoredQueue.of([group], pattern_score)
  var played = Register<Pattern>.new(pattern_score)
  Console.print("{patterns} {patterns.push(group) == patterns} {played.enter(patterns)}")
  Console.print("{repeated(Pattern.group(Queue.new())).size} {repeated(()).size}")
  Console.print("{alone_at_front(group)} {alone_at_front(()).size}")

  notes = with_note(with_note(Queue.new(), Note { pitch: 440.0 }), Note { pitch: 220.0 })
  Console.print("{listed(notes).size} {without_first(notes)?.size else 0} {last_pitch(notes)}")

  Console.print("{with_first(notes, Note { pitch: 55.0 }).peek()?.pitch else 0.0}")

  // The fold's claims leave out a closure that prints, but that mustn't get in its way.
  notes.fold((), (_, note) => Console.print("{note.pitch}"))

  scored = next_notes(ScoredQueue.of(listed(notes), tag_count), Note { pitch: 110.0 })
  var seen = Register<Note>.new(tag_count)
  for _ in 0..2 { Console.print("{is_repeat(edit seen, scored)}") }
}
END

# This adds `with_note`.
readme_block stet "Proving it for your own type" >> src/main.stet

leaves_no_work_undone prove
test "$(stet run)" = "[group([note(60)])] false (0, true)
2 2
[group([note(60)])] 1
2 1 220
55
440
220
false
true"
