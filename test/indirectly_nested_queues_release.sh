#!/bin/sh
# Releases a program whose items reach their own type through a queue of lists, or a scored queue.
. test/support/program.sh

cat > src/main.stet <<'END'
must not panic

import local/rtqueue { Queue, ScoredQueue }

type Bar = beat(Int) | repeats(Queue<List<Bar>>)
type Phrase = note(Int) | group(ScoredQueue<Phrase>)

fn score(phrase: Phrase) -> Int { if phrase is :note(pitch) { pitch } else { 0 } }

fn main() {
  (_, bars) = Queue<List<Bar>>.new().push([:beat(1)]).push_front([]).pop() else return
  Console.print("{bars.fold(false, (_, _) => true)} {bars.to_list().size} {bars.peek() is none}")

  (_, phrases) = ScoredQueue.of([Phrase.note(60)], score).push_front(:note(59)).pop() else return
  Console.print("{phrases.fold(false, (_, _) => true)} {phrases.to_list().size}")
}
END

leaves_no_work_undone release
test "$(out/main)" = "true 1 false
true 1"
