#!/bin/sh
# Releases README.md's push at the front under `must not panic`, with each kind of queue.
. test/support/program.sh

cat > src/main.stet <<'END'
must not panic

import local/rtqueue { Queue, ScoredQueue }

fn score(length: Int) -> Int { length }

// A block plays at most 2 of a note's length, and what's left plays next.
fn main() {
  var lengths = Queue.of([5, 3])
  while lengths.pop() is some((length, rest)) {
    lengths = if length.value > 2 { rest.push_front(length.value - 2) } else { rest }
    Console.print("{lengths}")  // [3, 3], [1, 3], [3], [1] and []
  }

  Console.print("{ScoredQueue.of([1], score).push_front(0)}")
}
END

stet release
test "$(out/main)" = "[3, 3]
[1, 3]
[3]
[1]
[]
[0, 1]"
