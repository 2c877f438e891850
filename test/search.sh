#!/bin/sh
# Releases README.md's search under `must not panic`, which scored queues and registers allow too.
. test/support/program.sh

cat > src/main.stet <<'END'
must not panic

import local/rtqueue { Register, ScoredQueue }

fn score(event: Int) -> Int { event }

// The next event is either handled or put off until last.
fn main() {
  var seen = Register<Int>.new(score)
  var to_visit: List<ScoredQueue<Int>> = [ScoredQueue.of([1, 2], score)]
  while to_visit.pop() is some(pending) {
    (id, is_new) = seen.enter(pending)
    if not is_new { continue }

    Console.print("{id}: {pending}")  // 0: [1, 2], 1: [2, 1], 2: [1], 3: [] and 4: [2]
    (event, rest) = pending.pop() else continue
    to_visit.push(rest)
    to_visit.push(rest.push(event.value))
  }
}
END

stet release
test "$(out/main)" = "0: [1, 2]
1: [2, 1]
2: [1]
3: []
4: [2]"
