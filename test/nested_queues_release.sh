#!/bin/sh
# Releases a program whose items hold queues of their own type, five times under `must not panic`.
# Comparing such items compares queues, so Stet's proofs about the one can end up waiting for those
# about the other.
. test/support/program.sh

cat > src/main.stet <<'END'
must not panic

import local/rtqueue { Queue }

type Pattern = note(Int) | group(Queue<Pattern>)

fn main() {
  patterns = Queue<Pattern>.new().push(:note(60))
  Console.print("{patterns.fold(false, (_, _) => true)}")
}
END

for _ in 1 2 3 4 5; do
  leaves_no_work_undone release
  test "$(out/main)" = true
done
