#!/bin/sh
# Releases a program whose items hold queues of their own type, five times under `must not panic`.
#
# Comparing such items compares queues, so Stet's proofs about the one can end up waiting for those
# about the other (see Queue's `equals`). The release then passes or fails by luck. But either way
# it says that it left work undone, so this fails on that note, and never reuses a proof.
set -eu

package=$PWD
program=$(mktemp -d)
trap 'rm -rf "$program"' EXIT
stet new "$program/player" tool empty
cd "$program/player"
stet add "$package" local/rtqueue

cat > src/main.stet <<'END'
must not panic

import local/rtqueue { Queue }

type Pattern = note(Int) | group(Queue<Pattern>)

fn main() {
  patterns = Queue<Pattern>.new().push(:note(60))
  Console.print("{patterns.fold(false, (_, _) => true)}")
}
END

for _ in 1 2 3 4 5; do
  stet release --fresh > release.txt 2>&1 || { cat release.txt; exit 1; }
  if grep 'left undone' release.txt; then exit 1; fi
  test "$(out/main)" = true
done
