#!/bin/sh
# A program with any claim has to prove the claims on the queue's types, and its `proved require`
# lines, for each item type that it uses. No item type can get in the way if those proofs only count
# items. So this releases a program on a copy of the package that never says which items it holds.
set -eu

package=$PWD
copy=$(mktemp -d)
trap 'rm -rf "$copy"' EXIT
mkdir -p "$copy/rtqueue/test/support"
cp ./*.stet "$copy/rtqueue"
cp test/support/program.sh "$copy/rtqueue/test/support"
cd "$copy/rtqueue"

# Each `identical(…)` becomes `true`. The other modules only compare whole chunks.
perl -0pi -e 's/identical(\((?:[^()]++|(?1))*\))/true/g' \
  rtqueue.stet parts.stet chunk_queue.stet chunk.stet tray.stet folding.stet \
  scored.stet register.stet id_index.stet

"$package/slow/queued_functions_release.sh"
