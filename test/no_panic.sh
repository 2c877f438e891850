#!/bin/sh
# Releases a program that pushes under `must not panic`, and never checks a queue's size.
set -eu

package=$PWD
program=$(mktemp -d)
trap 'rm -rf "$program"' EXIT
stet new "$program/sequencer" tool empty
cd "$program/sequencer"
stet add "$package" local/rtqueue

cat > src/main.stet <<'END'
must not panic

import local/rtqueue { Queue }

fn main() {
  var notes = Queue<Int>.new()
  for note in 0..10 { notes = notes.push(note) }
  Console.print("{notes.size} notes, from {notes.peek() else -1}")  // 10 notes, from 0
}
END

stet release
test "$(out/main)" = "10 notes, from 0"
