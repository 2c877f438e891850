#!/bin/sh
# Releases README.md's program that pushes under `must not panic`, and never checks a queue's size.
. test/support/program.sh

cat > src/main.stet <<'END'
must not panic

import local/rtqueue { Queue }

fn main() {
  var notes = Queue<Int>.new()
  for note in 0..10 { notes = notes.push(note) }
  Console.print("{notes.size} notes, from {notes.peek() else -1}")  // 10 notes, from 0
}
END

stet release
test "$(out/main)" = "10 notes, from 0"

# A program that bans opt-outs needs just the line that README.md gives.
sed -i '/^limits /a\
  only deps/local.rtqueue may use prelude.out_of_memory\
  nobody may use other opt-outs' package.stet
grep 'other opt-outs' package.stet
stet release
