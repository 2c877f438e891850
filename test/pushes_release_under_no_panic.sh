#!/bin/sh
# Releases programs that push under `must not panic`, and never check a queue's size.
. test/support/program.sh

cat > src/main.stet <<'END'
must not panic

import local/rtqueue { ScoredQueue }

fn score(length: Int) -> Int { length }

fn main() { Console.print("{ScoredQueue.of([1], score).push_front(0)}") }
END

stet release
test "$(out/main)" = "[0, 1]"

# A program that bans opt-outs needs just the line that README.md gives.
opt_out=$(grep -o 'only deps/[^`]*' "$package/README.md")
readme_block stet "Releasing your program" > src/main.stet
sed -i "/^limits /a\\
  $opt_out\\
  nobody may use other opt-outs" package.stet
grep 'other opt-outs' package.stet
stet release
