#!/bin/sh
# People copy README.md's first fold, so it has to join 400,000 notes in under a second.
. test/support/program.sh

readme_block stet "Getting started" | sed '/^fn main/,$d' > src/main.stet
cat >> src/main.stet <<'END'
fn main() {
  start = Clock.monotonic()
  var tune = Queue<Text>.new()
  for _ in 0..400_000 { tune = tune.push("do") }
  Console.print("{sing(tune).char_count()} {Clock.monotonic() - start < 1s}")
}
END

stet build
test "$(tmp/main)" = "800000 true"
