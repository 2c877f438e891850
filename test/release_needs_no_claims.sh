#!/bin/sh
# Releases a program that queues items which the prover finds hard, and has no claims of its own.
. test/support/program.sh

cat > src/main.stet <<'END'
must only panic explicitly

import local/rtqueue { Queue, Register, ScoredQueue }

type Pattern = note(Int) | group(Queue<Pattern>)
data Effect { apply: fn(Int) -> Int }

fn halved(volume: Int) -> Int { volume / 2 }

fn zero<T>(_item: T) -> Int { 0 }

fn make_every_call<T: Owned + Copy + Equal>(item: T) {
  queue = Queue<T>.of([item]).push(item)
  (_, rest) = queue.pop() else panic("an item was lost")
  was_folded = queue.fold(false, (_, _) => true)
  Console.print("{queue.to_list().size} {rest.is_empty()} {rest.peek() is none} {was_folded}")

  (_, scored) = ScoredQueue<T>.of([item], zero<T>).push(item).pop() else panic("an item was lost")
  var seen = Register<T>.new(zero<T>)
  Console.print("{scored.to_plain() == rest} {seen.enter(scored)} {seen.id_of(rest) == 0}")
  Console.print("{rest.push_front(item) == queue} {scored.push_front(item).size}")
}

fn main() {
  make_every_call(Pattern.group(Queue<Pattern>.new().push(:note(60))))
  make_every_call(Effect { apply: halved })
  make_every_call(())
}
END

stet release > release.txt 2>&1 || { cat release.txt; exit 1; }

# If the release proves none of the package's claims, no item type can make one of them fail.
if grep -E '^Proved +[0-9]+ claims?' release.txt; then exit 1; fi

test "$(out/main)" = "2 false false true
true (0, true) true
true 2
2 false false true
true (0, true) true
true 2
2 false false true
true (0, true) true
true 2"
