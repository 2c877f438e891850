# Reviews

## 2027-01-07, at f1441ae, with stet 20270105-b000e3838
I found one bug, which is in releasing a program. I found no wrong answer and no panic.

### Bug: a release fails, on and off, when items hold a queue of their own type
Add the package to a new program (`stet new DIR tool empty`, then `stet add`), with this src/main.stet:

```stet
must not panic

import local/rtqueue { Queue }

type Pattern = note(Int) | group(Queue<Pattern>)

fn main() {
  patterns = Queue<Pattern>.new().push(:note(60))
  Console.print("{patterns.fold(false, (_, _) => true)}")
}
```

**The right answer** is a release that prints `true`, every time. SPEC.md says that a queue holds any element type, and README.md supports `must not panic` and says that a program is released whatever it queues. The fold doesn't look at its items.

**What happened:** `stet release --fresh` failed 13 times out of 13, on lines of the package that differ between runs, such as chunk.stet:85, chunk.stet:145 and rtqueue.stet:315:

```
Some work was left undone: questions of different topics wait for each other (plan, returns, proof, holder) (in plan). This is a bug in Stet. Please report it. --fresh may go round it.
deps/local.rtqueue/rtqueue.stet:315: not proved: it has no proof, and Stet can't say why.
release: FAILED: the claim at deps/local.rtqueue/rtqueue.stet:315 isn't proved.
```

- A plain `stet release`, run three times with no edit, passed, failed and passed. It did that in each of four new programs, with the type and its case renamed.
- With `to_list()` in place of the fold, one of two fresh releases failed.
- It's released with `group(List<Pattern>)`, with only `peek` or `is_empty` in place of the fold, or with no `must not panic`. With an unrelated claim in place of that line, all 22 releases passed, and the 10 fresh ones printed the "left undone" note.
- **It can turn the gate red.** test/importer.sh has the same type. Its first run here failed in the same way, at rtqueue.stet:335. Its next two runs passed, and so did 11 fresh proofs and releases of its program.

### For the owner to decide
README.md or NOTES.md allows each of these, but they could hurt a user.
- **A version that holds a NaN makes a register slow.** It's new every time, and is compared with all of its earlier entries. Entering `[1.0, NaN]` 10,000 times took 3.6 s, and 40,000 times took 54 s. So a search that relies on the register to stop going round a cycle wouldn't stop.
- **A broken promise about scoring gives no warning.** With a score made from a float's bits, `[0.0]` and `[-0.0]` got ids 0 and 1. Scoring by the order of a stored Map also gave equal versions two ids.
- **A scoring function's stored table is compared on every call to a register.** Entering 100,000 versions of two items took 3.8 s with a table of 100,000 numbers.

### What I tried
All of it was from programs that import the package.
- 88 million random pushes at both ends and pops, on trees of versions of both kinds, against a Deque. Sizes, peeks, lists, printing, `==`, fingerprints and ids all agreed, with many ties, and with scores that are all 0 or extreme.
- About 30 item types, against lists. They included NaN and the two zeros, optionals, Frozen values, Maps, records with a `value` field or their own `==`, and text with control characters.
- Filling 40 million items from both ends, and draining them. The slowest call took 1.4 ms. Draining up to a million stayed within README.md's limits on memory. Queues nested a million deep were dropped, and 100,000 deep were compared and printed.
- README.md's four programs, slow/functions.sh, and releases of a dozen item types under `must not panic` or with an unrelated claim.
