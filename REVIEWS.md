# Reviews

## 2027-01-07, at f1441ae, with stet 20270105-b000e3838
I found one bug, which is in releasing a program. I found no wrong answer and no panic.

### Bug: a release fails, on and off, when items hold a queue of their own type
Add the package to a new program (`stet new DIR tool empty`, then `stet add`), with this src/main.stet:

```stet
must not panic

import local/rtqueue { Queue }

type Pattern = note(Int) | group(Queue<Pattern>)

fn main() {
  patterns = Queue<Pattern>.new().push(:note(60))
  Console.print("{patterns.fold(false, (_, _) => true)}")
}
```

**The right answer** is a release that prints `true`, every time. SPEC.md says that a queue holds any element type, and README.md supports `must not panic` and says that a program is released whatever it queues. The fold doesn't look at its items.

**What happened:** `stet release --fresh` failed 13 times out of 13, on lines of the package that differ between runs, such as chunk.stet:85, chunk.stet:145 and rtqueue.stet:315:

```
Some work was left undone: questions of different topics wait for each other (plan, returns, proof, holder) (in plan). This is a bug in Stet. Please report it. --fresh may go round it.
deps/local.rtqueue/rtqueue.stet:315: not proved: it has no proof, and Stet can't say why.
release: FAILED: the claim at deps/local.rtqueue/rtqueue.stet:315 isn't proved.
```

- A plain `stet release`, run three times with no edit, passed, failed and passed. It did that in each of four new programs, with the type and its case renamed.
- With `to_list()` in place of the fold, one of two fresh releases failed.
- It's released with `group(List<Pattern>)`, with only `peek` or `is_empty` in place of the fold, or with no `must not panic`. With an unrelated claim in place of that line, all 22 releases passed, and the 10 fresh ones printed the "left undone" note.
- **It can turn the gate red.** test/importer.sh has the same type. Its first run here failed in the same way, at rtqueue.stet:335. Its next two runs passed, and so did 11 fresh proofs and releases of its program.

### For the owner to decide
README.md or NOTES.md allows each of these, but they could hurt a user.
- **A version that holds a NaN makes a register slow.** It's new every time, and is compared with all of its earlier entries. Entering `[1.0, NaN]` 10,000 times took 3.6 s, and 40,000 times took 54 s. So a search that relies on the register to stop going round a cycle wouldn't stop.
- **A broken promise about scoring gives no warning.** With a score made from a float's bits, `[0.0]` and `[-0.0]` got ids 0 and 1. Scoring by the order of a stored Map also gave equal versions two ids.
- **A scoring function's stored table is compared on every call to a register.** Entering 100,000 versions of two items took 3.8 s with a table of 100,000 numbers.

### What I tried
All of it was from programs that import the package.
- 88 million random pushes at both ends and pops, on trees of versions of both kinds, against a Deque. Sizes, peeks, lists, printing, `==`, fingerprints and ids all agreed, with many ties, and with scores that are all 0 or extreme.
- About 30 item types, against lists. They included NaN and the two zeros, optionals, Frozen values, Maps, records with a `value` field or their own `==`, and text with control characters.
- Filling 40 million items from both ends, and draining them. The slowest call took 1.4 ms. Draining up to a million stayed within README.md's limits on memory. Queues nested a million deep were dropped, and 100,000 deep were compared and printed.
- README.md's four programs, slow/functions.sh, and releases of a dozen item types under `must not panic` or with an unrelated claim.

## 2027-01-07, a second review, at af08ddb, with stet 20270105-b000e3838
I looked where the first review hadn't, and found one bug, which is in the use of memory. I found no wrong answer and no panic. I didn't try the first review's bug again.

### Bug: memory grows without limit when an item holds a snapshot of its queue
A sequencer loops over 511 notes and one checkpoint. Each time round, it replaces the checkpoint with a snapshot of the pending notes:

```stet
import local/rtqueue { Queue }

type Event = note(Int) | checkpoint(Queue<Event>)

fn main() {
  var pending = Queue.of(List.filled_by(511, n => Event.note(n)))
  pending = pending.push(:checkpoint(pending))
  for _ in 0..40_000_000 {
    (event, rest) = pending.pop() else return
    pending = rest.push(if event.value is :note(n) { :note(n) } else { :checkpoint(rest) })
  }

  Console.print("{pending.size}")
}
```

**The right answer** is to print 512 in a small, steady amount of memory. The program keeps one queue of 512 items and one snapshot of 511 notes, and no snapshot has a checkpoint in it. NOTES.md lets a popped item stay "for a while", and says that later pushes and pops release it. README.md says that a queue frees its popped items a few chunks at a time.

**What happened:** its release printed 512, but took **4.9 GB**. That grows by about 120 bytes with every round, so a program that ran for long enough would run out of memory. With `:checkpoint(Queue.of(rest.to_list()))`, which is an equal snapshot, it took under 15 MB.

- A ScoredQueue does the same, with 1.7 GB after 10 million rounds.
- It depends on the size, so a small trial can miss it. In 20 million rounds, 767, 1,023, 2,047 and 4,095 notes each took 2.4 GB, while 100, 300 and 999 took under 15 MB.
- At some sizes it levels off, but high: 0.6 GB with 5,000 notes, and 2.3 GB with 10,000. With 10,000, the slowest pop and push took **0.55 s**.
- With a push at the front, two notes are enough. Start from `Queue.of([Event.note(60)]).push_front(:note(59))`, and keep replacing `pending` with what's left by `pending.push_front(:checkpoint(pending)).pop()`. Five million rounds took 1.8 GB, and under 15 MB with the snapshot rebuilt from its list.

### For the owner to decide
Nothing rules these out, but they could hurt a user.
- **A popped item that can't be copied can't be put back,** at either end. For a `unique type`, both `rest.push_front(job)` and `rest.push_front(job.into_owned())` are refused by the compiler. Putting back an interrupted event is one of the ticket's two uses, and README.md doesn't give this limit.
- **The fold in README.md's first example takes quadratic time.** With `(sung, note) => sung + note`, 100,000 notes took 0.5 s, and 400,000 took 10 s. A closure that calls `sung.add(note)` took 0.03 s. A loop over a List is slow with that closure too, so the queue isn't at fault, but callers copy the example.
- **A queue of optionals can't be printed,** though its list can. The compiler refuses to print a `Queue<Int?>`, where a `List<Int?>` prints as `[none, some(1)]`.

### What I tried
All but the last were from programs that import the package.
- JavaScript and Wasm builds. Random trees of scored versions agreed with lists, and gave the same fingerprints and ids as a native release. Queues of 3 million items were filled from either end, compared, folded and dropped. Reusing a version of a million items was as quick as one of 2,000.
- 32,000 jobs on several cores, each making 600 random calls on a version that it shared with seven others, against a Deque.
- Queues inside records, cases, tuples, optionals, Boxes, Frozens, Maps and a scoring function's arguments. `==` went by their items everywhere. A copied register left the original alone.
- Printing and comparing 17 item types, beside their lists. A queue is refused as a Set's key and as a constant.
- Items and a scoring table of a million numbers each, which made no call slower. Folds nested five deep, a fold that waits, and an item of a `shared type`.
- Three fresh releases, under `must not panic`, of a register whose items have their own `==` and are scored by a stored Map.
- The demo, both benchmarks and `stet release` of the package, which passed.
