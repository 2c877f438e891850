# rtqueue

This is a first-in, first-out queue for Stet in which pushing or popping returns a new version and leaves the old one usable. Each push and pop takes constant time in the worst case, however often you go back to an old version. So it suits a search that backtracks, or a program that keeps snapshots of its pending work.

## Getting started
Add it to your program with `stet add PATH/TO/THIS/FOLDER local/rtqueue`. This program pushes three notes, pops one, and then uses the earlier versions again:

```stet
import local/rtqueue { Queue }

// The fold adds to one Text. Writing `sung + note` would copy that for every note.
fn sing(tune: Queue<Text>) -> Text {
  tune.fold(Text(), (take sung, note) => {
    sung.add(note)
    sung
  })
}

fn main() {
  tune = Queue<Text>.new().push("do").push("re")
  longer = tune.push("mi")

  if longer.pop() is some((note, rest)) {
    Console.print("{note}, and then {rest}")
  }

  // The earlier versions are as they were.
  Console.print("{tune.size} notes, from {tune.peek() else "nothing"}")
  Console.print(sing(longer))
}
```
```text
do, and then ["re", "mi"]
2 notes, from do
doremi
```

To keep a version, just keep it in a variable or a list. That copies no items, because versions share them. For the same reason, `pop` gives you a `Frozen<T>`, which is a shared, read-only item. You can read its fields directly, or the whole item as `.value`.

| Call | What it returns | Time |
|-|-|-|
| `Queue<T>.new()` | An empty queue | constant |
| `push(item)` | A version with the item at the back | constant |
| `push_front(item)` | A version with the item at the front | constant |
| `pop()` | The item at the front and a version without it, or none if the queue is empty | constant |
| `peek()` | A borrow of the item at the front, or none if the queue is empty | constant |
| `size`, `is_empty()` | How many items there are, and whether there are none | constant |
| `fold(initial, combine)` | The result of `combine(so_far, item)` over the items, from the front. It stops if `combine` fails | linear |
| `Queue.of(list)`, `to_list()` | A queue of a list's items, and a list of a queue's | linear |
| `a == b`, if the items can be compared | Whether the lists of their items would be equal | linear, or constant if their sizes differ |
| `"{queue}"`, if the items can be printed | What the list of its items would print | linear |

demo/main.stet is a small backtracking simulator. To try it, run `stet build demo/main.stet -o tmp/demo && tmp/demo`.

## What's proved and what's only tested
The package also has a ScoredQueue, which keeps a fingerprint of its items, and a Register, which gives each distinct version an id. Both are described further on.

These are **proved** of both kinds of queue, though only for a few item types, closures and scoring functions (see "What the proofs leave out"):
- Every version behaves like a plain list, which is pushed on at either end and popped from the front.
- A fold takes the items in the order that popping would, and stops at its closure's first failure.
- Two versions are equal exactly when they have equal items in the same order.
- Every call but printing ends and doesn't panic, so long as the same is true of your closure or scoring function.
- A push, pop or peek makes or edits at most one chunk, of up to 256 items, and changes only a few of the cells that link the chunks.
- An empty queue holds no items.
- A fingerprint depends only on the scores of the items now queued, in their order.
- A register never gives unequal versions the same id, and never changes an id. It finds any version that equals one entered earlier, if you keep its two promises about scoring.

These are **only tested**:
- Each call takes the time that this page gives. The tests count every step of a push, pop or peek in queues of up to 260,000 items, and run queues of millions.
- A change to one version leaves the others alone. Stet's values guarantee that, and the proofs take it for granted.
- No version holds an item that it has popped. So even if items hold snapshots of their own queue, a program that keeps only so many items runs in steady memory.
- A queue prints as its list would.
- A fingerprint is the same in every run, and different scores rarely share one.
- Your program can be released whatever it queues, even stored functions or items that hold queues of their own type.

## Pushing at the front
`push_front` is the one exception to first in, first out. The item that was pushed there last is the next to be popped.

```stet
import local/rtqueue { Queue }

// A block plays at most 2 of a note's length, and what's left plays next.
fn main() {
  var lengths = Queue.of([5, 3])
  while lengths.pop() is some((length, rest)) {
    lengths = if length.value > 2 { rest.push_front(length.value - 2) } else { rest }
    Console.print("{lengths}")
  }
}
```
```text
[3, 3]
[1, 3]
[3]
[1]
[]
```

## Recognizing versions in a search
A `Register` gives each distinct version an id, and copies none of its items. It's quickest with a `ScoredQueue`, which keeps a fingerprint of its items' scores. Give both the same scoring function:

```stet
import local/rtqueue { Register, ScoredQueue }

fn score(event: Int) -> Int { event }

// The next event is either handled or put off until last.
fn main() {
  var seen = Register<Int>.new(score)
  var to_visit: List<ScoredQueue<Int>> = [ScoredQueue.of([1, 2], score)]
  while to_visit.pop() is some(pending) {
    (id, is_new) = seen.enter(pending)
    if not is_new { continue }

    Console.print("{id}: {pending}")
    (event, rest) = pending.pop() else continue
    to_visit.push(rest)
    to_visit.push(rest.push(event.value))
  }
}
```
```text
0: [1, 2]
1: [2, 1]
2: [1]
3: []
4: [2]
```

A ScoredQueue has all of a Queue's calls, with the same bounds on time, and each push and pop also scores its item once. In these other calls, `version` is either kind of queue:

| Call | What it returns | Time |
|-|-|-|
| `ScoredQueue<T>.new(score)` | An empty queue, whose descendants all use `score` | constant |
| `ScoredQueue.of(list, score)` | Such a queue of a list's items | linear |
| `fingerprint()` | A number that depends only on the items' scores, in their order | constant |
| `to_plain()` | A Queue that shares its items, such as to compare with another Queue | constant |
| `Register<T>.new(score)` | An empty register, for items that can be compared | constant |
| `enter(version)` | The version's id, and whether it was new. New ones get 0, 1, 2 and so on | constant on average, if its fingerprint is new |
| `id_of(version)` | Its id, or none if no equal version has been entered | as for `enter` |
| `id_count()` | How many ids have been given out | constant |

If earlier versions have the same fingerprint, the version is compared with each of them, and up to twice with itself. A plain version, or one with another scoring function, is first scored in linear time. A register keeps the first version that got each id, and so its items, until you drop the register.

You have to keep two promises about scoring. If you break one, equal versions may get different ids, though unequal ones never share one.
1. **Equal items get the same score,** including 0.0 and -0.0. Any Int will do, and poor scores only cost time.
2. **Scoring functions that are `==` score alike.** The function is a named one, which may store arguments, as in `weight(_, table)`. Don't score by the order of a stored Set or Map, or by the sign of a stored zero.

## Limits and ways round them
### Items
- **An item can't borrow, have a cleanup or need to be finished,** since Stet can't share such values. Queue a `Text` and not a `Str`, and an id and not an open file.
- **`to_list` needs items that can be copied.** To read any others, use `fold`.
- **If a popped item has a field named `value`,** write `knob: Knob = popped` before you read it. In the same way, write `step: fn(Int) -> Int = popped` before you call a popped function.

### Putting back an item that can't be copied
Such an item can't be pushed again once it's popped, since other versions may still hold it. Queue each one as a `Frozen`, which can always be copied. That works with either kind of queue, and at either end:

```stet
import local/rtqueue { Queue }

unique type Job { name: Text }

fn main() {
  a = Frozen.of(Job { name: "a" })
  jobs = Queue<Frozen<Job>>.new().push(a).push(Frozen.of(Job { name: "b" }))
  (popped, rest) = jobs.pop() else return
  job = popped.into_owned()  // This is the Frozen<Job> that was pushed.
  Console.print(rest.push_front(job).peek()?.name else "none")
  Console.print(rest.push(job).peek()?.name else "none")
}
```
```text
a
b
```

### Printing
- **A queue of optionals, `()` or lists of bytes can't be printed directly,** and nor can a record that holds one. Write `"{queue.to_list()}"`, or queue a variant such as `type Step = rest | note(Int)`.
- **`Log.line` and `Console.line` quote a queue as one text.** To have its items quoted one by one, give them `queue.to_list()`.

### Registers
- **A version that isn't equal to itself,** such as one that holds a NaN, gets a new id each time, and is never found. The register keeps every such entry, though they add at most one comparison for each fingerprint.
- **Each call compares the arguments that the scoring function stores,** so keep those small. A function that stores a NaN is never recognized as the register's own, which only costs time.
- **Fingerprints have 61 bits,** so scores can be chosen to share one. That only costs a register time, since it always compares the items too.

### Time and memory
- **Freeing memory isn't covered by the constant bound.** Dropping a large version frees, there and then, all that no other version holds. When a queue that has been growing is popped, one call may also free up to one small cell for every 512 items.
- **Every push allocates, and so do some pops,** so keep them out of a callback that mustn't. The compiler checks that `peek`, `fingerprint`, `to_plain` and copying a version allocate nothing.
- **A long queue takes about 12 bytes for each item,** besides the item's own allocation, which is 16 bytes for an integer. Comparing and printing briefly take 8 more.

On one machine, a push or pop took about 15 ns in a steady stream, and about 340 ns when a version of a million items was reused at its worst. A fold took about 2 ns for each item. To measure yours, build and run bench/main.stet and bench/callers/main.stet.

### Releasing your program
You can push under `must not panic` without checking the size:

```stet
must not panic

import local/rtqueue { Queue }

fn main() {
  var notes = Queue<Int>.new()
  for note in 0..10 { notes = notes.push(note) }
  Console.print("{notes.size} notes, from {notes.peek() else -1}")
}
```
```text
10 notes, from 0
```

A push past 2^56 items, which no machine has room for, would stop the program as out of memory, as a full List does. Your release lists that as an opt-out. If your package.stet says `nobody may use other opt-outs`, add `only deps/local.rtqueue may use prelude.out_of_memory`.

If you queue stored functions and your program has claims, its first release may take a few minutes. Stet spends them on claims of the queue's that it can't prove for functions, and doesn't need.

## What the proofs leave out
Stet proves generic code for one type at a time, so the proofs cover just what proved.stet uses:
- The items are `Int`, `Text`, and a record that can't be copied or compared. `F64` takes that record's place for `==` and registers.
- A fold's closure is any whose result is an `Int`, and which edits nothing that it has captured and uses no ports. A ScoredQueue's fold is proved with just one such closure. Other closures run the same code, and are only tested.
- The scoring functions are a few simple ones, so the proofs about scored queues, fingerprints and registers don't cover yours.

The proofs assume that memory doesn't run out. The one about chunks and cells counts calls of certain functions, so it wouldn't notice a new loop, and it leaves out freeing. Those that a register finds a version, ends and doesn't panic assume the two promises about scoring. They also leave out a version whose scoring function is `==` to the register's without being exactly the same, as when the two store equal Maps in different orders.

### Proving it for your own type
No claim depends on what an item is, but none is proved for your type until you ask. Claim it of a function that makes the call, and run `stet prove`. `items()` is the list that a version stands for:

```stet
fn with_note(notes: Queue<Note>, take note: Note) -> Queue<Note> {
  claim identical(result.items(), notes.items() + [old note])

  notes.push(note)
}
```

test/importer_proves_own_claims.sh does that for several more calls. Such a proof may fail if the items are stored functions. You can't write one about fingerprints, or about which versions share an id, because those claims use terms that only this package can name.

## Working on the package
The queue follows Hood and Melville: it keeps a partly finished rotation as plain data, and advances it a few steps at a time. It rotates chunks of 256 items instead of single ones, so most calls never reach the rotation. rtqueue.stet has the public calls, and parts.stet has a diagram of what lies behind them. NOTES.md lists the rules that must always hold.

Check a change with `stet prove --thorough` and `stet test --thorough --scripts`, which also runs this page's examples. If you change a claim, run slow/queued_functions_release.sh too, since those commands only run it on a copy with fewer claims.
