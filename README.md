# rtqueue

A persistent first-in, first-out queue for Stet. Pushing or popping returns a new version and leaves the old one usable. Each takes constant time in the worst case, however often old versions are reused, so it suits a search that backtracks or a program that keeps snapshots.

Add it to your program with `stet add PATH/TO/THIS/FOLDER local/rtqueue`, and then:

```stet
import local/rtqueue { Queue }

fn main() {
  tune = Queue<Text>.new().push("do").push("re")
  longer = tune.push("mi")

  if longer.pop() is some((note, rest)) {
    Console.print("{note}, and then {rest.to_list().join(" ")}")  // do, and then re mi
  }

  // The earlier versions are as they were.
  Console.print("{tune.size} notes, from {tune.peek() else "nothing"}")  // 2 notes, from do
  Console.print(longer.fold(Text(), (sung, note) => sung + note))  // doremi
}
```

| Call | What it returns | Time |
|-|-|-|
| `Queue<T>.new()` | An empty queue | constant |
| `push(item)` | A version with the item at the back | constant |
| `push_front(item)` | A version with the item at the front, so that it's the next to be popped | constant |
| `pop()` | The item at the front and a version without it, or none if the queue is empty | constant |
| `peek()` | A borrow of the item at the front, or none if the queue is empty | constant |
| `size`, `is_empty()` | How many items there are, and whether there are none | constant |
| `fold(initial, combine)` | The result of `combine(so_far, item)` over the items, from the front. It stops if `combine` fails | linear |
| `Queue.of(list)`, `to_list()` | A queue of a list's items, and a list of a queue's | linear |
| `a == b`, if the items can be compared | Whether the lists of their items would be equal | constant if their sizes differ, and otherwise linear |
| `"{queue}"`, if an item can be printed by itself | What the list of its items would print as ordinary text. `Log.line` and `Console.line` quote that as one text, where they'd quote a list's items one by one | linear |

Items are shared between versions, so they needn't be copyable, except for `to_list` and to push one that you've popped (see "Pushing at the front"). That's why `pop` returns a `Frozen<T>`: read its fields directly, or the whole item as `.value`. If the item has a field named `value`, write `knob: Knob = popped` first. Stet can't share a value that borrows, has a cleanup or must be finished, so queue a `Text` and not a `Str`, and an id and not an open file.

**To print a queue of optionals, write `"{queue.to_list()}"`,** which gives `[none, some(1)]`. Stet prints an optional, `()` or a list of bytes only as a part of something else, and gives a package no way to ask for such items. So neither kind of queue can be printed directly if it holds them, and nor can a record that holds that queue. If you need that, queue a variant such as `type Step = rest | note(Int)`.

**No version holds an item that it has popped.** So an item can hold a snapshot of its own queue, as in `type Event = note(Int) | checkpoint(Queue<Event>)`, and a program that keeps only so many items, counting those in its snapshots, runs in steady memory.

Stored functions can be queued too. To call one that you've popped, write `step: fn(Int) -> Int = popped` first. If your program has claims, its first release may take a few minutes, while Stet tries some of the queue's claims that it can't prove for functions, and doesn't need.

demo/main.stet is a small backtracking simulator. To try it, run `stet build demo/main.stet -o tmp/demo && tmp/demo`.

### Pushing at the front
`push_front` is the one exception to first in, first out. It takes any item that `push` does, any number of times, and the item that was pushed there last comes out first.

```stet
import local/rtqueue { Queue }

// A block plays at most 2 of a note's length, and what's left plays next.
fn main() {
  var lengths = Queue.of([5, 3])
  while lengths.pop() is some((length, rest)) {
    lengths = if length.value > 2 { rest.push_front(length.value - 2) } else { rest }
    Console.print("{lengths}")  // [3, 3], [1, 3], [3], [1] and []
  }
}
```

**A popped item that can't be copied can't be pushed again,** at either end, since a push takes the item itself and other versions may still hold it. To put such jobs back, queue each one as a `Frozen`, which can always be copied. That works with either kind of queue:

```stet
import local/rtqueue { Queue }

unique type Job { name: Text }

fn main() {
  a = Frozen.of(Job { name: "a" })
  jobs = Queue<Frozen<Job>>.new().push(a).push(Frozen.of(Job { name: "b" }))
  (popped, rest) = jobs.pop() else return
  job = popped.into_owned()  // This is the Frozen<Job> that was pushed.
  Console.print(rest.push_front(job).peek()?.name else "none")  // a
  Console.print(rest.push(job).peek()?.name else "none")  // b
}
```

### Recognizing versions in a search
A `Register` gives each distinct version an id, and copies none of its items. It's quickest with a `ScoredQueue`, which keeps a fingerprint of its items' scores. Give both the same scoring function:

```stet
import local/rtqueue { Register, ScoredQueue }

fn score(event: Int) -> Int { event }

// The next event is either handled or put off until last.
fn main() {
  var seen = Register<Int>.new(score)
  var to_visit: List<ScoredQueue<Int>> = [ScoredQueue.of([1, 2], score)]
  while to_visit.pop() is some(pending) {
    (id, is_new) = seen.enter(pending)
    if not is_new { continue }

    Console.print("{id}: {pending}")  // 0: [1, 2], 1: [2, 1], 2: [1], 3: [] and 4: [2]
    (event, rest) = pending.pop() else continue
    to_visit.push(rest)
    to_visit.push(rest.push(event.value))
  }
}
```

A ScoredQueue has all of a Queue's calls, with the same bounds on time. A push at either end and a pop each also score their item once. These are the other calls, where `version` is either kind of queue:

| Call | What it returns | Time |
|-|-|-|
| `ScoredQueue<T>.new(score)` | An empty queue, whose descendants all use `score` | constant |
| `ScoredQueue.of(list, score)` | Such a queue of a list's items | linear |
| `fingerprint()` | A number that depends only on the items' scores, in their order, and is the same in every run | constant |
| `to_plain()` | A Queue that shares its items, such as to compare with another Queue | constant |
| `Register<T>.new(score)` | An empty register, for items that can be compared | constant |
| `enter(version)` | The version's id, and whether it was new. New ones get 0, 1, 2 and so on | constant on average, plus a comparison with each earlier version that has its fingerprint, and up to two with itself if there are any. A plain version, or one with another scoring function, takes linear time more |
| `id_of(version)` | Its id, or none if no equal version has been entered | as for `enter` |
| `id_count()` | How many ids have been given out | constant |

- **A scoring function has to give equal items the same score,** including 0.0 and -0.0. Otherwise equal versions may get different ids. Any Int will do, and poor scores only cost time.
- **It's a named function, which may store arguments,** as in `weight(_, table)`. A register knows its own by `==`, so each call compares those arguments too. Functions that are `==` have to score alike, so don't score by the order of a stored Set or Map, or the sign of a stored zero. Otherwise equal versions may get different ids, though unequal ones never share one. A function that stores a NaN is never recognized, which only costs time.
- **A version that isn't equal to itself,** such as one that holds a NaN, gets a new id each time, and is never found. However many of those you enter, they add at most one earlier version to compare with for each fingerprint. The register keeps them, as it does every version that it gives an id.
- **Fingerprints have 61 bits,** so different scores rarely share one by chance, though they can be chosen to. A register always compares the items too.

### Under `must not panic`
A push at either end needs no check of the size:

```stet
must not panic

import local/rtqueue { Queue }

fn main() {
  var notes = Queue<Int>.new()
  for note in 0..10 { notes = notes.push(note) }
  Console.print("{notes.size} notes, from {notes.peek() else -1}")  // 10 notes, from 0
}
```

A push past 2^56 items, which no machine has room for, would stop the program as out of memory, as a full List does. Your release lists that as the opt-out `prelude.out_of_memory`. If your package.stet says `nobody may use other opt-outs`, add `only deps/local.rtqueue may use prelude.out_of_memory`. test/pushes_release_under_no_panic.sh releases this example, with and without those lines.

## How it works
It follows Hood and Melville, but rotates chunks of 256 items instead of single ones. A push puts its item in the version itself, until eight make a batch, and 32 batches make a chunk. At the other end, the oldest chunk gives the version a batch at a time to pop from. So in a long queue, only one call in 256 goes any further. rtqueue.stet has a diagram.

The chunks in between are kept on three linked stacks: a front that's popped from, a middle, and a back that's pushed on. When the back grows longer than the other two, a rotation starts to build the next middle, and each chunk that's pushed or popped advances it by two steps. The unfinished rotation is plain data in the version, and rotation.stet describes it. It never copies the front, so it never holds what's popped. If the front runs out, the middle takes its place, and the rotation drops its copy of that.

A push at the front also puts its item in the version itself, until eight make a batch for the oldest chunk. If that chunk has no room, it goes back to wait on a fourth stack, and the batch starts a new one.

A ScoredQueue is a Queue with a rolling polynomial hash beside it, which fingerprint.stet describes. Comparing and printing make a temporary list of borrows, at 8 bytes for each item.

## Speed
These are from one machine. bench/callers/main.stet runs three callers' work:

| | Time | Peak memory |
|-|-:|-:|
| A sequencer with 10,000 notes: 20 million rounds of a push, a pop and a peek, with snapshots and folds | 0.76 s | 1.2 MB |
| A simulator with 5,000 events, which searches three ways to depth 15 | 1.2 s | 0.5 MB |
| A backlog of 5 million integers, which are pushed, folded and popped | 0.21 s | 136 MB |

bench/main.stet times single calls:

| | 1 item | 14 items | 775 items | 1,048,327 items |
|-|-:|-:|-:|-:|
| A push or pop, in a steady stream | 17 ns | 15 ns | 11 ns | 13 ns |
| The same, reusing one version | 34 ns | 63 ns | 320 ns | 340 ns |
| A pop or a push at the front, in turn | 16 ns | 61 ns | 79 ns | 78 ns |
| A push at the front, reusing one version | 31 ns | 44 ns | 47 ns | 51 ns |
| A fold, for each item | 15 ns | 2 ns | 0.6 ns | 2 ns |

The two larger versions are reused at their worst, where every push at the back makes a chunk and starts a rotation. The third row is at its worst too, where each call moves a batch out of a chunk or back in. One pop or push at the front in eight does that, and if another version shares the chunk, it first copies a list of up to 32 batches. A long queue takes about 12 bytes for each item, besides the item's own allocation, which is 16 bytes for an integer.

**Freeing memory isn't covered by the constant bound.** A popped item is freed as soon as you and your other versions have let go of it, and in a steady stream through a million items, the slowest call took about 0.1 ms. But dropping a large version frees, there and then, all that no other version holds. And when a queue that has been growing is popped, one call may drop a rotation's copy, which is up to one small cell for every 512 items. Every push allocates, and so do some pops, so they don't suit a callback that mustn't.

## What's proved
The proofs cover both kinds of queue, but only a few item types and scoring functions, which the next section lists.

- **Every version behaves like a plain list.** `push` adds to its back and `push_front` to its front. `pop` and `peek` give its first item, and they give none only if it's empty. `size`, `is_empty`, `of` and `to_list` agree with that list.
- **A pop undoes a push at the front.** It gives that item, and a version with the items that there were before.
- **A fold takes the items in the order that popping would,** even in mid-rotation. It returns what folding that list would, or fails with the closure's first failure. This covers closures that edit nothing they've captured and use no ports.
- **Every call ends, and none panics,** unless your fold's closure or scoring function panics or never ends. For printing, that's only tested. The proofs assume that memory doesn't run out, and a push past 2^56 items counts as that.
- **A push at either end, a pop or a peek changes only a few cells.** On any version, it makes or edits at most one chunk, of at most 32 batches. It adds at most one cell to the linked stacks, moves at most four between them, pops at most two, and never calls the functions that walk a stack or fold a chunk. This counts calls of those functions, so it wouldn't notice a new loop, and it leaves out freeing a rotation's copy. The limit on all of a call's work is only tested.
- **An empty queue holds no items,** and what one rotation leaves behind is released before the next one starts. That other queues hold no popped items is only tested.
- **Two versions are equal exactly when they have the same size, and equal items at each position.**
- **A fingerprint depends only on the scores now queued, in their order,** after any pops, and pushes at either end.
- **A register never gives unequal versions the same id, and an id never changes.** New ids count up from 0.
- **A register finds a version that equals one entered earlier,** with `enter` or `id_of`, whatever was entered in between. This needs equal items to get the same score. A version that holds a NaN isn't even equal to itself, so it's never found.

The proofs that a register finds a version, ends and doesn't panic assume the two promises about scoring. They also leave out one case: a version's scoring function is `==` to the register's without being exactly the same, as when they store equal Maps in different orders.

The compiler also checks that peeking, copying a version, `fingerprint` and `to_plain` allocate nothing.

### For which item types and scoring functions
Stet proves generic code for one type at a time, so the proofs here cover the ones in proved.stet:
- **Items:** `Int`, `Text`, and a record that holds a float and a Map. That record can't be copied or compared, so it has no `to_list`, and `F64` takes its place for `==` and registers.
- **A fold's closure:** any whose result is an `Int`. A ScoredQueue's fold is proved with just one such closure.
- **Scoring functions:** a few simple ones, such as an Int's own value or a Text's size. The proofs about scored queues, fingerprints and registers don't cover yours, even for these item types.

**None of it is proved for your own type until you ask.** The queue can't look inside an item, so no claim depends on what an item is, though proofs about which items it holds may fail for stored functions. That only stops a release if a claim of yours relies on them. To have one proved for your type, or for your closure, claim it of a function that makes the call, and run `stet prove`. `items()` is the list that a version stands for:

```stet
fn with_note(notes: Queue<Note>, take note: Note) -> Queue<Note> {
  claim identical(result.items(), notes.items() + [old note])

  notes.push(note)
}
```

test/importer_proves_own_claims.sh does that in a separate program, for `push`, `push_front`, `pop`, `to_list` and `fold`, and for a ScoredQueue's items and a register's count. You can't do it for fingerprints, or for which versions share an id, because those claims use terms that only this package can name.

## What's only tested
- **That a push, pop or peek does a bounded amount of work.** work.tests counts the steps, including every loop's passes, and the bytes allocated by each call on every version as a queue fills, turns over and drains. The costs that each call can have must be exactly the same with 260,000 items as with 8,000, and after 65,000 pushes at the front as after 8,000. Every call has to stay under a fixed limit, in random mixes too. Freeing isn't counted, and work that only began in a longer queue wouldn't be noticed.
- **That no version holds an item that it has popped.** memory.tests checks that dropping each popped item frees it, in random mixes of calls and at every stage of a rotation. test/snapshots_keep_memory_steady.sh runs loops whose items hold snapshots for ten million rounds, with both kinds of queue, in under 50 MB.
- **That memory is freed steadily.** As queues of up to 20,000 items turn over and drain, or get as many again at the front, memory.tests checks that no push and pop free more than four chunks, and that a queue holds at most twice what its items need, plus two chunks.
- **That `fold`, `of` and `to_list` take linear time.** work.tests limits their steps for each item. test/millions_of_items.stet also reuses, folds and frees queues of millions of items, on several cores.
- **That a program which never pushes at the front gets the same fingerprints as before.** fingerprint.tests has some fixed values.
- **That a queue prints as its list would.**
- **That a job which is queued as a `Frozen` can be put back.**
- **That different scores rarely share a fingerprint.** fingerprint.tests tries extreme scores, reorderings, runs of zeros and a pattern that defeats simpler hashes.
- **The times of comparing, printing, scored queues and registers.** work.tests counts their steps, including for 40,000 entries of a version that holds a NaN, and test/millions_of_items.stet runs them on millions of items. memory.tests keeps 16,369 versions of about 5,000 items in under 50 MB.
- **That a change to one version leaves the others alone.** Stet's values guarantee it, and the proofs take that for granted. The tests compare versions with lists after their descendants have been made: every sequence of up to 13 pushes and pops, or 6 with pushes at the front, shorter ones where a chunk fills and the front runs out, and random trees that span many chunks.
- **That a program is released whatever it queues.** With no claims, it proves none of the queue's (test/release_needs_no_claims.sh). With a claim that has nothing to do with a queue, it needs no proof that compares its items (test/required_proofs_only_count.sh). slow/queued_functions_release.sh releases such a program that queues functions. The gate only runs that on a copy with fewer claims, so run it yourself after changing one. Items may also hold queues of their own type: test/nested_queues_release.sh makes five fresh releases of such a program under `must not panic`, and test/indirectly_nested_queues_release.sh tries other shapes. Both fail if Stet leaves any work undone, even when the release passes.
- **A fold whose closure edits a variable or uses a port.** It runs the same code as any other fold.
