# rtqueue

A persistent first-in, first-out queue for Stet. Pushing or popping returns a new version and leaves the old one usable. Each takes constant time in the worst case, however often old versions are reused, so it suits a search that backtracks or a program that keeps snapshots.

Add it to your program with `stet add PATH/TO/THIS/FOLDER local/rtqueue`, and then:

```stet
import local/rtqueue { Queue }

fn main() {
  tune = Queue<Text>.new().push("do").push("re")
  longer = tune.push("mi")

  if longer.pop() is some((note, rest)) {
    Console.print("{note}, and then {rest.to_list().join(" ")}")  // do, and then re mi
  }

  // The earlier versions are as they were.
  Console.print("{tune.size} notes, from {tune.peek() else "nothing"}")  // 2 notes, from do
  Console.print(longer.fold(Text(), (sung, note) => sung + note))  // doremi
}
```

| Call | What it returns | Time |
|-|-|-|
| `Queue<T>.new()` | An empty queue | constant |
| `push(item)` | A version with the item at the back | constant |
| `pop()` | The oldest item and a version without it, or none if the queue is empty | constant |
| `peek()` | A borrow of the oldest item, or none if the queue is empty | constant |
| `size`, `is_empty()` | How many items there are, and whether there are none | constant |
| `fold(initial, combine)` | The result of `combine(so_far, item)` over the items, oldest first. It stops if `combine` fails | linear |
| `Queue.of(list)`, `to_list()` | A queue of a list's items, and a list of a queue's | linear |

Items are shared between versions, so they needn't be copyable, except for `to_list`. That's why `pop` returns a `Frozen<T>`: read its fields directly, or the whole item as `.value`. Stet can't share a value that borrows, has a cleanup or must be finished, so queue a `Text` and not a `Str`, and an id and not an open file.

demo/main.stet is a small backtracking simulator. To try it, run `stet build demo/main.stet -o tmp/demo && tmp/demo`.

## How it works
It follows Hood and Melville. Items are popped from one linked stack and pushed on another. When the back grows longer than the front, a rotation starts to build the next front, and each push or pop advances it by two steps. The unfinished rotation is plain data in the version, and rotation.stet describes it.

## Speed
bench/main.stet gave these times on one machine. The largest queue is slower because it doesn't fit in the processor's caches.

| | 14 items | 1,022 items | 1,048,574 items |
|-|-:|-:|-:|
| A push or pop, in a steady stream | 23 ns | 26 ns | 130 ns |
| The same, reusing a version whose rotation is due | 120 ns | 120 ns | 120 ns |
| A fold, for each item | 2 ns | 3 ns | 50 ns |

**Freeing memory isn't covered by the constant bound.** A queue frees what its rotations leave behind a little at a time, so in a steady stream through a million items, the slowest call took 0.2 ms. But dropping a large version frees, there and then, all that no other version holds. Pushes and pops also allocate, so they don't suit a callback that mustn't.

## What's proved
- Every version behaves like a plain list. `push` adds to its back, `pop` and `peek` give its first item, and they give none only if it's empty. `size`, `is_empty`, `of` and `to_list` agree with that list.
- On any version, a push, pop or peek adds at most one cell to the linked stacks, moves at most four between them, removes at most three, and never walks one. That each of those takes constant time is only tested.
- A fold that collects the items gets exactly what popping would give, in the same order, even in mid-rotation. Folds with other closures run the same code, but are only tested.
- Pushing, popping and peeking never panic, unless a queue passes 2^56 items.

The proofs are checked for queues of Text, and most for other types too.

## What's only tested
- That a change to one version leaves the others alone. Stet's values guarantee it, and the proofs take that for granted. The tests compare versions with lists after their descendants have been made: every sequence of up to 13 calls, and random trees of longer ones.
- That copying a version takes constant time, and a fold linear time. test/large.stet reuses, folds and frees queues of millions of items, on several cores, and wouldn't finish otherwise.
- That a rotation's leftovers are gone before the next one starts.
- Items that can't be copied, and a fold whose closure fails.
