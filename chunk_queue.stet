// A queue of chunks, which takes whole chunks at the back, and takes or gives up a batch at the
// front. Only the first chunk is ever edited. The others wait in a linked queue, which rotates.
import ./chunk { Chunk, most_batches }
import ./folding { Outcome, fold_of_joined, list_fold }
import ./hood_melville { LinkedQueue }
import ./tray { Batch, batch_items, batch_size }

// The chunks share a Frozen so that copying a version raises one count for all of them.
internal type ChunkQueue<T: Owned> { chunks: Frozen<Chunks<T>>? }

type Chunks<T: Owned> { first: Frozen<Chunk<T>>, waiting: LinkedQueue<Chunk<T>> }

// The list of items that it stands for, from the front.
internal spec fn ChunkQueue.items(self) -> [T] {
  claim result.size == @count()

  chunks = @chunks else return []
  chunks.first.items() + joined(chunks.waiting.items())
}

// How many items there are, worked out without looking at any.
internal spec fn ChunkQueue.count(self) -> Int {
  chunks = @chunks else return 0
  chunks.first.count() + total_count(chunks.waiting.items())
}

internal fn ChunkQueue.new() -> ChunkQueue<T> { ChunkQueue { chunks: none } }

inline fn ChunkQueue.of(
  take first: Frozen<Chunk<T>>,
  take waiting: LinkedQueue<Chunk<T>>,
) -> ChunkQueue<T> {
  ChunkQueue { chunks: Frozen.of(Chunks { first, waiting }) }
}

internal fn ChunkQueue.is_empty(self) -> Bool {
  claim result == (@count() == 0)

  @chunks is none
}

internal inline fn ChunkQueue.first_batch(self) -> read Batch<T>? {
  claim (result is none) == (@count() == 0)
  claim if result is some(batch) { identical(batch_items(batch), @items()[..batch_size]) }

  (try @chunks).first.first_batch()
}

internal inline fn ChunkQueue.add_last(edit self, take chunk: Chunk<T>) {
  claim @count() == (old self).count() + (old chunk).count()
  claim identical(@items(), (old self).items() + (old chunk).items())

  if @chunks.take() is some(chunks) {
    Chunks { first, waiting } = chunks.into_owned()
    self = ChunkQueue.of(first, waiting.push(chunk))
  } else {
    self = ChunkQueue.of(Frozen.of(chunk), LinkedQueue.new())
  }
}

// If the first chunk has no room for the batch, it goes back to wait.
internal fn ChunkQueue.add_first_batch(edit self, take batch: Batch<T>) {
  claim @count() == (old self).count() + batch_size
  claim identical(@items(), batch_items(old batch) + (old self).items())

  chunks = @chunks.take() else return @add_last(Chunk.of_batch(batch))
  var Chunks { first, waiting } = chunks.into_owned()
  if first.batch_count() < most_batches {
    first.edit_value(chunk => chunk.add_first_batch(batch))
  } else {
    waiting = waiting.push_front(first)
    first = Frozen.of(Chunk.of_batch(batch))
  }

  self = ChunkQueue.of(first, waiting)
}

// If that was all of the first chunk, the next one takes its place.
internal fn ChunkQueue.remove_first_batch(edit self) {
  proved require @count() > 0
  claim @count() == (old self).count() - batch_size
  claim identical(@items(), (old self).items()[batch_size..])

  var chunks = @chunks.take() else return
  if chunks.first.batch_count() > 1 {
    chunks.edit_value(edited => edited.first.edit_value(chunk => chunk.remove_first_batch()))
    @chunks = chunks
  } else if chunks.into_owned().waiting.pop() is some((first, waiting)) {
    self = ChunkQueue.of(first, waiting)
  }
}

// Folds the items from the front.
internal inline fn ChunkQueue.fold<T: Owned, A, E>(
  self,
  take initial: A,
  combine: fn(take A, T) -> A fails E,
) -> A fails E {
  spec start = Outcome<A, E>.so_far(old initial)
  claim if succeeds {
    identical(list_fold(@items(), start, combine), :so_far(result))
  }

  claim if fails problem {
    identical(list_fold(@items(), start, combine), :stopped(problem))
  }

  chunks = @chunks else return initial
  proof fold_of_joined(chunks.first.items(), joined(chunks.waiting.items()), start, combine)
  fold_waiting(chunks.waiting, chunks.first.fold(initial, combine), combine)
}

inline fn fold_waiting<T: Owned, A, E>(
  waiting: LinkedQueue<Chunk<T>>,
  take initial: A,
  combine: fn(take A, T) -> A fails E,
) -> A fails E {
  spec start = Outcome<A, E>.so_far(old initial)
  spec chunks = waiting.items()
  claim if succeeds {
    identical(list_fold(joined(chunks), start, combine), :so_far(result))
  }

  claim if fails problem {
    identical(list_fold(joined(chunks), start, combine), :stopped(problem))
  }

  var folded = initial
  for at, chunk in waiting.in_order() {
    invariant identical(list_fold(joined(chunks[..at]), start, combine), :so_far(folded))

    proof {
      prove identical(joined(chunks[..at + 1]), joined(chunks[..at]) + chunk.items())
      prove identical(joined(chunks), joined(chunks[..at + 1]) + joined(chunks[at + 1..]))
      fold_of_joined(joined(chunks[..at]), chunk.items(), start, combine)
      fold_of_joined(joined(chunks[..at + 1]), joined(chunks[at + 1..]), start, combine)
    }

    folded = chunk.fold(folded, combine)
  }

  folded
}

spec fn joined<T: Owned>(chunks: [Chunk<T>]) -> [T] {
  claim result.size == total_count(chunks) by { counts_add_up(chunks) }

  chunks.flat_map(chunk => chunk.items())
}

proof fn counts_add_up<T: Owned>(chunks: [Chunk<T>]) {
  claim chunks.flat_map(chunk => chunk.items()).size == total_count(chunks)

  if chunks.size > 0 { counts_add_up(chunks[..chunks.size - 1]) }
}

spec fn total_count<T: Owned>(chunks: [Chunk<T>]) -> Int {
  claim result >= chunks.size  // No chunk is empty.

  chunks.sum(chunk => chunk.count())
}
