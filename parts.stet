// How a version holds its items.
//
// A rotation costs far more than the rest of a call, so it moves whole chunks of items, and few
// calls have to advance it. An item passes through these parts from right to left:
//
//     front           chunks                       pile                  back
//     is popped from  rotate, and give up a batch  fills up to a chunk   fills up to a batch
//
// In a short queue, the pile becomes the first chunk before it's full. With no chunks the pile is
// empty, and once the front is too, items are popped from the back. An item that's pushed at the
// front goes the other way, into the front, and from there into the first chunk.
//
// No part keeps an item that has been popped, even for a moment. That item might hold an earlier
// version, which would keep another, and so on without limit.
import ./chunk { Chunk, Pile, most_batches }
import ./chunk_queue { ChunkQueue }
import ./folding { Outcome, fold_of_joined, list_fold }
import ./hood_melville { changes_few_cells }
import ./tray { Item, Tray, batch_size, tray_after_first }

internal type Parts<T: Owned> {
  front: Tray<T>,
  chunks: ChunkQueue<T>,
  pile: Pile<T>,
  back: Tray<T>,
}

internal spec fn Parts.items(self) -> [T] {
  claim result.size == @count()

  @front.items() + @chunks.items() + @pile.items() + @back.items()
}

// How many items there are, worked out without looking at any.
internal spec fn Parts.count(self) -> Int {
  @front.count() + @chunks.count() + @pile.batch_count * batch_size + @back.count()
}

// Whether the first item is where `first` looks for it, and the pile has room.
internal spec fn Parts.is_settled(self) -> Bool {
  if @chunks.count() == 0 { @pile.batch_count == 0 } else { @pile.batch_count < most_batches }
}

// A call makes or edits at most one chunk, and advances the rotation by one call's worth. It walks
// nothing but that chunk's batches. This only counts calls of the functions that it names, so
// work.tests counts every step.
internal spec fn does_bounded_work() -> Bool {
  chunks_made = Chunk.of.calls.size + Chunk.of_batch.calls.size
  chunks_edited = Chunk.add_first_batch.calls.size + Chunk.remove_first_batch.calls.size
  chunks_made + chunks_edited <= 1
    and changes_few_cells()
    and Pile.batches never called
    and Chunk.fold never called
}

internal fn Parts.new() -> Parts<T> {
  Parts { front: :empty, chunks: ChunkQueue.new(), pile: Pile.new(), back: :empty }
}

internal inline fn Parts.first(self) -> read Item<T>? {
  proved require @is_settled()
  claim (result is none) == (@count() == 0)
  claim if result is some(item) {
    identical(@items().first(), some(item.value))
  } else {
    @items().size == 0
  }

  if @front.first() is some(item) { return item }
  if @chunks.first_batch() is some(batch) { return batch[0] }

  @back.first()
}

internal inline fn Parts.add_last(edit self, take item: Item<T>) {
  proved require @is_settled()
  claim @count() == (old self).count() + 1 and @is_settled()
  claim identical(@items(), (old self).items() + [(old item).value])

  batch = @back.add_last(item) else return
  @pile.add_last(batch)
  if @pile.batch_count == most_batches or @chunks.is_empty() { @turn_pile_into_chunk() }
}

internal inline fn Parts.add_first(edit self, take item: Item<T>) {
  proved require @is_settled()
  claim @count() == (old self).count() + 1 and @is_settled()
  claim identical(@items(), [(old item).value] + (old self).items())

  if @front.add_first(item) is some(batch) { @chunks.add_first_batch(batch) }
}

internal inline fn Parts.remove_first(edit self) {
  proved require @is_settled() and @count() > 0
  claim @count() == (old self).count() - 1 and @is_settled()
  claim identical(@items(), (old self).items()[1..])

  if @front is :empty { @remove_first_behind_front() } else { @front.remove_first() }
}

fn Parts.turn_pile_into_chunk(edit self) {
  proved require @pile.batch_count > 0
  claim @count() == (old self).count() and @is_settled()
  claim identical(@items(), (old self).items())

  @chunks.add_last(Chunk.of(replace(edit @pile, Pile.new())))
}

// This is for when the front is empty. If the item is in a batch, the others there become the
// front.
fn Parts.remove_first_behind_front(edit self) {
  proved require @is_settled() and @front.count() == 0 and @count() > 0
  claim @count() == (old self).count() - 1 and @is_settled()
  claim identical(@items(), (old self).items()[1..])

  batch = @chunks.first_batch() else {
    @back.remove_first()
    return
  }

  @front = tray_after_first(batch)
  @chunks.remove_first_batch()
  if @chunks.is_empty() and @pile.batch_count > 0 { @turn_pile_into_chunk() }
}

// Folds the items from the front.
internal inline fn Parts.fold<T: Owned, A, E>(
  self,
  take initial: A,
  combine: fn(take A, T) -> A fails E,
) -> A fails E {
  spec start = Outcome<A, E>.so_far(old initial)
  claim if succeeds {
    identical(list_fold(@items(), start, combine), :so_far(result))
  }

  claim if fails problem {
    identical(list_fold(@items(), start, combine), :stopped(problem))
  }

  // The items are four lists end to end, and each is folded from where the last left off.
  spec front = @front.items()
  spec chunked = @chunks.items()
  spec piled = @pile.items()
  proof {
    fold_of_joined(front, chunked, start, combine)
    fold_of_joined(front + chunked, piled, start, combine)  // This adds the pile.
    fold_of_joined(front + chunked + piled, @back.items(), start, combine)
  }

  var folded = @front.fold(initial, combine)
  folded = @chunks.fold(folded, combine)
  folded = @pile.fold(folded, combine)
  @back.fold(folded, combine)
}
