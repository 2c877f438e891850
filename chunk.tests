import ./tray { Tray }

// Its items count up from 0.
fn pile_of(batch_count: Int) -> Pile<Int> {
  require batch_count <= most_batches

  var pile = Pile<Int>.new(), tray: Tray<Int> = :empty
  for item in 0..batch_count * batch_size {
    if tray.add_last(Frozen.of(item)) is some(batch) { pile.add_last(batch) }
  }

  pile
}

test "a pile lends its batches from the back" {
  expect pile_of(0).batches().is_empty()
  expect pile_of(3).batches().map(batch => batch[0].value) == [16, 8, 0]
}

fn listed(chunk: Chunk<Int>) -> List<Int> { chunk.fold(List<Int>(), (list, item) => list + [item]) }

test "a chunk has its pile's items, and gives them up a batch at a time" {
  batch_count = each(1, 2, most_batches)
  var chunk = Chunk.of(pile_of(batch_count))
  for removed in 0..batch_count {
    if removed > 0 { chunk.remove_first_batch() }
    first = removed * batch_size
    expect chunk.batch_count() == batch_count - removed
    expect chunk.first_batch().map(item => item.value - first) == [0, 1, 2, 3, 4, 5, 6, 7]
    expect listed(chunk) == List.filled_by(batch_count * batch_size - first, i => first + i)
  }
}

test "a pile is folded from the front" {
  batch_count = each(0, 1, 3)
  visited = pile_of(batch_count).fold(List<Int>(), (list, item) => list + [item])
  expect visited == List.filled_by(batch_count * batch_size, i => i)
}

test "a chunk takes a batch ahead of its others, and leaves its copies alone" {
  original = Chunk.of(pile_of(3))
  var chunk = copy original
  chunk.remove_first_batch()
  chunk.add_first_batch([Frozen.of(-1); batch_size])
  expect listed(chunk) == List.filled_by(24, i => if i < batch_size { -1 } else { i })
  expect listed(original) == List.filled_by(24, i => i)
  expect listed(Chunk.of_batch(original.first_batch())) == List.filled_by(batch_size, i => i)
}
