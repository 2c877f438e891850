import ./tray { Tray }

// Its items count up from 0.
fn pile_of(batch_count: Int) -> Pile<Int> {
  require batch_count <= most_batches

  var pile = Pile<Int>.new(), tray: Tray<Int> = :empty
  for item in 0..batch_count * batch_size {
    if tray.add(Frozen.of(item)) is some(batch) { pile.add(batch) }
  }

  pile
}

test "a pile lends its batches newest first" {
  expect pile_of(0).batches().is_empty()
  expect pile_of(3).batches().map(batch => batch[0].value) == [23, 15, 7]
}

test "a chunk has its pile's items" {
  batch_count = each(1, 2, most_batches)
  chunk = Chunk.of(pile_of(batch_count))
  size = batch_count * batch_size
  expect chunk.size() == size
  for newer in 0..size { expect chunk.item(newer).value == size - 1 - newer }
}

test "a chunk's fold can start at any item" {
  count = each(0..=24)
  visited = Chunk.of(pile_of(3)).fold(count, List<Int>(), (list, item) => list + [item])
  expect visited == List.filled_by(count, i => 24 - count + i)
}

test "a pile is folded oldest first" {
  batch_count = each(0, 1, 3)
  visited = pile_of(batch_count).fold(List<Int>(), (list, item) => list + [item])
  expect visited == List.filled_by(batch_count * batch_size, i => i)
}

test "a chunk that's restarted keeps its newer items, and leaves its copies alone" {
  start = each(0..24)
  original = Chunk.of(pile_of(3))
  var chunk = copy original
  chunk.restart_at(start, Frozen.of(-1))
  expect chunk.item(start).value == -1 and chunk.size() == (start + 1).round_up(batch_size)
  for newer in 0..start { expect chunk.item(newer).value == 23 - newer }
  for newer in 0..24 { expect original.item(newer).value == 23 - newer }
}
