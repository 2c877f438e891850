fn tray_of(size: Int) -> Tray<Int> {
  var tray: Tray<Int> = :empty
  for item in 0..size { expect tray.add_last(Frozen.of(item)) is none }
  tray
}

test "items leave a tray from the front" {
  size = each(0..batch_size)
  var tray = tray_of(size)
  for first in 0..size {
    expect tray.in_order().map(item => Int(item)) == List.filled_by(size - first, i => first + i)
    expect tray.first()?.value == first
    tray.remove_first()
  }

  expect tray is :empty and tray.first() is none and tray.in_order().is_empty()
}

test "an item that doesn't fit behind the others makes a batch" {
  var tray = tray_of(7)
  batch = try tray.add_last(Frozen.of(7))
  expect batch.map(item => item.value) == [0, 1, 2, 3, 4, 5, 6, 7]
  expect tray is :empty
}

test "an item that doesn't fit ahead of the others makes a batch" {
  var tray: Tray<Int> = :empty
  for item in reverse 1..batch_size { expect tray.add_first(Frozen.of(item)) is none }
  full = tray
  batch = try tray.add_first(Frozen.of(0))
  expect batch.map(item => item.value) == [0, 1, 2, 3, 4, 5, 6, 7]
  expect tray is :empty and tray_after_first(batch) == full
}

test "a tray and a batch are folded from the front" {
  var tray = tray_of(7)
  expect tray.fold(9, (digits, item) => digits * 10 + item) == 90_123_456

  batch = try tray.add_last(Frozen.of(7))
  expect fold_batch(batch, 9, (digits, item) => digits * 10 + item) == 901_234_567
}
