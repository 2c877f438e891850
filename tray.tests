fn tray_of(size: Int) -> Tray<Int> {
  var tray: Tray<Int> = :empty
  for item in 0..size { expect tray.add(Frozen.of(item)) is none }
  tray
}

test "items leave a tray oldest first" {
  size = each(0..batch_size)
  var tray = tray_of(size)
  for oldest in 0..size {
    expect tray.in_order().map(item => Int(item)) == List.filled_by(size - oldest, i => oldest + i)
    expect tray.oldest()?.value == oldest
    tray.remove_oldest()
  }

  expect tray is :empty and tray.oldest() is none and tray.in_order().is_empty()
}

test "the item that doesn't fit makes a batch" {
  var tray = tray_of(7)
  batch = try tray.add(Frozen.of(7))
  expect batch.map(item => item.value) == [7, 6, 5, 4, 3, 2, 1, 0]
  expect tray is :empty
}

test "so does one that's added ahead of the others" {
  var tray: Tray<Int> = :empty
  for item in reverse 1..batch_size { expect tray.add_oldest(Frozen.of(item)) is none }
  full = tray
  batch = try tray.add_oldest(Frozen.of(0))
  expect batch.map(item => item.value) == [7, 6, 5, 4, 3, 2, 1, 0]
  expect tray is :empty and tray_after_oldest(batch) == full
}

test "a tray and a batch are folded oldest first" {
  var tray = tray_of(7)
  expect tray.fold(9, (digits, item) => digits * 10 + item) == 90_123_456

  batch = try tray.add(Frozen.of(7))
  expect fold_batch(batch, 9, (digits, item) => digits * 10 + item) == 901_234_567
}
