// The sizes reach the back tray, the first chunk, the pile, a waiting chunk and a rotation of
// several.
test "the laws about a fold hold of real queues" {
  items = List.filled_by(each(0, 7, 8, 21, 264, 1850), i => "item {i}")
  expect list_round_trip(items)
  expect pops_match_fold(Queue.of(items))
}
