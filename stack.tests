import ./helpers { stack_of }

fn popped(take stack: Stack<Int>) -> List<Int> {
  var items = List<Int>()
  while stack.pop() is some(item) { items.push(item) }
  items
}

test "items are popped from the top, where the last one was pushed" (items: List<Int>) {
  stack = stack_of(items)
  expect stack.is_empty() == items.is_empty()
  expect popped(stack) == items
}

test "moving an item takes it from one stack to the other" {
  var source = stack_of([3, 2, 1]), target = stack_of([7])
  source.move_top_to(edit target)
  expect popped(source) == [2, 1] and popped(target) == [3, 7]
}

test "moving an item doesn't relink a cell that a copy shares" {
  original = stack_of([3, 2, 1])
  var source = original, target = stack_of([7])
  source.move_top_to(edit target)
  source.move_top_to(edit target)
  expect popped(source) == [1] and popped(target) == [2, 3, 7]
  expect popped(original) == [3, 2, 1]
}
