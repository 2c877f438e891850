fn stack_of(items: [Int]) -> Stack<Int> {
  var stack = Stack<Int>.new()
  for item in items { stack.push(Frozen.of(item)) }
  stack
}

fn popped(take stack: Stack<Int>) -> List<Int> {
  var items = List<Int>()
  while stack.pop() is some(item) { items.push(item) }
  items
}

test "items come out last first" (items: List<Int>) {
  stack = stack_of(items)
  expect stack.is_empty() == items.is_empty()
  expect popped(stack) == items.reversed()
}

test "moving an item takes it from one stack to the other" {
  var source = stack_of([1, 2, 3]), target = stack_of([7])
  source.move_top_to(edit target)
  expect popped(source) == [2, 1] and popped(target) == [3, 7]
}

test "moving an item doesn't relink a cell that a copy shares" {
  original = stack_of([1, 2, 3])
  var source = original, target = stack_of([7])
  source.move_top_to(edit target)
  source.move_top_to(edit target)
  expect popped(source) == [1] and popped(target) == [2, 3, 7]
  expect popped(original) == [3, 2, 1]
}
