import ./helpers { stack_of }

fn one_to_five() -> Rotation<Int> { Rotation.new(stack_of([1, 2]), stack_of([5, 4, 3])) }

test "a rotation takes a step for each item" {
  var rotation = one_to_five()
  for _ in 0..5 {
    expect not rotation.is_finished()
    rotation.step()
  }

  expect rotation.is_finished()
  expect rotation.into_middle() == stack_of([1, 2, 3, 4, 5])
}

test "a middle that's given up in either phase is left out" {
  var rotation = one_to_five()
  for _ in 0..each(0..=4) { rotation.step() }
  rotation.give_up_middle()
  while not rotation.is_finished() { rotation.step() }
  expect rotation.into_middle() == stack_of([3, 4, 5])
}

test "a step changes nothing in a finished rotation" {
  var rotation = Rotation.new(stack_of([]), stack_of([1]))
  for _ in 0..each(1..=3) { rotation.step() }
  expect rotation.is_finished()
  expect rotation.into_middle() == stack_of([1])
}
