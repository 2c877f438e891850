// Helpers that the tests of several modules share.
import ./stack { Stack }

pub fn stack_of(top_first: [Int]) -> Stack<Int> {
  var stack = Stack<Int>.new()
  for item in reverse top_first { stack.push(Frozen.of(item)) }
  stack
}

// A queue of numbers, beside the plain list that it should behave like.
pub trait Modeled {
  pushed(self, item: Int) -> Self
  pushed_front(self, item: Int) -> Self
  popped(self) -> Self
  expect_agreement(self)
}

pub type Pushes = at_back | at_both_ends

// Tries every sequence of pushes and pops. Each version is checked after all of its descendants
// have been made.
pub fn explore(version: any Modeled, calls_left: Int, pushes: Pushes) {
  if calls_left > 0 {
    explore(version.pushed(calls_left), calls_left - 1, pushes)
    if pushes is :at_both_ends {
      explore(version.pushed_front(-calls_left), calls_left - 1, pushes)
    }

    explore(version.popped(), calls_left - 1, pushes)
  }

  version.expect_agreement()
}
