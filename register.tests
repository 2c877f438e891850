fn times(number: Int, factor: Int) -> Int { number * factor }

fn scored_by(factor: Int, take items: List<Int>) -> ScoredQueue<Int> {
  ScoredQueue.of(items, times(_, factor))
}

// With a factor of 0, every item scores 0.
test "equal versions get one id, however they're scored" {
  factor = each(1, 0)
  var register = Register<Int>.new(times(_, factor))
  (_, popped) = try scored_by(factor, [0, 1, 2]).pop()
  expect register.enter(scored_by(factor, [1, 2])) == (0, true)
  expect register.enter(scored_by(factor, [2, 1])) == (1, true)
  expect register.enter(popped) == (0, false)
  expect register.enter(scored_by(factor, [])) == (2, true)
  expect register.id_of(scored_by(factor, [9])) is none
  expect register.id_of(scored_by(factor, [2, 1])) == 1
  expect register.id_count() == 3

  expect register.enter(Queue.of([2, 1])) == (1, false)
  expect register.enter(scored_by(2, [2, 1])) == (1, false)
  expect register.enter(Queue.of([9])) == (3, true)
  expect register.enter(scored_by(factor, [9])) == (3, false)
}

test "a version gets the same id whichever end its items were pushed at" {
  var register = Register<Int>.new(times(_, 1))
  expect register.enter(scored_by(1, [1, 2, 3])) == (0, true)
  expect register.enter(scored_by(each(1, 2), [2]).push_front(1).push(3)) == (0, false)
  expect register.enter(Queue.of([3]).push_front(2).push_front(1)) == (0, false)
  expect register.enter(scored_by(1, [1, 2]).push_front(3)) == (1, true)
  expect register.id_of(Queue.of([3, 1, 2])) == 1
}

fn zero(_number: F64) -> Int { 0 }

test "a NaN is new every time, and the two zeros are one" {
  var register = Register<F64>.new(zero)
  nan = ScoredQueue.of([0.0 / 0.0], zero)
  same = nan
  expect nan != same
  expect register.enter(nan) == (0, true)
  expect register.enter(nan) == (1, true)
  expect register.id_of(nan) is none
  expect register.enter(ScoredQueue.of([0.0], zero)) == (2, true)
  expect register.enter(ScoredQueue.of([-0.0], zero)) == (2, false)
}

// The choices are few, so that versions recur. With no factor, the version is a plain one.
data Visit { items: [Small; 3], pops: Small, factor: Small?, is_entered: Bool }
type Small = Int where 0 <= it <= 2

test "a register agrees with a list of lists" (factor: Small, visits: List<Visit>) {
  var register = Register<Int>.new(times(_, factor)), model = List<List<Int>>()
  for visit in visits {
    var queue = scored_by(visit.factor else 1, visit.items.map(item => Int(item)))
    for _ in 0..visit.pops { queue = (try queue.pop()).1 }
    is_plain = visit.factor is none

    known = model.find(queue.to_list())
    expect known == if is_plain { register.id_of(queue.to_plain()) } else { register.id_of(queue) }
    if visit.is_entered {
      answer = if is_plain { register.enter(queue.to_plain()) } else { register.enter(queue) }
      expect answer == (known else model.size, known is none)
      model.push_unique(queue.to_list())
    }

    expect register.id_count() == model.size
  }
}

unique type Ticket { number: Int }
type Booking { ticket: Ticket }

Booking is Equal {
  fn equals(self, other: Self) -> Bool { @ticket.number == other.ticket.number }
}

fn booking_score(booking: Booking) -> Int { booking.ticket.number }
fn booking_for(number: Int) -> Booking { Booking { ticket: Ticket { number } } }

test "a register takes items that can't be copied" {
  var register = Register<Booking>.new(booking_score)
  expect register.enter(Queue.of([booking_for(1)])) == (0, true)
  expect register.enter(ScoredQueue.of([booking_for(1)], booking_score)) == (0, false)
}

test "a register and its copy give out ids apart from each other" {
  var original = Register<Int>.new(times(_, 1))
  expect original.enter(scored_by(1, [1])) == (0, true)

  var copied = copy original
  expect copied.enter(scored_by(1, [2])) == (1, true)
  expect original.id_count() == 1 and original.id_of(scored_by(1, [2])) is none
  expect original.enter(scored_by(1, [3])) == (1, true)
  expect copied.id_of(scored_by(1, [3])) is none and copied.id_of(scored_by(1, [1])) == 0
}
