// Laws about several calls, and the types that the queue's claims are proved for. These functions
// are only here to be proved.

// This covers all of the package's modules. Some of their guards follow from claims, so in
// rtqueue.stet it would make every importer prove those again for their own item types.
must only panic explicitly

import ./register { AnyQueue, has_one_id }
import ./rtqueue { Queue, Register, ScoredQueue, lists_match }

// A push and a pop of the same version each start from all of its items.
pub fn branch(version: Queue<Text>, take item: Text) -> (Queue<Text>, Queue<Text>?) {
  claim result.0.items() == version.items() + [old item]
  claim if result.1 is some(rest) {
    rest.items() == version.items()[1..]
  } else {
    version.size == 0
  }

  (version.push(item), version.pop().map(popped => popped.1))
}

// A pop undoes a push at the front.
pub fn front_round_trip(version: Queue<Text>, item: Text) -> (Frozen<Text>, Queue<Text>)? {
  claim result is some((first, rest)) and first.value == item and rest.items() == version.items()

  version.push_front(item).pop()
}

// Popping until nothing is left gives all of the items, from the front.
pub fn popped_items(version: Queue<Text>) -> List<Text> {
  claim result == version.items()

  var queue = version, popped = List<Text>()
  while queue.pop() is some((item, rest)) {
    decreases queue.size

    popped.push(item)
    queue = rest
  }

  popped
}

pub fn pops_round_trip(items: List<Text>) -> Bool {
  claim result

  popped_items(Queue.of(items)) == items
}

// A fold visits the items that popping gives, in the same order.
pub fn pops_match_fold(version: Queue<Text>) -> Bool {
  claim result

  popped_items(version) == version.to_list()
}

pub fn list_round_trip(items: List<Text>) -> Bool {
  claim result

  Queue.of(items).to_list() == items
}

// Keeping a version copies none of its items, and nothing else that grows with the queue.
fn snapshot<T: Owned>(version: Queue<T>) -> Queue<T> {
  claim identical(result, version)
  claim never allocates

  version
}

// A generic function's claims are only proved for the types that it's given. So these make every
// call on a number, on a type that owns memory, and on one that can't be copied or compared.
// README.md names them.

pub unique type Ticket { price: F64, seats: Map<Text, Int> }

pub fn calls_on_ints<A: Owned, E>(
  take items: List<Int>,
  item: Int,
  take initial: A,
  combine: fn(take A, Int) -> A fails E,
) -> A fails E {
  fold_with(other_calls(Queue.of(items).to_list(), item, item), initial, combine)
}

pub fn calls_on_texts<A: Owned, E>(
  take items: List<Text>,
  take item: Text,
  take initial: A,
  combine: fn(take A, Text) -> A fails E,
) -> A fails E {
  fold_with(other_calls(Queue.of(items).to_list(), item, item), initial, combine)
}

pub fn calls_on_tickets<A: Owned, E>(
  take items: List<Ticket>,
  take first: Ticket,
  take last: Ticket,
  take initial: A,
  combine: fn(take A, Ticket) -> A fails E,
) -> A fails E {
  fold_with(other_calls(items, first, last), initial, combine)
}

fn other_calls<T: Owned>(take items: List<T>, take first: T, take last: T) -> Queue<T> {
  queue = Queue.of(items).push_front(first).push(last)
  if queue.is_empty() or queue.peek() is none { return Queue.new() }
  snapshot((queue.pop() else return queue).1)
}

// A fold only panics if its closure does. That can't be a claim of `fold` itself, which takes
// closures that may panic, so it's proved here for any that doesn't.
fn fold_with<T: Owned, A, E>(
  version: Queue<T>,
  take initial: A,
  combine: fn(take A, T) -> A fails E,
) -> A fails E {
  claim never panics

  version.fold(initial, combine)
}

// A Ticket can't be compared, so floats take its place. One of those may not even equal itself.
// Comparing scored queues compares their plain ones.
pub fn comparisons(
  ints: [ScoredQueue<Int>; 2],
  texts: [ScoredQueue<Text>; 2],
  floats: [ScoredQueue<F64>; 2],
) -> Bool {
  claim terminates
  claim never panics

  compare(ints[0], ints[1]) and compare(texts[0], texts[1]) and compare(floats[0], floats[1])
}

// On `equals` itself, these would be circular for items that hold queues of their own type, and
// would stop an importer's other proofs (test/importer_proves_own_claims.sh).
fn compare<T: Owned + Equal>(left: ScoredQueue<T>, right: ScoredQueue<T>) -> Bool {
  claim result == lists_match(left.items(), right.items())
  claim result == (left.to_plain() == right.to_plain())

  left == right
}

// A proof about a stored function covers those that the program stores, which here are these.

fn own_score(number: Int) -> Int { number }
fn text_score(text: Text) -> Int { text.size }
fn ticket_score(ticket: Ticket) -> Int { ticket.seats.size }

// A version's history leaves no trace in its fingerprint.
pub fn fingerprint_forgets(first: Int, items: List<Int>, last: Int) -> Bool {
  claim result

  (_, rest) = ScoredQueue.of([first] + items, own_score).push(last).pop() else return false
  rest.fingerprint() == ScoredQueue.of(items + [last], own_score).fingerprint()
}

// Nor does the end that an item was pushed at.
pub fn fingerprint_ignores_ends(first: Int, items: List<Int>) -> Bool {
  claim result

  ScoredQueue.of(items, own_score).push_front(first).fingerprint()
    == ScoredQueue.of([first] + items, own_score).fingerprint()
}

// A pop undoes a push at the front of a scored queue too, and restores its fingerprint.
pub fn scored_front_round_trip(
  version: ScoredQueue<Text>,
  item: Text,
) -> (Frozen<Text>, ScoredQueue<Text>)? {
  claim result is some((first, rest)) and first.value == item and rest.items() == version.items()
  claim if result is some((_, rest)) and version.has_true_fingerprint() {
    rest.fingerprint() == version.fingerprint()
  }

  version.push_front(item).pop()
}

// As with a fold's closure, only a caller can claim that scoring ends and doesn't panic.
pub fn scored_calls(
  take ints: List<Int>,
  take texts: List<Text>,
  take tickets: List<Ticket>,
  take first_ticket: Ticket,
) -> (List<Int>, List<Text>, Queue<Ticket>) {
  claim terminates
  claim never panics

  (
    other_scored_calls(ScoredQueue.of(ints, own_score), 0).to_list(),
    other_scored_calls(ScoredQueue.of(texts, text_score), "").to_list(),
    other_scored_calls(ScoredQueue.of(tickets, ticket_score), first_ticket).to_plain(),
  )
}

data RanOut {}

fn other_scored_calls<T: Owned>(take queue: ScoredQueue<T>, take first: T) -> ScoredQueue<T> {
  if queue.is_empty() or queue.peek() is none or queue.to_plain().is_empty() { return queue }
  _ = queue.fold(queue.fingerprint(), (left, _) => if left <= 0 {
    fail RanOut {}
  } else {
    left - 1
  }) catch _ {
    0
  }

  scored_snapshot((queue.pop() else return queue).1.push_front(first))
}

fn scored_snapshot<T: Owned>(version: ScoredQueue<T>) -> ScoredQueue<T> {
  claim never allocates

  version
}

// Two versions get the same id exactly when they're equal, whatever was entered before and between.
// This says whether the second gets the first's id when it's looked up, and when it's entered.
fn share_an_id<T: Owned + Equal>(
  take seen: Register<T>,
  first: any AnyQueue<T>,
  between: [any AnyQueue<T>],
  second: any AnyQueue<T>,
) -> (Bool, Bool) {
  spec are_equal = lists_match(first.plain().items(), second.plain().items())
  proved require seen.is_well_indexed()
  proved require seen.can_find(first.scored()) and seen.can_find(second.scored())
  proved require every version in between { seen.can_find(version.scored()) }
  claim result == (are_equal, are_equal)
  claim terminates
  claim never panics

  (first_id, _) = seen.enter(first)
  for version in between {
    invariant seen.is_well_indexed() and first_id < seen.id_count()

    // Whatever else is entered, the first's id still stands for the first's items.
    invariant seen.is_id_of(first_id, second.plain()) == are_equal

    _ = seen.enter(version)
  }

  // No two entered versions are equal, so the second can't match both the first and another.
  looked_up = seen.id_of(second)
  proof if looked_up is some(id) { has_one_id(seen, second.plain(), first_id, id) }
  (entered, _) = seen.enter(second)
  proof has_one_id(seen, second.plain(), first_id, entered)  // The same holds once it's entered.
  (looked_up == first_id, entered == first_id)
}

fn remainder(number: Int, divisor: u8) -> Int { number % (Int(divisor) + 1) }

// Real registers and versions meet those conditions. Here the two scoring functions may be the same
// or not, and either may score every item as 0.
pub fn ints_share_an_id(
  divisors: [u8; 2],
  first: List<Int>,
  between: [Queue<Int>],
  second: Queue<Int>,
) -> (Bool, Bool) {
  claim result.1 == lists_match(first, second.items())

  seen = Register<Int>.new(remainder(_, divisors[0]))
  share_an_id(seen, ScoredQueue.of(first, remainder(_, divisors[1])), between, second)
}

pub fn texts_share_an_id(
  first: Queue<Text>,
  between: [Queue<Text>],
  second: List<Text>,
) -> (Bool, Bool) {
  claim result.1 == lists_match(first.items(), second)

  share_an_id(Register<Text>.new(text_score), first, between, ScoredQueue.of(second, text_score))
}

// This gives 0.0 and -0.0 one score, as it has to.
fn float_score(number: F64) -> Int {
  if number > 0.0 { 1 } else { 0 }
}

pub fn floats_share_an_id(
  first: List<F64>,
  between: [Queue<F64>],
  second: List<F64>,
) -> (Bool, Bool) {
  claim result.1 == lists_match(first, second)

  (earlier, later) = (ScoredQueue.of(first, float_score), ScoredQueue.of(second, float_score))
  share_an_id(Register<F64>.new(float_score), earlier, between, later)
}
