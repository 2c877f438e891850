#!/bin/sh
# Releases a program that queues stored functions, and has a claim that never sees a queue. Run it
# from the package's folder. The first run takes minutes, while Stet tries claims that it can't
# prove for functions, and doesn't need.
. test/support/program.sh

cat > src/main.stet <<'END'
import local/rtqueue { Queue, Register, ScoredQueue }

data Effect { apply: fn(Int) -> Int }
type Event = tick | call(fn(Int) -> Int)

fn unchanged(n: Int) -> Int {
  claim result == n

  n
}

// Store none of these with an argument, as in `plus(_, 3)`, or the prover would find them easy.
fn halved(n: Int) -> Int { n / 2 }
fn plus_three(n: Int) -> Int { n + 3 }
fn plus_one(n: Int) -> Int { n + 1 }

fn applied(effects: Queue<Effect>) -> Int { effects.fold(100, (n, effect) => effect.apply(n)) }

fn queue_effects() {
  effects = Queue<Effect>.new()
    .push(Effect { apply: halved })
    .push(Effect { apply: plus_three })
    .push(Effect { apply: halved })
  before = applied(effects)
  (_, rest) = effects.pop() else panic("an item was lost")
  Console.print("{before} {applied(rest)} {applied(effects)}")
}

fn composed(steps: Queue<fn(Int) -> Int>) -> Int { steps.fold(100, (n, step) => step(n)) }

fn queue_functions() {
  steps = Queue<fn(Int) -> Int>.new().push(halved).push(plus_three).push(halved)
  before = composed(steps)
  (popped, rest) = steps.pop() else panic("an item was lost")
  step: fn(Int) -> Int = popped
  Console.print("{before} {composed(rest)} {composed(steps)} {step(100)}")
  Console.print("{composed(rest.push_front(plus_one))}")
}

fn played(events: Queue<Event>) -> Int {
  events.fold(0, (n, event) => if event is :call(step) { step(n) } else { n })
}

fn queue_events() {
  var events = Queue<Event>.new()
  for _ in 0..500 { events = events.push(:tick).push(:call(plus_one)) }
  before = played(events)
  for _ in 0..300 { events = (events.pop() else panic("an item was lost")).1 }
  Console.print("{before} {played(events)}")
}

fn make_other_calls() {
  effects = Queue.of([Effect { apply: plus_three }, Effect { apply: halved }])
  first = effects.peek() else panic("an item was lost")
  Console.print("{first.apply(100)} {effects.to_list().size} {effects.is_empty()}")
}

fn effect_score(effect: Effect) -> Int { effect.apply(100) }

fn register_effects() {
  effects = ScoredQueue.of([Effect { apply: plus_three }], effect_score)
  (_, rest) = effects.push(Effect { apply: halved }).pop() else panic("an item was lost")
  var seen = Register<Effect>.new(effect_score)
  Console.print("{seen.enter(Queue.of([Effect { apply: halved }]))}")
  Console.print("{seen.enter(rest)} {seen.id_of(effects) is none} {rest == effects} {rest}")
  Console.print("{applied(rest.push_front(Effect { apply: plus_three }).to_plain())}")
}

fn main() {
  queue_effects()
  queue_functions()
  queue_events()
  make_other_calls()
  register_effects()
  Console.print("{unchanged(7)}")
}
END

stet release
test "$(out/main)" = "26 51 26
26 51 26 50
52
500 350
103 2 false
(0, true)
(0, false) true false [Effect { apply: halved }]
51
7"
