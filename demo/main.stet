// A simulator that backtracks. A drone has deliveries to make in order, and may recharge on the way
// to some of them. The search tries both choices, and each branch carries on from the same queue.
import rtqueue { Queue }

const full_charge = 10

data Delivery { place: Text, charge_needed: Int, passes_charger: Bool = false }

// Returns the steps of a plan that makes every delivery, or none if there isn't one.
// allow(may-not-terminate): Each call makes a delivery, or recharges, but not twice in a row.
fn plan(pending: Queue<Delivery>, charge: Int, steps: Queue<Text>) -> Queue<Text>? {
  (next, rest) = pending.pop() else return steps
  if next.charge_needed > charge {
    Console.print("Dead end: the {next.place} needs {next.charge_needed}, with {charge} left.")
  } else if plan(rest, charge - next.charge_needed, steps.push(next.place)) is some(found) {
    return found
  }

  // There's nothing to undo, since `pending` and `steps` haven't changed.
  if not next.passes_charger or charge == full_charge { return none }
  plan(pending, full_charge, steps.push("charger"))
}

fn main() {
  deliveries = Queue<Delivery>.new()
    .push(Delivery { place: "mill", charge_needed: 4 })
    .push(Delivery { place: "harbor", charge_needed: 5, passes_charger: true })
    .push(Delivery { place: "lighthouse", charge_needed: 3 })

  total = deliveries.fold(0, (sum, delivery) => sum + delivery.charge_needed)
  Console.print("{deliveries.size} deliveries need {total} units of charge.")

  match plan(deliveries, full_charge, Queue.new()) {
    some(steps) => Console.print("Route: {steps.to_list().join(", ")}.")
    none => Console.print("There's no route.")
  }
}
