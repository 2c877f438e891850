import system { FakeStdout }

test "the search backs out of a dead end, and finds the route past the charger" {
  var stdout = FakeStdout.new()
  with Console = edit stdout { main() }
  expect stdout.out.utf8_lossy().lines() == [
    "3 deliveries need 12 units of charge.",
    "Dead end: the lighthouse needs 3, with 1 left.",
    "Route: mill, charger, harbor, lighthouse.",
  ]
}
