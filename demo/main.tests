import system { FakeLog, FakeStdout }

test "Bob gets the kettle that Ann gave up, ahead of Cyd" {
  var stdout = FakeStdout.new()
  code = with Console = edit stdout, Log = FakeLog.new() { main() }
  expect code == 0
  expect stdout.out.utf8_lossy().lines() == [
    "Ann's cart: accepted",
    "the delivery: accepted",
    "Bob's cart: waiting on Ann's cart and the delivery",
    "Cyd's cart: waiting on Ann's cart",
    "Dee's cart: impossible for kettles",
    "  kettles: 2 now, and could end at 0 to 2",
    "  mugs: 4 now, and could end at 2 to 10",
    "the delivery: confirmed",
    "Ann's cart: canceled",
    "  Bob's cart: admitted",
    "Bob's cart: confirmed",
    "  Cyd's cart: refused for kettles",
    "  kettles: 1 now, and could end at 1 to 1",
    "  mugs: 2 now, and could end at 2 to 2",
  ]
}
