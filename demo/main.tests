import system { FakeLog, FakeStdout }

test "the demo holds only what the silo could have reached, and follows the gossip" {
  var stdout = FakeStdout.new()
  code = with Console = edit stdout, Log = FakeLog.new() { main() }
  expect code == 0
  expect stdout.out.utf8_lossy().lines() == [
    "At hour 12, hold: silo, vat 2, yogurt",
    "At hour 16, hold: shop, silo, vat 2, yogurt",
    "After round 0, everyone could know: nothing",
    "After round 1, everyone could know: a as of round 0, b as of round 0, c as of round 0, d as of round 0",
    "After round 2, everyone could know: a as of round 1, b as of round 1, c as of round 1, d as of round 1",
  ]
}
