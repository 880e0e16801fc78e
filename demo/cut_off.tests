import system { FakeLog, FakeStdout }

test "as the cut-off nears, a plan is unchanged, then cut short, and then refused" {
  var stdout = FakeStdout.new()
  code = with Console = edit stdout, Log = FakeLog.new() { main() }
  expect code == 0
  expect stdout.out.utf8_lossy().lines() == [
    "30 days ahead: refresh 1800924942, expiry 1801188042",
    "5 days ahead: refresh 1802307342, expiry 1802570442",
    "3 days ahead: the cut-off is so near that the signature would be due as soon as it was made",
    "0 days ahead: the cut-off has passed",
  ]
}
