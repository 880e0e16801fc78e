import system { FakeLog, FakeStdout }

test "the demo plans across the wrap, is refused once, and uses the opt-out" {
  var stdout = FakeStdout.new()
  code = with Console = edit stdout, Log = FakeLog.new() { main() }
  expect code == 0
  expect stdout.out.utf8_lossy().lines() == [
    "The zone at 4294000000, 11 days before the counter wraps:",
    "  example.         inception 4293996400, refresh 4294831635, expiry 213539",
    "  www.example.     inception 4293996400, refresh 4294924942, expiry 220746",
    "  mail.example.    inception 4293996400, refresh 4294920936, expiry 216740",
    "  archive.example. refused: an answer cached for 2592000s could outlive its signature: "
      + "the policy has room for 903599s",
    "With the opt-out, a signature that's shorter than its time-to-live:",
    "  example.         inception 4293996400, refresh 4294014393, expiry 4294021593",
  ]
}
