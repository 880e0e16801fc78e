import system { FakeLog, FakeStdout }

test "the restart shows each mark, a full minute and a refusal" {
  var stdout = FakeStdout.new()
  code = with Console = edit stdout, Log = FakeLog.new() { main() }
  expect code == 0
  expect stdout.out.utf8_lossy().lines() == [
    "Restarted at 1800000000, with room for 2 signings a minute:",
    "  new.example.     at 1800000000, sign from 1799996400 to 1801209102 (unsigned)",
    "  shop.example.    at 1800000000, sign from 1799996400 to 1801194684 (at_risk)",
    "  mail.example.    at 1800000060, sign from 1799996460 to 1801184096 (late)",
    "  www.example.     at 1800600900, sign from 1800597300 to 1801788942 (on_time)",
    "  archive.example. refused: an answer cached for 2592000s could outlive its signature: "
      + "the policy has room for 903599s",
  ]
}
