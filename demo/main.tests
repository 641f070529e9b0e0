import system { FakeLog, FakeStdout }

test "the demo picks a scheme, gets its readings back and notices a loss" {
  var stdout = FakeStdout.new()
  code = with Console = edit stdout, Log = FakeLog.new() { main() }
  expect code == 0
  expect stdout.out.utf8_lossy().lines() == [
    "10 readings take 80 bytes at full width",
    "  continuation: 19 bytes",
    "  prefix: 15 bytes",
    "  grouped: 20 bytes",
    "sent as prefix: [12, -3, 110, -98, 75, 0, -120, 101, 9000000000, -64]",
    "with two bytes lost: number 8, at byte 8, is cut short",
  ]
}
