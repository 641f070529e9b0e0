import system { FakeLog, FakeStdout }

test "the demo adds to its list on each run, and notices a fall and a damaged file" {
  var stdout = FakeStdout.new()
  code = with Console = edit stdout, Log = FakeLog.new() { main() }
  expect code == 0
  expect stdout.out.utf8_lossy().lines() == [
    "3 bytes: [1000, 1005]",
    "4 bytes: [1000, 1005, 1010]",
    "7 bytes: [1000, 1005, 1010, 1300, 1300]",
    "with the clock set back: number 5 is less than the one before it",
    "with a damaged file: number 5, at byte 7, is cut short",
  ]
}
