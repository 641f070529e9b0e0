import system { FakeLog, FakeStdout }

test "the demo picks a pair, gets its timestamps back and notices a fall" {
  var stdout = FakeStdout.new()
  code = with Console = edit stdout, Log = FakeLog.new() { main() }
  expect code == 0
  expect stdout.out.utf8_lossy().lines() == [
    "plain: 22 bytes under grouped",
    "differences: 12 bytes under continuation",
    "gaps: 9 bytes under prefix",
    "sent as gaps with prefix: [1800000000, 1800000200, 1800000410, 1800000410, 1800000605]",
    "with the clock set back: number 5 is less than the one before it",
  ]
}
