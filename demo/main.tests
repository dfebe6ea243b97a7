import system { FakeLog, FakeStdout }

test "the demo mixes a scan and restores it" {
  set_time_limit(120s)
  var stdout = FakeStdout.new()
  code = with Console = edit stdout, Log = FakeLog.new() { main() }
  printed = stdout.out.utf8_lossy()
  expect code == 0
  expect printed.contains("[800, 1051, 1302], becomes [1668, 685, 434]")
  expect printed.contains("All 1,000,000 pixels are restored: true")
  expect printed.contains("refused: the determinant is -2")
}
