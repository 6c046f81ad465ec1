import system { FakeLog, FakeStdout }

test "the demo ends up with a row for each sensor" {
  var stdout = FakeStdout.new()
  code = with Console = edit stdout, Log = FakeLog.new() { main() }
  expect code == 0
  expect stdout.out.utf8_lossy().lines()[6..10] == [
    "A row for each sensor, by row and column shuffles, with 5 items of scratch:",
    "   11.5   12.0   13.5   15.0   16.5",
    "   60.0   58.5   55.0   51.5   47.0",
    "  998.0  999.5 1001.0 1002.0 1002.5",
  ]
}
