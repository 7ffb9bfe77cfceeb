import system { FakeLog, FakeStdout }

test "the demo announces only the crossings that stood" {
  var stdout = FakeStdout.new()
  code = with Console = edit stdout, Log = FakeLog.new() { main() }
  expect code == 0
  printed = stdout.out.utf8_lossy()
  expect printed.contains("   6?   70.0   61.6   51.5   30.0   73.0  may be rising\n")
  expect printed.lines().filter(row => row.contains("now")) == [
    "   7    61.0   55.2   48.3   33.5   63.0  now rising",
    "  10    41.0   48.3   57.8   38.1   77.4  now falling",
  ]
}
