import system { FakeLog, FakeStdout }

test "the demo captures each load once, reports the one that's snatched, and zeroes" {
  var stdout = FakeStdout.new()
  code = with Console = edit stdout, Log = FakeLog.new() { main() }
  expect code == 0

  // What the scale says is indented after the time.
  output = stdout.out.utf8_lossy()
  expect output.lines().filter_map(line => line[7..].strip_prefix("  ")) == [
    "Captured 1234 g.",
    "Missed the load that came at 13.31s.",
    "Captured 150 g.",
    "Tared.",
    "Captured 425 g.",
    "Zeroed. The lamps went from off_zero to at_zero.",
    "Captured 600 g.",
    "Can't zero, as the readings are too far from zero.",
  ]
}
