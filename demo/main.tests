import system { FakeLog, FakeStdout }

test "the sharp peak survives, where the other filters flatten it" {
  var stdout = FakeStdout.new()
  code = with Console = edit stdout, Log = FakeLog.new() { main() }
  expect code == 0
  printed = stdout.out.utf8_lossy()
  expect printed.contains("150     80.0     79.6     19.3     40.8     79.1      0.2        5\n")
  expect printed.contains("255      0.0        -        -        -        -        -        -\n")
}
