import system { FakeLog, FakeStdout }

test "each edit is heard, and the effects are retired before the fader" {
  var stdout = FakeStdout.new()
  code = with Console = edit stdout, Log = FakeLog.new() { main() }
  expect code == 0

  printed = stdout.out.utf8_lossy()
  retired = printed.lines().filter_map(line => line.strip_prefix("cleanup: retired "))
  expect retired == ["processor(1)", "processor(2)", "processor(0)"]
  expect printed.contains("  50 ms        1        0  #####################\n")
  expect printed.contains(" 850 ms        2      240  ########\n")
  expect printed.contains("1850 ms        4        0  #\n")
}
