import system { FakeLog, FakeStdout }

test "the demo repeats P01's group, and reports on both sites" {
  var stdout = FakeStdout.new()
  code = with Console = edit stdout, Log = FakeLog.new() { main() }
  expect code == 0

  printed = stdout.out.utf8_lossy()
  group = printed.lines()[0].trim_prefix("P01 at Leeds gets the ")
  expect printed.contains("P01 still gets the {group}\n")
  expect printed.count("never more than 3\n") == 2 and printed.count("blind gets 67%\n") == 2
}
