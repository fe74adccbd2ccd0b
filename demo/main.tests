import system { FakeLog, FakeStdout }

test "the demo repeats P01's group, lists the amendments, and reports on every site" {
  var stdout = FakeStdout.new()
  code = with Console = edit stdout, Log = FakeLog.new() { main() }
  expect code == 0

  printed = stdout.out.utf8_lossy()
  group = printed.lines()[0].trim_prefix("P01 at Leeds gets the ")
  expect printed.contains("P01 still gets the {group}\n")
  expect printed.contains("Amendment 2, after 20 patients")
  expect printed.count("never more than 3\n") == 3 and printed.count("blind gets 67%\n") == 2
}
