import system { FakeLog, FakeStdout }

test "pressure reaches the campaigns, and each gets all its receipts" {
  set_time_limit(120s)
  var stdout = FakeStdout.new()
  with Console = edit stdout, Log = FakeLog.new() { main() }
  printed = stdout.out.utf8_lossy()
  expect printed.contains("mailer mutes checker, drafter, nurses, welders, pilots\n")
  expect printed.count(", 10000 receipts\n") == 6
}
