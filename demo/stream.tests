import system { FakeLog, FakeStdin, FakeStdout }

test "a long list is all mailed, and no more of it waits than the intake's limit" {
  var stdout = FakeStdout.new()
  with Stdin = FakeStdin.new("Ann\n".repeat(2000)), Console = edit stdout, Log = FakeLog.new() {
    expect main() == 0
  }

  // How full the intake gets depends on the order in which the tasks run.
  lines = stdout.out.utf8_lossy().lines().map(line => "{line}")
  expect lines[0] == "2000 letters mailed"
  expect lines[1].words().get(2)?.to_int() is some(waited) and 1 <= waited <= 128
}
