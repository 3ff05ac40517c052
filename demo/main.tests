import system { FakeLog, FakeStdout }

test "the demo gets its scan back" {
  var stdout = FakeStdout.new()
  code = with Console = edit stdout, Log = FakeLog.new() { main() }
  expect code == 0
  expect stdout.out.utf8_lossy().ends_with("360 of 360 views came back exactly\n")
}
