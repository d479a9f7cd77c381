import system { FakeLog, FakeStdout }

test "everyone gets out without touching a wall" {
  var stdout = FakeStdout.new()
  var log = FakeLog.new()
  code = with Console = edit stdout, Log = edit log { main() }
  expect code == 0
  expect stdout.out.utf8_lossy().count("<circle") == people
  expect log.lines[0].starts_with("48 of 48 got out")
  expect log.lines[1].ends_with(", 0 contacts with walls")
}
