import system { FakeLog, FakeStdout }

test "everyone gets across without a collision" {
  var stdout = FakeStdout.new()
  var log = FakeLog.new()
  code = with Console = edit stdout, Log = edit log { main() }
  expect code == 0
  expect stdout.out.utf8_lossy().count("<circle") == people + 1
  expect log.lines[0].starts_with("16 of 16 arrived") and log.lines[1].ends_with(", 0 collisions")
}
