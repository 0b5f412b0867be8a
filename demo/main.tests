import system { FakeLog, FakeStdout }

test "the robot is found at the nearest guess" {
  set_time_limit(120s)
  var stdout = FakeStdout.new()
  code = with Console = edit stdout, Log = FakeLog.new() { main() }
  expect code == 0
  expect stdout.out.utf8_lossy().contains("The best guess is (560, 170) cm, facing 200 degrees.\n")
}
