import system { FakeEnv, FakeLog, FakeStdout }

test "the map has a polygon for each triangle" {
  set_time_limit(120s)
  env = FakeEnv { arguments: ["100"] }
  var stdout = FakeStdout.new()
  code = with Console = edit stdout, Log = FakeLog.new(), Env = env { main() }
  expect code == 0
  expect 99 <= stdout.out.utf8_lossy().count("<polygon") <= 100
}
