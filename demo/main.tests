import system { FakeLog, FakeStdout }

test "the workers wait for the larger pool, and the log level doesn't" {
  var stdout = FakeStdout.new()
  code = with Console = edit stdout, Log = FakeLog.new() { main() }
  expect code == 0
  expect stdout.out.utf8_lossy().lines() == [
    "Change everything:",
    `  log_level is now word("debug")`,
    "  workers waits to be number(16), since it would break: each worker has a connection",
    "  port waits to be number(8080), since it's fixed until a restart",
    "  connections waits to be number(32), since it's fixed until a restart",
    "  to restart: listener, database pool",
    "Mistype the port:",
    "  refused: the settings break a constraint: the port is from 1 to 65535",
    "Go back to the running port:",
    "  workers waits to be number(16), since it would break: each worker has a connection",
    "  connections waits to be number(32), since it's fixed until a restart",
    "  to restart: database pool",
    "Restart:",
    "  workers is now number(16)",
    "  connections is now number(32)",
  ]
}
