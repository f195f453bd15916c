import system { FakeLog, FakeStdout }

test "the runaway is stopped, traced and returned to its handler" {
  var stdout = FakeStdout.new()
  code = with Console = edit stdout, Log = FakeLog.new() { main() }
  expect code == 0
  expect stdout.out.utf8_lossy().lines() == [
    "Stopped: a frame of 6 bytes at depth 4096 would pass the stack's limit of 4096",
    "  in parse, at 4080",
    "  in expand, at 4064",
    "  in parse, at 4048",
    "Carrying on:",
    "  in apologize, at 16",
    "  in handler, at 0",
  ]
}
