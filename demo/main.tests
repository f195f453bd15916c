import system { FakeLog, FakeStdout }

test "the demo learns a size, reuses spares and packs the quiet connections" {
  var stdout = FakeStdout.new()
  code = with Console = edit stdout, Log = FakeLog.new() { main() }
  expect code == 0
  expect stdout.out.utf8_lossy().lines() == [
    "100000 connections are asleep, in 240 bytes each",
    "Their kind has learned to start with 224 bytes",
    "5000 messages for 5 users allocated 5 segments",
    "99995 quiet ones are packed, into 80 bytes each",
    "User 77777 wakes with the same frame, for message 1",
  ]
}
