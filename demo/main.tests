import system { FakeStdout }

test "every line is counted, and every buffer comes back" {
  var stdout = FakeStdout.new()
  with Console = edit stdout { main() }
  expect stdout.out.utf8_lossy().lines() == [
    "free buffers while all are idle: 4096 small, 512 medium, 256 large",
    "free buffers after the arrivals: 4095 small, 512 medium, 252 large",
    "the upload was paused 4 times",
    "free buffers once the crowd is quiet: 0 small, 0 medium, 0 large",
    "1 of the crowd had to make room",
    "connection 7 sent 2 lines",
    "connection 42 sent 1 line",
    "connection 99999 sent 50,000 lines",
    "connection 5 sent 1 line",
    "free buffers at the end: 4096 small, 512 medium, 256 large",
  ]
}
