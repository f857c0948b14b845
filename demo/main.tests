import system { FakeStdout }

test "every line and body is counted, and every buffer comes back" {
  var stdout = FakeStdout.new()
  with Console = edit stdout { main() }
  expect stdout.out.utf8_lossy().lines() == [
    "free buffers while all are idle: 4096 small, 512 medium, 256 large",
    "free buffers after the arrivals: 4095 small, 512 medium, 252 large",
    "connection 8 gave a bad size, after 1 line and 0 bytes of body",
    "connection 7 finished, after 2 lines and 0 bytes of body",
    "connection 42 broke off, after 1 line and 0 bytes of body",
    "connection 99999 finished, after 2 lines and 1,050,000 bytes of body",
    "the upload was paused 4 times",
    "free buffers once the crowd is quiet: 0 small, 0 medium, 0 large",
    "connection 5 finished, after 1 line and 0 bytes of body",
    "1 of the crowd had to make room",
    "free buffers at the end: 4096 small, 512 medium, 256 large",
  ]
}
