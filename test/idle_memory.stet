// README.md's example handles one long line from each of 100,000 connections, which stay open.
import io
import rxbuf { Receiver }
import /examples/lines { Copies, serve }
import /support/helpers { delimiter }

const connection_count = 100_000
const max_resident_mib = 64

// The example handles a line by printing it.
type LineCounter { expected: Text, count: Int = 0 }

LineCounter is Console {
  forward line

  fn print(edit self, line: Str) {
    if line != @expected { panic("the wrong line was printed") }
    @count += 1
  }
}

fn resident_mib() -> Int {
  for line in io.read_text("/proc/self/status").lines() {
    if line.strip_prefix("VmRSS:")?.words().first()?.to_int() is some(kib) { return kib >> 10 }
  }

  panic("the system doesn't say")
}

fn main() {
  var receiver = Receiver.new(), copies = Copies()
  var counter = LineCounter { expected: "x".repeat(7998) }
  lines = delimiter("\r\n")
  line = counter.expected + "\r\n"
  connections = List.filled_by(connection_count, _ => receiver.open())
  for connection in connections {
    receiver.set_framing(connection, lines)
    if receiver.arrive(connection, line) is not :complete { panic("a line wasn't taken") }
    with Console = edit counter { serve(edit receiver, edit copies) }
  }

  kept = resident_mib()
  open_count = connections.count(connection => receiver.is_open(connection))
  Console.print("{kept} MiB for {open_count} connections and {copies.size} copies")
  if counter.count != connection_count { panic("some lines weren't handled") }
  if kept >= max_resident_mib { panic("idle connections keep too much") }
}
