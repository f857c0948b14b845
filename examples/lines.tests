import rxbuf { Config, RingShape }
import system { FakeStdout }

type Who = Int where 0 <= it < 4
type Length = Int where 1 <= it <= 9000
type Step = send(Who, Length) | end_line(Who) | end_stream(Who)

// These are small enough that connections are paused, and are named as in the way.
const ring = RingShape { buffer_size: 1000, buffer_count: 1 }
const tight = Config { small: ring, medium: ring, large: ring, max_held_bytes: 2500 }

fn deliver(edit receiver: Receiver, edit copies: Copies, connection: Connection, bytes: [u8]) {
  var at = 0
  while receiver.arrive(connection, bytes[at..]) is :paused(taken) {
    at += taken
    serve(edit receiver, edit copies)
  }
}

test "nothing is kept for a connection, unless it's open and in the middle of a line" (
  steps: List<Step>,
) with Console = FakeStdout.new() {
  var receiver = Receiver.new(tight), copies = Copies()
  var unfinished = [0; 4]
  connections = List.filled_by(4, _ => receiver.open())
  for connection in connections { receiver.set_framing(connection, lines) }
  for step in steps {
    match step {
      :send(who, length) => {
        deliver(edit receiver, edit copies, connections[who], "x".repeat(length))
        unfinished[who] += length
      }
      :end_line(who) => {
        deliver(edit receiver, edit copies, connections[who], "\r\n")
        unfinished[who] = 0
      }
      :end_stream(who) => _ = receiver.end_stream(connections[who])
    }

    serve(edit receiver, edit copies)
    for who, connection in connections {
      copied = unfinished[who] - receiver.unread_size(connection)
      expect copies.get(connection)?.size
        == if receiver.is_open(connection) and copied > 0 { some(copied) } else { none }
    }
  }
}

test "the example prints its whole line, and says that the last was cut short" {
  var stdout = FakeStdout.new()
  with Console = edit stdout { main() }
  expect stdout.out.utf8_lossy().lines() == ["hello", "the last line was cut short"]
}
