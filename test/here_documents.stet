// Reads 4 MiB of here-documents that came in one arrival. Each has its own end tag, which is never
// seen again, so a search for the last document's tag would go through all that's unread.
import runtime
import rxbuf { Connection, Limits, Receiver }
import /support/helpers { delimiter, verify }

const document_count = 155_344
const time_limit = 1s

table Reading   | connections: Int | waits_for_reports: Bool {
  unprompted    | 1                | false
  when_reported | 1                | true
  two_in_turn   | 2                | true
}

// Other scripts run at the same time, so the clock would count their work too.
fn cpu_time() -> Duration {
  1us * (runtime.read(:cpu_micros) else panic("CPU time isn't counted"))
}

fn tag(document: Int) -> Text { (document + 1).zero_pad(6) }

type Reader { connection: Connection, messages: Int = 0 }

// Reads a header or a body, and sets the framing of what follows it.
fn Reader.read(edit self, edit receiver: Receiver) {
  is_header = @messages % 2 == 0
  chain = receiver.read(@connection) else panic("there was nothing to read")
  verify(chain.ends_message and chain.size() == if is_header { 14 } else { 13 }, "it's cut wrongly")
  receiver.release(take chain)
  next = if is_header { delimiter("\n{tag(@messages / 2)}\n") } else { delimiter("\n") }
  receiver.set_framing(@connection, next)
  @messages += 1
}

fn run(reading: Reading, stream: Str) {
  var receiver = Receiver.new(), readers = List<Reader>()
  start = cpu_time()
  for _ in 0..reading.connections {
    connection = receiver.open()
    receiver.set_limits(connection, Limits { bytes: 4 << 20, buffers: 1024 })
    receiver.set_framing(connection, delimiter("\n"))
    verify(receiver.arrive(connection, stream) == :complete, "the documents weren't taken")
    readers.push(Reader { connection })
  }

  for reads in 0..2 * document_count * readers.size {
    connection = if reading.waits_for_reports {
      receiver.next_readable() else panic("a whole message wasn't reported")
    } else {
      readers[0].connection
    }

    readers[connection.slot].read(edit receiver)
    if reads % 1000 == 0 { verify(cpu_time() - start < time_limit, "that was too slow") }
  }

  verify(receiver.next_readable() is none, "one was reported with nothing to read")
  Console.print("{reading.name}: {(cpu_time() - start).ms()} ms")
}

fn main() {
  stream = List.filled_by(document_count, at => "DATA <<{tag(at)}\nhello\n{tag(at)}\n").join("")
  for reading in Reading.all { run(reading, stream) }
}
