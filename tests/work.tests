// Reading messages takes work in proportion to their bytes, whatever framings they have and however
// they arrive or are read. Work is counted in the test runner's steps, which don't vary as time
// does.
import random
import runtime
import rxbuf { Config, Connection, Framing, Receiver }
import /support/helpers { count, delimiter, shape }
import /support/network { Network }

const stream_size = 30_000

// The slowest reader takes about 100.
const max_steps_per_byte = 300

const ring = shape(1000, 11)

data Message { framing: Framing, bytes: List<u8> }

// Few of the longer delimiters come twice, and each starts with a byte that's common.
fn draw_message(edit rng: random.Rng) -> Message {
  ending = concat(["\n", List.filled_by(rng.below(8), _ => u8('A' + rng.below(26)))])
  bytes = List.filled(rng.below(20), u8('x')) + ending
  framing = if rng.below(4) == 0 { Framing.count(bytes.size) } else { Framing.delimiter(ending) }
  Message { framing: framing else panic("a good framing was refused"), bytes }
}

type Habits {
  messages_per_framing: Int,
  is_paused_often: Bool,
  arrives_in_packets: Bool,
  ends: Bool,
  waits_for_reports: Bool,
  asks_first: Bool,
  reads_in_parts: Bool,
} where 1 <= messages_per_framing <= 3

fn draw_messages(seed: u32, habits: Habits) -> List<Message> {
  var rng = random.new(seed), messages = List<Message>(), size = 0
  while size < stream_size {
    message = draw_message(edit rng)
    size += message.bytes.size * habits.messages_per_framing
    messages.grow_by(habits.messages_per_framing, message)
  }

  messages
}

type Session { receiver: Receiver, network: Network, connection: Connection, habits: Habits }

fn Session.new(habits: Habits, stream: [u8]) -> Session {
  max_held_bytes: u32 = if habits.is_paused_often { stream_size / 3 } else { 2 * stream_size }
  var receiver = Receiver.new(Config { small: ring, medium: ring, large: ring, max_held_bytes })
  packet_size = if habits.arrives_in_packets { 50 } else { stream.size }
  network = Network.new(edit receiver, 1, stream, packet_size)
  Session { receiver: take receiver, connection: network.connection(0), network, habits }
}

// Reads to the end of a message, and returns its size.
fn Session.read_message(edit self) -> Int {
  var size = 0, is_whole = false
  while not is_whole {
    if @receiver.next_resumed() is not none { _ = @network.offer(edit @receiver, 0) }
    if @habits.waits_for_reports { expect @receiver.next_readable() == @connection }
    if @habits.asks_first { expect @receiver.has_whole_message(@connection) }
    chain = @receiver.read(@connection, if @habits.reads_in_parts { 5 } else { stream_size })
      else panic("there was nothing to read")
    size += chain.size()
    is_whole = chain.ends_message
    @receiver.release(take chain)
  }

  size
}

fn steps_so_far() -> Int { runtime.read(:test_steps) else panic("steps aren't counted") }

test "reading messages takes work in proportion to their bytes" (seed: u32, habits: Habits) {
  messages = draw_messages(seed, habits)
  stream = messages.flat_map(message => message.bytes)
  var session = Session.new(habits, stream)
  start = steps_so_far()
  session.network.send(edit session.receiver, 0, stream.size)
  if habits.ends { session.network.finish(edit session.receiver, 0) }
  for at, message in messages {
    if at % habits.messages_per_framing == 0 {
      session.receiver.set_framing(session.connection, message.framing)
    }

    expect session.read_message() == message.bytes.size
  }

  expect (steps_so_far() - start) / stream.size <= max_steps_per_byte
}

test "asking again and again for a whole message is cheap, on a connection that keeps its framing" {
  var receiver = Receiver.new(Config { small: ring, medium: ring, large: ring })
  a = receiver.open()
  receiver.set_framing(a, count(1))
  expect receiver.arrive(a, each("", "this is read with another framing\r\n")) == :complete
  lines = delimiter("\r\n")
  is_read_unframed = each(false, true)
  receiver.set_framing(a, if is_read_unframed { Framing.unframed() } else { lines })
  if take receiver.read(a) is some(chain) { receiver.release(take chain) }
  if is_read_unframed { receiver.set_framing(a, lines) }

  expect receiver.arrive(a, "a line\r\n" + "\r".repeat(stream_size)) == :complete
  receiver.release(try receiver.read(a))
  start = steps_so_far()
  for _ in 0..100 { expect not receiver.has_whole_message(a) }
  expect steps_so_far() - start < stream_size
}
