// Small helpers that the tests and the scripts share. They use only what the package's users can.
import rxbuf { Chain, Config, Connection, Framing, Limits, Positive, Receiver, RingShape, Tier }

// A script's `expect`.
pub fn verify(holds: Bool, problem: Str) {
  if not holds { panic("{problem}") }
}

pub fn shape(buffer_size: Positive, buffer_count: u32) -> RingShape {
  RingShape { buffer_size, buffer_count }
}

// A config whose buffers are all in the small ring.
pub fn one_ring(buffer_size: Positive, buffer_count: u32) -> Config {
  no_ring = shape(buffer_size, 0)
  Config { small: shape(buffer_size, buffer_count), medium: no_ring, large: no_ring }
}

pub const three_buffers = one_ring(8, 3)

// The rings hold 32 bytes in all.
pub const tiny = Config { small: shape(4, 2), medium: shape(8, 1), large: shape(16, 1) }

pub fn filler(size: Size) -> Text { "x".repeat(size) }

pub fn count(size: Int) -> Framing { Framing.count(size) else panic("the count was refused") }

pub fn delimiter(text: Str) -> Framing {
  require 1 <= text.size <= 8

  Framing.delimiter(text) else panic("the delimiter was refused")
}

pub fn open_framed(edit receiver: Receiver, framing: Framing) -> Connection {
  connection = receiver.open()
  receiver.set_framing(connection, framing)
  connection
}

pub fn open_limited(edit receiver: Receiver, limits: Limits) -> Connection {
  connection = receiver.open()
  receiver.set_limits(connection, limits)
  connection
}

pub fn free_counts(receiver: Receiver) -> List<Size> {
  Tier.all.map(tier => receiver.free_buffers(tier))
}

// What a chain had. It's all empty if the read gave none.
pub data Reading {
  size: Size = 0,
  bytes: List<u8> = [],
  slices: List<Text> = [],
  ends_message: Bool = false,
}

// A chain's text, and whether that ends a message.
pub type Part = ending(Text) | unfinished(Text)

pub fn Reading.part(self) -> Part? {
  if @size == 0 { return none }
  text = @bytes.utf8_lossy()
  if @ends_message { Part.ending(text) } else { :unfinished(text) }
}

// Reads a chain, and releases it.
pub fn consume(
  edit receiver: Receiver,
  connection: Connection,
  at_most: Size = 1 << 32,
) -> Reading {
  finish(edit receiver, receiver.read(connection, at_most) else return Reading {})
}

// Releases a chain, and returns what it had.
pub fn finish(edit receiver: Receiver, take chain: Chain) -> Reading {
  reading = Reading {
    size: chain.size(),
    bytes: receiver.copy_bytes(chain),
    slices: receiver.slices(chain).map(bytes => bytes.utf8_lossy()),
    ends_message: chain.ends_message,
  }

  receiver.release(take chain)
  reading
}

pub fn all_readable(edit receiver: Receiver) -> List<Connection> {
  var reported = List<Connection>()
  while receiver.next_readable() is some(connection) { reported.push(connection) }
  reported
}
