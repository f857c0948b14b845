// A network for the tests and the scripts, which keeps what a receiver hasn't taken and offers it
// again. It uses only what the package's users can.
import rxbuf { Connection, Delivery, Receiver }
import ./helpers { verify }

// A position in a connection's stream. The bytes from `taken` to `sent` are still in the network.
pub data Sender { connection: Connection, sent: Int = 0, taken: Int = 0, is_finished: Bool = false }

pub fn Sender.backlog(self) -> Int { @sent - @taken }

// Each connection's stream is the same pattern over and over, started at a different place. The one
// in slot 0 starts at the pattern's first byte.
pub type Network {
  pub readonly senders: List<Sender>,  // There's one for each slot.
  pattern_twice: List<u8>,
  packet_size: Size,
}

// Opens this many connections on a new receiver. No arrival is longer than a packet or the pattern.
pub fn Network.new(
  edit receiver: Receiver,
  connection_count: Size,
  pattern: [u8],
  packet_size: Size? = none,
) -> Network {
  Network {
    senders: List.filled_by(connection_count, _ => Sender { connection: receiver.open() }),
    pattern_twice: concat([pattern, pattern]),
    packet_size: min(packet_size else pattern.size, pattern.size),
  }
}

pub fn Network.connection(self, slot: Int) -> Connection { @senders[slot].connection }

// Returns a part of a connection's stream, which can't be longer than the pattern.
pub fn Network.stream(self, slot: Int, start: Int, size: Int) -> [u8] {
  at = (slot * 7919 + start) % (@pattern_twice.size / 2)
  @pattern_twice[at..at + size]
}

// Adds to a connection's backlog, and doesn't offer it yet.
pub fn Network.write(edit self, slot: Int, size: Int) { @senders[slot].sent += size }

// Adds to a connection's backlog, and offers it even if the connection is paused.
pub fn Network.send(edit self, edit receiver: Receiver, slot: Int, size: Int) {
  @write(slot, size)
  _ = @offer(edit receiver, slot)
}

// Sends the end of a connection's stream, behind its backlog.
pub fn Network.finish(edit self, edit receiver: Receiver, slot: Int) {
  @senders[slot].is_finished = true
  _ = @offer(edit receiver, slot)
}

pub fn Network.close(edit self, edit receiver: Receiver, slot: Int) {
  @senders[slot].is_finished = true
  receiver.close(@connection(slot))
}

// Offers a connection's backlog until it's all taken or there's a pause, and then its end if that's
// been sent. Returns the answer to the last packet.
pub fn Network.offer(edit self, edit receiver: Receiver, slot: Int) -> Delivery {
  var delivery = @offer_packet(edit receiver, slot)
  while delivery is not :paused(_) and @senders[slot].backlog() > 0 {
    delivery = @offer_packet(edit receiver, slot)
  }

  if @senders[slot].is_finished { _ = receiver.end_stream(@connection(slot)) }
  delivery
}

fn Network.offer_packet(edit self, edit receiver: Receiver, slot: Int) -> Delivery {
  sender = @senders[slot]
  size = min(sender.backlog(), @packet_size)
  delivery = receiver.arrive(sender.connection, @stream(slot, sender.taken, size))
  verify(delivery is not :closed or sender.is_finished, "an open connection was called closed")
  @senders[slot].taken += if delivery is :paused(taken) { taken } else { size }
  delivery
}

// What the receiver has told the application.
pub type Prompt = readable(Connection) | in_the_way(Connection)

// The network's half of README.md's loop. It offers each resumed connection its bytes at once, and
// then returns the application's next job, if there is one.
pub fn Network.next_prompt(edit self, edit receiver: Receiver) -> Prompt? {
  while receiver.next_resumed() is some(connection) { _ = @offer(edit receiver, connection.slot) }
  if receiver.next_readable() is some(connection) { return :readable(connection) }
  Prompt.in_the_way(try receiver.next_holder())
}
