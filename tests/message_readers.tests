// A reader that reads once whenever it's told to gets each message as soon as it's been sent, and
// learns of the end. Its messages are those that the whole stream would be cut into, however the
// bytes arrive, are paused or are read in parts, and whatever limits it sets.
import random
import rxbuf { Config, Connection, Limits, Receiver }
import ./model { Setup }
import ./plain_framing { Rule }

type Who = Int where 0 <= it < 3
type Length = Int where 1 <= it <= 40

type Step =
  | send(Who, Length)
  | end_stream(Who)
  | read_early(Who, Length)
  | set_limits(Who, Length, Length)
  | serve

// The framings that a reader goes through, one for each message, before it starts again.
type Protocol = List<Rule> where 1 <= it.size <= 3

// The bytes from `taken` on are still in the network, and so is the end if it was sent.
type Sender { sent: List<u8> = [], taken: Int = 0, is_finished: Bool = false }

// What a reader has learned. `rest` is the start of a message that hasn't ended.
data Heard { messages: List<List<u8>> = [], rest: List<u8> = [] }

type Peer {
  connection: Connection,
  protocol: Protocol,
  sender: Sender = Sender {},
  heard: Heard = Heard {},
  has_heard_end: Bool = false,
}

fn Peer.rule_for(self, message: Int) -> Rule { @protocol[message % @protocol.size] }

// Cuts up all that was sent, in one go.
fn Peer.expected(self) -> Heard {
  var messages = List<List<u8>>(), at = 0
  while @rule_for(messages.size).message_size(@sender.sent[at..]) is some(size) {
    messages.push(@sender.sent[at..at + size].list())
    at += size
  }

  Heard { messages, rest: @sender.sent[at..].list() }
}

type Server { receiver: Receiver, peers: List<Peer>, noise: random.Rng }

fn Server.new(config: Config, protocols: [Protocol], seed: u32) -> Server {
  var receiver = Receiver.new(config)
  peers = protocols.map(protocol => Peer { connection: receiver.open(), protocol })
  for peer in peers {
    receiver.set_framing(peer.connection, peer.rule_for(0).framing())
  }

  Server { receiver: take receiver, peers, noise: random.new(seed) }
}

fn Server.send(edit self, who: Who, length: Length) {
  edit sender = @peers[who].sender
  if sender.is_finished { return }
  for _ in 0..length { sender.sent.push(u8(@noise.below(2))) }
  @offer(who)
}

fn Server.end_stream(edit self, who: Who) {
  @peers[who].sender.is_finished = true
  @offer(who)
}

fn Server.offer(edit self, who: Int) {
  connection = @peers[who].connection
  edit sender = @peers[who].sender
  delivery = @receiver.arrive(connection, sender.sent[sender.taken..])
  sender.taken = if delivery is :paused(size) { sender.taken + size } else { sender.sent.size }
  if sender.is_finished { _ = @receiver.end_stream(connection) }
}

fn Server.read(edit self, who: Int, at_most: Size = 1 << 32) {
  edit peer = @peers[who]
  chain = @receiver.read(peer.connection, at_most) else return
  peer.heard.rest.extend(@receiver.copy_bytes(chain))
  if chain.ends_message {
    peer.heard.messages.push(replace(edit peer.heard.rest, []))
    if peer.protocol.size > 1 {
      @receiver.set_framing(peer.connection, peer.rule_for(peer.heard.messages.size).framing())
    }
  }

  @receiver.release(take chain)
}

fn Server.serve(edit self) {
  loop {
    if @receiver.next_resumed() is some(connection) {
      @offer(connection.slot)
    } else if @receiver.next_readable() is some(connection) {
      @read(connection.slot, 1 + @noise.below(40))
      if @receiver.has_ended(connection) and @receiver.unread_size(connection) == 0 {
        @peers[connection.slot].has_heard_end = true
      }
    } else if @receiver.next_holder() is some(connection) {
      while @receiver.unread_size(connection) > 0 { @read(connection.slot) }
    } else {
      break
    }
  }
}

fn Server.check(self) {
  for peer in @peers {
    expected = peer.expected()
    expect peer.heard.messages == expected.messages
    expect peer.has_heard_end == peer.sender.is_finished
    expect not @receiver.is_paused(peer.connection)
    if peer.has_heard_end { expect peer.heard.rest == expected.rest }
  }
}

test "a reader that waits to be told gets every whole message, and learns of the end" (
  setup: Setup,
  protocols: [Protocol; 3],
  steps: List<Step>,
  seed: u32,
) {
  var server = Server.new(setup.config(), protocols, seed)
  for step in steps {
    match step {
      :send(who, length) => server.send(who, length)
      :end_stream(who) => server.end_stream(who)
      :read_early(who, at_most) => server.read(who, at_most)
      :set_limits(who, bytes, buffers) => {
        limits = Limits { bytes: u32(bytes), buffers: u32(buffers) }
        server.receiver.set_limits(server.peers[who].connection, limits)
      }
      :serve => {
        server.serve()
        server.check()
      }
    }
  }

  for who in 0..3 { server.end_stream(who) }
  server.serve()
  server.check()
}
