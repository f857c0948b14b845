// A reader that reads once whenever it's told to gets each message as soon as it's been sent, and
// learns of the end. Its messages are those that the whole stream would be cut into, however the
// bytes arrive, are paused or are read in parts, and whatever limits it sets.
import random
import rxbuf { Config, Connection, Limits, Receiver }
import /support/network { Network }
import ./plain_framing { Rule }
import ./setup { Setup }

const max_length = 40

type Who = Int where 0 <= it < 3
type Length = Int where 1 <= it <= max_length

type Step =
  | send(Who, Length)
  | end_stream(Who)
  | read_early(Who, Length)
  | set_limits(Who, Length, Length)
  | serve

// The framings that a reader goes through, one for each message, before it starts again.
type Protocol = List<Rule> where 1 <= it.size <= 3

// What a reader has learned. `rest` is the start of a message that hasn't ended.
data Heard { messages: List<List<u8>> = [], rest: List<u8> = [] }

type Peer {
  connection: Connection,
  protocol: Protocol,
  heard: Heard = Heard {},
  has_heard_end: Bool = false,
}

fn Peer.rule_for(self, message: Int) -> Rule { @protocol[message % @protocol.size] }

// Cuts up all that was sent, in one go.
fn Peer.expected(self, sent: [u8]) -> Heard {
  var messages = List<List<u8>>(), at = 0
  while @rule_for(messages.size).message_size(sent[at..]) is some(size) {
    messages.push(sent[at..at + size].list())
    at += size
  }

  Heard { messages, rest: sent[at..].list() }
}

type Server { receiver: Receiver, network: Network, peers: List<Peer>, noise: random.Rng }

// The streams are of 0s and 1s, as delimiters are, and are long enough for this many steps.
fn Server.new(config: Config, protocols: [Protocol], seed: u32, step_count: Size) -> Server {
  var receiver = Receiver.new(config), noise = random.new(seed), peers = List<Peer>()
  pattern = List.filled_by(max_length * step_count + 1, _ => u8(noise.below(2)))
  network = Network.new(edit receiver, protocols.size, pattern)
  for who, protocol in protocols {
    peer = Peer { connection: network.connection(who), protocol }
    receiver.set_framing(peer.connection, peer.rule_for(0).framing())
    peers.push(peer)
  }

  Server { receiver: take receiver, network, peers, noise }
}

fn Server.send(edit self, who: Who, length: Length) {
  if not @network.senders[who].is_finished { @network.send(edit @receiver, who, length) }
}

fn Server.end_stream(edit self, who: Who) { @network.finish(edit @receiver, who) }

fn Server.read(edit self, who: Int, at_most: Size = 1 << 32) {
  edit peer = @peers[who]
  chain = @receiver.read(peer.connection, at_most) else return
  peer.heard.rest.extend(@receiver.copy_bytes(chain))
  if chain.ends_message {
    peer.heard.messages.push(replace(edit peer.heard.rest, []))
    if peer.protocol.size > 1 {
      @receiver.set_framing(peer.connection, peer.rule_for(peer.heard.messages.size).framing())
    }
  }

  @receiver.release(take chain)
}

fn Server.serve(edit self) {
  while @network.next_prompt(edit @receiver) is some(prompt) {
    match prompt {
      :readable(connection) => {
        @read(connection.slot, 1 + @noise.below(max_length))
        if @receiver.has_ended(connection) and @receiver.unread_size(connection) == 0 {
          @peers[connection.slot].has_heard_end = true
        }
      }
      :in_the_way(connection) => {
        while @receiver.unread_size(connection) > 0 { @read(connection.slot) }
      }
    }
  }
}

fn Server.check(self) {
  for who, peer in @peers {
    sender = @network.senders[who]
    expected = peer.expected(@network.stream(who, 0, sender.sent))
    expect peer.heard.messages == expected.messages
    expect peer.has_heard_end == sender.is_finished
    expect not @receiver.is_paused(peer.connection)
    if peer.has_heard_end { expect peer.heard.rest == expected.rest }
  }
}

test "a reader that waits to be told gets every whole message, and learns of the end" (
  setup: Setup,
  protocols: [Protocol; 3],
  steps: List<Step>,
  seed: u32,
) {
  var server = Server.new(setup.config(), protocols, seed, steps.size)
  for step in steps {
    match step {
      :send(who, length) => server.send(who, length)
      :end_stream(who) => server.end_stream(who)
      :read_early(who, at_most) => server.read(who, at_most)
      :set_limits(who, bytes, buffers) => {
        limits = Limits { bytes: u32(bytes), buffers: u32(buffers) }
        server.receiver.set_limits(server.peers[who].connection, limits)
      }
      :serve => {
        server.serve()
        server.check()
      }
    }
  }

  for who in 0..3 { server.end_stream(who) }
  server.serve()
  server.check()
}
