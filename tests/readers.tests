// A reader that only acts when the receiver tells it to, and then does as README.md says, gets
// every message in the end. It doesn't matter how it holds a part of one, how the parts arrive, or
// how many other messages are never finished.
import random
import rxbuf { Chain, Config, Connection, Receiver }
import /support/helpers { shape }
import /support/network { Network }
import ./setup { Setup }

type Who = Int where 0 <= it < 3
type Length = Int where 1 <= it <= 60
type Habit = leaves_bytes_unread | keeps_chains
type Step = send(Who, Length) | serve

type Peer { connection: Connection, habit: Habit, message: List<u8>, copied: List<u8> = [] }

type Server { receiver: Receiver, network: Network, peers: List<Peer> }

// Opens a connection for each plan, which gives its reader's habit and the length of its message.
fn Server.new(config: Config, plans: [(Habit, Length)]) -> Server {
  var receiver = Receiver.new(config), noise = random.new(1), peers = List<Peer>()
  network = Network.new(edit receiver, plans.size, noise.bytes(10_000))
  for who, (habit, length) in plans {
    message = network.stream(who, 0, length).list()
    peers.push(Peer { connection: network.connection(who), habit, message })
  }

  Server { receiver: take receiver, network, peers }
}

// Sends more of a peer's message, as far as its end.
fn Server.send(edit self, who: Int, length: Int) {
  unsent = @peers[who].message.size - @network.senders[who].sent
  @network.send(edit @receiver, who, min(length, unsent))
}

fn Server.serve(edit self, edit kept: List<Chain>) {
  while @network.next_prompt(edit @receiver) is some(prompt) {
    match prompt {
      :readable(connection) => {
        peer = @peers[connection.slot]
        is_whole = @network.senders[connection.slot].taken == peer.message.size
        if is_whole or @receiver.is_paused(connection) {
          @copy_out(connection, edit kept)
        } else if peer.habit is :keeps_chains {
          @read(connection, edit kept)
        }
      }
      :in_the_way(connection) => @copy_out(connection, edit kept)
    }
  }
}

fn Server.read(edit self, connection: Connection, edit kept: List<Chain>) {
  if take @receiver.read(connection) is some(chain) { kept.push(take chain) }
}

fn Server.copy_out(edit self, connection: Connection, edit kept: List<Chain>) {
  @read(connection, edit kept)
  while kept.find_where(chain => chain.connection == connection) is some(at) {
    @peers[connection.slot].copied.extend(@receiver.copy_bytes(kept[at]))
    @receiver.release(kept.remove(at))
  }
}

test "a reader that waits to be told gets every message" (
  setup: Setup,
  plans: [(Habit, Length); 3],
  steps: List<Step>,
) {
  var server = Server.new(setup.config(), plans), kept = List<Chain>()
  for step in steps {
    match step {
      :send(who, length) => server.send(who, length)
      :serve => server.serve(edit kept)
    }
  }

  for who in 0..3 { server.send(who, server.peers[who].message.size) }
  server.serve(edit kept)
  for peer in server.peers { expect peer.copied == peer.message }

  kept.drop_empty()
}

test "three connections that go quiet with a buffer each don't keep a fourth from being heard" {
  ring = shape(8, 1)
  plans: List<(Habit, Length)> = List.filled(4, (each(Habit.all), 9))
  var server = Server.new(Config { small: ring, medium: ring, large: ring }, plans)
  var kept = List<Chain>()
  for who in 0..3 { server.send(who, 8) }
  server.serve(edit kept)

  server.send(3, 9)
  server.serve(edit kept)
  expect server.peers[3].copied == server.peers[3].message
  for chain in take kept { server.receiver.release(take chain) }
}

// A step picks its connection by a remainder. Nothing makes a connection finish its message.
type Crowd = List<(Habit, Length)> where 1 <= it.size <= 20
type CrowdStep = send(u8, Length) | close(u8) | serve

test "however many connections go quiet, none is left waiting" (
  setup: Setup,
  crowd: Crowd,
  steps: List<CrowdStep>,
) {
  var server = Server.new(setup.config(), crowd), kept = List<Chain>()
  for step in steps + [CrowdStep.serve] {
    match step {
      :send(pick, length) => server.send(pick % crowd.size, length)
      :close(pick) => {
        who = pick % crowd.size
        server.network.close(edit server.receiver, who)
        server.copy_out(server.peers[who].connection, edit kept)
      }
      :serve => {
        server.serve(edit kept)
        expect server.peers.all(peer => not server.receiver.is_paused(peer.connection))
      }
    }
  }

  for who in 0..crowd.size {
    server.copy_out(server.peers[who].connection, edit kept)
    peer = server.peers[who]
    sent = peer.message[..server.network.senders[who].sent]
    if server.receiver.is_open(peer.connection) { expect peer.copied == sent }
  }

  kept.drop_empty()
}
