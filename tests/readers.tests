// A reader that only acts when `next_readable` tells it to, and then does as README.md says, gets
// every message in the end. It doesn't matter how it holds a part of one, or how the parts arrive.
import random
import rxbuf { Chain, Config, Connection, Receiver, RingShape }
import ./model { Setup }

type Who = Int where 0 <= it < 3
type Length = Int where 1 <= it <= 60
type Habit = leaves_bytes_unread | keeps_chains
type Step = send(Who, Length) | serve

// The bytes of the message from `taken` to `sent` are still in the network.
type Peer {
  connection: Connection,
  habit: Habit,
  message: List<u8>,
  sent: Int = 0,
  taken: Int = 0,
  copied: List<u8> = [],
}

type Server { receiver: Receiver, peers: List<Peer> }

// Opens a connection for each plan, which gives its reader's habit and the length of its message.
fn Server.new(config: Config, plans: [(Habit, Length)]) -> Server {
  var receiver = Receiver.new(config), noise = random.new(1)
  peers = plans.map(((habit, length)) => Peer {
    connection: receiver.open(),
    habit,
    message: noise.bytes(length),
  })

  Server { receiver: take receiver, peers }
}

fn Server.send(edit self, who: Int, length: Int) {
  edit peer = @peers[who]
  peer.sent = min(peer.sent + length, peer.message.size)
  @offer(who)
}

fn Server.offer(edit self, who: Int) {
  edit peer = @peers[who]
  delivery = @receiver.arrive(peer.connection, peer.message[peer.taken..peer.sent])
  peer.taken = if delivery is :paused(size) { peer.taken + size } else { peer.sent }
}

fn Server.serve(edit self, edit kept: List<Chain>) {
  while @receiver.next_readable() is some(connection) {
    peer = @peers[connection.slot]
    is_done_waiting = peer.taken == peer.message.size or @receiver.is_paused(connection)
    if peer.habit is :keeps_chains or is_done_waiting {
      if take @receiver.read(connection) is some(chain) { kept.push(take chain) }
    }

    if is_done_waiting { @copy_out(connection, edit kept) }
    while @receiver.next_resumed() is some(resumed) { @offer(resumed.slot) }
  }
}

fn Server.copy_out(edit self, connection: Connection, edit kept: List<Chain>) {
  while kept.find_where(chain => chain.connection == connection) is some(at) {
    @peers[connection.slot].copied.extend(@receiver.copy_bytes(kept[at]))
    @receiver.release(kept.remove(at))
  }
}

test "a reader that waits to be told gets every message" (
  setup: Setup,
  plans: [(Habit, Length); 3],
  steps: List<Step>,
) {
  var server = Server.new(setup.config(), plans), kept = List<Chain>()
  for step in steps {
    match step {
      :send(who, length) => server.send(who, length)
      :serve => server.serve(edit kept)
    }
  }

  for who in 0..3 { server.send(who, server.peers[who].message.size) }
  server.serve(edit kept)
  for peer in server.peers { expect peer.copied == peer.message }

  kept.drop_empty()
}

test "three connections that go quiet with a buffer each don't keep a fourth from being heard" {
  ring = RingShape { buffer_size: 8, buffer_count: 1 }
  plans: List<(Habit, Length)> = List.filled(4, (each(Habit.all), 9))
  var server = Server.new(Config { small: ring, medium: ring, large: ring }, plans)
  var kept = List<Chain>()
  for who in 0..3 { server.send(who, 8) }
  server.serve(edit kept)

  server.send(3, 9)
  server.serve(edit kept)
  expect server.peers[3].copied == server.peers[3].message
  for chain in take kept { server.receiver.release(take chain) }
}
