// Sends a million arrivals on half of 100,000 connections with the default rings, and checks every
// byte. Meanwhile 10,000 of the others each send the start of a request and go quiet, which is more
// than enough to pin every buffer. The server only copies those bytes out when it's told to.
import random
import rxbuf { Chain, Connection, Receiver }
import /support/helpers { verify }

const connection_count = 100_000
const busy_count = 50_000
const arrival_count = 1_000_000
const noise_period = 1_000_003

// What the server does with the start of a request.
type Habit = leaves_bytes_unread | keeps_chains

// A position in a connection's stream. The bytes from `taken` to `sent` are still in the network.
type Peer { connection: Connection, sent: Int = 0, taken: Int = 0, checked: Int = 0 }

type Server {
  receiver: Receiver,
  habit: Habit,
  peers: List<Peer>,
  noise: List<u8>,
  holders_named: Int = 0,
}

// Each connection's stream is the same noise, started at a different place.
fn stream(noise: [u8], slot: Int, start: Int, size: Int) -> [u8] {
  at = (slot * 7919 + start) % noise_period
  noise[at..at + size]
}

fn Server.send(edit self, slot: Int, size: Int) {
  @peers[slot].sent += size
  @offer(slot)
}

fn Server.offer(edit self, slot: Int) {
  edit peer = @peers[slot]
  bytes = stream(@noise, slot, peer.taken, peer.sent - peer.taken)
  match @receiver.arrive(peer.connection, bytes) {
    :complete => peer.taken = peer.sent
    :paused(taken) => peer.taken += taken
    :closed => panic("an open connection was called closed")
  }
}

fn Server.check_and_release(edit self, take chain: Chain) {
  edit peer = @peers[chain.connection.slot]
  for bytes in @receiver.slices(chain) {
    expected = stream(@noise, chain.connection.slot, peer.checked, bytes.size)
    verify(bytes == expected, "the bytes are wrong")
    peer.checked += bytes.size
  }

  @receiver.release(take chain)
}

fn Server.copy_out(edit self, connection: Connection, edit kept: List<Chain>) {
  if connection.slot >= busy_count {
    while kept.find_where(chain => chain.connection == connection) is some(at) {
      @check_and_release(kept.remove(at))
    }
  }

  @check_and_release(@receiver.read(connection) else return)
}

fn Server.serve(edit self, edit kept: List<Chain>) {
  loop {
    if @receiver.next_resumed() is some(connection) {
      @offer(connection.slot)
    } else if @receiver.next_readable() is some(connection) {
      if connection.slot < busy_count or @receiver.is_paused(connection) {
        @copy_out(connection, edit kept)
      } else if @habit is :keeps_chains {
        kept.push(@receiver.read(connection) else panic("it was reported with nothing to read"))
      }
    } else if @receiver.next_holder() is some(connection) {
      verify(connection.slot >= busy_count, "one that holds nothing was named")
      @holders_named += 1
      @copy_out(connection, edit kept)
    } else {
      break
    }
  }
}

fn run(habit: Habit) {
  var receiver = Receiver.new(), rng = random.new(1), kept = List<Chain>()
  peers = List.filled_by(connection_count, _ => Peer { connection: receiver.open() })
  noise = rng.bytes(noise_period)
  var server = Server { receiver: take receiver, habit, peers, noise: noise + noise }
  for arrival in 0..arrival_count {
    if arrival % 100 == 0 { server.send(busy_count + arrival / 100, 20) }
    server.send(rng.below(busy_count), 200 + rng.below(1201))
    server.serve(edit kept)
  }

  for peer in server.peers {
    verify(not server.receiver.is_paused(peer.connection), "one was left paused")
    verify(peer.taken == peer.sent, "some bytes weren't taken in")
  }

  for peer in server.peers.list() { server.copy_out(peer.connection, edit kept) }
  kept.drop_empty()
  verify(server.peers.all(peer => peer.checked == peer.sent), "some bytes were lost")
  verify(server.holders_named > 0, "the rings never filled")
  Console.print("{habit.name}: {server.holders_named.with_commas()} holders were named")
}

fn main() {
  for habit in Habit.all { run(habit) }
}
