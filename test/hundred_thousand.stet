// Sends about 2 GB over 100,000 connections with the default rings, and checks every byte. Bursts
// fill the rings, chains are released late and out of order, and some connections aren't read until
// the end.
import random
import rxbuf { Chain, Config, Connection, Receiver, Tier }
import /support/helpers { verify }

const connection_count = 100_000
const stalled_count = 20
const uploader_count = 200
const max_arrival = 100_000
const noise_period = 1_000_003

// A position in a connection's stream. The bytes from `taken` to `sent` are still in the network.
type Peer { connection: Connection, sent: Int = 0, taken: Int = 0, checked: Int = 0 }

// A chain that hasn't been checked yet, and where it starts in its stream.
type Loan { chain: Chain, start: Int }

type Run {
  receiver: Receiver,
  peers: List<Peer>,
  noise: List<u8>,
  rng: random.Rng,
  pauses_at_limit: Int = 0,
  pauses_with_full_rings: Int = 0,
}

// Each connection's stream is the same noise, started at a different place.
fn stream(noise: [u8], slot: u32, start: Int, size: Int) -> [u8] {
  at = (Int(slot) * 7919 + start) % noise_period
  noise[at..at + size]
}

fn Run.free_buffers(self) -> Int { Tier.all.sum(tier => @receiver.free_buffers(tier)) }

fn Run.offer(edit self, slot: u32) {
  while @peers[slot].taken < @peers[slot].sent {
    peer = @peers[slot]
    size = min(peer.sent - peer.taken, max_arrival)
    match @receiver.arrive(peer.connection, stream(@noise, slot, peer.taken, size)) {
      :complete => @peers[slot].taken += size
      :closed => panic("an open connection was called closed")
      :paused(taken) => {
        @peers[slot].taken += taken
        if @free_buffers() == 0 { @pauses_with_full_rings += 1 } else { @pauses_at_limit += 1 }
        return
      }
    }
  }
}

fn Run.send(edit self, slot: Int, max_size: Int) {
  @peers[slot].sent += 1 + @rng.below(max_size)
  if not @receiver.is_paused(@peers[slot].connection) { @offer(u32(slot)) }
}

fn Run.read(edit self, connection: Connection, edit loans: List<Loan>) {
  at_most = if @rng.chance(0.1) { 1 + @rng.below(3000) } else { 1 << 20 }
  chain = @receiver.read(connection, at_most) else return
  start = @peers[connection.slot].checked
  @peers[connection.slot].checked += chain.size()
  loans.push(Loan { chain: take chain, start })
}

fn Run.check_and_release(edit self, take loan: Loan) {
  Loan { chain, start } = take loan
  var at = start
  for bytes in @receiver.slices(chain) {
    verify(bytes == stream(@noise, chain.connection.slot, at, bytes.size), "the bytes are wrong")
    at += bytes.size
  }

  verify(at == start + chain.size(), "a chain isn't the size that it says")
  @receiver.release(take chain)
}

// Reads and releases until nothing moves, apart from the connections below `first_served`.
fn Run.serve(edit self, first_served: Int) {
  var loans = List<Loan>()
  loop {
    while @receiver.next_resumed() is some(connection) { @offer(connection.slot) }
    while @receiver.next_readable() is some(connection) {
      if connection.slot >= first_served { @read(connection, edit loans) }
    }

    if loans.is_empty() { break }
    for _ in 0..loans.size.ceil_div(2) {
      @check_and_release(loans.swap_remove(@rng.below(loans.size)))
    }
  }

  loans.drop_empty()
}

fn main() {
  var receiver = Receiver.new(), rng = random.new(1)
  peers = List.filled_by(connection_count, _ => Peer { connection: receiver.open() })
  noise = rng.bytes(noise_period)
  var run = Run { receiver: take receiver, peers, noise: noise + noise, rng }
  all_buffers = run.free_buffers()

  for round in 0..200 {
    // Now and then everyone speaks at once, with three times as much as the rings hold.
    if round % 40 == 0 {
      for slot in 0..connection_count { run.send(slot, 2000) }
    }

    for _ in 0..5000 { run.send(run.rng.below(connection_count), 200) }
    for _ in 0..150 { run.send(run.rng.below(uploader_count), max_arrival) }
    run.serve(stalled_count)
    verify(run.peers[stalled_count..].all(peer => peer.checked == peer.sent), "one was left behind")
    pinned = all_buffers - run.free_buffers()
    verify(pinned <= stalled_count * Config {}.max_held_buffers, "too many buffers are held")
  }

  for peer in run.peers[..stalled_count].list() {
    verify(run.receiver.is_paused(peer.connection), "one that wasn't read wasn't paused")
    var loans = List<Loan>()
    run.read(peer.connection, edit loans)
    for loan in take loans { run.check_and_release(take loan) }
  }

  run.serve(0)
  verify(run.peers.all(peer => peer.checked == peer.sent), "some bytes never came")
  verify(run.free_buffers() == all_buffers, "some buffers never came back")
  verify(run.pauses_at_limit > 0 and run.pauses_with_full_rings > 0, "a kind of pause wasn't tried")
  Console.print("{run.peers.sum(peer => peer.sent).with_commas()} bytes were checked")
  Console.print("pauses: {run.pauses_at_limit} at a limit, {run.pauses_with_full_rings} for room")
}
