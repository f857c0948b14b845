// Sends about 2 GB over 100,000 connections with the default rings, and checks every byte. Bursts
// fill the rings, chains are released late and out of order, and some connections aren't read until
// the end.
import random
import rxbuf { Chain, Config, Connection, Receiver }
import /support/helpers { free_counts, verify }
import /support/network { Network }

const connection_count = 100_000
const stalled_count = 20
const uploader_count = 200
const max_arrival = 100_000
const noise_period = 1_000_003

// A chain that hasn't been checked yet, and where it starts in its stream.
type Loan { chain: Chain, start: Int }

type Run {
  receiver: Receiver,
  network: Network,
  checked: List<Int>,  // How many bytes of each slot's stream have been read for checking.
  rng: random.Rng,
  pauses_at_limit: Int = 0,
  pauses_with_full_rings: Int = 0,
}

fn Run.free_buffers(self) -> Int { free_counts(@receiver).sum() }

// Whether all that was sent has been read, on the connections from this slot on.
fn Run.has_caught_up(self, first_slot: Int) -> Bool {
  @checked[first_slot..] == @network.senders[first_slot..].map(sender => sender.sent)
}

fn Run.offer_and_count(edit self, slot: Int) {
  if @network.offer(edit @receiver, slot) is not :paused(_) { return }
  if @free_buffers() == 0 { @pauses_with_full_rings += 1 } else { @pauses_at_limit += 1 }
}

fn Run.send(edit self, slot: Int, max_size: Int) {
  @network.write(slot, 1 + @rng.below(max_size))
  if not @receiver.is_paused(@network.connection(slot)) { @offer_and_count(slot) }
}

fn Run.read(edit self, connection: Connection, edit loans: List<Loan>) {
  at_most = if @rng.chance(0.1) { 1 + @rng.below(3000) } else { 1 << 20 }
  chain = @receiver.read(connection, at_most) else return
  start = @checked[connection.slot]
  @checked[connection.slot] += chain.size()
  loans.push(Loan { chain: take chain, start })
}

fn Run.check_and_release(edit self, take loan: Loan) {
  Loan { chain, start } = take loan
  var at = start
  for bytes in @receiver.slices(chain) {
    verify(bytes == @network.stream(chain.connection.slot, at, bytes.size), "the bytes are wrong")
    at += bytes.size
  }

  verify(at == start + chain.size(), "a chain isn't the size that it says")
  @receiver.release(take chain)
}

// Reads and releases until nothing moves, apart from the connections below `first_served`. Unlike
// `Network.next_prompt` it never asks who's in the way, so limits alone have to keep room free.
fn Run.serve(edit self, first_served: Int) {
  var loans = List<Loan>()
  loop {
    while @receiver.next_resumed() is some(connection) { @offer_and_count(connection.slot) }
    while @receiver.next_readable() is some(connection) {
      if connection.slot >= first_served { @read(connection, edit loans) }
    }

    if loans.is_empty() { break }
    for _ in 0..loans.size.ceil_div(2) {
      @check_and_release(loans.swap_remove(@rng.below(loans.size)))
    }
  }

  loans.drop_empty()
}

fn main() {
  var receiver = Receiver.new(), rng = random.new(1)
  network = Network.new(edit receiver, connection_count, rng.bytes(noise_period), max_arrival)
  var run = Run { receiver: take receiver, network, checked: List.filled(connection_count, 0), rng }
  all_buffers = run.free_buffers()

  for round in 0..200 {
    // Now and then everyone speaks at once, with three times as much as the rings hold.
    if round % 40 == 0 {
      for slot in 0..connection_count { run.send(slot, 2000) }
    }

    for _ in 0..5000 { run.send(run.rng.below(connection_count), 200) }
    for _ in 0..150 { run.send(run.rng.below(uploader_count), max_arrival) }
    run.serve(stalled_count)
    verify(run.has_caught_up(stalled_count), "one was left behind")
    pinned = all_buffers - run.free_buffers()
    verify(pinned <= stalled_count * Config {}.max_held_buffers, "too many buffers are held")
  }

  for slot in 0..stalled_count {
    connection = run.network.connection(slot)
    verify(run.receiver.is_paused(connection), "one that wasn't read wasn't paused")
    var loans = List<Loan>()
    run.read(connection, edit loans)
    for loan in take loans { run.check_and_release(take loan) }
  }

  run.serve(0)
  verify(run.has_caught_up(0), "some bytes never came")
  verify(run.free_buffers() == all_buffers, "some buffers never came back")
  verify(run.pauses_at_limit > 0 and run.pauses_with_full_rings > 0, "a kind of pause wasn't tried")
  Console.print("{run.checked.sum().with_commas()} bytes were checked")
  Console.print("pauses: {run.pauses_at_limit} at a limit, {run.pauses_with_full_rings} for room")
}
