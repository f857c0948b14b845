// Times the receiver on 100,000 connections, beside the plain design of a 16 KiB buffer for each.
// Arrivals come in batches, as from one poll of the network, and each batch is read and released.
import random
import rxbuf { Receiver }

const connection_count = 100_000
const batch_size = 256
const plain_buffer_size = 16 << 10

table Load | arrivals: Int | active: Int | min_size: Int | max_size: Int {
  chatter  | 20_000_000    | 100_000     | 16            | 200
  requests | 5_000_000     | 100_000     | 200           | 4000
  uploads  | 5_000_000     | 64          | 1460          | 1460
}

data Arrival { connection: u32, size: u32 }

fn schedule(load: Load) -> List<Arrival> {
  var rng = random.new(1)
  List.filled_by(load.arrivals, _ => Arrival {
    connection: u32(rng.below(load.active)),
    size: u32(load.min_size + rng.below(load.max_size - load.min_size + 1)),
  })
}

// Every byte is 1, so this is the slice's size. It has to look at the bytes to find that out.
fn consume(bytes: [u8]) -> Int { bytes.size * bytes[0] }

fn time_receiver(arrivals: [Arrival], payload: [u8]) -> Duration {
  var receiver = Receiver.new(), total = 0
  connections = List.filled_by(connection_count, _ => receiver.open())
  start = Clock.monotonic()
  for batch in arrivals.chunks(batch_size) {
    for arrival in batch { receiver.prefetch(connections[arrival.connection]) }
    for arrival in batch {
      _ = receiver.arrive(connections[arrival.connection], payload[..arrival.size])
    }

    while receiver.next_readable() is some(connection) {
      chain = receiver.read(connection) else continue
      for bytes in receiver.slices(chain) { total += consume(bytes) }
      receiver.release(take chain)
    }
  }

  finish(start, total, arrivals)
}

fn time_plain(arrivals: [Arrival], payload: [u8]) -> Duration {
  var buffers = List.filled_by(connection_count, _ => List.filled(plain_buffer_size, u8(1)))
  var readable = List<u32>(), total = 0
  for edit buffer in buffers { buffer.clear() }
  start = Clock.monotonic()
  for batch in arrivals.chunks(batch_size) {
    for arrival in batch {
      edit buffer = buffers[arrival.connection]
      if buffer.is_empty() { readable.push(arrival.connection) }
      buffer.extend(payload[..arrival.size])
    }

    for connection in readable {
      total += consume(buffers[connection])
      buffers[connection].clear()
    }

    readable.clear()
  }

  finish(start, total, arrivals)
}

fn finish(start: MonotonicTime, total: Int, arrivals: [Arrival]) -> Duration {
  elapsed = Clock.monotonic() - start
  if total != arrivals.sum(arrival => Int(arrival.size)) { panic("some bytes weren't delivered") }
  elapsed
}

fn main() {
  for load in Load.all {
    arrivals = schedule(load)
    payload = List.filled(load.max_size, u8(1))
    shared_ns = time_receiver(arrivals, payload).micros() * 1000 / arrivals.size
    plain_ns = time_plain(arrivals, payload).micros() * 1000 / arrivals.size
    Console.print("{load.name}: {shared_ns} ns an arrival, or {plain_ns} ns with a buffer each")
  }
}
