// Runs the longest messages, and the slowest ways to send and read them. A search that went back
// over earlier bytes, or ran on past a message's end, would take hours over these.
import rxbuf { Config, Connection, Receiver }
import /support/helpers { count, delimiter, one_ring, open_framed, verify }

const time_limit = 10s
const four_mib = 4 << 20

// Returns a receiver with one buffer of 4 MiB, which one connection may fill.
fn one_big_buffer() -> Receiver {
  Receiver.new(Config { ..one_ring(four_mib, 1), max_held_bytes: four_mib })
}

// Returns a read's size and whether it ends a message. The shared `consume` would add the time that
// it takes to copy the bytes.
fn read_without_copying(
  edit receiver: Receiver,
  connection: Connection,
  at_most: Size = 1 << 32,
) -> (Size, Bool) {
  chain = receiver.read(connection, at_most) else panic("there was nothing to read")
  outcome = (chain.size(), chain.ends_message)
  receiver.release(take chain)
  outcome
}

fn trickle_and_flood() {
  var receiver = one_big_buffer()
  a = open_framed(edit receiver, delimiter("\r\n"))
  for _ in 0..4_000_000 {
    verify(receiver.arrive(a, "\r") == :complete, "a byte wasn't taken")
    verify(not receiver.has_whole_message(a), "half a delimiter ended a message")
  }

  verify(receiver.arrive(a, "\n") == :complete, "the last byte wasn't taken")
  verify(read_without_copying(edit receiver, a) == (4_000_001, true), "the long message is wrong")
  verify(receiver.arrive(a, "ab\r\n".repeat(1_000_000)) == :complete, "the flood wasn't taken")
  for _ in 0..1_000_000 {
    verify(read_without_copying(edit receiver, a) == (4, true), "a short message is wrong")
  }

  verify(receiver.unread_size(a) == 0, "some bytes were left over")
}

// Each byte spoils a match that was nearly whole, and is read alone.
fn near_misses() {
  var receiver = one_big_buffer()
  a = open_framed(edit receiver, delimiter("aaaaaaab"))
  verify(receiver.arrive(a, "a".repeat(four_mib - 1) + "b") == :complete, "it wasn't taken")
  for at in 1..=four_mib {
    verify(
      read_without_copying(edit receiver, a, 1) == (1, at == four_mib),
      "it ended at the wrong byte",
    )
  }
}

fn largest_count() {
  var receiver = one_big_buffer()
  a = open_framed(edit receiver, count(0xffff_ffff))
  packet = List.filled(four_mib, u8('x'))
  for number in 1..=1024 {
    verify(receiver.arrive(a, packet) == :complete, "a packet wasn't taken")
    expected = if number < 1024 { (four_mib, false) } else { (four_mib - 1, true) }
    verify(read_without_copying(edit receiver, a) == expected, "it ended at the wrong byte")
  }

  verify(receiver.unread_size(a) == 1, "the next message didn't get its byte")
}

fn time(name: Str, run: fn()) {
  start = Clock.monotonic()
  run()
  elapsed = Clock.monotonic() - start
  Console.print("{name}: {elapsed.ms()} ms")
  verify(elapsed < time_limit, "that was too slow")
}

fn main() {
  time("a trickle and a flood", () => trickle_and_flood())
  time("near misses", () => near_misses())
  time("the largest count", () => largest_count())
}
