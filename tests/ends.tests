// The end of a stream.
import rxbuf { Config, Receiver }
import /support/helpers { all_readable, consume, count, filler, open_framed, three_buffers }

test "a connection that has ended takes no more, and its bytes can still be read" {
  var receiver = Receiver.new(three_buffers)
  a = receiver.open()
  expect receiver.arrive(a, filler(24)) == :complete and receiver.next_readable() == a
  expect not receiver.has_ended(a) and receiver.end_stream(a) == :complete
  expect receiver.has_ended(a) and receiver.is_open(a) and not receiver.is_paused(a)
  expect receiver.end_stream(a) == :closed and receiver.arrive(a, filler(each(0, 1))) == :closed
  expect consume(edit receiver, a).slices.join("").size == 24

  // The end is still reported, though everything has been read and released.
  expect receiver.next_readable() == a and receiver.next_readable() is none
  receiver.close(a)
  expect not receiver.has_ended(a) and receiver.end_stream(a) == :closed
}

test "the end can't overtake the bytes that a paused connection hasn't taken" {
  var receiver = Receiver.new(Config { ..three_buffers, max_held_bytes: each(24, 99) })
  a = receiver.open()
  expect receiver.arrive(a, filler(25)) == :paused(24) and receiver.end_stream(a) == :paused(0)
  _ = consume(edit receiver, a)
  expect receiver.next_resumed() == a and not receiver.has_ended(a)
  expect receiver.arrive(a, filler(1)) == :complete and receiver.end_stream(a) == :complete
}

test "an end needs no buffer, is reported in its turn, and isn't left in the slot" {
  var receiver = Receiver.new(three_buffers)
  a = open_framed(edit receiver, count(4))
  b = receiver.open()
  c = open_framed(edit receiver, count(4))
  for (connection, bytes) in [(a, "ab"), (b, "twenty bytes for bee"), (a, "cd")] {
    expect receiver.arrive(connection, bytes) == :complete
  }

  expect receiver.end_stream(c) == :complete and all_readable(edit receiver) == [b, a, c]
  expect consume(edit receiver, c).part() is none and receiver.is_open(c) and receiver.has_ended(c)
  expect receiver.end_stream(c) == :closed and receiver.arrive(c, "x") == :closed

  receiver.close(c)
  expect consume(edit receiver, b).part() == :unfinished("twenty bytes for bee")
  d = receiver.open()
  expect d.slot == c.slot and not receiver.has_ended(d)
  expect receiver.arrive(d, "x") == :complete and all_readable(edit receiver) == [d]
}

test "a message that's over the limit comes in parts, and the end doesn't finish the next" {
  var receiver = Receiver.new(Config { ..three_buffers, max_held_bytes: 16 })
  a = open_framed(edit receiver, count(40))
  stream = "0123456789abcdefghijklmnopqrstuvwxyzABCDEFGHI"
  for start in [0, 16] {
    expect receiver.arrive(a, stream[start..]) == :paused(16)
    expect receiver.end_stream(a) == :paused(0) and all_readable(edit receiver) == [a]
    expect consume(edit receiver, a).part() == :unfinished(stream[start..start + 16])
    expect receiver.next_resumed() == a
  }

  expect receiver.arrive(a, stream[32..]) == :complete and receiver.end_stream(a) == :complete
  expect all_readable(edit receiver) == [a]
    and consume(edit receiver, a).part() == :ending("wxyzABCD")
  expect all_readable(edit receiver) == [a]
    and consume(edit receiver, a).part() == :unfinished("EFGHI")
  expect receiver.has_ended(a) and receiver.next_readable() is none
}
