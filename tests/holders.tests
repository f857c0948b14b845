// Who `next_holder` names as in the way, and in what order.
import rxbuf { Config, Connection, Receiver }
import /support/helpers { consume, filler, free_counts, three_buffers }

// Calls `next_holder` until it gives none.
fn Receiver.all_holders(edit self) -> List<Connection> {
  var holders = List<Connection>()
  while @next_holder() is some(holder) { holders.push(holder) }
  holders
}

test "when 4,864 quiet connections pin the default rings, the first is named" {
  var receiver = Receiver.new()
  all = List.filled_by(100_000, _ => receiver.open())
  sizes = List.filled(4096, 2 << 10) + List.filled(512, 16 << 10) + List.filled(256, 64 << 10)
  for at, size in sizes {
    expect receiver.arrive(all[at], filler(size)) == :complete
    receiver.release(try receiver.read(all[at], size - 1))
  }

  while receiver.next_readable() is not none {}
  z = all[99_999]
  expect receiver.arrive(z, "hello") == :paused(0) and receiver.next_resumed() is none
  expect receiver.next_holder() == all[0] and consume(edit receiver, all[0]).slices == ["x"]
  expect receiver.next_holder() is none and receiver.next_resumed() == z
  expect receiver.arrive(z, "hello") == :complete
}

test "holders are named once somebody waits, oldest first, and are left as they were" {
  var receiver = Receiver.new(three_buffers)
  [a, b, c, d] = List.filled_by(4, _ => receiver.open()) else panic("there are four")
  for (connection, size) in [(a, 4), (b, 4), (c, 8), (a, 8)] {
    expect receiver.arrive(connection, filler(size)) == :complete
  }

  chain = try receiver.read(b)
  expect free_counts(receiver) == [0, 0, 0] and receiver.next_holder() is none
  expect receiver.arrive(d, filler(1)) == :paused(0) and receiver.all_holders() == [a, b, c]
  expect receiver.unread_size(a) == 12 and not receiver.is_paused(a)
  receiver.release(take chain)
}

test "a holder that was named joins the back of the line when it takes in more" {
  var receiver = Receiver.new(three_buffers)
  [a, b, c, d, e] = List.filled_by(5, _ => receiver.open()) else panic("there are five")
  for connection in [a, b, c] { expect receiver.arrive(connection, filler(8)) == :complete }
  expect receiver.arrive(d, filler(1)) == :paused(0) and receiver.next_holder() == a
  _ = consume(edit receiver, b)
  expect receiver.next_holder() is none and receiver.next_resumed() == d
  expect receiver.arrive(d, filler(1)) == :complete and receiver.arrive(a, filler(7)) == :complete
  expect receiver.arrive(e, filler(1)) == :paused(0) and receiver.all_holders() == [c, d, a]
}

test "a connection leaves the line of holders when it holds nothing or is closed" {
  var receiver = Receiver.new(three_buffers)
  [a, b, c] = List.filled_by(3, _ => receiver.open()) else panic("there are three")
  for connection in [a, b] { expect receiver.arrive(connection, filler(8)) == :complete }
  _ = consume(edit receiver, a)
  for connection in [c, a] { expect receiver.arrive(connection, filler(8)) == :complete }
  chain = try receiver.read(c)
  receiver.close(c)
  f = receiver.open()
  expect f.slot == c.slot and receiver.arrive(f, filler(1)) == :paused(0)
  expect receiver.all_holders() == [b, a]
  receiver.release(take chain)
  expect receiver.next_resumed() == f
}

test "one that's paused at its own limit isn't waiting for room, but can be named" {
  var receiver = Receiver.new(Config { ..three_buffers, max_held_bytes: 24 })
  a = receiver.open()
  b = receiver.open()
  expect receiver.arrive(a, filler(25)) == :paused(24) and receiver.next_holder() is none
  expect receiver.arrive(b, filler(1)) == :paused(0) and receiver.all_holders() == [a]
}

test "an arrival can take the room before a waiting connection is resumed" {
  var receiver = Receiver.new(three_buffers)
  [a, b, c] = List.filled_by(3, _ => receiver.open()) else panic("there are three")
  expect receiver.arrive(a, filler(24)) == :complete and receiver.arrive(b, filler(1)) == :paused(0)
  receiver.release(try receiver.read(a, 8))
  expect receiver.arrive(c, filler(8)) == :complete and receiver.next_resumed() is none
  expect receiver.all_holders() == [a, c]
}
