// Pausing and resuming, at the config's limits and when the rings are full. limits.tests has the
// limits of one connection.
import rxbuf { Config, Receiver }
import /support/helpers { consume, filler, free_counts, shape, tiny }

test "a connection is paused at its limit of bytes, and resumed at half of it" {
  var receiver = Receiver.new(Config { ..tiny, max_held_bytes: 6 })
  ann = receiver.open()
  _ = receiver.arrive(ann, "ab")
  first = try receiver.read(ann)
  _ = receiver.arrive(ann, "c")
  second = receiver.read(ann) else panic("a byte is unread")
  expect receiver.arrive(ann, "def") == :complete and not receiver.is_paused(ann)
  expect receiver.arrive(ann, "g") == :paused(0) and receiver.is_paused(ann)

  receiver.release(take first)
  expect receiver.next_resumed() is none and receiver.arrive(ann, "g") == :paused(0)
  receiver.release(take second)
  expect receiver.next_resumed() == ann and receiver.next_resumed() is none
  expect receiver.arrive(ann, "ghijk") == :paused(3)
    and consume(edit receiver, ann).slices.join("") == "defghi"
}

test "a connection is paused at its limit of buffers, and resumed at half of it" {
  (limit, half) = each((1, 0), (4, 2), (5, 2))
  var receiver = Receiver.new(Config {
    small: shape(1, 9),
    medium: shape(1, 0),
    large: shape(1, 0),
    max_held_buffers: u32(limit),
  })

  ann = receiver.open()
  expect receiver.arrive(ann, "abcdefgh") == :paused(limit)
  for _ in half..limit {
    expect receiver.next_resumed() is none
    expect consume(edit receiver, ann, 1).size == 1
  }

  expect receiver.next_resumed() == ann
}

test "a buffer counts toward the limit each time that a connection's bytes come back to it" {
  var receiver = Receiver.new()
  ann = receiver.open()
  for _ in 0..15 {
    expect receiver.arrive(ann, "a header") == :complete
    expect receiver.arrive(ann, filler(3000)) == :complete
  }

  expect receiver.arrive(ann, "a header") == :paused(0)
  expect free_counts(receiver) == [4096 - 1, 512 - 3, 256]
}

test "a trickle that's never read can't pin one buffer after another" {
  var receiver = Receiver.new(Config { small: shape(4, 8), max_held_buffers: 2 })
  hoarder = receiver.open()
  other = receiver.open()
  for _ in 0..20 {
    _ = receiver.arrive(hoarder, "h")
    expect receiver.arrive(other, "abc") == :complete
      and consume(edit receiver, other).slices.join("") == "abc"
  }

  expect receiver.is_paused(hoarder) and receiver.free_buffers(:small) == 6
  expect consume(edit receiver, hoarder).slices == ["h", "h"] and receiver.next_resumed() == hoarder
}

test "a closed connection's chain isn't credited to the one that takes its slot" {
  var receiver = Receiver.new(Config { ..tiny, max_held_bytes: 2 })
  ann = receiver.open()
  _ = receiver.arrive(ann, "ab")
  chain = try receiver.read(ann)
  receiver.close(ann)
  bo = receiver.open()
  expect receiver.arrive(bo, "xyz") == :paused(2)
  receiver.release(take chain)
  expect receiver.next_resumed() is none and receiver.is_paused(bo)
}

test "connections that each keep one byte in a different buffer can fill the rings" {
  var receiver = Receiver.new(tiny)
  busy = receiver.open()
  quiet = List.filled_by(4, _ => receiver.open())
  for at, buffer_size in [4, 4, 8, 16] {
    expect receiver.arrive(quiet[at], "q") == :complete
    for _ in 1..buffer_size {
      expect receiver.arrive(busy, "b") == :complete
        and consume(edit receiver, busy).slices == ["b"]
    }
  }

  expect receiver.arrive(busy, "b") == :paused(0) and receiver.next_resumed() is none
  receiver.close(quiet[0])
  expect receiver.next_resumed() == busy
}

test "a connection is resumed when the only room is in a buffer that's partly filled" {
  var receiver = Receiver.new(tiny)
  all = List.filled_by(3, _ => receiver.open())
  expect receiver.arrive(all[0], filler(32)) == :complete
  for connection in all[1..] { expect receiver.arrive(connection, "y") == :paused(0) }
  expect consume(edit receiver, all[0], 16).size == 16
  expect receiver.next_resumed() == all[1] and receiver.arrive(all[1], "y") == :complete
  expect free_counts(receiver) == [0, 0, 0]
  expect receiver.next_resumed() == all[2] and receiver.arrive(all[2], "z") == :complete
}

test "when the rings are full, connections are resumed in turn as room appears" {
  var receiver = Receiver.new(tiny)
  all = List.filled_by(4, _ => receiver.open())
  expect receiver.arrive(all[0], filler(32)) == :complete
  for connection in all[1..] { expect receiver.arrive(connection, "y") == :paused(0) }
  expect receiver.next_resumed() is none

  receiver.close(all[1])
  _ = consume(edit receiver, all[0])
  expect receiver.next_resumed() == all[2]
  expect receiver.arrive(all[2], "y".repeat(32)) == :complete and receiver.next_resumed() is none
  receiver.close(all[2])
  expect receiver.next_resumed() == all[3]
}
