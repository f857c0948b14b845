// Examples of one connection's own limits, as the package's users see them.
import random
import rxbuf { Chain, Config, Connection, Limits, Receiver }
import sim
import tasks
import /support/helpers { consume, count, delimiter, filler, one_ring, open_limited, three_buffers }
import /support/network { Network }

const eight_buffers = Config { ..one_ring(8, 8), max_held_bytes: 16, max_held_buffers: 2 }

test "a connection is paused at its own limit of bytes, and resumed at half of it" {
  var receiver = Receiver.new()
  a = open_limited(edit receiver, Limits { bytes: 10, buffers: 32 })
  b = receiver.open()
  expect receiver.arrive(a, filler(12)) == :paused(10)
  expect receiver.arrive(b, filler(12)) == :complete
  expect consume(edit receiver, a, 4).size == 4
  expect receiver.next_resumed() is none
  expect consume(edit receiver, a, 1).size == 1
  expect receiver.next_resumed() == a and receiver.arrive(a, filler(2)) == :complete
}

test "raising one connection's limits lets it take in more, and nobody else" {
  var receiver = Receiver.new(eight_buffers)
  b = receiver.open()
  a = receiver.open()
  expect receiver.arrive(a, filler(16)) == :complete
  receiver.set_limits(a, Limits { bytes: 40, buffers: 5 })
  expect receiver.arrive(a, filler(30)) == :paused(24)
  expect receiver.arrive(b, filler(20)) == :paused(16)
  expect receiver.free_buffers(:small) == 1
}

test "a connection is paused at its own limit of buffers, and resumed at half of it" {
  var receiver = Receiver.new(eight_buffers)
  a = open_limited(edit receiver, Limits { bytes: 100, buffers: 4 })
  expect receiver.arrive(a, filler(40)) == :paused(32)
  expect consume(edit receiver, a, 8).size == 8
  expect receiver.next_resumed() is none
  expect consume(edit receiver, a, 8).size == 8
  expect receiver.next_resumed() == a and receiver.arrive(a, filler(8)) == :complete
}

test "a closed connection's limits never reach the one that takes its slot" {
  var receiver = Receiver.new(eight_buffers)
  a = open_limited(edit receiver, Limits { bytes: 4, buffers: 1 })
  receiver.close(a)
  b = receiver.open()
  receiver.set_limits(a, Limits { bytes: 1, buffers: 1 })
  expect b.slot == a.slot and receiver.arrive(b, filler(20)) == :paused(16)
}

test "setting limits in the middle of a delimiter doesn't disturb the message" {
  var receiver = Receiver.new(eight_buffers)
  a = open_limited(edit receiver, Limits { bytes: 40, buffers: 5 })
  receiver.set_framing(a, delimiter("\r\n"))
  expect receiver.arrive(a, "ab\r") == :complete
  receiver.set_limits(a, Limits { bytes: 6, buffers: 2 })
  expect receiver.next_readable() is none
  expect receiver.arrive(a, "\ncdef") == :paused(3)
  expect receiver.next_readable() == a and consume(edit receiver, a).part() == :ending("ab\r\n")
}

test "a connection with the largest limits can fill the rings, and is then in the way" {
  var receiver = Receiver.new(eight_buffers)
  a = open_limited(edit receiver, Limits { bytes: 0xffff_ffff, buffers: 0xffff_ffff })
  expect receiver.arrive(a, filler(70)) == :paused(64) and receiver.next_holder() == a
  expect consume(edit receiver, a, 8).size == 8
  expect receiver.next_resumed() == a and receiver.arrive(a, filler(6)) == :complete
}

test "twenty uploads at once each come whole, with no pause" {
  size = 200_000
  var receiver = Receiver.new(), noise = random.new(1)
  uploads = List.filled_by(20, _ => {
    (open_limited(edit receiver, Limits { bytes: 256 << 10, buffers: 64 }), noise.bytes(size))
  })

  for (connection, _) in uploads { receiver.set_framing(connection, count(size)) }
  for at in 0..size by 1460 {
    for (connection, body) in uploads {
      expect receiver.arrive(connection, body[at..].first_items(1460)) == :complete
    }
  }

  expect receiver.free_buffers(:large) == 194
  for (connection, body) in uploads {
    upload = consume(edit receiver, connection)
    expect upload.ends_message and upload.bytes == body
  }
}

test "fifty uploads that take turns need about a buffer for each packet to come whole" {
  buffers: u32 = each(64, 256)
  size = 200_000
  var receiver = Receiver.new(), read_early = 0
  var network = Network.new(edit receiver, 50, filler(size), 1460)
  for sender in network.senders {
    receiver.set_limits(sender.connection, Limits { bytes: 256 << 10, buffers })
    receiver.set_framing(sender.connection, count(size))
  }

  for at in 0..size by 1460 {
    for slot in 0..50 {
      network.send(edit receiver, slot, min(size - at, 1460))
      while network.next_prompt(edit receiver) is some(:readable(connection)) {
        chain = receiver.read(connection) else panic("it was reported with nothing to read")
        if not chain.ends_message { read_early += chain.size() }
        receiver.release(take chain)
      }
    }
  }

  expect network.senders.all(sender => sender.taken == size)
  if buffers == 64 { expect 100 * read_early / (50 * size) == 91 } else { expect read_early == 0 }
}

fn limits_from(sizes: [u32; 2]) -> Limits { Limits { bytes: sizes[0], buffers: sizes[1] } }

test "a limit of 0 is refused, as it is in a config" {
  sizes: [u32; 2] = each([0, 1], [1, 0])
  sim.allow_panics(1)
  expect tasks.isolated(() => limits_from(sizes)) fails tasks.StopReport { .. }
}

test "a connection keeps what it holds when a limit is lowered below that, and takes no more" {
  var receiver = Receiver.new(eight_buffers)
  a = receiver.open()
  receiver.set_framing(a, count(13))
  expect receiver.arrive(a, "abcdefghijkl") == :complete
  receiver.set_limits(a, Limits { bytes: 4, buffers: 2 })
  expect receiver.unread_size(a) == 12 and not receiver.is_paused(a)
  expect receiver.arrive(a, "") == :complete and receiver.next_readable() is none

  expect receiver.arrive(a, "m") == :paused(0) and receiver.next_readable() == a
  expect consume(edit receiver, a, 9).size == 9
  expect receiver.next_resumed() is none
  expect consume(edit receiver, a, 1).size == 1
  expect receiver.next_resumed() == a and receiver.arrive(a, "m") == :complete
  expect consume(edit receiver, a).part() == :ending("klm")
}

test "a connection that's over a lowered limit of buffers fills its last, and takes no other" {
  var receiver = Receiver.new(eight_buffers)
  a = receiver.open()
  expect receiver.arrive(a, filler(12)) == :complete
  receiver.set_limits(a, Limits { bytes: 100, buffers: 1 })
  expect receiver.arrive(a, filler(10)) == :paused(4) and receiver.free_buffers(:small) == 6
}

test "a connection that's waiting for room keeps its turn when its limits are lowered" {
  var receiver = Receiver.new(eight_buffers)
  a = open_limited(edit receiver, Limits { bytes: 100, buffers: 100 })
  b = receiver.open()
  expect receiver.arrive(a, filler(70)) == :paused(64) and receiver.arrive(b, "b") == :paused(0)
  receiver.set_limits(a, Limits { bytes: 1, buffers: 1 })
  expect consume(edit receiver, a, 8).size == 8
  expect receiver.next_resumed() == a and receiver.arrive(a, filler(6)) == :paused(0)
  expect receiver.next_resumed() == b and receiver.arrive(b, "b") == :complete
}

test "a reader that answers a pause by raising the limits gets its whole message" {
  var receiver = Receiver.new(eight_buffers)
  a = receiver.open()
  receiver.set_framing(a, count(30))
  expect receiver.arrive(a, filler(30)) == :paused(16) and receiver.next_readable() == a
  receiver.set_limits(a, Limits { bytes: 32, buffers: 4 })
  expect receiver.is_paused(a) and receiver.next_readable() is none
  expect receiver.next_resumed() == a and receiver.arrive(a, filler(14)) == :complete
  expect receiver.next_readable() == a and consume(edit receiver, a).part() == :ending(filler(30))
}

test "a raise that leaves a paused connection under both limits puts it at the back of the queue" {
  var receiver = Receiver.new(eight_buffers)
  a = receiver.open()
  b = receiver.open()
  for connection in [a, b] {
    expect receiver.arrive(connection, filler(30)) == :paused(16)
  }

  expect consume(edit receiver, b, 8).size == 8
  receiver.set_limits(a, each(Limits { bytes: 31, buffers: 4 }, Limits { bytes: 32, buffers: 3 }))
  expect receiver.next_resumed() == b and receiver.next_resumed() == a
}

test "a paused connection that a raise leaves at either limit still has to get down to half" {
  var receiver = Receiver.new(eight_buffers)
  a = receiver.open()
  expect receiver.arrive(a, filler(30)) == :paused(16)
  receiver.set_limits(a, each(Limits { bytes: 16, buffers: 4 }, Limits { bytes: 32, buffers: 2 }))
  expect receiver.next_resumed() is none and receiver.arrive(a, "x") == :paused(0)
  expect consume(edit receiver, a, 7).size == 7
  expect receiver.next_resumed() is none
  expect consume(edit receiver, a, 1).size == 1
  expect receiver.next_resumed() == a
}

// Opens a connection whose upload is paused before its header is seen, and reads that header.
fn Receiver.start_fast_upload(edit self, body: [u8]) -> Connection {
  connection = open_limited(edit self, Limits { bytes: 8000, buffers: 32 })
  @set_framing(connection, delimiter("\n"))
  expect @arrive(connection, concat(["PUT 10000\n", body])) == :paused(8000)
  expect consume(edit self, connection).part() == :ending("PUT 10000\n")
  connection
}

test "a paused upload that's given room for its body is resumed, and comes whole" {
  var receiver = Receiver.new(), noise = random.new(1)
  body = noise.bytes(10_000)
  a = receiver.start_fast_upload(body)
  receiver.set_framing(a, count(10_000))
  receiver.set_limits(a, Limits { bytes: 10_000, buffers: 32 })
  expect receiver.next_resumed() == a and receiver.arrive(a, body[7990..]) == :complete
  upload = consume(edit receiver, a)
  expect upload.ends_message and upload.bytes == body
}

test "setting limits only resumes a connection if one is raised, and it's then under both" {
  var receiver = Receiver.new()
  a = receiver.start_fast_upload(filler(10_000))
  for limits in [Limits { bytes: 8000, buffers: 32 }, Limits { bytes: 7990, buffers: 64 }] {
    receiver.set_limits(a, limits)
    expect receiver.next_resumed() is none
  }

  receiver.set_limits(a, Limits { bytes: 7991, buffers: 64 })
  expect receiver.next_resumed() == a and receiver.arrive(a, filler(2010)) == :paused(1)
}

test "partial reads count their buffer again, but only an arrival pauses the connection" {
  var receiver = Receiver.new(three_buffers), chains = List<Chain>()
  a = open_limited(edit receiver, Limits { bytes: 100, buffers: 2 })
  expect receiver.arrive(a, "abcdef") == :complete
  for _ in 0..4 {
    chains.push(receiver.read(a, 1) else panic("a byte is unread"))
  }

  expect not receiver.is_paused(a) and receiver.free_buffers(:small) == 2
  expect receiver.arrive(a, "ghi") == :paused(2)
  for chain in take chains {
    expect receiver.next_resumed() is none
    receiver.release(take chain)
  }

  expect receiver.next_resumed() == a and receiver.arrive(a, "i") == :complete
}

test "raising one limit resumes a connection that's under both, even if the other is lowered" {
  var receiver = Receiver.new(three_buffers)
  a = open_limited(edit receiver, Limits { bytes: 16, buffers: 8 })
  expect receiver.arrive(a, filler(20)) == :paused(16)
  receiver.set_limits(a, Limits { bytes: 17, buffers: 3 })
  expect receiver.next_resumed() == a and receiver.arrive(a, filler(4)) == :paused(1)
}

test "a connection that a raise leaves waiting for room can be in its own way" {
  var receiver = Receiver.new(three_buffers)
  a = open_limited(edit receiver, Limits { bytes: 24, buffers: 32 })
  expect receiver.arrive(a, filler(25)) == :paused(24) and receiver.next_holder() is none
  receiver.set_limits(a, Limits { bytes: 32, buffers: 32 })
  expect receiver.next_resumed() is none and receiver.next_holder() == a
  expect consume(edit receiver, a, 8).size == 8
  expect receiver.next_resumed() == a and receiver.arrive(a, filler(1)) == :complete
}
