import sim
import tasks
import /support/helpers { consume, filler, finish, free_counts, shape, three_buffers, tiny }

test "a connection holds a buffer only from an arrival until its release" {
  var receiver = Receiver.new(tiny)
  ann = receiver.open()
  expect receiver.arrive(ann, "") == :complete and free_counts(receiver) == [2, 1, 1]
  expect receiver.arrive(ann, "hi") == :complete and free_counts(receiver) == [1, 1, 1]
  expect consume(edit receiver, ann).slices == ["hi"] and free_counts(receiver) == [2, 1, 1]
  expect consume(edit receiver, ann).slices == []
}

fn config_with_counts(counts: [u32; 3]) -> Config {
  Config { small: shape(1, counts[0]), medium: shape(1, counts[1]), large: shape(1, counts[2]) }
}

test "a config with no buffers is refused" {
  sim.allow_panics(1)
  expect tasks.isolated(() => config_with_counts([0, 0, 0])) fails tasks.StopReport { .. }
}

test "one buffer of one byte is enough, in any ring" {
  var receiver = Receiver.new(config_with_counts(each([1, 0, 0], [0, 1, 0], [0, 0, 1])))
  ann = receiver.open()
  expect receiver.arrive(ann, "ab") == :paused(1) and consume(edit receiver, ann).slices == ["a"]
  expect receiver.next_resumed() == ann
  expect receiver.arrive(ann, "b") == :complete and consume(edit receiver, ann).slices == ["b"]
}

test "connections that share a buffer each get their own bytes" {
  var receiver = Receiver.new(tiny)
  ann = receiver.open()
  bo = receiver.open()
  for (connection, bytes) in [(ann, "a"), (bo, "XY"), (ann, "b")] {
    expect receiver.arrive(connection, bytes) == :complete
  }

  expect consume(edit receiver, ann).slices == ["a", "b"] and receiver.free_buffers(:small) == 1
  expect consume(edit receiver, bo).slices == ["XY"] and receiver.free_buffers(:small) == 2
}

test "a closed connection can't reach the one that takes its slot" {
  var receiver = Receiver.new(tiny)
  ann = receiver.open()
  _ = receiver.arrive(ann, "old")
  receiver.close(ann)
  expect free_counts(receiver) == [2, 1, 1]
  bo = receiver.open()
  _ = receiver.arrive(bo, "new")
  expect bo.slot == ann.slot and consume(edit receiver, ann).slices == []
  expect receiver.arrive(ann, "late") == :closed
  receiver.close(ann)
  expect consume(edit receiver, bo).slices == ["new"]
}

test "a chain outlives its connection" {
  var receiver = Receiver.new(tiny)
  ann = receiver.open()
  _ = receiver.arrive(ann, "bye")
  chain = try receiver.read(ann)
  receiver.close(ann)
  expect receiver.free_buffers(:small) == 1
  expect finish(edit receiver, take chain).slices == ["bye"] and receiver.free_buffers(:small) == 2
}

test "a slot is retired before its generation can wrap around" {
  var receiver = Receiver.new(tiny)
  _ = receiver.open()
  receiver.slots[0].generation = last_generation - 1
  receiver.close(receiver.connection_in(0))
  expect receiver.open().slot == 1
}

type Call =
  | arrive
  | end_stream
  | set_framing
  | set_limits
  | read
  | close
  | is_open
  | is_paused
  | has_ended
  | has_whole_message
  | unread_size
  | slices
  | copy_bytes
  | release

// What a receiver has been through, before the connection and the chain that a test uses.
type Past { closed: Int, open: Int, has_closed_own: Bool } where 0 <= closed <= 3 and 0 <= open <= 3

fn Receiver.live_through(edit self, past: Past) -> Chain {
  for _ in 0..past.open { _ = @open() }
  for _ in 0..past.closed { @close(@open()) }
  connection = @open()
  _ = @arrive(connection, "bytes")
  chain = @read(connection, 3) else panic("bytes are unread")
  if past.has_closed_own { @close(connection) }
  chain
}

// Makes a call on one of two receivers, with its own connection or chain or else the other's. They
// have the same config and the same past, so nothing but who they are can tell that it's a mistake.
fn call_on_twin(call: Call, past: Past, is_mixed_up: Bool) {
  var receiver = Receiver.new(tiny), twin = Receiver.new(tiny)
  var chain = receiver.live_through(past), twins_chain = twin.live_through(past)
  if is_mixed_up { swap(edit chain, edit twins_chain) }
  match call {
    :arrive => _ = receiver.arrive(chain.connection, "x")
    :end_stream => _ = receiver.end_stream(chain.connection)
    :set_framing => receiver.set_framing(chain.connection, Framing.unframed())
    :set_limits => receiver.set_limits(chain.connection, Limits { bytes: 9, buffers: 9 })
    :read => _ = consume(edit receiver, chain.connection)
    :close => receiver.close(chain.connection)
    :is_open => _ = receiver.is_open(chain.connection)
    :is_paused => _ = receiver.is_paused(chain.connection)
    :has_ended => _ = receiver.has_ended(chain.connection)
    :has_whole_message => _ = receiver.has_whole_message(chain.connection)
    :unread_size => _ = receiver.unread_size(chain.connection)
    :slices => _ = receiver.slices(chain).count()
    :copy_bytes => _ = receiver.copy_bytes(chain)
    :release => {}
  }

  if is_mixed_up and call is not :release { swap(edit chain, edit twins_chain) }
  receiver.release(take chain)
  twin.release(take twins_chain)
}

test "one receiver refuses another's connection or chain, in every call" (past: Past) {
  call = each(Call.all)
  call_on_twin(call, past, false)  // So the panic below is from the mix-up, and from nothing else.
  sim.allow_panics(1)
  expect tasks.isolated(() => call_on_twin(call, past, true)) fails tasks.StopReport { .. }
}

test "no two receivers' connections are equal, even if one replaces the other" {
  var connections = Set<Connection>()
  for _ in 0..100 {
    var receiver = Receiver.new(tiny)
    connections.add(receiver.open())
  }

  expect connections.size == 100
}

fn read_with_anothers_connection() -> List<Text> {
  var first = Receiver.new(tiny), second = Receiver.new(tiny)
  ann = first.open()
  _ = second.arrive(second.open(), "secret")
  consume(edit second, ann).slices
}

test "a connection can't read from another receiver that has the same config" {
  sim.allow_panics(1)
  expect tasks.isolated(() => read_with_anothers_connection()) fails tasks.StopReport { .. }
}

test "a vacant slot takes no bytes, even for a connection of another receiver with the same id" {
  var first = Receiver.new(tiny), second = Receiver.new(tiny)
  second.id = first.id
  first.close(first.open())
  second.close(second.open())
  stranger = first.open()
  expect second.arrive(stranger, "stray") == :closed
  second.close(stranger)
  ann = second.open()
  expect consume(edit second, ann).slices == [] and second.open().slot != ann.slot
}

// Sends one byte, reads it, and says which ring it went to.
fn Receiver.ring_for_one_byte(edit self, connection: Connection) -> Tier? {
  before = free_counts(self)
  _ = @arrive(connection, "x")
  used = Tier.all.find_where(tier => @free_buffers(tier) < before[Int(tier)])
  _ = consume(edit self, connection)
  Tier.all[try used]
}

test "an arrival goes to the smallest ring that it fits" {
  var receiver = Receiver.new(tiny)
  (size, free) = each((4, [1, 1, 1]), (5, [2, 0, 1]), (8, [2, 0, 1]), (9, [2, 1, 0]))
  expect receiver.arrive(receiver.open(), filler(size)) == :complete
  expect free_counts(receiver) == free
}

test "a large read moves its connection to the large ring for four reads" {
  var receiver = Receiver.new(tiny)
  busy = receiver.open()
  quiet = receiver.open()
  for _ in 0..3 { _ = receiver.arrive(busy, "abc") }
  expect consume(edit receiver, busy).slices == ["abca", "bcab", "c"]
  expect receiver.ring_for_one_byte(quiet) == :small
  for _ in 0..4 { expect receiver.ring_for_one_byte(busy) == :large }
  expect receiver.ring_for_one_byte(busy) == :small
}

test "a partial read counts as the bytes that it took, and not those that were unread" {
  var receiver = Receiver.new(tiny)
  ann = receiver.open()
  _ = receiver.arrive(ann, "nine long")
  for _ in 0..3 { expect consume(edit receiver, ann, 3).size == 3 }
  expect receiver.ring_for_one_byte(ann) == :small
}

test "the ring is chosen by the bytes that the limit allows, and not those that were offered" {
  var receiver = Receiver.new(Config { ..tiny, max_held_bytes: 12 })
  ann = receiver.open()
  expect receiver.arrive(ann, "eight...") == :complete and free_counts(receiver) == [2, 0, 1]
  expect receiver.arrive(ann, filler(16)) == :paused(4) and free_counts(receiver) == [1, 0, 1]
}

test "a count guides the choice of ring for as long as it's the framing" {
  var receiver = Receiver.new(tiny)
  ann = receiver.open()
  (count, tier) = each((4, Tier.small), (5, Tier.medium), (9, Tier.large), (1000, Tier.large))
  receiver.set_framing(ann, try Framing.count(count))
  for _ in 0..12 { expect receiver.ring_for_one_byte(ann) == tier }
  receiver.set_framing(ann, each(Framing.unframed(), try Framing.delimiter("12345678")))
  expect receiver.ring_for_one_byte(ann) == :small
}

test "a small count doesn't push out a large read" {
  var receiver = Receiver.new(tiny)
  ann = receiver.open()
  _ = receiver.arrive(ann, "nine long")
  _ = consume(edit receiver, ann)
  receiver.set_framing(ann, try Framing.count(1))
  for _ in 0..4 { expect receiver.ring_for_one_byte(ann) == :large }
  expect receiver.ring_for_one_byte(ann) == :small
}

test "a new connection doesn't inherit its slot's reads" {
  var receiver = Receiver.new(tiny)
  busy = receiver.open()
  _ = receiver.arrive(busy, "a long message")
  _ = consume(edit receiver, busy)
  receiver.close(busy)
  expect receiver.ring_for_one_byte(receiver.open()) == :small
}

test "connections are reported once each, in the order that their bytes came" {
  var receiver = Receiver.new(tiny)
  ann = receiver.open()
  bo = receiver.open()
  for connection in [bo, ann, bo] { _ = receiver.arrive(connection, "x") }
  expect receiver.next_readable() == bo and receiver.next_readable() == ann
  _ = receiver.arrive(ann, "")
  expect receiver.next_readable() is none
  _ = receiver.arrive(ann, "x")
  expect receiver.next_readable() == ann
}

test "a connection that was drained or closed isn't reported" {
  var receiver = Receiver.new(tiny)
  ann = receiver.open()
  bo = receiver.open()
  for connection in [ann, bo] { _ = receiver.arrive(connection, "x") }
  _ = consume(edit receiver, ann)
  receiver.close(bo)
  expect receiver.next_readable() is none
}

test "a connection is paused at its limit of bytes, and resumed at half of it" {
  var receiver = Receiver.new(Config { ..tiny, max_held_bytes: 6 })
  ann = receiver.open()
  _ = receiver.arrive(ann, "ab")
  first = try receiver.read(ann)
  _ = receiver.arrive(ann, "c")
  second = receiver.read(ann) else panic("a byte is unread")
  expect receiver.arrive(ann, "def") == :complete and not receiver.is_paused(ann)
  expect receiver.arrive(ann, "g") == :paused(0) and receiver.is_paused(ann)

  receiver.release(take first)
  expect receiver.next_resumed() is none and receiver.arrive(ann, "g") == :paused(0)
  receiver.release(take second)
  expect receiver.next_resumed() == ann and receiver.next_resumed() is none
  expect receiver.arrive(ann, "ghijk") == :paused(3)
    and consume(edit receiver, ann).slices.join("") == "defghi"
}

test "a connection is paused at its limit of buffers, and resumed at half of it" {
  (limit, half) = each((1, 0), (4, 2), (5, 2))
  var receiver = Receiver.new(Config {
    small: shape(1, 9),
    medium: shape(1, 0),
    large: shape(1, 0),
    max_held_buffers: u32(limit),
  })

  ann = receiver.open()
  expect receiver.arrive(ann, "abcdefgh") == :paused(limit)
  for _ in half..limit {
    expect receiver.next_resumed() is none
    expect consume(edit receiver, ann, 1).size == 1
  }

  expect receiver.next_resumed() == ann
}

test "a buffer counts toward the limit each time that a connection's bytes come back to it" {
  var receiver = Receiver.new()
  ann = receiver.open()
  for _ in 0..15 {
    expect receiver.arrive(ann, "a header") == :complete
    expect receiver.arrive(ann, filler(3000)) == :complete
  }

  expect receiver.arrive(ann, "a header") == :paused(0)
  expect free_counts(receiver) == [4096 - 1, 512 - 3, 256]
}

test "connections that each keep one byte in a different buffer can fill the rings" {
  var receiver = Receiver.new(tiny)
  busy = receiver.open()
  quiet = List.filled_by(4, _ => receiver.open())
  for at, buffer_size in [4, 4, 8, 16] {
    expect receiver.arrive(quiet[at], "q") == :complete
    for _ in 1..buffer_size {
      expect receiver.arrive(busy, "b") == :complete
        and consume(edit receiver, busy).slices == ["b"]
    }
  }

  expect receiver.arrive(busy, "b") == :paused(0) and receiver.next_resumed() is none
  receiver.close(quiet[0])
  expect receiver.next_resumed() == busy
}

test "a connection is resumed when the only room is in a buffer that's partly filled" {
  var receiver = Receiver.new(tiny)
  all = List.filled_by(3, _ => receiver.open())
  expect receiver.arrive(all[0], filler(32)) == :complete
  for connection in all[1..] { expect receiver.arrive(connection, "y") == :paused(0) }
  expect consume(edit receiver, all[0], 16).size == 16
  expect receiver.next_resumed() == all[1] and receiver.arrive(all[1], "y") == :complete
  expect free_counts(receiver) == [0, 0, 0]
  expect receiver.next_resumed() == all[2] and receiver.arrive(all[2], "z") == :complete
}

test "a trickle that's never read can't pin one buffer after another" {
  var receiver = Receiver.new(Config { small: shape(4, 8), max_held_buffers: 2 })
  hoarder = receiver.open()
  other = receiver.open()
  for _ in 0..20 {
    _ = receiver.arrive(hoarder, "h")
    expect receiver.arrive(other, "abc") == :complete
      and consume(edit receiver, other).slices.join("") == "abc"
  }

  expect receiver.is_paused(hoarder) and receiver.free_buffers(:small) == 6
  expect consume(edit receiver, hoarder).slices == ["h", "h"] and receiver.next_resumed() == hoarder
}

test "when the rings are full, connections are resumed in turn as room appears" {
  var receiver = Receiver.new(tiny)
  all = List.filled_by(4, _ => receiver.open())
  expect receiver.arrive(all[0], filler(32)) == :complete
  for connection in all[1..] { expect receiver.arrive(connection, "y") == :paused(0) }
  expect receiver.next_resumed() is none

  receiver.close(all[1])
  _ = consume(edit receiver, all[0])
  expect receiver.next_resumed() == all[2]
  expect receiver.arrive(all[2], "y".repeat(32)) == :complete and receiver.next_resumed() is none
  receiver.close(all[2])
  expect receiver.next_resumed() == all[3]
}

test "a reader that's waiting for more hears of a pause" {
  var receiver = Receiver.new(Config { ..tiny, max_held_bytes: 2 })
  ann = receiver.open()
  expect receiver.arrive(ann, "ab") == :complete and receiver.next_readable() == ann
  expect receiver.arrive(ann, "c") == :paused(0) and receiver.next_readable() == ann
}

test "a reader that keeps its chains until a message is whole hears of a pause" {
  var receiver = Receiver.new(), chains = List<Chain>()
  ann = receiver.open()
  for _ in 0..32 {
    expect receiver.arrive(ann, "x") == :complete and receiver.next_readable() == ann
    chains.push(receiver.read(ann) else panic("a byte is unread"))
  }

  expect receiver.arrive(ann, "\n") == :paused(0)
  expect receiver.next_readable() == ann and receiver.next_readable() is none
  for chain in take chains { receiver.release(take chain) }
  expect receiver.next_resumed() == ann
}

test "a pause is reported even after a read of everything, but not once it's all released" {
  var receiver = Receiver.new(Config { ..tiny, max_held_bytes: 2 })
  ann = receiver.open()
  bo = receiver.open()
  for connection in [ann, bo] { expect receiver.arrive(connection, "abc") == :paused(2) }
  expect consume(edit receiver, ann).slices == ["ab"]
  chain = try receiver.read(bo)
  expect receiver.next_readable() == bo and receiver.next_readable() is none
  receiver.release(take chain)
}

test "a closed connection's chain isn't credited to the one that takes its slot" {
  var receiver = Receiver.new(Config { ..tiny, max_held_bytes: 2 })
  ann = receiver.open()
  _ = receiver.arrive(ann, "ab")
  chain = try receiver.read(ann)
  receiver.close(ann)
  bo = receiver.open()
  expect receiver.arrive(bo, "xyz") == :paused(2)
  receiver.release(take chain)
  expect receiver.next_resumed() is none and receiver.is_paused(bo)
}

test "a read can stop in the middle of a slice, and the buffer waits for both parts" {
  var receiver = Receiver.new(tiny)
  ann = receiver.open()
  _ = receiver.arrive(ann, "abc")
  expect receiver.next_readable() == ann
  expect consume(edit receiver, ann, 2).slices == ["ab"]
  expect receiver.next_readable() == ann and receiver.free_buffers(:small) == 1
  _ = receiver.arrive(ann, "d")
  expect consume(edit receiver, ann).slices == ["cd"] and receiver.free_buffers(:small) == 2
}

// Calls `next_holder` until it gives none.
fn Receiver.all_holders(edit self) -> List<Connection> {
  var holders = List<Connection>()
  while @next_holder() is some(holder) { holders.push(holder) }
  holders
}

test "when 4,864 quiet connections pin the default rings, the first is named" {
  var receiver = Receiver.new()
  all = List.filled_by(100_000, _ => receiver.open())
  sizes = List.filled(4096, 2 << 10) + List.filled(512, 16 << 10) + List.filled(256, 64 << 10)
  for at, size in sizes {
    expect receiver.arrive(all[at], filler(size)) == :complete
    receiver.release(try receiver.read(all[at], size - 1))
  }

  while receiver.next_readable() is not none {}
  z = all[99_999]
  expect receiver.arrive(z, "hello") == :paused(0) and receiver.next_resumed() is none
  expect receiver.next_holder() == all[0] and consume(edit receiver, all[0]).slices == ["x"]
  expect receiver.next_holder() is none and receiver.next_resumed() == z
  expect receiver.arrive(z, "hello") == :complete
}

test "holders are named once somebody waits, oldest first, and are left as they were" {
  var receiver = Receiver.new(three_buffers)
  [a, b, c, d] = List.filled_by(4, _ => receiver.open()) else panic("there are four")
  for (connection, size) in [(a, 4), (b, 4), (c, 8), (a, 8)] {
    expect receiver.arrive(connection, filler(size)) == :complete
  }

  chain = try receiver.read(b)
  expect free_counts(receiver) == [0, 0, 0] and receiver.next_holder() is none
  expect receiver.arrive(d, filler(1)) == :paused(0) and receiver.all_holders() == [a, b, c]
  expect receiver.unread_size(a) == 12 and not receiver.is_paused(a)
  receiver.release(take chain)
}

test "a holder that was named joins the back of the line when it takes in more" {
  var receiver = Receiver.new(three_buffers)
  [a, b, c, d, e] = List.filled_by(5, _ => receiver.open()) else panic("there are five")
  for connection in [a, b, c] { expect receiver.arrive(connection, filler(8)) == :complete }
  expect receiver.arrive(d, filler(1)) == :paused(0) and receiver.next_holder() == a
  _ = consume(edit receiver, b)
  expect receiver.next_holder() is none and receiver.next_resumed() == d
  expect receiver.arrive(d, filler(1)) == :complete and receiver.arrive(a, filler(7)) == :complete
  expect receiver.arrive(e, filler(1)) == :paused(0) and receiver.all_holders() == [c, d, a]
}

test "a connection leaves the line of holders when it holds nothing or is closed" {
  var receiver = Receiver.new(three_buffers)
  [a, b, c] = List.filled_by(3, _ => receiver.open()) else panic("there are three")
  for connection in [a, b] { expect receiver.arrive(connection, filler(8)) == :complete }
  _ = consume(edit receiver, a)
  for connection in [c, a] { expect receiver.arrive(connection, filler(8)) == :complete }
  chain = try receiver.read(c)
  receiver.close(c)
  f = receiver.open()
  expect f.slot == c.slot and receiver.arrive(f, filler(1)) == :paused(0)
  expect receiver.all_holders() == [b, a]
  receiver.release(take chain)
  expect receiver.next_resumed() == f
}

test "one that's paused at its own limit isn't waiting for room, but can be named" {
  var receiver = Receiver.new(Config { ..three_buffers, max_held_bytes: 24 })
  a = receiver.open()
  b = receiver.open()
  expect receiver.arrive(a, filler(25)) == :paused(24) and receiver.next_holder() is none
  expect receiver.arrive(b, filler(1)) == :paused(0) and receiver.all_holders() == [a]
}

test "a connection that has ended takes no more, and its bytes can still be read" {
  var receiver = Receiver.new(three_buffers)
  a = receiver.open()
  expect receiver.arrive(a, filler(24)) == :complete and receiver.next_readable() == a
  expect not receiver.has_ended(a) and receiver.end_stream(a) == :complete
  expect receiver.has_ended(a) and receiver.is_open(a) and not receiver.is_paused(a)
  expect receiver.end_stream(a) == :closed and receiver.arrive(a, filler(each(0, 1))) == :closed
  expect consume(edit receiver, a).slices.join("").size == 24

  // The end is still reported, though everything has been read and released.
  expect receiver.next_readable() == a and receiver.next_readable() is none
  receiver.close(a)
  expect not receiver.has_ended(a) and receiver.end_stream(a) == :closed
}

test "the end can't overtake the bytes that a paused connection hasn't taken" {
  var receiver = Receiver.new(Config { ..three_buffers, max_held_bytes: each(24, 99) })
  a = receiver.open()
  expect receiver.arrive(a, filler(25)) == :paused(24) and receiver.end_stream(a) == :paused(0)
  _ = consume(edit receiver, a)
  expect receiver.next_resumed() == a and not receiver.has_ended(a)
  expect receiver.arrive(a, filler(1)) == :complete and receiver.end_stream(a) == :complete
}

test "an arrival can take the room before a waiting connection is resumed" {
  var receiver = Receiver.new(three_buffers)
  [a, b, c] = List.filled_by(3, _ => receiver.open()) else panic("there are three")
  expect receiver.arrive(a, filler(24)) == :complete and receiver.arrive(b, filler(1)) == :paused(0)
  receiver.release(try receiver.read(a, 8))
  expect receiver.arrive(c, filler(8)) == :complete and receiver.next_resumed() is none
  expect receiver.all_holders() == [a, c]
}
