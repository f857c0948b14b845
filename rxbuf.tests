import sim
import tasks

fn shape(buffer_size: Positive, buffer_count: u32) -> RingShape {
  RingShape { buffer_size, buffer_count }
}

// The rings hold 32 bytes in all.
const tiny = Config { small: shape(4, 2), medium: shape(8, 1), large: shape(16, 1) }

fn Receiver.free_counts(self) -> List<Size> { Tier.all.map(tier => @free_buffers(tier)) }

// Releases a chain, and returns the text of each of its slices.
fn Receiver.finish(edit self, take chain: Chain) -> List<Text> {
  texts = @slices(chain).map(bytes => bytes.utf8_lossy())
  @release(take chain)
  texts
}

fn Receiver.drain(edit self, connection: Connection) -> List<Text> {
  @finish(@read(connection) else return [])
}

test "a connection holds a buffer only from an arrival until its release" {
  var receiver = Receiver.new(tiny)
  ann = receiver.open()
  expect receiver.arrive(ann, "") == :complete and receiver.free_counts() == [2, 1, 1]
  expect receiver.arrive(ann, "hi") == :complete and receiver.free_counts() == [1, 1, 1]
  expect receiver.drain(ann) == ["hi"] and receiver.free_counts() == [2, 1, 1]
  expect receiver.drain(ann) == []
}

test "connections that share a buffer each get their own bytes" {
  var receiver = Receiver.new(tiny)
  ann = receiver.open()
  bo = receiver.open()
  for (connection, bytes) in [(ann, "a"), (bo, "XY"), (ann, "b")] {
    expect receiver.arrive(connection, bytes) == :complete
  }

  expect receiver.drain(ann) == ["a", "b"] and receiver.free_buffers(:small) == 1
  expect receiver.drain(bo) == ["XY"] and receiver.free_buffers(:small) == 2
}

test "a closed connection can't reach the one that takes its slot" {
  var receiver = Receiver.new(tiny)
  ann = receiver.open()
  _ = receiver.arrive(ann, "old")
  receiver.close(ann)
  expect receiver.free_counts() == [2, 1, 1]
  bo = receiver.open()
  _ = receiver.arrive(bo, "new")
  expect bo.slot == ann.slot and receiver.drain(ann) == []
  expect receiver.arrive(ann, "late") == :closed
  receiver.close(ann)
  expect receiver.drain(bo) == ["new"]
}

test "a chain outlives its connection" {
  var receiver = Receiver.new(tiny)
  ann = receiver.open()
  _ = receiver.arrive(ann, "bye")
  chain = try receiver.read(ann)
  receiver.close(ann)
  expect receiver.free_buffers(:small) == 1
  expect receiver.finish(take chain) == ["bye"] and receiver.free_buffers(:small) == 2
}

test "a slot is retired before its generation can wrap around" {
  var receiver = Receiver.new(tiny)
  _ = receiver.open()
  receiver.slots[0].generation = last_generation - 1
  receiver.close(receiver.connection_in(0))
  expect receiver.open().slot == 1
}

// Reads from one receiver with a connection that another one opened.
fn read_across() -> List<Text> {
  var first = Receiver.new(tiny), second = Receiver.new(Config { ..tiny, id: 1 })
  ann = first.open()
  _ = second.open()
  second.drain(ann)
}

test "one receiver refuses another's connection" {
  sim.allow_panics(1)
  expect tasks.isolated(() => read_across()) fails tasks.StopReport { .. }
}

// Sends one byte, reads it, and says which ring it went to.
fn Receiver.ring_for_one_byte(edit self, connection: Connection) -> Tier? {
  before = @free_counts()
  _ = @arrive(connection, "x")
  used = Tier.all.find_where(tier => @free_buffers(tier) < before[Int(tier)])
  _ = @drain(connection)
  Tier.all[try used]
}

test "an arrival goes to the smallest ring that it fits" {
  var receiver = Receiver.new(tiny)
  (size, free) = each((4, [1, 1, 1]), (5, [2, 0, 1]), (8, [2, 0, 1]), (9, [2, 1, 0]))
  expect receiver.arrive(receiver.open(), "x".repeat(size)) == :complete
  expect receiver.free_counts() == free
}

test "a large read moves its connection to the large ring for four reads" {
  var receiver = Receiver.new(tiny)
  busy = receiver.open()
  quiet = receiver.open()
  for _ in 0..3 { _ = receiver.arrive(busy, "abc") }
  expect receiver.drain(busy) == ["abca", "bcab", "c"]
  expect receiver.ring_for_one_byte(quiet) == :small
  for _ in 0..4 { expect receiver.ring_for_one_byte(busy) == :large }
  expect receiver.ring_for_one_byte(busy) == :small
}

test "a new connection doesn't inherit its slot's reads" {
  var receiver = Receiver.new(tiny)
  busy = receiver.open()
  _ = receiver.arrive(busy, "a long message")
  _ = receiver.drain(busy)
  receiver.close(busy)
  expect receiver.ring_for_one_byte(receiver.open()) == :small
}

test "connections are reported once each, in the order that their bytes came" {
  var receiver = Receiver.new(tiny)
  ann = receiver.open()
  bo = receiver.open()
  for connection in [bo, ann, bo] { _ = receiver.arrive(connection, "x") }
  expect receiver.next_readable() == bo and receiver.next_readable() == ann
  _ = receiver.arrive(ann, "")
  expect receiver.next_readable() is none
  _ = receiver.arrive(ann, "x")
  expect receiver.next_readable() == ann
}

test "a connection that was drained or closed isn't reported" {
  var receiver = Receiver.new(tiny)
  ann = receiver.open()
  bo = receiver.open()
  for connection in [ann, bo] { _ = receiver.arrive(connection, "x") }
  _ = receiver.drain(ann)
  receiver.close(bo)
  expect receiver.next_readable() is none
}

test "a connection is paused at its limit of bytes, and resumed at half of it" {
  var receiver = Receiver.new(Config { ..tiny, max_held_bytes: 6 })
  ann = receiver.open()
  _ = receiver.arrive(ann, "ab")
  first = try receiver.read(ann)
  _ = receiver.arrive(ann, "c")
  second = receiver.read(ann) else panic("a byte is unread")
  expect receiver.arrive(ann, "def") == :complete and not receiver.is_paused(ann)
  expect receiver.arrive(ann, "g") == :paused(0) and receiver.is_paused(ann)

  receiver.release(take first)
  expect receiver.next_resumed() is none and receiver.arrive(ann, "g") == :paused(0)
  receiver.release(take second)
  expect receiver.next_resumed() == ann and receiver.next_resumed() is none
  expect receiver.arrive(ann, "ghijk") == :paused(3) and receiver.drain(ann).join("") == "defghi"
}

test "a trickle that's never read can't pin one buffer after another" {
  var receiver = Receiver.new(Config { small: shape(4, 8), max_held_buffers: 2 })
  hoarder = receiver.open()
  other = receiver.open()
  for _ in 0..20 {
    _ = receiver.arrive(hoarder, "h")
    expect receiver.arrive(other, "abc") == :complete and receiver.drain(other).join("") == "abc"
  }

  expect receiver.is_paused(hoarder) and receiver.free_buffers(:small) == 6
  expect receiver.drain(hoarder) == ["h", "h"] and receiver.next_resumed() == hoarder
}

test "when the rings are full, connections are resumed in turn as room appears" {
  var receiver = Receiver.new(tiny)
  all = List.filled_by(4, _ => receiver.open())
  expect receiver.arrive(all[0], "x".repeat(32)) == :complete
  for connection in all[1..] { expect receiver.arrive(connection, "y") == :paused(0) }
  expect receiver.next_resumed() is none

  receiver.close(all[1])
  _ = receiver.drain(all[0])
  expect receiver.next_resumed() == all[2]
  expect receiver.arrive(all[2], "y".repeat(32)) == :complete and receiver.next_resumed() is none
  receiver.close(all[2])
  expect receiver.next_resumed() == all[3]
}

test "a reader that's waiting for more hears of a pause" {
  var receiver = Receiver.new(Config { ..tiny, max_held_bytes: 2 })
  ann = receiver.open()
  expect receiver.arrive(ann, "ab") == :complete and receiver.next_readable() == ann
  expect receiver.arrive(ann, "c") == :paused(0) and receiver.next_readable() == ann
}

test "a closed connection's chain isn't credited to the one that takes its slot" {
  var receiver = Receiver.new(Config { ..tiny, max_held_bytes: 2 })
  ann = receiver.open()
  _ = receiver.arrive(ann, "ab")
  chain = try receiver.read(ann)
  receiver.close(ann)
  bo = receiver.open()
  expect receiver.arrive(bo, "xyz") == :paused(2)
  receiver.release(take chain)
  expect receiver.next_resumed() is none and receiver.is_paused(bo)
}

test "a read can stop in the middle of a slice, and the buffer waits for both parts" {
  var receiver = Receiver.new(tiny)
  ann = receiver.open()
  _ = receiver.arrive(ann, "abc")
  expect receiver.next_readable() == ann
  expect receiver.finish(try receiver.read(ann, 2)) == ["ab"]
  expect receiver.next_readable() == ann and receiver.free_buffers(:small) == 1
  _ = receiver.arrive(ann, "d")
  expect receiver.drain(ann) == ["cd"] and receiver.free_buffers(:small) == 2
}
