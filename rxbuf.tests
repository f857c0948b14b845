import sim
import tasks

fn shape(buffer_size: Positive, buffer_count: u32) -> RingShape {
  RingShape { buffer_size, buffer_count }
}

// The rings hold 32 bytes in all.
const tiny = Config { small: shape(4, 2), medium: shape(8, 1), large: shape(16, 1) }

fn Receiver.free_counts(self) -> List<Size> { Tier.all.map(tier => @free_buffers(tier)) }

// Releases a chain, and returns the text of each of its slices.
fn Receiver.finish(edit self, take chain: Chain) -> List<Text> {
  texts = @slices(chain).map(bytes => bytes.utf8_lossy())
  @release(take chain)
  texts
}

fn Receiver.drain(edit self, connection: Connection) -> List<Text> {
  @finish(@read(connection) else return [])
}

test "a connection holds a buffer only from an arrival until its release" {
  var receiver = Receiver.new(tiny)
  ann = receiver.open()
  expect receiver.arrive(ann, "") == 0 and receiver.free_counts() == [2, 1, 1]
  expect receiver.arrive(ann, "hi") == 2 and receiver.free_counts() == [1, 1, 1]
  expect receiver.drain(ann) == ["hi"] and receiver.free_counts() == [2, 1, 1]
  expect receiver.drain(ann) == []
}

test "connections that share a buffer each get their own bytes" {
  var receiver = Receiver.new(tiny)
  ann = receiver.open()
  bo = receiver.open()
  for (connection, bytes) in [(ann, "a"), (bo, "XY"), (ann, "b")] {
    expect receiver.arrive(connection, bytes) == bytes.size
  }

  expect receiver.drain(ann) == ["a", "b"] and receiver.free_buffers(:small) == 1
  expect receiver.drain(bo) == ["XY"] and receiver.free_buffers(:small) == 2
}

test "a closed connection can't reach the one that takes its slot" {
  var receiver = Receiver.new(tiny)
  ann = receiver.open()
  _ = receiver.arrive(ann, "old")
  receiver.close(ann)
  expect receiver.free_counts() == [2, 1, 1]
  bo = receiver.open()
  _ = receiver.arrive(bo, "new")
  expect bo.slot == ann.slot and receiver.drain(ann) == []
  expect receiver.arrive(ann, "late") fails Closed {}
  receiver.close(ann)
  expect receiver.drain(bo) == ["new"]
}

test "a chain outlives its connection" {
  var receiver = Receiver.new(tiny)
  ann = receiver.open()
  _ = receiver.arrive(ann, "bye")
  chain = try receiver.read(ann)
  receiver.close(ann)
  expect receiver.free_buffers(:small) == 1
  expect receiver.finish(take chain) == ["bye"] and receiver.free_buffers(:small) == 2
}

test "a slot is retired before its generation can wrap around" {
  var receiver = Receiver.new(tiny)
  _ = receiver.open()
  receiver.slots[0].generation = last_generation - 1
  receiver.close(receiver.connection_in(0))
  expect receiver.open().slot == 1
}

// Reads from one receiver with a connection that another one opened.
fn read_across() -> List<Text> {
  var first = Receiver.new(tiny), second = Receiver.new(Config { ..tiny, id: 1 })
  ann = first.open()
  _ = second.open()
  second.drain(ann)
}

test "one receiver refuses another's connection" {
  sim.allow_panics(1)
  expect tasks.isolated(() => read_across()) fails tasks.StopReport { .. }
}

// Sends one byte, reads it, and says which ring it went to.
fn Receiver.ring_for_one_byte(edit self, connection: Connection) -> Tier? {
  before = @free_counts()
  _ = @arrive(connection, "x")
  used = Tier.all.find_where(tier => @free_buffers(tier) < before[Int(tier)])
  _ = @drain(connection)
  Tier.all[try used]
}

test "an arrival goes to the smallest ring that it fits" {
  var receiver = Receiver.new(tiny)
  (size, free) = each((4, [1, 1, 1]), (5, [2, 0, 1]), (8, [2, 0, 1]), (9, [2, 1, 0]))
  expect receiver.arrive(receiver.open(), "x".repeat(size)) == size
  expect receiver.free_counts() == free
}

test "a large read moves its connection to the large ring for four reads" {
  var receiver = Receiver.new(tiny)
  busy = receiver.open()
  quiet = receiver.open()
  for _ in 0..3 { _ = receiver.arrive(busy, "abc") }
  expect receiver.drain(busy) == ["abca", "bcab", "c"]
  expect receiver.ring_for_one_byte(quiet) == :small
  for _ in 0..4 { expect receiver.ring_for_one_byte(busy) == :large }
  expect receiver.ring_for_one_byte(busy) == :small
}

test "a new connection doesn't inherit its slot's reads" {
  var receiver = Receiver.new(tiny)
  busy = receiver.open()
  _ = receiver.arrive(busy, "a long message")
  _ = receiver.drain(busy)
  receiver.close(busy)
  expect receiver.ring_for_one_byte(receiver.open()) == :small
}

test "connections are reported once each, in the order that their bytes came" {
  var receiver = Receiver.new(tiny)
  ann = receiver.open()
  bo = receiver.open()
  for connection in [bo, ann, bo] { _ = receiver.arrive(connection, "x") }
  expect receiver.next_readable() == bo and receiver.next_readable() == ann
  _ = receiver.arrive(ann, "")
  expect receiver.next_readable() is none
  _ = receiver.arrive(ann, "x")
  expect receiver.next_readable() == ann
}

test "a connection that was drained or closed isn't reported" {
  var receiver = Receiver.new(tiny)
  ann = receiver.open()
  bo = receiver.open()
  for connection in [ann, bo] { _ = receiver.arrive(connection, "x") }
  _ = receiver.drain(ann)
  receiver.close(bo)
  expect receiver.next_readable() is none
}
