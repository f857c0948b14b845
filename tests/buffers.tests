// When a buffer leaves its ring and comes back, and whose bytes are in it.
import rxbuf { Config, Receiver }
import sim
import tasks
import /support/helpers { consume, finish, free_counts, shape, tiny }

test "a connection holds a buffer only from an arrival until its release" {
  var receiver = Receiver.new(tiny)
  ann = receiver.open()
  expect receiver.arrive(ann, "") == :complete and free_counts(receiver) == [2, 1, 1]
  expect receiver.arrive(ann, "hi") == :complete and free_counts(receiver) == [1, 1, 1]
  expect consume(edit receiver, ann).slices == ["hi"] and free_counts(receiver) == [2, 1, 1]
  expect consume(edit receiver, ann).slices == []
}

test "connections that share a buffer each get their own bytes" {
  var receiver = Receiver.new(tiny)
  ann = receiver.open()
  bo = receiver.open()
  for (connection, bytes) in [(ann, "a"), (bo, "XY"), (ann, "b")] {
    expect receiver.arrive(connection, bytes) == :complete
  }

  expect consume(edit receiver, ann).slices == ["a", "b"] and receiver.free_buffers(:small) == 1
  expect consume(edit receiver, bo).slices == ["XY"] and receiver.free_buffers(:small) == 2
}

test "a read can stop in the middle of a slice, and the buffer waits for both parts" {
  var receiver = Receiver.new(tiny)
  ann = receiver.open()
  _ = receiver.arrive(ann, "abc")
  expect receiver.next_readable() == ann
  expect consume(edit receiver, ann, 2).slices == ["ab"]
  expect receiver.next_readable() == ann and receiver.free_buffers(:small) == 1
  _ = receiver.arrive(ann, "d")
  expect consume(edit receiver, ann).slices == ["cd"] and receiver.free_buffers(:small) == 2
}

test "a chain outlives its connection" {
  var receiver = Receiver.new(tiny)
  ann = receiver.open()
  _ = receiver.arrive(ann, "bye")
  chain = try receiver.read(ann)
  receiver.close(ann)
  expect receiver.free_buffers(:small) == 1
  expect finish(edit receiver, take chain).slices == ["bye"] and receiver.free_buffers(:small) == 2
}

test "a closed connection can't reach the one that takes its slot" {
  var receiver = Receiver.new(tiny)
  ann = receiver.open()
  _ = receiver.arrive(ann, "old")
  receiver.close(ann)
  expect free_counts(receiver) == [2, 1, 1]
  bo = receiver.open()
  _ = receiver.arrive(bo, "new")
  expect bo.slot == ann.slot and consume(edit receiver, ann).slices == []
  expect receiver.arrive(ann, "late") == :closed
  receiver.close(ann)
  expect consume(edit receiver, bo).slices == ["new"]
}

fn config_with_counts(counts: [u32; 3]) -> Config {
  Config { small: shape(1, counts[0]), medium: shape(1, counts[1]), large: shape(1, counts[2]) }
}

test "a config with no buffers is refused" {
  sim.allow_panics(1)
  expect tasks.isolated(() => config_with_counts([0, 0, 0])) fails tasks.StopReport { .. }
}

test "one buffer of one byte is enough, in any ring" {
  var receiver = Receiver.new(config_with_counts(each([1, 0, 0], [0, 1, 0], [0, 0, 1])))
  ann = receiver.open()
  expect receiver.arrive(ann, "ab") == :paused(1) and consume(edit receiver, ann).slices == ["a"]
  expect receiver.next_resumed() == ann
  expect receiver.arrive(ann, "b") == :complete and consume(edit receiver, ann).slices == ["b"]
}
