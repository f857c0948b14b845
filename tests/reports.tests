// Who `next_readable` reports, and in what order.
import rxbuf { Chain, Config, Framing, Receiver }
import /support/helpers { all_readable, consume, delimiter, open_framed, tiny }

test "connections are reported once each, in the order that their bytes came" {
  var receiver = Receiver.new(tiny)
  ann = receiver.open()
  bo = receiver.open()
  for connection in [bo, ann, bo] { _ = receiver.arrive(connection, "x") }
  expect receiver.next_readable() == bo and receiver.next_readable() == ann
  _ = receiver.arrive(ann, "")
  expect receiver.next_readable() is none
  _ = receiver.arrive(ann, "x")
  expect receiver.next_readable() == ann
}

test "a connection that was drained or closed isn't reported" {
  var receiver = Receiver.new(tiny)
  ann = receiver.open()
  bo = receiver.open()
  for connection in [ann, bo] { _ = receiver.arrive(connection, "x") }
  _ = consume(edit receiver, ann)
  receiver.close(bo)
  expect receiver.next_readable() is none
}

test "a reader that's waiting for more hears of a pause" {
  var receiver = Receiver.new(Config { ..tiny, max_held_bytes: 2 })
  ann = receiver.open()
  expect receiver.arrive(ann, "ab") == :complete and receiver.next_readable() == ann
  expect receiver.arrive(ann, "c") == :paused(0) and receiver.next_readable() == ann
}

test "a reader that keeps its chains until a message is whole hears of a pause" {
  var receiver = Receiver.new(), chains = List<Chain>()
  ann = receiver.open()
  for _ in 0..32 {
    expect receiver.arrive(ann, "x") == :complete and receiver.next_readable() == ann
    chains.push(receiver.read(ann) else panic("a byte is unread"))
  }

  expect receiver.arrive(ann, "\n") == :paused(0)
  expect receiver.next_readable() == ann and receiver.next_readable() is none
  for chain in take chains { receiver.release(take chain) }
  expect receiver.next_resumed() == ann
}

test "a pause is reported even after a read of everything, but not once it's all released" {
  var receiver = Receiver.new(Config { ..tiny, max_held_bytes: 2 })
  ann = receiver.open()
  bo = receiver.open()
  for connection in [ann, bo] { expect receiver.arrive(connection, "abc") == :paused(2) }
  expect consume(edit receiver, ann).slices == ["ab"]
  chain = try receiver.read(bo)
  expect receiver.next_readable() == bo and receiver.next_readable() is none
  receiver.release(take chain)
}

test "a connection is reported once for each whole line, and not for a part of one" {
  var receiver = Receiver.new()
  a = open_framed(edit receiver, delimiter("\r\n"))
  for bytes in ["GE", "T a\r"] { expect receiver.arrive(a, bytes) == :complete }
  expect receiver.next_readable() is none and not receiver.has_whole_message(a)

  expect receiver.arrive(a, "\nGET b\r\nGE") == :complete
  expect all_readable(edit receiver) == [a]
    and consume(edit receiver, a).part() == :ending("GET a\r\n")
  expect all_readable(edit receiver) == [a]
    and consume(edit receiver, a).part() == :ending("GET b\r\n")
  expect receiver.next_readable() is none and receiver.unread_size(a) == 2

  receiver.set_framing(a, Framing.unframed())
  expect all_readable(edit receiver) == [a]
    and consume(edit receiver, a).part() == :unfinished("GE")
}
