// Which ring an arrival goes to.
import rxbuf { Config, Connection, Framing, Receiver, Tier }
import /support/helpers { consume, filler, free_counts, tiny }

// Sends one byte, reads it, and says which ring it went to.
fn Receiver.ring_for_one_byte(edit self, connection: Connection) -> Tier? {
  before = free_counts(self)
  _ = @arrive(connection, "x")
  used = Tier.all.find_where(tier => @free_buffers(tier) < before[Int(tier)])
  _ = consume(edit self, connection)
  Tier.all[try used]
}

test "an arrival goes to the smallest ring that it fits" {
  var receiver = Receiver.new(tiny)
  (size, free) = each((4, [1, 1, 1]), (5, [2, 0, 1]), (8, [2, 0, 1]), (9, [2, 1, 0]))
  expect receiver.arrive(receiver.open(), filler(size)) == :complete
  expect free_counts(receiver) == free
}

test "a large read moves its connection to the large ring for four reads" {
  var receiver = Receiver.new(tiny)
  busy = receiver.open()
  quiet = receiver.open()
  for _ in 0..3 { _ = receiver.arrive(busy, "abc") }
  expect consume(edit receiver, busy).slices == ["abca", "bcab", "c"]
  expect receiver.ring_for_one_byte(quiet) == :small
  for _ in 0..4 { expect receiver.ring_for_one_byte(busy) == :large }
  expect receiver.ring_for_one_byte(busy) == :small
}

test "a partial read counts as the bytes that it took, and not those that were unread" {
  var receiver = Receiver.new(tiny)
  ann = receiver.open()
  _ = receiver.arrive(ann, "nine long")
  for _ in 0..3 { expect consume(edit receiver, ann, 3).size == 3 }
  expect receiver.ring_for_one_byte(ann) == :small
}

test "the ring is chosen by the bytes that the limit allows, and not those that were offered" {
  var receiver = Receiver.new(Config { ..tiny, max_held_bytes: 12 })
  ann = receiver.open()
  expect receiver.arrive(ann, "eight...") == :complete and free_counts(receiver) == [2, 0, 1]
  expect receiver.arrive(ann, filler(16)) == :paused(4) and free_counts(receiver) == [1, 0, 1]
}

test "a count guides the choice of ring for as long as it's the framing" {
  var receiver = Receiver.new(tiny)
  ann = receiver.open()
  (count, tier) = each((4, Tier.small), (5, Tier.medium), (9, Tier.large), (1000, Tier.large))
  receiver.set_framing(ann, try Framing.count(count))
  for _ in 0..12 { expect receiver.ring_for_one_byte(ann) == tier }
  receiver.set_framing(ann, each(Framing.unframed(), try Framing.delimiter("12345678")))
  expect receiver.ring_for_one_byte(ann) == :small
}

test "a small count doesn't push out a large read" {
  var receiver = Receiver.new(tiny)
  ann = receiver.open()
  _ = receiver.arrive(ann, "nine long")
  _ = consume(edit receiver, ann)
  receiver.set_framing(ann, try Framing.count(1))
  for _ in 0..4 { expect receiver.ring_for_one_byte(ann) == :large }
  expect receiver.ring_for_one_byte(ann) == :small
}

test "a new connection doesn't inherit its slot's reads" {
  var receiver = Receiver.new(tiny)
  busy = receiver.open()
  _ = receiver.arrive(busy, "a long message")
  _ = consume(edit receiver, busy)
  receiver.close(busy)
  expect receiver.ring_for_one_byte(receiver.open()) == :small
}
