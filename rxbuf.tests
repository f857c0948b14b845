// The tests that reach inside a receiver. Those in tests/ use only what the package's users can.
import /support/helpers { consume, tiny }

test "a slot is retired before its generation can wrap around" {
  var receiver = Receiver.new(tiny)
  _ = receiver.open()
  receiver.slots[0].generation = last_generation - 1
  receiver.close(receiver.connection_in(0))
  expect receiver.open().slot == 1
}

test "a vacant slot takes no bytes, even for a connection of another receiver with the same id" {
  var first = Receiver.new(tiny), second = Receiver.new(tiny)
  second.id = first.id
  first.close(first.open())
  second.close(second.open())
  stranger = first.open()
  expect second.arrive(stranger, "stray") == :closed
  second.close(stranger)
  ann = second.open()
  expect consume(edit second, ann).slices == [] and second.open().slot != ann.slot
}
