// A search for a message's end that's put off changes no answer. internal/message_table.stet says
// when that happens, and work.tests checks the time that it saves.
import rxbuf { Config, Connection, Receiver }
import /support/helpers { all_readable, consume, delimiter, open_framed, three_buffers }

test "what follows a message is only reported once it's whole, by the framing that it then has" {
  var receiver = Receiver.new()
  a = open_framed(edit receiver, delimiter("\nX\n"))
  expect receiver.arrive(a, "a\nX\nb\nY\nc\nY\n") == :complete
  expect all_readable(edit receiver) == [a]
    and consume(edit receiver, a).part() == :ending("a\nX\n")
  expect not receiver.has_whole_message(a) and receiver.next_readable() is none

  receiver.set_framing(a, delimiter("\nY\n"))
  expect all_readable(edit receiver) == [a]
    and consume(edit receiver, a).part() == :ending("b\nY\n")
  expect receiver.has_whole_message(a)
  expect all_readable(edit receiver) == [a]
    and consume(edit receiver, a).part() == :ending("c\nY\n")
}

type Cause = last_byte | end | pause

test "a connection that a read leaves in mid-message takes its turn from when it becomes due" {
  var receiver = Receiver.new(Config { ..three_buffers, max_held_bytes: 8 })
  a = open_framed(edit receiver, delimiter("\n"))
  b = receiver.open()
  expect receiver.arrive(a, "a\nb") == :complete
  if each(false, true) { receiver.set_framing(a, delimiter("\n")) }
  expect all_readable(edit receiver) == [a] and consume(edit receiver, a).part() == :ending("a\n")
  expect receiver.arrive(b, "x") == :complete
  match each(Cause.all) {
    :last_byte => expect receiver.arrive(a, "\n") == :complete
    :end => expect receiver.end_stream(a) == :complete
    :pause => expect receiver.arrive(a, "12345678") == :paused(7)
  }

  expect all_readable(edit receiver) == [b, a]
}

// Opens a connection and reads two messages with different delimiters, so that the search for the
// end of the third is put off. That leaves "c;d" unread.
fn open_with_search_put_off(edit receiver: Receiver) -> Connection {
  connection = open_framed(edit receiver, delimiter(","))
  expect receiver.arrive(connection, "a,b;c;d") == :complete
  expect consume(edit receiver, connection).part() == :ending("a,")
  receiver.set_framing(connection, delimiter(";"))
  expect consume(edit receiver, connection).part() == :ending("b;")
  connection
}

test "a stream that ends while a search is put off still gives its message, and then the rest" {
  var receiver = Receiver.new(three_buffers)
  a = open_with_search_put_off(edit receiver)
  expect receiver.end_stream(a) == :complete
  expect receiver.next_readable() == a and consume(edit receiver, a).part() == :ending("c;")
  expect receiver.next_readable() == a and consume(edit receiver, a).part() == :unfinished("d")
  expect receiver.next_readable() is none
  expect receiver.has_ended(a) and receiver.unread_size(a) == 0
}

test "a search that's put off isn't left in the slot of a connection that's closed" {
  var receiver = Receiver.new(three_buffers)
  a = open_with_search_put_off(edit receiver)
  receiver.close(a)
  expect receiver.next_readable() is none and receiver.free_buffers(:small) == 3
  d = receiver.open()
  expect d.slot == a.slot and receiver.arrive(d, "e;f") == :complete
  expect not receiver.has_whole_message(d)
  expect receiver.next_readable() == d and consume(edit receiver, d).part() == :unfinished("e;f")
}
