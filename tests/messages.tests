// Examples of framing and of the end of a stream, as the package's users see them.
import random
import rxbuf { Config, Connection, Framing, Receiver }
import /support/helpers {
  Part, all_readable, consume, count, delimiter, open_framed, three_buffers,
}

fn Receiver.all_parts(edit self, connection: Connection) -> List<Part> {
  var parts = List<Part>()
  while consume(edit self, connection).part() is some(part) { parts.push(part) }
  parts
}

test "a connection is reported once for each whole line, and not for a part of one" {
  var receiver = Receiver.new()
  a = open_framed(edit receiver, delimiter("\r\n"))
  for bytes in ["GE", "T a\r"] { expect receiver.arrive(a, bytes) == :complete }
  expect receiver.next_readable() is none and not receiver.has_whole_message(a)

  expect receiver.arrive(a, "\nGET b\r\nGE") == :complete
  expect all_readable(edit receiver) == [a]
    and consume(edit receiver, a).part() == :ending("GET a\r\n")
  expect all_readable(edit receiver) == [a]
    and consume(edit receiver, a).part() == :ending("GET b\r\n")
  expect receiver.next_readable() is none and receiver.unread_size(a) == 2

  receiver.set_framing(a, Framing.unframed())
  expect all_readable(edit receiver) == [a]
    and consume(edit receiver, a).part() == :unfinished("GE")
}

test "a reader can go from a header to its body and back, within one arrival" {
  var receiver = Receiver.new()
  a = open_framed(edit receiver, delimiter("\r\n\r\n"))
  expect receiver.arrive(a, "PUT 6\r\n\r\na\r\n\r\nbGET\r\n\r\n") == :complete
  expect consume(edit receiver, a).part() == :ending("PUT 6\r\n\r\n")
  receiver.set_framing(a, count(6))
  expect consume(edit receiver, a, 2).part() == :unfinished("a\r") and receiver.has_whole_message(a)
  expect consume(edit receiver, a).part() == :ending("\n\r\nb")
  receiver.set_framing(a, delimiter("\r\n\r\n"))
  expect consume(edit receiver, a).part() == :ending("GET\r\n\r\n")
}

test "a delimiter that overlaps itself ends the same messages, however the bytes come" {
  // A bar marks the end of each message.
  (ending, expected) = each(("aab", "aaab|aab|"), ("abac", "ababac|"), ("aa", "aa|aa|a"))
  stream = expected.replace("|", "")
  var receiver = Receiver.new(), marked = ""
  a = open_framed(edit receiver, delimiter(ending))
  for bytes in stream.bytes.chunks(each(1, stream.size)) {
    expect receiver.arrive(a, bytes) == :complete
    for part in receiver.all_parts(a) {
      match part {
        :unfinished(text) => marked.add(text)
        :ending(text) => marked.add("{text}|")
      }
    }
  }

  expect marked == expected
}

test "a count of 0, an empty delimiter and one of 9 bytes are refused" {
  expect Framing.count(0) is none
  expect Framing.delimiter("") is none and Framing.delimiter("123456789") is none
}

test "a message goes on after an early read inside its delimiter, unless the framing is set" {
  var receiver = Receiver.new(three_buffers)
  a = open_framed(edit receiver, delimiter("\r\n"))
  [b, c, d] = List.filled_by(3, _ => receiver.open()) else panic("there are three")
  expect receiver.arrive(a, "abcdefg\r") == :complete
  for other in [b, c] { expect receiver.arrive(other, "12345678") == :complete }
  expect receiver.arrive(d, "x") == :paused(0) and receiver.next_holder() == a
  expect consume(edit receiver, a).part() == :unfinished("abcdefg\r")
  expect receiver.next_resumed() == d and receiver.arrive(d, "x") == :complete

  is_set_again = each(false, true)
  if is_set_again { receiver.set_framing(a, delimiter("\r\n")) }
  expect receiver.arrive(a, "\nxy\r\n") == :complete
  if is_set_again {
    expect receiver.all_parts(a) == [:ending("\nxy\r\n")]
  } else {
    expect receiver.all_parts(a) == [:ending("\n"), :ending("xy\r\n")]
  }
}

test "a message that's over the limit comes in parts, and the end doesn't finish the next" {
  var receiver = Receiver.new(Config { ..three_buffers, max_held_bytes: 16 })
  a = open_framed(edit receiver, count(40))
  stream = "0123456789abcdefghijklmnopqrstuvwxyzABCDEFGHI"
  for start in [0, 16] {
    expect receiver.arrive(a, stream[start..]) == :paused(16)
    expect receiver.end_stream(a) == :paused(0) and all_readable(edit receiver) == [a]
    expect consume(edit receiver, a).part() == :unfinished(stream[start..start + 16])
    expect receiver.next_resumed() == a
  }

  expect receiver.arrive(a, stream[32..]) == :complete and receiver.end_stream(a) == :complete
  expect all_readable(edit receiver) == [a]
    and consume(edit receiver, a).part() == :ending("wxyzABCD")
  expect all_readable(edit receiver) == [a]
    and consume(edit receiver, a).part() == :unfinished("EFGHI")
  expect receiver.has_ended(a) and receiver.next_readable() is none
}

test "an end needs no buffer, is reported in its turn, and isn't left in the slot" {
  var receiver = Receiver.new(three_buffers)
  a = open_framed(edit receiver, count(4))
  b = receiver.open()
  c = open_framed(edit receiver, count(4))
  for (connection, bytes) in [(a, "ab"), (b, "twenty bytes for bee"), (a, "cd")] {
    expect receiver.arrive(connection, bytes) == :complete
  }

  expect receiver.end_stream(c) == :complete and all_readable(edit receiver) == [b, a, c]
  expect consume(edit receiver, c).part() is none and receiver.is_open(c) and receiver.has_ended(c)
  expect receiver.end_stream(c) == :closed and receiver.arrive(c, "x") == :closed

  receiver.close(c)
  expect consume(edit receiver, b).part() == :unfinished("twenty bytes for bee")
  d = receiver.open()
  expect d.slot == c.slot and not receiver.has_ended(d)
  expect receiver.arrive(d, "x") == :complete and all_readable(edit receiver) == [d]
}

test "a closed connection has no message, and can't set the framing of the one in its slot" {
  var receiver = Receiver.new(three_buffers)
  a = open_framed(edit receiver, count(1))
  expect receiver.arrive(a, "x") == :complete and receiver.has_whole_message(a)
  receiver.close(a)
  b = open_framed(edit receiver, count(2))
  receiver.set_framing(a, count(1))
  expect receiver.arrive(b, "yz") == :complete and not receiver.has_whole_message(a)
  expect receiver.all_parts(b) == [:ending("yz")]
}

test "a body of 200,000 bytes waits in four large buffers, among other traffic" {
  var receiver = Receiver.new(), noise = random.new(1)
  a = open_framed(edit receiver, count(200_000))
  others = List.filled_by(10, _ => receiver.open())
  body = noise.bytes(200_000)
  for packet in body.chunks(1460) {
    expect receiver.arrive(a, packet) == :complete
    for other in others { expect receiver.arrive(other, body[..1460]) == :complete }

    is_last = packet.size < 1460
    expect all_readable(edit receiver) == if is_last { [a] + others } else { others }
    for other in others { expect consume(edit receiver, other).part() is not none }
  }

  chain = try receiver.read(a)
  expect chain.ends_message and receiver.copy_bytes(chain) == body
  expect receiver.slices(chain).count() == 4 and receiver.free_buffers(:large) == 252
  receiver.release(take chain)
}

test "what follows a message is only reported once it's whole, by the framing that it then has" {
  var receiver = Receiver.new()
  a = open_framed(edit receiver, delimiter("\nX\n"))
  expect receiver.arrive(a, "a\nX\nb\nY\nc\nY\n") == :complete
  expect all_readable(edit receiver) == [a]
    and consume(edit receiver, a).part() == :ending("a\nX\n")
  expect not receiver.has_whole_message(a) and receiver.next_readable() is none

  receiver.set_framing(a, delimiter("\nY\n"))
  expect all_readable(edit receiver) == [a]
    and consume(edit receiver, a).part() == :ending("b\nY\n")
  expect receiver.has_whole_message(a)
  expect all_readable(edit receiver) == [a]
    and consume(edit receiver, a).part() == :ending("c\nY\n")
}

type Prompt = last_byte | end | pause

test "a connection that a read leaves in mid-message takes its turn from when it becomes due" {
  var receiver = Receiver.new(Config { ..three_buffers, max_held_bytes: 8 })
  a = open_framed(edit receiver, delimiter("\n"))
  b = receiver.open()
  expect receiver.arrive(a, "a\nb") == :complete
  if each(false, true) { receiver.set_framing(a, delimiter("\n")) }
  expect all_readable(edit receiver) == [a] and consume(edit receiver, a).part() == :ending("a\n")
  expect receiver.arrive(b, "x") == :complete
  match each(Prompt.all) {
    :last_byte => expect receiver.arrive(a, "\n") == :complete
    :end => expect receiver.end_stream(a) == :complete
    :pause => expect receiver.arrive(a, "12345678") == :paused(7)
  }

  expect all_readable(edit receiver) == [b, a]
}

// Opens a connection and reads two messages with different delimiters, so that the search for the
// end of the third is put off. That leaves "c;d" unread.
fn open_with_search_put_off(edit receiver: Receiver) -> Connection {
  connection = open_framed(edit receiver, delimiter(","))
  expect receiver.arrive(connection, "a,b;c;d") == :complete
  expect consume(edit receiver, connection).part() == :ending("a,")
  receiver.set_framing(connection, delimiter(";"))
  expect consume(edit receiver, connection).part() == :ending("b;")
  connection
}

test "a stream that ends while a search is put off still gives its message, and then the rest" {
  var receiver = Receiver.new(three_buffers)
  a = open_with_search_put_off(edit receiver)
  expect receiver.end_stream(a) == :complete
  expect receiver.next_readable() == a and consume(edit receiver, a).part() == :ending("c;")
  expect receiver.next_readable() == a and consume(edit receiver, a).part() == :unfinished("d")
  expect receiver.next_readable() is none
  expect receiver.has_ended(a) and receiver.unread_size(a) == 0
}

test "a search that's put off isn't left in the slot of a connection that's closed" {
  var receiver = Receiver.new(three_buffers)
  a = open_with_search_put_off(edit receiver)
  receiver.close(a)
  expect receiver.next_readable() is none and receiver.free_buffers(:small) == 3
  d = receiver.open()
  expect d.slot == a.slot and receiver.arrive(d, "e;f") == :complete
  expect not receiver.has_whole_message(d)
  expect receiver.next_readable() == d and consume(edit receiver, d).part() == :unfinished("e;f")
}
