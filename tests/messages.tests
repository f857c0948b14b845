// Examples of framing and of the end of a stream, as the package's users see them.
import random
import rxbuf { Config, Connection, Framing, Receiver, RingShape }

const no_ring = RingShape { buffer_size: 8, buffer_count: 0 }

const three_buffers = Config {
  small: RingShape { buffer_size: 8, buffer_count: 3 },
  medium: no_ring,
  large: no_ring,
}

// A chain's text, and whether that ends a message.
type Part = ending(Text) | unfinished(Text)

fn count(size: Int) -> Framing { Framing.count(size) else panic("the count is refused") }

fn delimiter(text: Str) -> Framing {
  Framing.delimiter(text) else panic("the delimiter is refused")
}

fn Receiver.open_with(edit self, framing: Framing) -> Connection {
  connection = @open()
  @set_framing(connection, framing)
  connection
}

// Reads a chain, and releases it.
fn Receiver.next_part(edit self, connection: Connection, at_most: Size = 1 << 32) -> Part? {
  chain = try @read(connection, at_most)
  text = @copy_bytes(chain).utf8_lossy()
  part = if chain.ends_message { Part.ending(text) } else { :unfinished(text) }
  @release(take chain)
  part
}

fn Receiver.all_parts(edit self, connection: Connection) -> List<Part> {
  var parts = List<Part>()
  while @next_part(connection) is some(part) { parts.push(part) }
  parts
}

fn Receiver.all_readable(edit self) -> List<Connection> {
  var reported = List<Connection>()
  while @next_readable() is some(connection) { reported.push(connection) }
  reported
}

test "a connection is reported once for each whole line, and not for a part of one" {
  var receiver = Receiver.new()
  a = receiver.open_with(delimiter("\r\n"))
  for bytes in ["GE", "T a\r"] { expect receiver.arrive(a, bytes) == :complete }
  expect receiver.next_readable() is none and not receiver.has_whole_message(a)

  expect receiver.arrive(a, "\nGET b\r\nGE") == :complete
  expect receiver.all_readable() == [a] and receiver.next_part(a) == :ending("GET a\r\n")
  expect receiver.all_readable() == [a] and receiver.next_part(a) == :ending("GET b\r\n")
  expect receiver.next_readable() is none and receiver.unread_size(a) == 2

  receiver.set_framing(a, Framing.unframed())
  expect receiver.all_readable() == [a] and receiver.next_part(a) == :unfinished("GE")
}

test "a reader can go from a header to its body and back, within one arrival" {
  var receiver = Receiver.new()
  a = receiver.open_with(delimiter("\r\n\r\n"))
  expect receiver.arrive(a, "PUT 6\r\n\r\na\r\n\r\nbGET\r\n\r\n") == :complete
  expect receiver.next_part(a) == :ending("PUT 6\r\n\r\n")
  receiver.set_framing(a, count(6))
  expect receiver.next_part(a, 2) == :unfinished("a\r") and receiver.has_whole_message(a)
  expect receiver.next_part(a) == :ending("\n\r\nb")
  receiver.set_framing(a, delimiter("\r\n\r\n"))
  expect receiver.next_part(a) == :ending("GET\r\n\r\n")
}

test "a delimiter that overlaps itself ends the same messages, however the bytes come" {
  // A bar marks the end of each message.
  (ending, expected) = each(("aab", "aaab|aab|"), ("abac", "ababac|"), ("aa", "aa|aa|a"))
  stream = expected.replace("|", "")
  var receiver = Receiver.new(), marked = ""
  a = receiver.open_with(delimiter(ending))
  for bytes in stream.bytes.chunks(each(1, stream.size)) {
    expect receiver.arrive(a, bytes) == :complete
    for part in receiver.all_parts(a) {
      match part {
        :unfinished(text) => marked.add(text)
        :ending(text) => marked.add("{text}|")
      }
    }
  }

  expect marked == expected
}

test "a count of 0, an empty delimiter and one of 9 bytes are refused" {
  expect Framing.count(0) is none
  expect Framing.delimiter("") is none and Framing.delimiter("123456789") is none
}

test "a message goes on after an early read inside its delimiter, unless the framing is set" {
  var receiver = Receiver.new(three_buffers)
  a = receiver.open_with(delimiter("\r\n"))
  [b, c, d] = List.filled_by(3, _ => receiver.open()) else panic("there are three")
  expect receiver.arrive(a, "abcdefg\r") == :complete
  for other in [b, c] { expect receiver.arrive(other, "12345678") == :complete }
  expect receiver.arrive(d, "x") == :paused(0) and receiver.next_holder() == a
  expect receiver.next_part(a) == :unfinished("abcdefg\r")
  expect receiver.next_resumed() == d and receiver.arrive(d, "x") == :complete

  is_set_again = each(false, true)
  if is_set_again { receiver.set_framing(a, delimiter("\r\n")) }
  expect receiver.arrive(a, "\nxy\r\n") == :complete
  if is_set_again {
    expect receiver.all_parts(a) == [:ending("\nxy\r\n")]
  } else {
    expect receiver.all_parts(a) == [:ending("\n"), :ending("xy\r\n")]
  }
}

test "a message that's over the limit comes in parts, and the end doesn't finish the next" {
  var receiver = Receiver.new(Config { ..three_buffers, max_held_bytes: 16 })
  a = receiver.open_with(count(40))
  stream = "0123456789abcdefghijklmnopqrstuvwxyzABCDEFGHI"
  for start in [0, 16] {
    expect receiver.arrive(a, stream[start..]) == :paused(16)
    expect receiver.end_stream(a) == :paused(0) and receiver.all_readable() == [a]
    expect receiver.next_part(a) == :unfinished(stream[start..start + 16])
    expect receiver.next_resumed() == a
  }

  expect receiver.arrive(a, stream[32..]) == :complete and receiver.end_stream(a) == :complete
  expect receiver.all_readable() == [a] and receiver.next_part(a) == :ending("wxyzABCD")
  expect receiver.all_readable() == [a] and receiver.next_part(a) == :unfinished("EFGHI")
  expect receiver.has_ended(a) and receiver.next_readable() is none
}

test "an end needs no buffer, is reported in its turn, and isn't left in the slot" {
  var receiver = Receiver.new(three_buffers)
  a = receiver.open_with(count(4))
  b = receiver.open()
  c = receiver.open_with(count(4))
  for (connection, bytes) in [(a, "ab"), (b, "twenty bytes for bee"), (a, "cd")] {
    expect receiver.arrive(connection, bytes) == :complete
  }

  expect receiver.end_stream(c) == :complete and receiver.all_readable() == [b, a, c]
  expect receiver.next_part(c) is none and receiver.is_open(c) and receiver.has_ended(c)
  expect receiver.end_stream(c) == :closed and receiver.arrive(c, "x") == :closed

  receiver.close(c)
  expect receiver.next_part(b) == :unfinished("twenty bytes for bee")
  d = receiver.open()
  expect d.slot == c.slot and not receiver.has_ended(d)
  expect receiver.arrive(d, "x") == :complete and receiver.all_readable() == [d]
}

test "a closed connection has no message, and can't set the framing of the one in its slot" {
  var receiver = Receiver.new(three_buffers)
  a = receiver.open_with(count(1))
  expect receiver.arrive(a, "x") == :complete and receiver.has_whole_message(a)
  receiver.close(a)
  b = receiver.open_with(count(2))
  receiver.set_framing(a, count(1))
  expect receiver.arrive(b, "yz") == :complete and not receiver.has_whole_message(a)
  expect receiver.all_parts(b) == [:ending("yz")]
}

test "a body of 200,000 bytes waits in four large buffers, among other traffic" {
  var receiver = Receiver.new(), noise = random.new(1)
  a = receiver.open_with(count(200_000))
  others = List.filled_by(10, _ => receiver.open())
  body = noise.bytes(200_000)
  for packet in body.chunks(1460) {
    expect receiver.arrive(a, packet) == :complete
    for other in others { expect receiver.arrive(other, body[..1460]) == :complete }

    is_last = packet.size < 1460
    expect receiver.all_readable() == if is_last { [a] + others } else { others }
    for other in others { expect receiver.next_part(other) is not none }
  }

  chain = try receiver.read(a)
  expect chain.ends_message and receiver.copy_bytes(chain) == body
  expect receiver.slices(chain).count() == 4 and receiver.free_buffers(:large) == 252
  receiver.release(take chain)
}

test "what follows a message is only reported once it's whole, by the framing that it then has" {
  var receiver = Receiver.new()
  a = receiver.open_with(delimiter("\nX\n"))
  expect receiver.arrive(a, "a\nX\nb\nY\nc\nY\n") == :complete
  expect receiver.all_readable() == [a] and receiver.next_part(a) == :ending("a\nX\n")
  expect not receiver.has_whole_message(a) and receiver.next_readable() is none

  receiver.set_framing(a, delimiter("\nY\n"))
  expect receiver.all_readable() == [a] and receiver.next_part(a) == :ending("b\nY\n")
  expect receiver.has_whole_message(a)
  expect receiver.all_readable() == [a] and receiver.next_part(a) == :ending("c\nY\n")
}

type Prompt = last_byte | end | pause

test "a connection that a read leaves in mid-message takes its turn from when it becomes due" {
  var receiver = Receiver.new(Config { ..three_buffers, max_held_bytes: 8 })
  a = receiver.open_with(delimiter("\n"))
  b = receiver.open()
  expect receiver.arrive(a, "a\nb") == :complete
  if each(false, true) { receiver.set_framing(a, delimiter("\n")) }
  expect receiver.all_readable() == [a] and receiver.next_part(a) == :ending("a\n")
  expect receiver.arrive(b, "x") == :complete
  match each(Prompt.all) {
    :last_byte => expect receiver.arrive(a, "\n") == :complete
    :end => expect receiver.end_stream(a) == :complete
    :pause => expect receiver.arrive(a, "12345678") == :paused(7)
  }

  expect receiver.all_readable() == [b, a]
}

// Opens a connection and reads two messages with different delimiters, so that the search for the
// end of the third is put off. That leaves "c;d" unread.
fn open_with_search_put_off(edit receiver: Receiver) -> Connection {
  connection = receiver.open_with(delimiter(","))
  expect receiver.arrive(connection, "a,b;c;d") == :complete
  expect receiver.next_part(connection) == :ending("a,")
  receiver.set_framing(connection, delimiter(";"))
  expect receiver.next_part(connection) == :ending("b;")
  connection
}

test "a stream that ends while a search is put off still gives its message, and then the rest" {
  var receiver = Receiver.new(three_buffers)
  a = open_with_search_put_off(edit receiver)
  expect receiver.end_stream(a) == :complete
  expect receiver.next_readable() == a and receiver.next_part(a) == :ending("c;")
  expect receiver.next_readable() == a and receiver.next_part(a) == :unfinished("d")
  expect receiver.next_readable() is none
  expect receiver.has_ended(a) and receiver.unread_size(a) == 0
}

test "a search that's put off isn't left in the slot of a connection that's closed" {
  var receiver = Receiver.new(three_buffers)
  a = open_with_search_put_off(edit receiver)
  receiver.close(a)
  expect receiver.next_readable() is none and receiver.free_buffers(:small) == 3
  d = receiver.open()
  expect d.slot == a.slot and receiver.arrive(d, "e;f") == :complete
  expect not receiver.has_whole_message(d)
  expect receiver.next_readable() == d and receiver.next_part(d) == :unfinished("e;f")
}
