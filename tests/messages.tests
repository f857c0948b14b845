// Examples of framing, as the package's users see them.
import random
import rxbuf { Connection, Framing, Receiver }
import /support/helpers {
  Part, all_readable, consume, count, delimiter, open_framed, three_buffers,
}

fn Receiver.all_parts(edit self, connection: Connection) -> List<Part> {
  var parts = List<Part>()
  while consume(edit self, connection).part() is some(part) { parts.push(part) }
  parts
}

test "a reader can go from a header to its body and back, within one arrival" {
  var receiver = Receiver.new()
  a = open_framed(edit receiver, delimiter("\r\n\r\n"))
  expect receiver.arrive(a, "PUT 6\r\n\r\na\r\n\r\nbGET\r\n\r\n") == :complete
  expect consume(edit receiver, a).part() == :ending("PUT 6\r\n\r\n")
  receiver.set_framing(a, count(6))
  expect consume(edit receiver, a, 2).part() == :unfinished("a\r") and receiver.has_whole_message(a)
  expect consume(edit receiver, a).part() == :ending("\n\r\nb")
  receiver.set_framing(a, delimiter("\r\n\r\n"))
  expect consume(edit receiver, a).part() == :ending("GET\r\n\r\n")
}

test "a delimiter that overlaps itself ends the same messages, however the bytes come" {
  // A bar marks the end of each message.
  (ending, expected) = each(("aab", "aaab|aab|"), ("abac", "ababac|"), ("aa", "aa|aa|a"))
  stream = expected.replace("|", "")
  var receiver = Receiver.new(), marked = ""
  a = open_framed(edit receiver, delimiter(ending))
  for bytes in stream.bytes.chunks(each(1, stream.size)) {
    expect receiver.arrive(a, bytes) == :complete
    for part in receiver.all_parts(a) {
      match part {
        :unfinished(text) => marked.add(text)
        :ending(text) => marked.add("{text}|")
      }
    }
  }

  expect marked == expected
}

test "a count of 0, an empty delimiter and one of 9 bytes are refused" {
  expect Framing.count(0) is none
  expect Framing.delimiter("") is none and Framing.delimiter("123456789") is none
}

test "a message goes on after an early read inside its delimiter, unless the framing is set" {
  var receiver = Receiver.new(three_buffers)
  a = open_framed(edit receiver, delimiter("\r\n"))
  [b, c, d] = List.filled_by(3, _ => receiver.open()) else panic("there are three")
  expect receiver.arrive(a, "abcdefg\r") == :complete
  for other in [b, c] { expect receiver.arrive(other, "12345678") == :complete }
  expect receiver.arrive(d, "x") == :paused(0) and receiver.next_holder() == a
  expect consume(edit receiver, a).part() == :unfinished("abcdefg\r")
  expect receiver.next_resumed() == d and receiver.arrive(d, "x") == :complete

  is_set_again = each(false, true)
  if is_set_again { receiver.set_framing(a, delimiter("\r\n")) }
  expect receiver.arrive(a, "\nxy\r\n") == :complete
  if is_set_again {
    expect receiver.all_parts(a) == [:ending("\nxy\r\n")]
  } else {
    expect receiver.all_parts(a) == [:ending("\n"), :ending("xy\r\n")]
  }
}

test "a closed connection has no message, and can't set the framing of the one in its slot" {
  var receiver = Receiver.new(three_buffers)
  a = open_framed(edit receiver, count(1))
  expect receiver.arrive(a, "x") == :complete and receiver.has_whole_message(a)
  receiver.close(a)
  b = open_framed(edit receiver, count(2))
  receiver.set_framing(a, count(1))
  expect receiver.arrive(b, "yz") == :complete and not receiver.has_whole_message(a)
  expect receiver.all_parts(b) == [:ending("yz")]
}

test "a body of 200,000 bytes waits in four large buffers, among other traffic" {
  var receiver = Receiver.new(), noise = random.new(1)
  a = open_framed(edit receiver, count(200_000))
  others = List.filled_by(10, _ => receiver.open())
  body = noise.bytes(200_000)
  for packet in body.chunks(1460) {
    expect receiver.arrive(a, packet) == :complete
    for other in others { expect receiver.arrive(other, body[..1460]) == :complete }

    is_last = packet.size < 1460
    expect all_readable(edit receiver) == if is_last { [a] + others } else { others }
    for other in others { expect consume(edit receiver, other).part() is not none }
  }

  chain = try receiver.read(a)
  expect chain.ends_message and receiver.copy_bytes(chain) == body
  expect receiver.slices(chain).count() == 4 and receiver.free_buffers(:large) == 252
  receiver.release(take chain)
}
