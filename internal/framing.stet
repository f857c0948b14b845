// Finds where a message ends, as its bytes go by. It keeps none of them, so they can be read and
// released before the end has come.

const max_delimiter_size = 8

type Count = u32 where it >= 1

// The bytes are kept in place, so that a connection's framing needs no memory of its own.
type Delimiter { padded: [u8; max_delimiter_size], size: u8 } where 1 <= size <= max_delimiter_size

type Rule = unframed | count(Count) | delimiter(Delimiter)

pub type Framing { rule: Rule }

// There are no messages, and a read takes whatever has arrived.
pub fn Framing.unframed() -> Framing { Framing { rule: :unframed } }

// Each message has this many bytes. Returns none unless that's from 1 to 2^32 - 1.
pub fn Framing.count(size: Int) -> Framing? { Framing { rule: :count(try Count.of(size)) } }

// Each message ends with the first whole delimiter that lies within it. Returns none unless the
// delimiter has from 1 to 8 bytes.
pub fn Framing.delimiter(bytes: [u8]) -> Framing? {
  if not (1 <= bytes.size <= max_delimiter_size) { return none }
  var padded: [u8; max_delimiter_size] = [0; max_delimiter_size]
  padded[..bytes.size].copy_from(bytes)
  Framing { rule: :delimiter(Delimiter { padded, size: u8(bytes.size) }) }
}

// The size of each message, if that's known before it comes.
pub fn Framing.known_size(self) -> Size? {
  if @rule is :count(count) { count } else { none }
}

// The message that a connection's next read is from.
pub type Message {
  pub readonly framing: Framing,
  // With a count, this is how many bytes it has had. With a delimiter, it's how much of that they
  // end with.
  progress: u32 = 0,
  // How many of the bytes that it has had are unread. An unframed one has none.
  pub readonly unread_size: u32 = 0,
}

pub fn Message.new(framing: Framing) -> Message { Message { framing } }

// A message is whole once it has had its last byte.
pub type Stage = unframed | unfinished | whole

pub fn Message.stage(self) -> Stage {
  goal = match @framing.rule {
    :unframed => return :unframed
    :count(count) => Int(count)
    :delimiter(delimiter) => Int(delimiter.size)
  }

  if @progress == goal { :whole } else { :unfinished }
}

// Takes the next bytes of the stream, up to its own end, and doesn't look at any after that.
pub fn Message.add(edit self, bytes: [u8]) {
  match @framing.rule {
    :unframed => {}
    :count(count) => {
      size = u32(min(bytes.size, Int(count - @progress)))
      @progress += size
      @unread_size += size
    }
    :delimiter(delimiter) => {
      (size, matched) = search(delimiter.padded[..delimiter.size], @progress, bytes)
      @progress = u32(matched)
      @unread_size += u32(size)
    }
  }
}

pub fn Message.mark_read(edit self, size: u32) { @unread_size -= size }

// Goes on looking for a delimiter, when the earlier bytes ended with some of it. Returns how many
// bytes it went through, and how much of the delimiter those end with.
fn search(delimiter: [u8], matched_earlier: Size, bytes: [u8]) -> (Size, Size) {
  var at = 0, matched = matched_earlier
  while matched < delimiter.size {
    if matched == 0 { at += bytes[at..].find_or_end(delimiter[0]) }
    if at == bytes.size { break }
    matched = matched_after(delimiter, matched, bytes[at])
    at += 1
  }

  (at, matched)
}

// Returns how much of the delimiter the bytes end with, after one more. If that byte spoils the
// match, a shorter one may have begun inside it, as when "aab" is sought in "aaab".
fn matched_after(delimiter: [u8], matched: Size, byte: u8) -> Size {
  if delimiter[matched] == byte { return matched + 1 }
  for kept in reverse 0..matched {
    if delimiter[kept] == byte and delimiter[..kept] == delimiter[matched - kept..matched] {
      return kept + 1
    }
  }

  0
}
