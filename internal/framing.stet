// Finds where a message ends, as its bytes go by. It keeps none of them, so they can be read and
// released before the end has come.
part proofs/framing

import ./positive { Positive }

const max_delimiter_size = 8

// The bytes are kept in place, so that a connection's framing needs no memory of its own.
type Delimiter { padded: [u8; max_delimiter_size], size: u8 } where 1 <= size <= max_delimiter_size

spec fn Delimiter.bytes(self) -> [u8] { @padded[..@size] }

type Rule = unframed | count(Positive) | delimiter(Delimiter)

pub type Framing { rule: Rule }

// Whether a message could end after the first `size` bytes of a stream, if it hadn't already.
spec fn Framing.may_end(self, stream: [u8], size: Int) -> Bool {
  match @rule {
    :unframed => false
    :count(count) => size == count
    :delimiter(delimiter) => has_match(stream, size, delimiter.bytes(), delimiter.size)
  }
}

// The size of the message that a stream starts with, or none if it doesn't have all of that.
pub spec fn Framing.message_size(self, stream: [u8]) -> Int? {
  opaque

  claim if result is some(size) { 0 < size <= stream.size and @may_end(stream, size) }
  claim every size in 0..(result else stream.size + 1) { not @may_end(stream, size) }

  range_list(0, stream.size + 1).find_where(size => @may_end(stream, size))
}

// Whether the `size` bytes before `end` are the first ones of a delimiter.
spec fn has_match(stream: [u8], end: Int, delimiter: [u8], size: Int) -> Bool {
  0 <= size <= end <= stream.size
    and size <= delimiter.size
    and every at in 0..size { stream[end - size + at] == delimiter[at] }
}

// Whether the bytes before `end` finish with just this much of a delimiter, and had no whole one
// any sooner.
spec fn is_searched(stream: [u8], end: Int, delimiter: [u8], matched: Int) -> Bool {
  has_match(stream, end, delimiter, matched)
    and (every size in matched + 1..delimiter.size + 1 {
      not has_match(stream, end, delimiter, size)
    })
    and every sooner in 0..end { not has_match(stream, sooner, delimiter, delimiter.size) }
}

// There are no messages, and a read takes whatever has arrived.
pub fn Framing.unframed() -> Framing {
  claim result.rule is :unframed

  Framing { rule: :unframed }
}

// Each message has this many bytes. Returns none unless that's from 1 to 2^32 - 1.
pub fn Framing.count(size: Int) -> Framing? {
  claim (result is not none) == (1 <= size < 1 << 32)
  claim if result is some(framing) { framing.rule is :count(count) and count == size }

  Framing { rule: :count(try Positive.of(size)) }
}

// Each message ends with the first whole delimiter that lies within it. Returns none unless the
// delimiter has from 1 to 8 bytes.
pub fn Framing.delimiter(bytes: [u8]) -> Framing? {
  claim (result is not none) == (1 <= bytes.size <= 8)
  claim if result is some(framing) {
    framing.rule is :delimiter(delimiter) and delimiter.bytes() == bytes
  }

  if not (1 <= bytes.size <= max_delimiter_size) { return none }
  var padded: [u8; max_delimiter_size] = [0; max_delimiter_size]
  padded[..bytes.size].copy_from(bytes)
  Framing { rule: :delimiter(Delimiter { padded, size: u8(bytes.size) }) }
}

// The size of each message, if that's known before it comes.
pub fn Framing.known_size(self) -> Size? {
  if @rule is :count(count) { count } else { none }
}

// The message that a connection's next read is from.
pub type Message {
  pub readonly framing: Framing,
  // With a count, this is how many bytes it has had. With a delimiter, it's how much of that they
  // end with.
  progress: u32 = 0,
  // How many of the bytes that it has had are unread. An unframed one has none.
  pub readonly unread_size: u32 = 0,
  // The bytes that it has had are these two lists.
  pub readonly already_read: ProofOnly<List<u8>> = proof_only([]),
  pub readonly unread: ProofOnly<List<u8>> = proof_only([]),
}
  claim @unread_size == @unread.size
  claim match @framing.rule {
    :unframed => @bytes().is_empty()
    :count(count) => @progress == @bytes().size and @progress <= count
    :delimiter(delimiter) => is_searched(@bytes(), @bytes().size, delimiter.bytes(), @progress)
  }

spec fn Message.bytes(self) -> [u8] { @already_read + @unread }

// Whether it has had a connection's unread bytes, as far as its own end. If it's whole, its last
// byte is among them.
pub spec fn Message.is_start_of(self, unread: [u8]) -> Bool {
  if @stage() is :whole {
    @unread.size > 0 and @unread.is_prefix_of(unread)
  } else {
    @unread == unread
  }
}

// It ends where the stream says, whatever parts its bytes came in or were read in.
pub proof fn ends_with_stream(message: Message, unread: [u8]) {
  require message.is_start_of(unread)
  claim message.framing.message_size(message.already_read + unread)
    == if message.stage() is :whole {
      some(message.already_read.size + message.unread_size)
    } else {
      none
    }

  spec stream = message.already_read + unread
  spec had = message.bytes()
  prove stream == had + unread[message.unread.size..]
  prove message.framing.may_end(stream, had.size) == (message.stage() is :whole)
}

// No bytes that come later can move a message's end.
pub proof fn end_is_final(framing: Framing, stream: [u8], later: [u8]) {
  claim if framing.message_size(stream) is some(size) {
    framing.message_size(stream + later) == size
  }
}

pub fn Message.new(framing: Framing) -> Message {
  claim result.framing == framing and result.bytes().is_empty() and result.stage() is not :whole

  Message { framing }
}

// A message is whole once it has had its last byte.
pub type Stage = unframed | unfinished | whole

pub fn Message.stage(self) -> Stage {
  goal = match @framing.rule {
    :unframed => return :unframed
    :count(count) => Int(count)
    :delimiter(delimiter) => Int(delimiter.size)
  }

  if @progress == goal { :whole } else { :unfinished }
}

// Takes the next bytes of the stream, up to its own end, and doesn't look at any after that.
pub fn Message.add(edit self, bytes: [u8]) {
  claim @framing == old @framing and @already_read == old @already_read
  claim if (old self).stage() is :unfinished { @is_start_of(old @unread + bytes) }

  (size, progress) = match @framing.rule {
    :unframed => return
    :count(count) => {
      wanted = min(bytes.size, Int(count - @progress))
      (wanted, @progress + wanted)
    }
    :delimiter(delimiter) => {
      search(delimiter.padded[..delimiter.size], @progress, bytes, proof_only(@bytes()))
    }
  }

  @progress = u32(progress)
  @unread_size += u32(size)
  @unread = proof_only(@unread + bytes[..size])
}

pub fn Message.mark_read(edit self, size: u32) {
  claim @framing == old @framing and @stage() == (old self).stage()
  claim @already_read == old @already_read + (old @unread)[..size]
    and @unread == (old @unread)[size..]

  @unread_size -= size
  @already_read = proof_only(@already_read + @unread[..size])
  @unread = proof_only(@unread[size..])
}

// Goes on looking for a delimiter, when the earlier bytes ended with some of it. Returns how many
// bytes it went through, and how much of the delimiter those end with.
fn search(
  delimiter: [u8],
  matched_earlier: Size,
  bytes: [u8],
  earlier: ProofOnly<List<u8>>,
) -> (Size, Size) {
  spec was_right = is_searched(earlier, earlier.size, delimiter, matched_earlier)
  spec stream = earlier + bytes
  claim result.0 == bytes.size or (result.0 < bytes.size and result.1 >= delimiter.size)
  claim if was_right {
    is_searched(stream, earlier.size + result.0, delimiter, result.1)
  }

  var at = 0, matched = matched_earlier
  while matched < delimiter.size {
    // `matched` is all that has to be remembered of the bytes that have gone by.
    invariant if was_right { is_searched(stream, earlier.size + at, delimiter, matched) }

    if matched == 0 {
      spec start = earlier.size + at
      at += bytes[at..].find_or_end(delimiter[0])
      proof if was_right {
        skipping_misses_nothing(stream, start, earlier.size + at, delimiter)
      }
    }

    if at == bytes.size { break }
    next = matched_after(delimiter, matched, bytes[at])
    proof if was_right {
      one_more_byte(stream, earlier.size + at, delimiter, matched, next)
    }

    matched = next
    at += 1
  }

  (at, matched)
}

// Returns how much of the delimiter the bytes end with, after one more. If that byte spoils the
// match, a shorter one may have begun inside it, as when "aab" is sought in "aaab".
fn matched_after(delimiter: [u8], matched: Size, byte: u8) -> Size {
  claim result <= matched + 1
  claim result == 0 or can_go_on(delimiter, matched, result - 1, byte)
  claim every kept in result..matched + 1 { not can_go_on(delimiter, matched, kept, byte) }

  if delimiter[matched] == byte { return matched + 1 }
  for kept in reverse 0..matched {
    if delimiter[kept] == byte and delimiter[..kept] == delimiter[matched - kept..matched] {
      return kept + 1
    }
  }

  0
}
