// Lemmas for the claims about messages.
part of framing

// No match can start in bytes that aren't the delimiter's first.
proof fn skipping_misses_nothing(stream: [u8], start: Int, end: Int, delimiter: [u8]) {
  require is_searched(stream, start, delimiter, 0), delimiter.size > 0, start <= end <= stream.size
  require every at in start..end { stream[at] != delimiter[0] }
  decreases end - start
  claim is_searched(stream, end, delimiter, 0)

  if start < end {
    skipping_misses_nothing(stream, start, end - 1, delimiter)
    prove every size in 1..delimiter.size + 1 { not has_match(stream, end, delimiter, size) } by {
      match_grows(stream, end - 1, delimiter, size - 1)
    }
  }
}

// A match is one that's a byte shorter, and then the right byte.
proof fn match_grows(stream: [u8], end: Int, delimiter: [u8], kept: Int) {
  require 0 <= end < stream.size, 0 <= kept < delimiter.size
  claim has_match(stream, end + 1, delimiter, kept + 1)
    == (has_match(stream, end, delimiter, kept) and stream[end] == delimiter[kept])
}

// So `matched_after` needs none of the earlier bytes.
proof fn one_more_byte(stream: [u8], end: Int, delimiter: [u8], matched: Int, next: Int) {
  require is_searched(stream, end, delimiter, matched), end < stream.size, matched < delimiter.size
  require 0 <= next <= matched + 1
  require next == 0 or can_go_on(delimiter, matched, next - 1, stream[end])
  require every kept in next..matched + 1 { not can_go_on(delimiter, matched, kept, stream[end]) }
  claim is_searched(stream, end + 1, delimiter, next)

  prove every size in 1..delimiter.size + 1 {
    has_match(stream, end + 1, delimiter, size)
      == (size <= matched + 1 and can_go_on(delimiter, matched, size - 1, stream[end]))
  } by {
    match_grows(stream, end, delimiter, size - 1)
  }
}

// Whether the last `kept` bytes of a match, and then one more byte, are the start of the delimiter.
spec fn can_go_on(delimiter: [u8], matched: Int, kept: Int, byte: u8) -> Bool {
  delimiter.get(kept) == byte and has_match(delimiter, matched, delimiter, kept)
}
