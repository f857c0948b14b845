test "a count has to be from 1 to 2^32 - 1" {
  for size in [1, 0xffff_ffff] { expect Framing.count(size) is not none }
  for size in [Int.min_value(), -1, 0, 1 << 32, (1 << 32) + 1] {
    expect Framing.count(size) is none
  }
}

test "a delimiter has to have from 1 to 8 bytes" {
  for bytes in ["\n", "12345678"] { expect Framing.delimiter(bytes) is not none }
  for bytes in ["", "123456789"] { expect Framing.delimiter(bytes) is none }
}

// Returns the size of a stream's first message, when its bytes come in parts of one size.
fn first_size(framing: Framing, stream: [u8], part_size: Int) -> Int? {
  var message = Message.new(framing)
  for part in stream.chunks(part_size) { message.add(part) }
  if message.stage() is :whole { message.unread_size } else { none }
}

test "a count ends a message at that byte, and no framing ends none" {
  part_size = each(1..=6)
  expect first_size(try Framing.count(4), "abc", part_size) is none
  expect first_size(try Framing.count(4), each("abcd", "abcdefghi"), part_size) == 4
  expect first_size(Framing.unframed(), "abcd", part_size) is none
}

// Every string of this size that's made of 0s and 1s. A delimiter is padded with 0s too.
fn all_strings(size: Int) -> List<List<u8>> {
  List.filled_by(1 << size, bits => List.filled_by(size, at => u8((bits >> at) & 1)))
}

test "each delimiter of two letters is found where a plain search finds it" {
  streams = all_strings(10)
  for delimiter in all_strings(each(1..=8)) {
    framing = try Framing.delimiter(delimiter)
    for at, stream in streams {
      expected = stream.find_bytes(delimiter).map(start => start + delimiter.size)
      expect first_size(framing, stream, at % 7 + 1) == expected
    }
  }
}
