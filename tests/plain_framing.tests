// Framing as README.md words it, in a form that shares no code with the package.
import rxbuf { Framing }

// Delimiters are spelled with the bytes 0 and 1, so that a stream of those often has a part of one.
pub type Letter = u8 where it <= 1
type Spelling = List<Letter> where 1 <= it.size <= 8
type Count = Int where 1 <= it <= 60

pub type Rule = unframed | count(Count) | delimiter(Spelling)

pub fn Rule.framing(self) -> Framing {
  framing = match self {
    :unframed => some(Framing.unframed())
    :count(count) => Framing.count(count)
    :delimiter(spelling) => Framing.delimiter(bytes_of(spelling))
  }

  framing else panic("a good framing was refused")
}

// The size of the message that these bytes start with, if they have all of it.
pub fn Rule.message_size(self, bytes: [u8]) -> Int? {
  match self {
    :unframed => none
    :count(count) => if bytes.size >= count { count } else { none }
    :delimiter(spelling) => (try bytes.find_bytes(bytes_of(spelling))) + spelling.size
  }
}

fn bytes_of(spelling: Spelling) -> List<u8> { spelling.map(letter => u8(letter)) }
