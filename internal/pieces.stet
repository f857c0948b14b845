// The terms in which claims describe a list of slices. None of this is compiled.
import ./slice_store { Piece, Tier }

pub spec data Place { tier: Tier, buffer: u32 }

pub spec fn place_of(piece: Piece) -> Place { Place { tier: piece.tier, buffer: piece.buffer } }

pub spec fn lies_in(pieces: [Piece], place: Place) -> Bool {
  any piece in pieces { place_of(piece) == place }
}

pub spec fn bytes_of(pieces: [Piece]) -> [u8] { pieces.flat_map(piece => piece.bytes) }

// Whether some slices lie only in buffers that the others do.
pub spec fn lies_within(pieces: [Piece], others: [Piece]) -> Bool {
  every piece in pieces { lies_in(others, place_of(piece)) }
}

// The buffers that a list lies in. One is listed again if the list leaves it and comes back.
pub spec fn buffers_of(pieces: [Piece]) -> [Place] {
  claim every piece in pieces { result.has(place_of(piece)) }
  claim result.last() == if pieces.last() is some(last) { some(place_of(last)) } else { none }

  last = pieces.last() else return []
  before = buffers_of(pieces[..pieces.size - 1])
  if before.last() == place_of(last) { before } else { before + [place_of(last)] }
}

// Two lists together lie in the buffers of each, and may share the one where they meet.
pub proof fn buffers_of_joined(front: [Piece], back: [Piece]) {
  require front.size > 0, back.size > 0
  decreases back.size
  claim buffers_of(front + back).size
    == buffers_of(front).size
      + buffers_of(back).size
      - Int(place_of(front[front.size - 1]) == place_of(back[0]))

  if back.size > 1 { buffers_of_joined(front, back[..back.size - 1]) }
}

// Cutting one slice in two changes neither a list's bytes nor its buffers.
pub proof fn halving_keeps_totals(pieces: [Piece], at: Int, front: Piece, back: Piece) {
  require 0 <= at < pieces.size, front.bytes + back.bytes == pieces[at].bytes
  require place_of(front) == place_of(pieces[at]), place_of(back) == place_of(pieces[at])

  spec halved = pieces[..at] + [front, back] + pieces[at + 1..]
  claim bytes_of(halved) == bytes_of(pieces)
  claim buffers_of(halved).size == buffers_of(pieces).size
}
