// The terms in which claims describe a list of slices. None of this is compiled.
import ./slice_store { Piece, Tier }

pub spec data Place { tier: Tier, buffer: u32 }

pub spec fn place_of(piece: Piece) -> Place { Place { tier: piece.tier, buffer: piece.buffer } }

pub spec fn bytes_of(pieces: [Piece]) -> [u8] { pieces.flat_map(piece => piece.bytes) }

// The buffers that a list lies in. One is listed again if the list leaves it and comes back.
pub spec fn buffers_of(pieces: [Piece]) -> [Place] {
  claim every piece in pieces { result.has(place_of(piece)) }
  claim result.last() == if pieces.last() is some(last) { some(place_of(last)) } else { none }

  last = pieces.last() else return []
  before = buffers_of(pieces[..pieces.size - 1])
  if before.last() == place_of(last) { before } else { before + [place_of(last)] }
}
