// The three rings, and a record for each slice that's been cut from them. Each record has a link to
// another, which the pool uses to make lists.
import ./ring { Ring, Span }

pub type Tier = small | medium | large

// Ends the list of vacant records.
const no_slice: u32 = 0xffff_ffff

// A record is vacant if its span is empty.
pub data Slice { tier: Tier, span: Span, next: u32 }

spec fn Slice.is_in(self, tier: Tier, buffer: Int) -> Bool {
  @span.size > 0 and @tier == tier and @span.buffer == buffer
}

// A slice as the layers above think of it.
pub spec data Piece { record: u32, tier: Tier, buffer: u32, bytes: List<u8> }

pub type SliceStore {
  rings: [Ring; 3],
  slices: List<Slice> = [],
  first_vacant: u32 = no_slice,
  vacant: ProofOnly<List<u32>> = proof_only([]),
}
  // A buffer's count is the number of slices that are in it.
  claim every tier: Tier {
    every buffer, count in @rings[Int(tier)].slice_counts {
      count == @slices.count(slice => slice.is_in(tier, buffer))
    }
  }
  claim every slice in @slices {
    slice.span.size == 0 or @rings[Int(slice.tier)].covers(slice.span)
  }
  // The links from `first_vacant` reach only vacant records, and none twice.
  claim @slices.size <= no_slice
  claim @first_vacant == (@vacant.last() else no_slice)
  claim every at, record in @vacant {
    @slices.get(record) is some(slice)
      and slice.span.size == 0
      and slice.next == if at == 0 { no_slice } else { @vacant[at - 1] }
  }
  claim every j in 0..@vacant.size {
    every i in 0..j { @vacant[i] != @vacant[j] }
  }
  claim every method { @has_buffers_of(old self) }

// The slice in a record, with the bytes that its ring has there, or none if the record is vacant.
pub spec fn SliceStore.piece(self, record: u32) -> Piece? {
  opaque

  claim if result is some(piece) { piece.record == record and piece.bytes.size > 0 }

  slice = try @slices.get(record)
  if slice.span.size == 0 { return none }
  bytes = @rings[Int(slice.tier)].contents(slice.span)
  Piece { record, tier: slice.tier, buffer: slice.span.buffer, bytes }
}

pub spec fn SliceStore.next(self, record: u32) -> u32 {
  opaque

  if @slices.get(record) is some(slice) and slice.span.size > 0 { slice.next } else { no_slice }
}

// Whether every record but these two has the slice and the link that it had.
pub spec fn SliceStore.changes_only(self, before: SliceStore, one: u32, other: u32) -> Bool {
  every record: u32 {
    if record != one and record != other {
      @piece(record) == before.piece(record) and @next(record) == before.next(record)
    }
  }
}

pub spec fn SliceStore.buffer_count(self, tier: Tier) -> Int { @rings[Int(tier)].slice_counts.size }

pub spec fn SliceStore.has_buffers_of(self, before: SliceStore) -> Bool {
  every tier: Tier { @buffer_count(tier) == before.buffer_count(tier) }
}

// Whether a buffer is back in its ring.
pub spec fn SliceStore.is_free(self, tier: Tier, buffer: Int) -> Bool {
  @rings[Int(tier)].slice_counts.get(buffer) == 0
}

// A buffer is back in its ring exactly when no slice is in it.
pub proof fn free_when_unused(store: SliceStore, tier: Tier, buffer: u32) {
  require buffer < store.buffer_count(tier)
  claim store.is_free(tier, buffer) == every record: u32 {
    if store.piece(record) is some(piece) { piece.tier != tier or piece.buffer != buffer }
  }
}

pub fn SliceStore.new(take small: Ring, take medium: Ring, take large: Ring) -> SliceStore {
  require every ring in [small, medium, large] { ring.slice_counts.all(count => count == 0) }
  claim every record: u32 { result.piece(record) is none }
  claim every tier: Tier {
    result.buffer_count(tier) == [small, medium, large][Int(tier)].slice_counts.size
  }

  SliceStore { rings: [small, medium, large] }
}

pub fn SliceStore.free_buffers(self, tier: Tier) -> Size {
  claim result == range_list(0, @buffer_count(tier)).count(buffer => @is_free(tier, buffer))

  @rings[Int(tier)].free_count()
}

pub fn SliceStore.has_room(self, tier: Tier) -> Bool {
  claim if @free_buffers(tier) > 0 { result }
  claim result == @rings[Int(tier)].has_unused_end()

  @rings[Int(tier)].has_room()
}

pub fn SliceStore.record_count(self) -> Size { @slices.size }

pub fn SliceStore.get(self, record: u32) -> Slice {
  claim if @piece(record) is some(piece) {
    result.tier == piece.tier
      and result.span.buffer == piece.buffer
      and result.span.size == piece.bytes.size
      and result.next == @next(record)
  }

  @slices[record]
}

pub fn SliceStore.bytes(self, record: u32) -> [u8] {
  claim if @piece(record) is some(piece) { result == piece.bytes }

  slice = @slices[record]
  @rings[Int(slice.tier)].bytes(slice.span)
}

// Whether a slice is in the buffer that this ring's next bytes will go in.
pub fn SliceStore.is_in_open_buffer(self, record: u32, tier: Tier) -> Bool {
  slice = @slices[record]
  slice.tier == tier and @rings[Int(tier)].is_open(slice.span.buffer)
}

// Whether the next bytes in a slice's ring will go directly after it.
pub fn SliceStore.can_extend(self, record: u32) -> Bool {
  slice = @slices[record]
  @rings[Int(slice.tier)].can_extend(slice.span)
}

// Copies as many of the bytes as fit in one buffer to a new slice, and returns its record.
pub fn SliceStore.cut(edit self, tier: Tier, bytes: [u8]) -> u32 {
  require not bytes.is_empty()
  claim (old self).piece(result) is none and @changes_only(old self, result, result)
  claim @piece(result) is some(piece) and piece.tier == tier and piece.bytes.is_prefix_of(bytes)
  claim every record: u32 {
    if (old self).piece(record) is some(other) and @piece(result) is some(piece) {
      (old self).is_in_open_buffer(record, tier)
        == (other.tier == tier and other.buffer == piece.buffer)
    }
  }

  record = @take_vacant()
  @slices[record] = Slice { tier, span: @rings[Int(tier)].cut(bytes), next: no_slice }
  record
}

// Adds as many of the bytes as fit to a slice that `can_extend` accepts, and returns how many.
pub fn SliceStore.extend(edit self, record: u32, bytes: [u8]) -> u32 {
  claim min(bytes.size, 1) <= result <= bytes.size and @changes_only(old self, record, record)
  claim (old self).piece(record) is some(was)
    and @piece(record) == Piece { ..was, bytes: was.bytes + bytes[..result] }

  slice = @slices[record]
  span = @rings[Int(slice.tier)].extend(slice.span, bytes)
  @slices[record].span = span
  span.size - slice.span.size
}

pub fn SliceStore.link(edit self, record: u32, next: u32) {
  require @slices[record].span.size > 0
  claim @piece(record) == (old self).piece(record) and @next(record) == next
  claim @changes_only(old self, record, record)

  @slices[record].next = next
}

// Shortens a slice, and links the rest in after it as a new one, whose record it returns.
pub fn SliceStore.split(edit self, record: u32, front_size: u32) -> u32 {
  require 0 < front_size < @slices[record].span.size
  claim (old self).piece(result) is none and @changes_only(old self, record, result)
  claim (old self).piece(record) is some(was)
    and front_size < was.bytes.size
    and @piece(record) == Piece { ..was, bytes: was.bytes[..front_size] }
    and @piece(result) == Piece { ..was, record: result, bytes: was.bytes[front_size..] }
  claim @next(record) == result and @next(result) == (old self).next(record)

  added = @take_vacant()
  slice = @slices[record]
  (front, back) = @rings[Int(slice.tier)].split(slice.span, front_size)
  @slices[added] = Slice { ..slice, span: back }
  @slices[record] = Slice { ..slice, span: front, next: added }
  added
}

// Gives a slice back to its ring. It panics if that's been done already.
pub fn SliceStore.release(edit self, record: u32) {
  require @slices[record].span.size > 0
  claim @piece(record) is none and @changes_only(old self, record, record)

  edit slice = @slices[record]
  @rings[Int(slice.tier)].release(slice.span.buffer)
  slice.span.size = 0
  slice.next = replace(edit @first_vacant, record)
  @vacant = proof_only(@vacant + [record])
}

// Takes a record off the list of vacant ones, or else adds one.
fn SliceStore.take_vacant(edit self) -> u32 {
  claim result < @slices.size and @slices[result].span.size == 0 and not @vacant.has(result)
  claim identical(@rings, old @rings)
  claim @slices == old @slices
    or (result == old @slices.size and @slices == old @slices + [@slices[result]])

  record = @first_vacant
  if record == no_slice {
    @slices.push(Slice {
      tier: :small,
      span: Span { buffer: 0, offset: 0, size: 0 },
      next: no_slice,
    })

    return u32(@slices.size) - 1  // This panics before it could return no_slice.
  }

  @first_vacant = @slices[record].next
  @vacant = proof_only(@vacant[..@vacant.size - 1])
  record
}
