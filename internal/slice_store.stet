// The three rings, and a record for each slice that's been cut from them. Each record has a link to
// another, which the pool uses to make lists.
import ./ring { Ring, Span }

pub type Tier = small | medium | large

// Ends the list of vacant records.
const no_slice: u32 = 0xffff_ffff

// A record is vacant if its span is empty.
pub data Slice { tier: Tier, span: Span, next: u32 }

pub type SliceStore { rings: [Ring; 3], slices: List<Slice> = [], first_vacant: u32 = no_slice }

pub fn SliceStore.new(take small: Ring, take medium: Ring, take large: Ring) -> SliceStore {
  SliceStore { rings: [small, medium, large] }
}

pub fn SliceStore.free_buffers(self, tier: Tier) -> Size { @rings[Int(tier)].free_count() }

pub fn SliceStore.has_room(self, tier: Tier) -> Bool { @rings[Int(tier)].has_room() }

pub fn SliceStore.record_count(self) -> Size { @slices.size }

pub fn SliceStore.get(self, record: u32) -> Slice { @slices[record] }

pub fn SliceStore.bytes(self, record: u32) -> [u8] {
  slice = @slices[record]
  @rings[Int(slice.tier)].bytes(slice.span)
}

// Whether a slice is in the buffer that this ring's next bytes will go in.
pub fn SliceStore.is_in_open_buffer(self, record: u32, tier: Tier) -> Bool {
  slice = @slices[record]
  slice.tier == tier and @rings[Int(tier)].is_open(slice.span.buffer)
}

// Whether the next bytes in a slice's ring will go directly after it.
pub fn SliceStore.can_extend(self, record: u32) -> Bool {
  slice = @slices[record]
  @rings[Int(slice.tier)].can_extend(slice.span)
}

// Copies as many of the bytes as fit in one buffer to a new slice, and returns its record.
pub fn SliceStore.cut(edit self, tier: Tier, bytes: [u8]) -> u32 {
  require not bytes.is_empty()

  record = @take_vacant()
  @slices[record] = Slice { tier, span: @rings[Int(tier)].cut(bytes), next: no_slice }
  record
}

// Adds as many of the bytes as fit to a slice that `can_extend` accepts, and returns how many.
pub fn SliceStore.extend(edit self, record: u32, bytes: [u8]) -> u32 {
  slice = @slices[record]
  span = @rings[Int(slice.tier)].extend(slice.span, bytes)
  @slices[record].span = span
  span.size - slice.span.size
}

pub fn SliceStore.link(edit self, record: u32, next: u32) {
  require @slices[record].span.size > 0

  @slices[record].next = next
}

// Shortens a slice, and links the rest in after it as a new one, whose record it returns.
pub fn SliceStore.split(edit self, record: u32, front_size: u32) -> u32 {
  require 0 < front_size < @slices[record].span.size

  added = @take_vacant()
  slice = @slices[record]
  (front, back) = @rings[Int(slice.tier)].split(slice.span, front_size)
  @slices[added] = Slice { ..slice, span: back }
  @slices[record] = Slice { ..slice, span: front, next: added }
  added
}

// Gives a slice back to its ring. It panics if that's been done already.
pub fn SliceStore.release(edit self, record: u32) {
  require @slices[record].span.size > 0

  edit slice = @slices[record]
  @rings[Int(slice.tier)].release(slice.span.buffer)
  slice.span.size = 0
  slice.next = replace(edit @first_vacant, record)
}

// Takes a record off the list of vacant ones, or else adds one.
fn SliceStore.take_vacant(edit self) -> u32 {
  record = @first_vacant
  if record == no_slice {
    @slices.push(Slice {
      tier: :small,
      span: Span { buffer: 0, offset: 0, size: 0 },
      next: no_slice,
    })

    return u32(@slices.size) - 1  // This panics before it could return no_slice.
  }

  @first_vacant = @slices[record].next
  record
}
