// A ring of equal buffers. Arrivals are copied to successive parts of one open buffer, and each
// buffer counts the slices that have been cut from it.
import ./positive { Positive }

// Some adjacent bytes in one of a ring's buffers.
pub data Span { buffer: u32, offset: u32, size: u32 }

pub type Ring {
  pub readonly buffer_size: Positive,
  memory: List<u8>,
  pub readonly slice_counts: List<u32>,
  // The buffer that came back last goes out first, since it's the likeliest to be in the cache.
  free: List<u32>,
  // The next bytes go in the last `room` bytes of this buffer. If room is 0, no buffer is open.
  open: u32 = 0,
  room: u32 = 0,
}
  // The free list has each buffer that has no slices, once, and no other.
  claim every buffer in @free { buffer < @slice_counts.size and @slice_counts[buffer] == 0 }
  claim every j in 0..@free.size {
    every i in 0..j { @free[i] != @free[j] }
  }
  claim @free.size == @slice_counts.count(count => count == 0)
  claim @memory.size == @slice_counts.size * @buffer_size
  claim @room <= @buffer_size
  claim @room == 0 or (@open < @slice_counts.size and @slice_counts[@open] > 0)

// Whether a byte of `memory` may belong to a slice. It's false in a buffer that has no slices, and
// in the part of the open buffer that hasn't been filled.
spec fn Ring.is_in_use(self, buffer: Int, offset: Int) -> Bool {
  0 <= buffer < @slice_counts.size
    and 0 <= offset < @buffer_size
    and @slice_counts[buffer] > 0
    and not (buffer == @open and offset >= @buffer_size - @room)
}

// Whether some buffer is free, or is open and has an end that hasn't been filled.
pub spec fn Ring.has_unused_end(self) -> Bool {
  any buffer in 0..@slice_counts.size { not @is_in_use(buffer, @buffer_size - 1) }
}

// Whether each byte that was in use is still in use, and is what it was.
spec fn Ring.keeps_bytes_of(self, before: Ring) -> Bool {
  every buffer in 0..before.slice_counts.size {
    every offset in 0..before.buffer_size {
      if before.is_in_use(buffer, offset) {
        at = buffer * before.buffer_size + offset
        @is_in_use(buffer, offset) and @memory.get(at) == before.memory.get(at)
      }
    }
  }
}

// Whether a span lies in the part of a buffer that's in use.
pub spec fn Ring.covers(self, span: Span) -> Bool {
  span.size > 0 and @is_in_use(span.buffer, span.offset + span.size - 1)
}

// The bytes in a span.
pub spec fn Ring.contents(self, span: Span) -> [u8] {
  opaque

  claim if @covers(span) { result.size == span.size }

  start = span.buffer * @buffer_size + span.offset
  if start + span.size <= @memory.size { @memory[start..start + span.size] } else { [] }
}

// Whether every span that was in use still is, with the same bytes, unless its buffer is now free.
pub spec fn Ring.keeps_spans_of(self, before: Ring) -> Bool {
  every span: Span {
    if before.covers(span) and @slice_counts.get(span.buffer) != 0 {
      @covers(span) and @contents(span) == before.contents(span)
    }
  }
}

pub fn Ring.new(buffer_size: Positive, buffer_count: u32) -> Ring {
  claim result.slice_counts.size == buffer_count and result.slice_counts.all(count => count == 0)

  Ring {
    buffer_size,
    memory: List.filled(Int(buffer_size) * buffer_count, u8(0)),
    slice_counts: List.filled(buffer_count, u32(0)),
    free: List.filled_by(buffer_count, buffer => u32(buffer)),
  }
}

pub fn Ring.free_count(self) -> Size {
  claim result == @slice_counts.count(count => count == 0)

  @free.size
}

pub fn Ring.has_room(self) -> Bool {
  claim result == @has_unused_end()

  @room > 0 or @free.size > 0
}

// Whether the next bytes will go in this buffer, which already has some.
pub fn Ring.is_open(self, buffer: u32) -> Bool { @room > 0 and @open == buffer }

// Whether the next bytes will go directly after these.
pub fn Ring.can_extend(self, span: Span) -> Bool {
  @is_open(span.buffer) and span.offset + span.size == @buffer_size - @room
}

pub fn Ring.bytes(self, span: Span) -> [u8] {
  claim result == @contents(span)

  start = Int(span.buffer) * @buffer_size + span.offset
  @memory[start..start + span.size]
}

// Copies as many of the bytes as fit in one buffer, and returns them as a new slice.
pub fn Ring.cut(edit self, bytes: [u8]) -> Span {
  require @has_room()
  claim @bytes(result) == bytes[..result.size]
  claim bytes.is_empty() or (@covers(result) and @contents(result) == bytes[..result.size])
  claim result.offset + result.size <= @buffer_size
  claim bytes.is_empty() or result.size > 0
  claim if old @room > 0 {
    result.buffer == old @open
  } else {
    (old @slice_counts)[result.buffer] == 0
  }

  // The new slice overlaps no other, and overwrites none.
  claim @keeps_bytes_of(old self) and @keeps_spans_of(old self)
  claim every at in result.offset..result.offset + result.size {
    @is_in_use(result.buffer, at) and not (old self).is_in_use(result.buffer, at)
  }

  claim @slice_counts
    == (old @slice_counts).with_item_at(result.buffer, (old @slice_counts)[result.buffer] + 1)

  if @room == 0 {
    @open = @free.pop() else panic("a ring with room has a free buffer")
    @room = @buffer_size
  }

  @slice_counts[@open] += 1
  offset = @buffer_size - @room
  size = @fill(bytes)
  if @slice_counts[@open] >= max_slices(@buffer_size) { @room = 0 }
  Span { buffer: @open, offset, size }
}

// Copies as many of the bytes as fit in the open buffer, and returns how many that was.
fn Ring.fill(edit self, bytes: [u8]) -> u32 {
  require @room > 0
  spec offset = old @buffer_size - old @room
  claim @open == old @open and @slice_counts == old @slice_counts
  claim @bytes(Span { buffer: @open, offset, size: result }) == bytes[..result]
  claim every at in offset..offset + result { @is_in_use(@open, at) }
  claim @keeps_bytes_of(old self) and @keeps_spans_of(old self)

  size = u32(min(bytes.size, Int(@room)))
  start = (Int(@open) + 1) * @buffer_size - @room
  @memory[start..start + size].copy_from(bytes[..size])
  @room -= size
  size
}

// Adds as many of the bytes as fit to the end of the newest slice, and returns the longer slice.
pub fn Ring.extend(edit self, span: Span, bytes: [u8]) -> Span {
  require @can_extend(span), span.size > 0
  claim result == Span { ..span, size: result.size }
  claim span.size + min(bytes.size, 1) <= result.size <= span.size + bytes.size
  claim @covers(result)
  claim @contents(result) == (old self).contents(span) + bytes[..result.size - span.size]
  claim @slice_counts == old @slice_counts and @keeps_spans_of(old self)

  Span { ..span, size: span.size + @fill(bytes) }
}

// Divides a slice in two, each of which has to be released.
pub fn Ring.split(edit self, span: Span, front_size: u32) -> (Span, Span) {
  require 0 < front_size < span.size, @slice_counts[span.buffer] > 0
  claim result.0 == Span { ..span, size: front_size } and result.1.buffer == span.buffer
  claim if (old self).covers(span) {
    whole = (old self).contents(span)
    @covers(result.0)
      and @contents(result.0) == whole[..front_size]
      and @covers(result.1)
      and @contents(result.1) == whole[front_size..]
  }

  claim @slice_counts
    == (old @slice_counts).with_item_at(span.buffer, (old @slice_counts)[span.buffer] + 1)
  claim @keeps_bytes_of(old self) and @keeps_spans_of(old self)

  @slice_counts[span.buffer] += 1
  back = Span { ..span, offset: span.offset + front_size, size: span.size - front_size }
  (Span { ..span, size: front_size }, back)
}

// Takes back one slice, and its buffer too if that was the last.
pub fn Ring.release(edit self, buffer: u32) {
  claim @slice_counts == (old @slice_counts).with_item_at(buffer, (old @slice_counts)[buffer] - 1)
  claim @memory == old @memory and @keeps_spans_of(old self)
  claim every other in 0..@slice_counts.size {
    every at in 0..@buffer_size {
      if @slice_counts[other] > 0 and (old self).is_in_use(other, at) { @is_in_use(other, at) }
    }
  }

  @slice_counts[buffer] -= 1
  if @slice_counts[buffer] > 0 { return }
  if buffer == @open { @room = 0 }
  @free.push(buffer)
}

// A buffer with this many slices counts as full. Otherwise a flood of one-byte arrivals could need
// twenty times the rings' memory to record its slices.
fn max_slices(buffer_size: Positive) -> u32 { max(buffer_size / 16, 16) }
