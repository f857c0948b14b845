// The three rings, and the linked lists of slices that are cut from them.
import ./ring { Ring, Span }

pub type Tier = small | medium | large

// Ends the list of vacant slice records.
const no_slice: u32 = 0xffff_ffff

type Slice { tier: Tier, span: Span, next: u32 }

// Some slices, in order. `first` and `last` mean nothing while it's empty.
pub type SliceList {
  first: u32 = 0,
  last: u32 = 0,
  pub readonly size: u32 = 0,
  // A buffer counts again if the list leaves it and comes back, so this is never too low.
  pub readonly buffers: u32 = 0,
}

pub fn SliceList.empty() -> SliceList { SliceList {} }

pub type Pool { rings: [Ring; 3], slices: List<Slice> = [], first_vacant: u32 = no_slice }

pub fn Pool.new(take small: Ring, take medium: Ring, take large: Ring) -> Pool {
  Pool { rings: [small, medium, large] }
}

pub fn Pool.free_buffers(self, tier: Tier) -> Size { @rings[Int(tier)].free_count() }

pub fn Pool.has_room(self) -> Bool { @rings.any(ring => ring.has_room()) }

// Copies bytes to the end of a list, and returns how many. It stops early only if every ring is
// full, or if the list would have to be in more than `max_buffers` buffers.
pub fn Pool.append(
  edit self,
  edit list: SliceList,
  bytes: [u8],
  preferred: Tier,
  max_buffers: Int,
) -> Size {
  var copied = 0
  while copied < bytes.size {
    tier = @tier_with_room(preferred) else break
    size = if @ends_in_open_buffer(list, tier) {
      @add_in_same_buffer(edit list, bytes[copied..], tier)
    } else {
      if list.buffers >= max_buffers { break }
      list.buffers += 1
      @add_slice(edit list, bytes[copied..], tier)
    }

    list.size += size
    copied += size
  }

  copied
}

// Removes the first bytes of a list, and returns them as a list of their own.
pub fn Pool.split_front(edit self, edit list: SliceList, size: u32) -> SliceList {
  require 0 < size <= list.size

  if size == list.size { return replace(edit list, SliceList.empty()) }
  var last = list.first, left = size, buffers: u32 = 1
  while @slices[last].span.size < left {
    left -= @slices[last].span.size
    if @next_is_in_other_buffer(last) { buffers += 1 }
    last = @slices[last].next
  }

  if @slices[last].span.size > left {
    back = @split_slice(last, left)
    if list.last == last { list.last = back }
  }

  front = SliceList { first: list.first, last, size, buffers }
  list.first = @slices[last].next
  list.size -= size
  list.buffers -= if @next_is_in_other_buffer(last) { buffers } else { buffers - 1 }
  front
}

// Gives back each slice of a list, which mustn't be used again.
pub fn Pool.release(edit self, list: SliceList) {
  var at = list.first, left = list.size
  while left > 0 {
    edit slice = @slices[at]
    @rings[Int(slice.tier)].release(slice.span.buffer)
    left -= slice.span.size
    next = replace(edit slice.next, @first_vacant)
    @first_vacant = at
    at = next
  }
}

// Yields the bytes of each slice of a list, without copying them. No slice is empty.
pub type Slices { pool: read Pool, at: u32, left: u32 }

pub Slices is Iterator {
  fn next(edit self) -> [u8]? {
    if @left == 0 { return none }
    slice = @pool.slices[@at]
    @at = slice.next
    @left -= slice.span.size
    @pool.rings[Int(slice.tier)].bytes(slice.span)
  }
}

pub fn Pool.slices_of(self, list: SliceList) -> Slices {
  Slices { pool: self, at: list.first, left: list.size }
}

// A buffer of the wrong size is better than making a connection wait.
table fallbacks(preferred: Tier) -> [Tier; 2] {
  :small  => [:medium, :large]
  :medium => [:large, :small]
  :large  => [:medium, :small]
}

fn Pool.tier_with_room(self, preferred: Tier) -> Tier? {
  if @rings[Int(preferred)].has_room() { return preferred }
  for tier in fallbacks(preferred) {
    if @rings[Int(tier)].has_room() { return tier }
  }

  none
}

fn Pool.ends_in_open_buffer(self, list: SliceList, tier: Tier) -> Bool {
  if list.size == 0 { return false }
  last = @slices[list.last]
  last.tier == tier and @rings[Int(tier)].is_open(last.span.buffer)
}

// Grows the list's last slice, unless other bytes have been put after it.
fn Pool.add_in_same_buffer(edit self, edit list: SliceList, bytes: [u8], tier: Tier) -> u32 {
  if not @rings[Int(tier)].can_extend(@slices[list.last].span) {
    return @add_slice(edit list, bytes, tier)
  }

  span = @slices[list.last].span
  @slices[list.last].span = @rings[Int(tier)].extend(span, bytes)
  @slices[list.last].span.size - span.size
}

fn Pool.add_slice(edit self, edit list: SliceList, bytes: [u8], tier: Tier) -> u32 {
  span = @rings[Int(tier)].cut(bytes)
  added = @record(Slice { tier, span, next: no_slice })
  if list.size == 0 { list.first = added } else { @slices[list.last].next = added }
  list.last = added
  span.size
}

fn Pool.next_is_in_other_buffer(self, at: u32) -> Bool {
  slice = @slices[at]
  next = @slices[slice.next]
  next.tier != slice.tier or next.span.buffer != slice.span.buffer
}

// Shortens a slice, and links the rest in after it as a new one, whose index it returns.
fn Pool.split_slice(edit self, at: u32, front_size: u32) -> u32 {
  slice = @slices[at]
  (front, back) = @rings[Int(slice.tier)].split(slice.span, front_size)
  added = @record(Slice { ..slice, span: back })
  @slices[at] = Slice { ..slice, span: front, next: added }
  added
}

// Stores a slice in a vacant record, or else a new one, and returns its index.
fn Pool.record(edit self, slice: Slice) -> u32 {
  index = @first_vacant
  if index == no_slice {
    @slices.push(slice)
    return u32(@slices.size) - 1  // This panics before it could return no_slice.
  }

  @first_vacant = replace(edit @slices[index], slice).next
  index
}
