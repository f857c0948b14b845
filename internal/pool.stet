// The linked lists of slices that hold each connection's bytes.
import ./ring { Ring }
import ./slice_store { SliceStore, Tier }

// Some slices, in order. `first` and `last` mean nothing while it's empty.
pub type SliceList {
  first: u32 = 0,
  last: u32 = 0,
  pub readonly size: u32 = 0,
  // A buffer counts again if the list leaves it and comes back, so this is never too low.
  pub readonly buffers: u32 = 0,
}

pub fn SliceList.empty() -> SliceList { SliceList {} }

pub type Pool { store: SliceStore }

pub fn Pool.new(take small: Ring, take medium: Ring, take large: Ring) -> Pool {
  proved require every ring in [small, medium, large] { ring.slice_counts.all(count => count == 0) }

  Pool { store: SliceStore.new(small, medium, large) }
}

pub fn Pool.free_buffers(self, tier: Tier) -> Size { @store.free_buffers(tier) }

pub fn Pool.has_room(self) -> Bool { Tier.all.any(tier => @store.has_room(tier)) }

// Copies bytes to the end of a list, and returns how many. It stops early only if every ring is
// full, or if the list would have to be in more than `max_buffers` buffers.
pub fn Pool.append(
  edit self,
  edit list: SliceList,
  bytes: [u8],
  preferred: Tier,
  max_buffers: Int,
) -> Size {
  var copied = 0
  while copied < bytes.size {
    tier = @tier_with_room(preferred) else break
    is_same_buffer = @ends_in_open_buffer(list, tier)
    if not is_same_buffer and list.buffers >= max_buffers { break }

    // The last slice grows, unless other bytes have been put after it.
    copied += if is_same_buffer and @store.can_extend(list.last) {
      @extend_last(edit list, bytes[copied..])
    } else {
      @add_slice(edit list, bytes[copied..], tier)
    }
  }

  copied
}

// Removes the first bytes of a list, and returns them as a list of their own.
pub fn Pool.split_front(edit self, edit list: SliceList, size: u32) -> SliceList {
  require 0 < size <= list.size

  if size == list.size { return replace(edit list, SliceList.empty()) }
  var last = list.first, left = size, buffers: u32 = 1
  while @store.get(last).span.size < left {
    left -= @store.get(last).span.size
    if @next_is_in_other_buffer(last) { buffers += 1 }
    last = @store.get(last).next
  }

  if @store.get(last).span.size > left {
    back = @store.split(last, left)
    if list.last == last { list.last = back }
  }

  front = SliceList { first: list.first, last, size, buffers }
  list.first = @store.get(last).next
  list.size -= size
  list.buffers -= if @next_is_in_other_buffer(last) { buffers } else { buffers - 1 }
  front
}

// Gives back each slice of a list, which mustn't be used again.
pub fn Pool.release(edit self, list: SliceList) {
  var at = list.first, left = list.size
  while left > 0 {
    slice = @store.get(at)
    @store.release(at)
    left -= slice.span.size
    at = slice.next
  }
}

// Yields the bytes of each slice of a list, without copying them. No slice is empty.
pub type Slices { pool: read Pool, at: u32, left: u32 }

pub Slices is Iterator {
  fn next(edit self) -> [u8]? {
    if @left == 0 { return none }
    slice = @pool.store.get(@at)
    @left -= slice.span.size
    @pool.store.bytes(replace(edit @at, slice.next))
  }
}

pub fn Pool.slices_of(self, list: SliceList) -> Slices {
  Slices { pool: self, at: list.first, left: list.size }
}

// A buffer of the wrong size is better than making a connection wait.
table fallbacks(preferred: Tier) -> [Tier; 2] {
  :small  => [:medium, :large]
  :medium => [:large, :small]
  :large  => [:medium, :small]
}

fn Pool.tier_with_room(self, preferred: Tier) -> Tier? {
  if @store.has_room(preferred) { return preferred }
  for tier in fallbacks(preferred) {
    if @store.has_room(tier) { return tier }
  }

  none
}

fn Pool.ends_in_open_buffer(self, list: SliceList, tier: Tier) -> Bool {
  list.size > 0 and @store.is_in_open_buffer(list.last, tier)
}

fn Pool.extend_last(edit self, edit list: SliceList, bytes: [u8]) -> u32 {
  size = @store.extend(list.last, bytes)
  list.size += size
  size
}

fn Pool.add_slice(edit self, edit list: SliceList, bytes: [u8], tier: Tier) -> u32 {
  if not @ends_in_open_buffer(list, tier) { list.buffers += 1 }
  added = @store.cut(tier, bytes)
  size = @store.get(added).span.size
  if list.size == 0 { list.first = added } else { @store.link(list.last, added) }
  list.last = added
  list.size += size
  size
}

fn Pool.next_is_in_other_buffer(self, at: u32) -> Bool {
  slice = @store.get(at)
  next = @store.get(slice.next)
  next.tier != slice.tier or next.span.buffer != slice.span.buffer
}
