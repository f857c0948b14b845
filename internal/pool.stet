// The linked lists of slices that hold each connection's bytes.
part proofs/pool

import ./pieces { buffers_of, bytes_of }
import ./ring { Ring }
import ./slice_store { Piece, SliceStore, Tier }

// Some slices, in order. `first` and `last` mean nothing while it's empty.
pub type SliceList {
  first: u32 = 0,
  last: u32 = 0,
  pub readonly size: u32 = 0,
  // A buffer counts again if the list leaves it and comes back, so this is never too low.
  pub readonly buffers: u32 = 0,
}

pub fn SliceList.empty() -> SliceList { SliceList {} }

// Whether a list's ends and totals are those of these slices.
pub spec fn SliceList.describes(self, pieces: [Piece]) -> Bool {
  @size == bytes_of(pieces).size
    and @buffers == buffers_of(pieces).size
    and (@size == 0) == pieces.is_empty()
    and (pieces.is_empty()
      or (@first == pieces[0].record and @last == pieces[pieces.size - 1].record))
}

// Proofs know a list by who has it: the connection in a slot, or the nth chain that was read.
pub spec type Holder = slot(Int) | chain(Int)

spec data Held { pieces: List<Piece> }

pub type Pool {
  pub readonly store: SliceStore,
  lists: ProofOnly<SpecMap<Holder, Held>> = proof_only(SpecMap<Holder, Held>()),
}

pub spec fn Pool.pieces(self, holder: Holder) -> [Piece] {
  if @lists.get(holder) is some(held) { held.pieces } else { [] }
}

spec fn Pool.lists_with(self, holder: Holder, pieces: [Piece]) -> SpecMap<Holder, Held> {
  @lists.with_entry(holder, Held { pieces })
}

// Each slice in the store is in exactly one list, and the links follow the lists. This isn't a
// claim of the type, since a list from another pool would break it.
pub spec fn Pool.is_valid(self) -> Bool {
  opaque

  (every holder: Holder { @is_stored(@pieces(holder)) })
    and (every holder: Holder {
      every other: Holder {
        holder == other or are_apart(@pieces(holder), @pieces(other))
      }
    })
    and every record: u32 {
      if @store.piece(record) is some(piece) {
        any holder: Holder { @pieces(holder).has(piece) }
      }
    }
}

// Whether the store has these slices, each once, and each is linked to the next.
spec fn Pool.is_stored(self, pieces: [Piece]) -> Bool {
  (every piece in pieces { @store.piece(piece.record) == piece })
    and (every at in 1..pieces.size { @store.next(pieces[at - 1].record) == pieces[at].record })
    and every j in 0..pieces.size {
      every i in 0..j { pieces[i].record != pieces[j].record }
    }
}

spec fn are_apart(some_pieces: [Piece], others: [Piece]) -> Bool {
  every piece in some_pieces {
    every other in others { piece.record != other.record }
  }
}

// Whether the pool is valid, and this is the list that it has for this holder.
pub spec fn Pool.has(self, holder: Holder, list: SliceList) -> Bool {
  @is_valid() and list.describes(@pieces(holder))
}

// Whether all but these two holders have the slices and the bytes that they had.
pub spec fn Pool.changes_only(self, before: Pool, one: Holder, other: Holder) -> Bool {
  @store.has_buffers_of(before.store) and every holder: Holder {
    holder == one or holder == other or @pieces(holder) == before.pieces(holder)
  }
}

pub fn Pool.new(take small: Ring, take medium: Ring, take large: Ring) -> Pool {
  proved require every ring in [small, medium, large] { ring.slice_counts.all(count => count == 0) }
  claim result.is_valid() and every holder: Holder { result.pieces(holder).is_empty() }

  Pool { store: SliceStore.new(small, medium, large) }
}

pub fn Pool.free_buffers(self, tier: Tier) -> Size { @store.free_buffers(tier) }

pub fn Pool.has_room(self) -> Bool { Tier.all.any(tier => @store.has_room(tier)) }

// Copies bytes to the end of a list, and returns how many. It stops early only if every ring is
// full, or if the list would have to be in more than `max_buffers` buffers.
pub fn Pool.append(
  edit self,
  holder: ProofOnly<Holder>,
  edit list: SliceList,
  bytes: [u8],
  preferred: Tier,
  max_buffers: Int,
) -> Size {
  spec was_valid = (old self).has(holder, old list)
  claim result <= bytes.size and list.size == old list.size + result
  claim old list.buffers <= list.buffers <= max(old list.buffers, max_buffers)
  claim result == bytes.size or list.buffers >= max_buffers or not @has_room()
  claim @changes_only(old self, holder, holder)
  claim if was_valid {
    @has(holder, list)
      and bytes_of(@pieces(holder)) == bytes_of((old self).pieces(holder)) + bytes[..result]
  }

  var copied = 0
  while copied < bytes.size {
    invariant 0 <= copied <= bytes.size and list.size == old list.size + copied
    invariant old list.buffers <= list.buffers <= max(old list.buffers, max_buffers)
    invariant @changes_only(old self, holder, holder)
    invariant if was_valid {
      @has(holder, list)
        and bytes_of(@pieces(holder)) == bytes_of((old self).pieces(holder)) + bytes[..copied]
    }

    tier = @tier_with_room(preferred) else break
    is_same_buffer = @ends_in_open_buffer(list, tier)
    if not is_same_buffer and list.buffers >= max_buffers { break }

    // The last slice grows, unless other bytes have been put after it.
    copied += if is_same_buffer and @store.can_extend(list.last) {
      @extend_last(holder, edit list, bytes[copied..])
    } else {
      @add_slice(holder, edit list, bytes[copied..], tier)
    }
  }

  copied
}

// Removes the first bytes of a list, and returns them as a list of their own.
pub fn Pool.split_front(edit self, edit list: SliceList, size: u32) -> SliceList {
  require 0 < size <= list.size

  if size == list.size { return replace(edit list, SliceList.empty()) }
  var last = list.first, left = size, buffers: u32 = 1
  while @store.get(last).span.size < left {
    left -= @store.get(last).span.size
    if @next_is_in_other_buffer(last) { buffers += 1 }
    last = @store.get(last).next
  }

  if @store.get(last).span.size > left {
    back = @store.split(last, left)
    if list.last == last { list.last = back }
  }

  front = SliceList { first: list.first, last, size, buffers }
  list.first = @store.get(last).next
  list.size -= size
  list.buffers -= if @next_is_in_other_buffer(last) { buffers } else { buffers - 1 }
  front
}

// Gives back each slice of a list, which mustn't be used again.
pub fn Pool.release(edit self, holder: ProofOnly<Holder>, list: SliceList) {
  spec was_valid = (old self).has(holder, list)
  claim @changes_only(old self, holder, holder)
  claim if was_valid { @is_valid() and @pieces(holder).is_empty() }

  var at = list.first, left = list.size
  while left > 0 {
    spec rest = @pieces(holder)

    invariant @changes_only(old self, holder, holder)
    invariant if was_valid {
      @is_valid()
        and left == bytes_of(rest).size
        and if rest.first() is some(first) { at == first.record and left > 0 }
    }

    slice = @store.get(at)
    spec before = self
    @store.release(at)
    @lists = proof_only(@lists_with(holder, rest[min(1, rest.size)..]))
    proof if was_valid {
      list_is_stored(before, holder)
      stays_valid(before, self, holder, at, at)
    }

    left -= slice.span.size
    at = slice.next
  }
}

// Yields the bytes of each slice of a list, without copying them. No slice is empty.
pub type Slices { pool: read Pool, at: u32, left: u32 }

pub Slices is Iterator {
  fn next(edit self) -> [u8]? {
    if @left == 0 { return none }
    slice = @pool.store.get(@at)
    @left -= slice.span.size
    @pool.store.bytes(replace(edit @at, slice.next))
  }
}

pub fn Pool.slices_of(self, list: SliceList) -> Slices {
  Slices { pool: self, at: list.first, left: list.size }
}

// A buffer of the wrong size is better than making a connection wait.
table fallbacks(preferred: Tier) -> [Tier; 2] {
  :small  => [:medium, :large]
  :medium => [:large, :small]
  :large  => [:medium, :small]
}

fn Pool.tier_with_room(self, preferred: Tier) -> Tier? {
  if @store.has_room(preferred) { return preferred }
  for tier in fallbacks(preferred) {
    if @store.has_room(tier) { return tier }
  }

  none
}

fn Pool.ends_in_open_buffer(self, list: SliceList, tier: Tier) -> Bool {
  list.size > 0 and @store.is_in_open_buffer(list.last, tier)
}

fn Pool.extend_last(
  edit self,
  holder: ProofOnly<Holder>,
  edit list: SliceList,
  bytes: [u8],
) -> u32 {
  require list.size > 0
  spec before = (old self).pieces(holder)
  claim result <= bytes.size and list.size == old list.size + result
  claim list.buffers == old list.buffers and @changes_only(old self, holder, holder)
  claim if (old self).has(holder, old list) {
    @has(holder, list) and bytes_of(@pieces(holder)) == bytes_of(before) + bytes[..result]
  }

  size = @store.extend(list.last, bytes)
  list.size += size
  @lists = proof_only(@lists_with(holder, before[..max(before.size - 1, 0)] + @stored(list.last)))
  proof if (old self).has(holder, old list) {
    list_is_stored(old self, holder)
    now = @pieces(holder)
    prove now.size == before.size and now[..now.size - 1] == before[..before.size - 1]
    prove @is_stored(now)
    stays_valid(old self, self, holder, list.last, list.last)
    prove buffers_of(now) == buffers_of(before)
    prove bytes_of(now) == bytes_of(before) + bytes[..size]
  }

  size
}

fn Pool.add_slice(
  edit self,
  holder: ProofOnly<Holder>,
  edit list: SliceList,
  bytes: [u8],
  tier: Tier,
) -> u32 {
  spec before = (old self).pieces(holder)
  claim result <= bytes.size and list.size == old list.size + result
  claim list.buffers
    == old list.buffers + if (old self).ends_in_open_buffer(old list, tier) { 0 } else { 1 }
  claim @changes_only(old self, holder, holder)
  claim if (old self).has(holder, old list) {
    @has(holder, list) and bytes_of(@pieces(holder)) == bytes_of(before) + bytes[..result]
  }

  if not @ends_in_open_buffer(list, tier) { list.buffers += 1 }
  added = @store.cut(tier, bytes)
  size = @store.get(added).span.size
  if list.size == 0 { list.first = added } else { @store.link(list.last, added) }
  list.last = added
  list.size += size
  @lists = proof_only(@lists_with(holder, before + @stored(added)))
  proof if (old self).has(holder, old list) {
    list_is_stored(old self, holder)
    now = @pieces(holder)
    prove now.size == before.size + 1 and now[..before.size] == before
    prove @is_stored(now)
    stays_valid(
      old self,
      self,
      holder,
      added,
      if before.is_empty() { added } else { old list.last },
    )
    prove buffers_of(now).size == list.buffers
    prove bytes_of(now) == bytes_of(before) + bytes[..size]
  }

  size
}

// The slice in a record, as a list of one, or of none if it's vacant.
spec fn Pool.stored(self, record: u32) -> [Piece] {
  if @store.piece(record) is some(piece) { [piece] } else { [] }
}

fn Pool.next_is_in_other_buffer(self, at: u32) -> Bool {
  slice = @store.get(at)
  next = @store.get(slice.next)
  next.tier != slice.tier or next.span.buffer != slice.span.buffer
}
