// The linked lists of slices that hold each connection's bytes.
part proofs/pool

import ./pieces {
  Place, buffers_of, buffers_of_joined, bytes_of, halving_keeps_totals, lies_in, lies_within,
}
import ./ring { Ring }
import ./slice_store { Piece, SliceStore, Tier, free_when_unused }

// Some slices, in order. `first` and `last` mean nothing while it's empty.
pub type SliceList {
  first: u32 = 0,
  last: u32 = 0,
  pub readonly size: u32 = 0,
  // A buffer counts again if the list leaves it and comes back, so this is never too low.
  pub readonly buffers: u32 = 0,
}

pub fn SliceList.empty() -> SliceList { SliceList {} }

// Whether a list's ends and totals are those of these slices.
pub spec fn SliceList.describes(self, pieces: [Piece]) -> Bool {
  @size == bytes_of(pieces).size
    and @buffers == buffers_of(pieces).size
    and (@size == 0) == pieces.is_empty()
    and (pieces.is_empty()
      or (@first == pieces[0].record and @last == pieces[pieces.size - 1].record))
}

// Proofs know a list by who has it: the connection in a slot, or the nth chain that was read.
pub spec type Holder = slot(Int) | chain(Int)

spec data Held { pieces: List<Piece> }

pub type Pool {
  pub readonly store: SliceStore,
  lists: ProofOnly<SpecMap<Holder, Held>> = proof_only(SpecMap<Holder, Held>()),
}

pub spec fn Pool.pieces(self, holder: Holder) -> [Piece] {
  if @lists.get(holder) is some(held) { held.pieces } else { [] }
}

spec fn Pool.lists_with(self, holder: Holder, pieces: [Piece]) -> SpecMap<Holder, Held> {
  @lists.with_entry(holder, Held { pieces })
}

spec fn Pool.lists_split(self, holder: Holder, count: Int, heir: Holder) -> SpecMap<Holder, Held> {
  all = @pieces(holder)
  at = max(0, min(count, all.size))
  @lists_with(holder, all[at..]).with_entry(heir, Held { pieces: all[..at] })
}

// Each slice in the store is in exactly one list, and the links follow the lists. This isn't a
// claim of the type, since a list from another pool would break it.
pub spec fn Pool.is_valid(self) -> Bool {
  opaque

  (every holder: Holder { @is_stored(@pieces(holder)) })
    and (every holder: Holder {
      every other: Holder {
        holder == other or are_apart(@pieces(holder), @pieces(other))
      }
    })
    and every record: u32 {
      if @store.piece(record) is some(piece) {
        any holder: Holder { @pieces(holder).has(piece) }
      }
    }
}

// Whether the store has these slices, each once, and each is linked to the next.
spec fn Pool.is_stored(self, pieces: [Piece]) -> Bool {
  (every piece in pieces { @store.piece(piece.record) == piece })
    and (every at in 1..pieces.size { @store.next(pieces[at - 1].record) == pieces[at].record })
    and every j in 0..pieces.size {
      every i in 0..j { pieces[i].record != pieces[j].record }
    }
}

spec fn are_apart(some_pieces: [Piece], others: [Piece]) -> Bool {
  every piece in some_pieces {
    every other in others { piece.record != other.record }
  }
}

// Whether the pool is valid, and this is the list that it has for this holder.
pub spec fn Pool.has(self, holder: Holder, list: SliceList) -> Bool {
  @is_valid() and list.describes(@pieces(holder))
}

// Whether all but these two holders have the slices and the bytes that they had.
pub spec fn Pool.changes_only(self, before: Pool, one: Holder, other: Holder) -> Bool {
  @store.has_buffers_of(before.store) and every holder: Holder {
    holder == one or holder == other or @pieces(holder) == before.pieces(holder)
  }
}

// A buffer is back in its ring exactly when no list has a slice in it.
pub proof fn free_when_unheld(pool: Pool, place: Place) {
  require pool.is_valid(), place.buffer < pool.store.buffer_count(place.tier)
  claim pool.store.is_free(place.tier, place.buffer)
    == every holder: Holder { not lies_in(pool.pieces(holder), place) }

  free_when_unused(pool.store, place.tier, place.buffer)
}

pub fn Pool.new(take small: Ring, take medium: Ring, take large: Ring) -> Pool {
  claim result.is_valid() and every holder: Holder { result.pieces(holder).is_empty() }
  claim every tier: Tier {
    result.store.buffer_count(tier) == [small, medium, large][Int(tier)].slice_counts.size
  }

  Pool { store: SliceStore.new(small, medium, large) }
}

pub fn Pool.free_buffers(self, tier: Tier) -> Size { @store.free_buffers(tier) }

pub fn Pool.has_room(self) -> Bool {
  claim result == any tier: Tier { @store.has_room(tier) }

  Tier.all.any(tier => @store.has_room(tier))
}

// Copies bytes to the end of a list, and returns how many. It stops early only if every ring is
// full, or if the list would have to be in more than `max_buffers` buffers.
pub fn Pool.append(
  edit self,
  holder: ProofOnly<Holder>,
  edit list: SliceList,
  bytes: [u8],
  preferred: Tier,
  max_buffers: Int,
) -> Size {
  spec was_valid = (old self).has(holder, old list)
  claim result <= bytes.size and list.size == old list.size + result
  claim old list.buffers <= list.buffers <= max(old list.buffers, max_buffers)
  claim terminates
  claim result == bytes.size or list.buffers >= max_buffers or not @has_room()
  claim @changes_only(old self, holder, holder)
  claim if was_valid {
    @has(holder, list)
      and bytes_of(@pieces(holder)) == bytes_of((old self).pieces(holder)) + bytes[..result]
  }

  claim if was_valid and list.buffers == old list.buffers {
    lies_within(@pieces(holder), (old self).pieces(holder))
  }

  var copied = 0
  while copied < bytes.size {
    tier = @tier_with_room(preferred) else break
    is_same_buffer = @ends_in_open_buffer(list, tier)
    if not is_same_buffer and list.buffers >= max_buffers { break }

    // The last slice grows, unless other bytes have been put after it.
    copied += if is_same_buffer and @store.can_extend(list.last) {
      @extend_last(holder, edit list, bytes[copied..])
    } else {
      @add_slice(holder, edit list, bytes[copied..], tier)
    }
  }

  copied
}

// Removes the first bytes of a list, and returns them as a list of their own, for the heir to hold.
pub fn Pool.split_front(
  edit self,
  holder: ProofOnly<Holder>,
  edit list: SliceList,
  size: u32,
  heir: ProofOnly<Holder>,
) -> SliceList {
  require 0 < size <= list.size
  spec before = (old self).pieces(holder)
  spec was_valid = (old self).has(holder, old list) and (old self).pieces(heir).is_empty()
  claim result.size == size and list.size == old list.size - size
  claim result.buffers + list.buffers >= old list.buffers
  claim @changes_only(old self, holder, heir)
  claim if was_valid {
    @has(heir, result)
      and @has(holder, list)
      and bytes_of(@pieces(heir)) + bytes_of(@pieces(holder)) == bytes_of(before)
  }

  claim if was_valid {
    lies_within(@pieces(heir), before) and lies_within(@pieces(holder), before)
  }

  if size == list.size {
    @lists = proof_only(@lists_split(holder, before.size, heir))
    proof if was_valid { split_stays_valid(old self, self, holder, before.size, heir) }
    return replace(edit list, SliceList.empty())
  }

  proof if was_valid { list_is_stored(self, holder) }
  var last = list.first, left = size, buffers: u32 = 1
  spec var position = 0
  while @store.get(last).span.size < left {
    invariant left > 0 and buffers > 0 and position >= 0
    invariant if was_valid {
      position < before.size
        and last == before[position].record
        and bytes_of(before[..position]).size + left == size
        and buffers == buffers_of(before[..position + 1]).size
    }

    prove if was_valid {
      bytes_of(before[..position + 1]) == bytes_of(before[..position]) + before[position].bytes
    }

    prove if was_valid { position + 1 < before.size }
    prove if was_valid {
      before[..position + 2][..position + 1] == before[..position + 1]
    }

    left -= @store.get(last).span.size
    if @next_is_in_other_buffer(last) { buffers += 1 }
    last = @store.get(last).next
    spec position += 1
  }

  prove if was_valid { before.find_where(piece => piece.record == last) == position }
  if @store.get(last).span.size > left { @split_slice(holder, edit list, last, left) }

  spec whole = self
  spec all = @pieces(holder)
  proof if was_valid {
    list_is_stored(self, holder)
    prove position < all.size and all[position].record == last
    prove bytes_of(all[..position + 1]) == bytes_of(before[..position]) + all[position].bytes
    prove bytes_of(all[..position + 1]).size == size
    prove buffers_of(all[..position + 1]).size == buffers
    prove position + 1 < all.size
    prove all[..position + 1] + all[position + 1..] == all
    prove bytes_of(all[..position + 1]) + bytes_of(all[position + 1..]) == bytes_of(all)
    buffers_of_joined(all[..position + 1], all[position + 1..])
  }

  front = SliceList { first: list.first, last, size, buffers }
  list.first = @store.get(last).next
  list.size -= size
  list.buffers -= if @next_is_in_other_buffer(last) { buffers } else { buffers - 1 }
  @lists = proof_only(@lists_split(holder, position + 1, heir))
  proof if was_valid {
    split_stays_valid(whole, self, holder, position + 1, heir)
    prove @pieces(holder) == all[position + 1..]
    prove whole.store.piece(last) == all[position]
      and whole.store.next(last) == all[position + 1].record
    prove whole.store.piece(all[position + 1].record) == all[position + 1]
    prove list.buffers == buffers_of(all[position + 1..]).size
  }

  front
}

// Gives back each slice of a list, which mustn't be used again.
pub fn Pool.release(edit self, holder: ProofOnly<Holder>, list: SliceList) {
  spec was_valid = (old self).has(holder, list)
  claim @changes_only(old self, holder, holder)
  claim if was_valid { @is_valid() and @pieces(holder).is_empty() }

  var at = list.first, left = list.size
  while left > 0 {
    spec rest = @pieces(holder)

    invariant @changes_only(old self, holder, holder)
    invariant if was_valid {
      @is_valid()
        and left == bytes_of(rest).size
        and if rest.first() is some(first) { at == first.record and left > 0 }
    }

    slice = @store.get(at)
    spec before = self
    @store.release(at)
    @lists = proof_only(@lists_with(holder, rest[min(1, rest.size)..]))
    proof if was_valid {
      list_is_stored(before, holder)
      stays_valid(before, self, holder, at, at)
    }

    left -= slice.span.size
    at = slice.next
  }
}

// Yields the bytes of each slice of a list, without copying them. No slice is empty.
pub type Slices { pool: read Pool, at: u32, internal readonly left: u32, rest: ProofOnly<Held> }

// Whether following the links from here leads through the slices in `rest`, and no others.
pub spec fn Slices.is_valid(self) -> Bool {
  @pool.is_stored(@rest.pieces)
    and @left == @unseen().size
    and (@rest.pieces.is_empty() or @at == @rest.pieces[0].record)
}

pub spec fn Slices.unseen(self) -> [u8] { bytes_of(@rest.pieces) }

pub Slices is Iterator {
  fn next(edit self) -> [u8]? {
    claim if (old self).is_valid() {
      @is_valid()
        and if result is some(bytes) {
          bytes.size > 0 and (old self).unseen() == bytes + @unseen()
        } else {
          (old self).unseen().is_empty()
        }
    }

    if @left == 0 { return none }
    slice = @pool.store.get(@at)
    @left -= slice.span.size
    @rest = proof_only(Held { pieces: @rest.pieces[min(1, @rest.pieces.size)..] })
    @pool.store.bytes(replace(edit @at, slice.next))
  }
}

pub fn Pool.slices_of(self, holder: ProofOnly<Holder>, list: SliceList) -> Slices {
  claim if @has(holder, list) {
    result.is_valid() and result.unseen() == bytes_of(@pieces(holder))
  }

  Slices {
    pool: self,
    at: list.first,
    left: list.size,
    rest: proof_only(Held { pieces: @pieces(holder) }),
  }
}

// A buffer of the wrong size is better than making a connection wait.
table fallbacks(preferred: Tier) -> [Tier; 2] {
  :small  => [:medium, :large]
  :medium => [:large, :small]
  :large  => [:medium, :small]
}

fn Pool.tier_with_room(self, preferred: Tier) -> Tier? {
  if @store.has_room(preferred) { return preferred }
  for tier in fallbacks(preferred) {
    if @store.has_room(tier) { return tier }
  }

  none
}

fn Pool.ends_in_open_buffer(self, list: SliceList, tier: Tier) -> Bool {
  list.size > 0 and @store.is_in_open_buffer(list.last, tier)
}

fn Pool.extend_last(
  edit self,
  holder: ProofOnly<Holder>,
  edit list: SliceList,
  bytes: [u8],
) -> u32 {
  require list.size > 0
  spec before = (old self).pieces(holder)
  claim min(bytes.size, 1) <= result <= bytes.size and list.size == old list.size + result
  claim list.buffers == old list.buffers and @changes_only(old self, holder, holder)
  claim if (old self).has(holder, old list) {
    @has(holder, list)
      and bytes_of(@pieces(holder)) == bytes_of(before) + bytes[..result]
      and lies_within(@pieces(holder), before)
  }

  size = @store.extend(list.last, bytes)
  list.size += size
  @lists = proof_only(@lists_with(holder, before[..max(before.size - 1, 0)] + @stored(list.last)))
  proof if (old self).has(holder, old list) {
    list_is_stored(old self, holder)
    now = @pieces(holder)
    prove now.size == before.size and now[..now.size - 1] == before[..before.size - 1]
    prove @is_stored(now)
    stays_valid(old self, self, holder, list.last, list.last)
    prove buffers_of(now) == buffers_of(before)
    prove bytes_of(now) == bytes_of(before) + bytes[..size]
  }

  size
}

fn Pool.add_slice(
  edit self,
  holder: ProofOnly<Holder>,
  edit list: SliceList,
  bytes: [u8],
  tier: Tier,
) -> u32 {
  spec before = (old self).pieces(holder)
  claim min(bytes.size, 1) <= result <= bytes.size and list.size == old list.size + result
  claim list.buffers
    == old list.buffers + if (old self).ends_in_open_buffer(old list, tier) { 0 } else { 1 }
  claim @changes_only(old self, holder, holder)
  claim if (old self).has(holder, old list) and list.buffers == old list.buffers {
    lies_within(@pieces(holder), before)
  }

  claim if (old self).has(holder, old list) {
    @has(holder, list) and bytes_of(@pieces(holder)) == bytes_of(before) + bytes[..result]
  }

  if not @ends_in_open_buffer(list, tier) { list.buffers += 1 }
  added = @store.cut(tier, bytes)
  size = @store.get(added).span.size
  if list.size == 0 { list.first = added } else { @store.link(list.last, added) }
  list.last = added
  list.size += size
  @lists = proof_only(@lists_with(holder, before + @stored(added)))
  proof if (old self).has(holder, old list) {
    list_is_stored(old self, holder)
    now = @pieces(holder)
    prove now.size == before.size + 1 and now[..before.size] == before
    prove @is_stored(now)
    stays_valid(
      old self,
      self,
      holder,
      added,
      if before.is_empty() { added } else { old list.last },
    )
    prove buffers_of(now).size == list.buffers
    prove bytes_of(now) == bytes_of(before) + bytes[..size]
  }

  size
}

// Makes two slices of the one that's in `record`.
fn Pool.split_slice(
  edit self,
  holder: ProofOnly<Holder>,
  edit list: SliceList,
  record: u32,
  front_size: u32,
) {
  spec before = (old self).pieces(holder)
  spec position = before.find_where(piece => piece.record == record) else before.size
  spec was_valid = (old self).has(holder, old list) and position < before.size
  claim list == SliceList { ..old list, last: list.last }
    and @changes_only(old self, holder, holder)
  claim if was_valid {
    now = @pieces(holder)
    @has(holder, list)
      and bytes_of(now) == bytes_of(before)
      and now.size > position
      and now[..position] == before[..position]
      and front_size < before[position].bytes.size
      and now[position] == Piece { ..before[position], bytes: before[position].bytes[..front_size] }
  }

  claim if was_valid { lies_within(@pieces(holder), before) }

  back = @store.split(record, front_size)
  if list.last == record { list.last = back }
  spec halves = @stored(record) + @stored(back)
  @lists = proof_only(
    @lists_with(
      holder,
      if was_valid { before[..position] + halves + before[position + 1..] } else { [] },
    )
  )
  proof if was_valid {
    list_is_stored(old self, holder)
    now = @pieces(holder)
    prove halves.size == 2 and halves[0].record == record and halves[1].record == back
    prove every at in 0..position { now[at] == before[at] }
    prove every at in position + 2..now.size { now[at] == before[at - 1] }
    prove @is_stored(now)
    stays_valid(old self, self, holder, record, back)
    halving_keeps_totals(before, position, halves[0], halves[1])
  }
}

// The slice in a record, as a list of one, or of none if it's vacant.
spec fn Pool.stored(self, record: u32) -> [Piece] {
  if @store.piece(record) is some(piece) { [piece] } else { [] }
}

fn Pool.next_is_in_other_buffer(self, at: u32) -> Bool {
  slice = @store.get(at)
  next = @store.get(slice.next)
  next.tier != slice.tier or next.span.buffer != slice.span.buffer
}
