import random

fn tiny_pool() -> Pool { Pool.new(Ring.new(4, 2), Ring.new(8, 1), Ring.new(16, 1)) }

// Only proofs care who holds a list.
fn anyone() -> ProofOnly<Holder> { proof_only(:slot(0)) }

fn Pool.texts(self, list: SliceList) -> List<Text> {
  @slices_of(anyone(), list).map(bytes => bytes.utf8_lossy())
}

test "arrivals that follow each other in a buffer become one slice" {
  var pool = tiny_pool(), list = SliceList.empty()
  for bytes in ["ab", "cd", "e"] { _ = pool.append(anyone(), edit list, bytes, :medium, 9) }
  expect pool.texts(list) == ["abcde"] and list.size == 5 and list.buffers == 1
}

test "two lists share a buffer, which returns when both are released" {
  var pool = tiny_pool(), ann = SliceList.empty(), bo = SliceList.empty()
  _ = pool.append(anyone(), edit ann, "ab", :medium, 1)
  _ = pool.append(anyone(), edit bo, "XY", :medium, 1)
  _ = pool.append(anyone(), edit ann, "cd", :medium, 1)
  expect pool.texts(ann) == ["ab", "cd"] and ann.buffers == 1
  pool.release(anyone(), ann)
  expect pool.free_buffers(:medium) == 0 and pool.texts(bo) == ["XY"]
  pool.release(anyone(), bo)
  expect pool.free_buffers(:medium) == 1
}

test "a long arrival spills into the other rings, until all are full" {
  var pool = tiny_pool(), list = SliceList.empty()
  preferred = each(Tier.all)
  expect pool.append(anyone(), edit list, "x".repeat(40), preferred, 9) == 32
  expect pool.texts(list).map(text => text.size) == match preferred {
    :small => [4, 4, 8, 16]
    :medium => [8, 16, 4, 4]
    :large => [16, 8, 4, 4]
  }
}

test "a list stops growing at its limit of buffers" {
  var pool = tiny_pool(), list = SliceList.empty()
  expect pool.append(anyone(), edit list, "abcdefghij", :small, 2) == 8
  expect pool.texts(list) == ["abcd", "efgh"] and pool.free_buffers(:medium) == 1
}

test "slice records are reused" {
  var pool = tiny_pool()
  for _ in 0..100 {
    var list = SliceList.empty()
    expect pool.append(anyone(), edit list, "abcdef", :small, 9) == 6
    pool.release(anyone(), list)
  }

  expect pool.store.record_count() == 2
}

type Owner = Int where 0 <= it < 4
type Length = Int where 0 <= it <= 20
type BufferLimit = Int where 1 <= it <= 5
type Step = append(Owner, Length, Tier, BufferLimit) | release(Owner) | split(Owner, Length, Owner)

// The ring and the buffer of each of a list's slices.
fn Pool.places(self, list: SliceList) -> List<(Tier, u32)> {
  var places = List<(Tier, u32)>(), at = list.first
  for _ in @slices_of(anyone(), list) {
    places.push((@store.get(at).tier, @store.get(at).span.buffer))
    at = @store.get(at).next
  }

  places
}

test "a buffer is out of its ring exactly while some list has a slice in it" (steps: List<Step>) {
  var pool = Pool.new(Ring.new(3, 4), Ring.new(7, 4), Ring.new(20, 4)), noise = random.new(1)
  var lists = List.filled(4, SliceList.empty()), model = List.filled(4, List<u8>())
  for step in steps {
    match step {
      :append(owner, length, tier, limit) => {
        bytes = noise.bytes(length)
        before = lists[owner].buffers
        taken = pool.append(anyone(), edit lists[owner], bytes, tier, limit)
        expect lists[owner].buffers <= max(Int(before), limit)
        expect taken == length or lists[owner].buffers >= limit or not pool.has_room()
        model[owner].extend(bytes[..taken])
      }
      :split(owner, size, heir) => if owner != heir and 0 < size <= lists[owner].size {
        pool.release(anyone(), lists[heir])
        lists[heir] = pool.split_front(anyone(), edit lists[owner], u32(size), anyone())
        model[heir] = model[owner][..size].list()
        model[owner].remove_range(0, size)
      }
      :release(owner) => {
        pool.release(anyone(), replace(edit lists[owner], SliceList.empty()))
        model[owner].clear()
      }
    }

    for owner, list in lists {
      expect pool.slices_of(anyone(), list).map(bytes => bytes.list()).flatten() == model[owner]
      expect list.buffers == pool.places(list).chunks_by(place => place).size
    }

    used = Set.of(lists.flat_map(list => pool.places(list)))
    for tier in Tier.all {
      expect pool.free_buffers(tier) == 4 - used.count(place => place.0 == tier)
    }
  }
}
