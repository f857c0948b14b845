fn tiny_pool() -> Pool { Pool.new(Ring.new(4, 2), Ring.new(8, 1), Ring.new(16, 1)) }

fn Pool.texts(self, list: SliceList) -> List<Text> {
  @slices_of(list).map(bytes => bytes.utf8_lossy())
}

test "arrivals that follow each other in a buffer become one slice" {
  var pool = tiny_pool(), list = SliceList.empty()
  for bytes in ["ab", "cd", "e"] { _ = pool.append(edit list, bytes, :medium, 9) }
  expect pool.texts(list) == ["abcde"] and list.size == 5 and list.buffers == 1
}

test "two lists share a buffer, which returns when both are released" {
  var pool = tiny_pool(), ann = SliceList.empty(), bo = SliceList.empty()
  _ = pool.append(edit ann, "ab", :medium, 1)
  _ = pool.append(edit bo, "XY", :medium, 1)
  _ = pool.append(edit ann, "cd", :medium, 1)
  expect pool.texts(ann) == ["ab", "cd"] and ann.buffers == 1
  pool.release(ann)
  expect pool.free_buffers(:medium) == 0 and pool.texts(bo) == ["XY"]
  pool.release(bo)
  expect pool.free_buffers(:medium) == 1
}

test "a long arrival spills into the other rings, until all are full" {
  var pool = tiny_pool(), list = SliceList.empty()
  preferred = each(Tier.all)
  expect pool.append(edit list, "x".repeat(40), preferred, 9) == 32
  expect pool.texts(list).map(text => text.size) == match preferred {
    :small => [4, 4, 8, 16]
    :medium => [8, 16, 4, 4]
    :large => [16, 8, 4, 4]
  }
}

test "a list stops growing at its limit of buffers" {
  var pool = tiny_pool(), list = SliceList.empty()
  expect pool.append(edit list, "abcdefghij", :small, 2) == 8
  expect pool.texts(list) == ["abcd", "efgh"] and pool.free_buffers(:medium) == 1
}

test "slice records are reused" {
  var pool = tiny_pool()
  for _ in 0..100 {
    var list = SliceList.empty()
    expect pool.append(edit list, "abcdef", :small, 9) == 6
    pool.release(list)
  }

  expect pool.slices.size == 2
}
