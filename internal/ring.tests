test "short arrivals take successive parts of one buffer" {
  var ring = Ring.new(8, 2)
  first = ring.cut("abc")
  second = ring.cut("de")
  expect second == Span { buffer: first.buffer, offset: 3, size: 2 }
  expect ring.bytes(first) == "abc" and ring.bytes(second) == "de"
  expect ring.free_count() == 1
}

test "a slice stops at the end of its buffer" {
  var ring = Ring.new(4, 2)
  _ = ring.cut("abc")
  expect ring.bytes(ring.cut("def")) == "d"
  expect ring.bytes(ring.cut("efghi")) == "efgh"
  expect not ring.has_room()
}

test "a buffer comes back with its last slice, whether it's full or still open" {
  var ring = Ring.new(each(4, 8), 1)
  first = ring.cut("ab")
  second = ring.cut("cd")
  ring.release(first.buffer)
  expect ring.free_count() == 0 and ring.bytes(second) == "cd"
  ring.release(second.buffer)
  expect ring.free_count() == 1 and ring.cut("e").offset == 0
}

test "only the newest slice can grow" {
  var ring = Ring.new(4, 1)
  first = ring.cut("a")
  second = ring.cut("b")
  expect not ring.can_extend(first) and ring.can_extend(second)
  grown = ring.extend(second, "cde")
  expect grown == Span { ..second, size: 3 }
  expect ring.bytes(grown) == "bcd" and not ring.can_extend(grown)
}

test "tiny slices fill a buffer early" {
  var ring = Ring.new(2048, 1), count = 0
  while ring.has_room() {
    _ = ring.cut("x")
    count += 1
  }

  expect count == 128
}

test "a ring may have no buffers" { expect not Ring.new(8, 0).has_room() }
