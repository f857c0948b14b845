import sim
import tasks

fn tiny_store() -> SliceStore {
  SliceStore.new(Ring.new(4, 2), Ring.new(8, 1), Ring.new(16, 1))
}

test "a slice can grow and be split, and its buffer waits for both parts" {
  var store = tiny_store()
  front = store.cut(:medium, "abc")
  expect store.extend(front, "defghij") == 5
  back = store.split(front, 2)
  expect store.bytes(front) == "ab" and store.bytes(back) == "cdefgh"
  expect store.get(front).next == back
  store.release(front)
  expect store.free_buffers(:medium) == 0
  store.release(back)
  expect store.free_buffers(:medium) == 1
}

type Misuse = release | link | extend | split

fn use_after_release(misuse: Misuse) {
  var store = tiny_store()
  _ = store.cut(:medium, "kept")
  record = store.cut(:medium, "ab")
  store.release(record)
  match misuse {
    :release => store.release(record)
    :link => store.link(record, 0)
    :extend => _ = store.extend(record, "c")
    :split => _ = store.split(record, 1)
  }
}

test "a slice can't be changed once it's released" {
  misuse = each(Misuse.all)
  sim.allow_panics(1)
  expect tasks.isolated(() => use_after_release(misuse)) fails tasks.StopReport { .. }
}
