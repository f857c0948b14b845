type SmallSlot = u32 where it < 4
type Step = push(SmallSlot) | remove(SmallSlot) | pop

test "it behaves like a list without duplicates" (steps: List<Step>) {
  var queue = SlotQueue.new(), model = List<u32>()
  for _ in 0..4 { queue.add_slot() }
  for step in steps {
    match step {
      :push(slot) => {
        queue.push(slot)
        model.push_unique(slot)
      }
      :remove(slot) => {
        queue.remove(slot)
        model.retain(other => other != slot)
      }
      :pop => expect queue.pop() == if model.is_empty() { none } else { model.remove(0) }
    }

    expect queue.is_empty() == model.is_empty()
  }

  for slot in model { expect queue.pop() == slot }
  expect queue.pop() is none
}
