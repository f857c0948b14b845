// A first-in, first-out queue of connection slots. A slot is in it at most once, and can leave from
// the middle. Each call takes constant time.

// The links make a circle through node 0, which stands for both ends, and slot n has node n + 1. A
// node that's out of the queue links to itself.
type Links { previous: u32, next: u32 }

pub type SlotQueue { nodes: List<Links> }

pub fn SlotQueue.new() -> SlotQueue { SlotQueue { nodes: [Links { previous: 0, next: 0 }] } }

// Makes room for one more slot. They're numbered from 0.
pub fn SlotQueue.add_slot(edit self) {
  node = u32(@nodes.size)
  @nodes.push(Links { previous: node, next: node })
}

pub fn SlotQueue.prefetch(self, slot: u32) { @nodes.prefetch(Int(slot) + 1) }

// Puts a slot at the back. If it's in the queue already, it keeps its place.
pub fn SlotQueue.push(edit self, slot: u32) {
  node = slot + 1
  if @nodes[node].next != node { return }
  previous = replace(edit @nodes[0].previous, node)
  @nodes[previous].next = node
  @nodes[node] = Links { previous, next: 0 }
}

// Takes a slot out of the queue, if it's there.
pub fn SlotQueue.remove(edit self, slot: u32) {
  node = slot + 1
  Links { previous, next } = replace(edit @nodes[node], Links { previous: node, next: node })
  @nodes[previous].next = next
  @nodes[next].previous = previous
}

pub fn SlotQueue.pop(edit self) -> u32? {
  node = @nodes[0].next
  if node == 0 { return none }
  @remove(node - 1)
  node - 1
}
