// A first-in, first-out queue of connection slots. A slot is in it at most once, and can leave from
// the middle. Each call takes constant time.

// The links make a circle through node 0, which stands for both ends, and slot n has node n + 1. A
// node that's out of the queue links to itself.
type Links { previous: u32, next: u32 }

pub type SlotQueue {
  nodes: List<Links>,
  // The slots that are in it, from the front.
  pub readonly order: ProofOnly<List<u32>> = proof_only([]),
}
  claim @nodes.size > 0
  claim every slot in @order { slot + 1 < @nodes.size }
  claim every j in 0..@order.size {
    every i in 0..j { @order[i] != @order[j] }
  }
  // The links agree with the order.
  claim @nodes[0].next == node_at(@order, 0)
    and @nodes[0].previous == node_at(@order, @order.size - 1)
  claim every at, slot in @order {
    @nodes.get(slot + 1) is some(links)
      and links.previous == node_at(@order, at - 1)
      and links.next == node_at(@order, at + 1)
  }
  claim every node in 1..@nodes.size {
    @order.has(node - 1) or (@nodes[node].previous == node and @nodes[node].next == node)
  }

spec fn node_at(order: [u32], at: Int) -> Int {
  if 0 <= at < order.size { order[at] + 1 } else { 0 }
}

pub fn SlotQueue.new() -> SlotQueue {
  claim result.order.is_empty()

  SlotQueue { nodes: [Links { previous: 0, next: 0 }] }
}

// Makes room for one more slot. They're numbered from 0.
pub fn SlotQueue.add_slot(edit self) {
  claim @order == old @order

  node = u32(@nodes.size)
  @nodes.push(Links { previous: node, next: node })
}

pub fn SlotQueue.prefetch(self, slot: u32) { @nodes.prefetch(Int(slot) + 1) }

pub fn SlotQueue.is_empty(self) -> Bool {
  claim result == @order.is_empty()

  @nodes[0].next == 0
}

// Puts a slot at the back. If it's in the queue already, it keeps its place.
pub fn SlotQueue.push(edit self, slot: u32) {
  claim @order == if (old @order).has(slot) { old @order } else { old @order + [slot] }

  node = slot + 1
  if @nodes[node].next != node { return }
  previous = replace(edit @nodes[0].previous, node)
  @nodes[previous].next = node
  @nodes[node] = Links { previous, next: 0 }
  @order = proof_only(@order + [slot])
}

// Takes a slot out of the queue, if it's there.
pub fn SlotQueue.remove(edit self, slot: u32) {
  claim @order == (old @order).filter(other => other != slot)

  node = slot + 1
  if @nodes[node].next == node { return }
  Links { previous, next } = replace(edit @nodes[node], Links { previous: node, next: node })
  @nodes[previous].next = next
  @nodes[next].previous = previous
  @order = proof_only(if @order.find(slot) is some(at) { @order.without(at) } else { @order })
}

pub fn SlotQueue.pop(edit self) -> u32? {
  claim result == (old @order).first()
  claim @order == if result is none { old @order } else { (old @order)[1..] }

  node = @nodes[0].next
  if node == 0 { return none }
  @remove(node - 1)
  node - 1
}
