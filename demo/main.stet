// A server with 100,000 connections, of which three say something. It counts each one's lines, in
// the buffers where they arrived. The upload is more than a connection may hold, so it's paused and
// resumed along the way.
import rxbuf { Connection, Receiver, Tier }

// Stands in for the network, which keeps a connection's bytes until the receiver takes them.
type Network { backlogs: Map<Connection, List<u8>> = Map(), pauses: Int = 0 }

fn Network.send(edit self, edit receiver: Receiver, connection: Connection, bytes: [u8]) {
  @backlogs.get_or_insert(connection, []).extend(bytes)
  if not receiver.is_paused(connection) { @offer(edit receiver, connection) }
}

fn Network.offer(edit self, edit receiver: Receiver, connection: Connection) {
  match receiver.arrive(connection, @backlogs[connection]) {
    :complete | :closed => _ = @backlogs.swap_remove(connection)
    :paused(taken) => {
      @backlogs[connection].remove_range(0, taken)
      @pauses += 1
    }
  }
}

fn print_free_buffers(receiver: Receiver, when: Str) {
  counts = Tier.all.map(tier => "{receiver.free_buffers(tier)} {tier.name}")
  Console.print("free buffers {when}: {counts.join(", ")}")
}

fn main() {
  var receiver = Receiver.new(), network = Network {}
  connections = List.filled_by(100_000, _ => receiver.open())
  print_free_buffers(receiver, "while all are idle")

  network.send(edit receiver, connections[7], "hello\nis anyone ")
  network.send(edit receiver, connections[42], "ping\n")
  network.send(edit receiver, connections[7], "there?\n")
  network.send(edit receiver, connections[99_999], "a line of a big file\n".repeat(50_000))
  print_free_buffers(receiver, "after the arrivals")

  var line_counts = Map<u32, Int>()
  while receiver.next_readable() is some(connection) {
    chain = receiver.read(connection) else continue
    for bytes in receiver.slices(chain) {
      line_counts.get_or_insert(connection.slot, 0) += bytes.count(byte => byte == '\n')
    }

    receiver.release(take chain)
    while receiver.next_resumed() is some(resumed) { network.offer(edit receiver, resumed) }
  }

  for slot, count in line_counts {
    Console.print("connection {slot} sent {count.with_noun("line", "lines")}")
  }

  Console.print("the upload was paused {network.pauses} times")
  print_free_buffers(receiver, "at the end")
}
