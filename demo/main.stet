// A server with 100,000 connections, of which few say anything. It counts each one's lines, in the
// buffers where they arrived. The upload is more than a connection may hold, so it's paused and
// resumed along the way. Then a crowd goes quiet in the middle of a line, and pins every buffer.
import rxbuf { Chain, Connection, Receiver, Tier }

// Stands in for the network, which keeps a connection's bytes until the receiver takes them.
type Network { backlogs: Map<Connection, List<u8>> = Map(), pauses: Int = 0 }

fn Network.send(edit self, edit receiver: Receiver, connection: Connection, bytes: [u8]) {
  @backlogs.get_or_insert(connection, []).extend(bytes)
  if not receiver.is_paused(connection) { @offer(edit receiver, connection) }
}

fn Network.offer(edit self, edit receiver: Receiver, connection: Connection) {
  match receiver.arrive(connection, @backlogs[connection]) {
    :complete | :closed => _ = @backlogs.swap_remove(connection)
    :paused(taken) => {
      @backlogs[connection].remove_range(0, taken)
      @pauses += 1
    }
  }
}

// The chains of a line are kept until its end comes, or until their buffers are needed.
type Reader {
  kept: List<List<Chain>> = [],  // For each slot.
  line_counts: Map<u32, Int> = Map(),
  holders_named: Int = 0,
}

fn Reader.serve(edit self, edit receiver: Receiver, edit network: Network) {
  loop {
    if receiver.next_resumed() is some(connection) {
      network.offer(edit receiver, connection)
    } else if receiver.next_readable() is some(connection) {
      is_whole = @read(edit receiver, connection)
      if is_whole or receiver.is_paused(connection) {
        @count_and_release(edit receiver, connection)
      }
    } else if receiver.next_holder() is some(connection) {
      // It has nothing unread, since all that was readable has been read.
      @count_and_release(edit receiver, connection)
      @holders_named += 1
    } else {
      break
    }
  }
}

// Keeps a connection's new bytes, and returns whether they end with a whole line.
fn Reader.read(edit self, edit receiver: Receiver, connection: Connection) -> Bool {
  chain = receiver.read(connection) else return false
  is_whole = receiver.slices(chain).last()?.last() == '\n'
  @kept[connection.slot].push(take chain)
  is_whole
}

fn Reader.count_and_release(edit self, edit receiver: Receiver, connection: Connection) {
  chains = replace(edit @kept[connection.slot], [])
  for chain in take chains {
    for bytes in receiver.slices(chain) {
      count = bytes.count(byte => byte == '\n')
      if count > 0 { @line_counts.get_or_insert(connection.slot, 0) += count }
    }

    receiver.release(take chain)
  }
}

fn print_free_buffers(receiver: Receiver, when: Str) {
  counts = Tier.all.map(tier => "{receiver.free_buffers(tier)} {tier.name}")
  Console.print("free buffers {when}: {counts.join(", ")}")
}

fn main() {
  var receiver = Receiver.new(), network = Network {}
  connections = List.filled_by(100_000, _ => receiver.open())
  print_free_buffers(receiver, "while all are idle")

  network.send(edit receiver, connections[7], "hello\nis anyone ")
  network.send(edit receiver, connections[42], "ping\n")
  network.send(edit receiver, connections[7], "there?\n")
  network.send(edit receiver, connections[99_999], "a line of a big file\n".repeat(50_000))
  print_free_buffers(receiver, "after the arrivals")

  var reader = Reader {}
  for _ in connections { reader.kept.push([]) }
  reader.serve(edit receiver, edit network)
  Console.print("the upload was paused {network.pauses} times")

  crowd = connections[1000..1512]
  for connection in crowd {
    network.send(edit receiver, connection, "x".repeat(64 << 10))
  }

  reader.serve(edit receiver, edit network)
  print_free_buffers(receiver, "once the crowd is quiet")

  network.send(edit receiver, connections[5], "is there room for me?\n")
  reader.serve(edit receiver, edit network)
  Console.print("{reader.holders_named} of the crowd had to make room")

  // Closing a connection doesn't release its chains.
  for connection in crowd {
    receiver.close(connection)
    reader.count_and_release(edit receiver, connection)
  }

  Reader { kept, line_counts, .. } = take reader
  for chains in take kept { chains.drop_empty() }
  for slot, count in line_counts {
    Console.print("connection {slot} sent {count.with_noun("line", "lines")}")
  }

  print_free_buffers(receiver, "at the end")
}
