// A server with 100,000 connections, of which few say anything. Each sends lines, and "PUT n" is
// followed by a body of n bytes. The upload is more than a connection may hold, so it's paused and
// resumed along the way. Then a crowd goes quiet in the middle of a line, and pins every buffer.
import rxbuf { Connection, Framing, Receiver, Tier }

const lines = Framing.delimiter("\n") else panic("one byte is a delimiter")

// The receiver's limits don't cover the bytes that are copied out of it.
const max_line_size = 100_000

// What a client has sent, and the receiver hasn't taken.
type Backlog { bytes: List<u8> = [], has_end: Bool = false }

// Stands in for the network, which keeps a backlog until the receiver takes it.
type Network { backlogs: Map<Connection, Backlog> = Map(), pauses: Int = 0 }

fn Network.send(edit self, edit receiver: Receiver, connection: Connection, bytes: [u8]) {
  @backlogs.get_or_insert(connection, Backlog {}).bytes.extend(bytes)
  if not receiver.is_paused(connection) { @offer(edit receiver, connection) }
}

fn Network.finish(edit self, edit receiver: Receiver, connection: Connection) {
  if receiver.end_stream(connection) is :paused(_) { @backlogs[connection].has_end = true }
}

fn Network.offer(edit self, edit receiver: Receiver, connection: Connection) {
  match receiver.arrive(connection, @backlogs[connection].bytes) {
    :complete | :closed => {
      if @backlogs[connection].has_end { @finish(edit receiver, connection) }
      _ = @backlogs.swap_remove(connection)
    }
    :paused(taken) => {
      @backlogs[connection].bytes.remove_range(0, taken)
      @pauses += 1
    }
  }
}

// A body isn't copied. Its bytes are counted in the buffers where they arrived.
type Client {
  line: List<u8> = [],  // As much of the current line as has been read.
  is_in_body: Bool = false,
  line_count: Int = 0,
  body_bytes: Int = 0,
}

// Reads a message, or as much of one as there is.
fn Client.read(edit self, edit receiver: Receiver, connection: Connection) {
  chain = receiver.read(connection) else return
  for bytes in receiver.slices(chain) {
    if @is_in_body { @body_bytes += bytes.size } else { @line.extend(bytes) }
  }

  ends_message = chain.ends_message
  receiver.release(take chain)
  if @line.size > max_line_size {
    @close(edit receiver, connection, "sent too long a line")
  } else if ends_message and @is_in_body {
    @is_in_body = false
    receiver.set_framing(connection, lines)
  } else if ends_message {
    @handle_line(edit receiver, connection)
  }
}

fn Client.handle_line(edit self, edit receiver: Receiver, connection: Connection) {
  @line_count += 1
  line = replace(edit @line, [])
  size = line.strip_prefix("PUT ")?.trim().to_int() else return
  body = Framing.count(size) else return @close(edit receiver, connection, "gave a bad size")
  @is_in_body = true
  receiver.set_framing(connection, body)
}

fn Client.close(edit self, edit receiver: Receiver, connection: Connection, reason: Str) {
  sent = "{@line_count.with_noun("line", "lines")} and {@body_bytes.with_commas()} bytes of body"
  Console.print("connection {connection.slot} {reason}, after {sent}")
  receiver.close(connection)
  self = Client {}
}

// There's a client for each slot.
type Server { clients: List<Client>, holders_named: Int = 0 }

fn Server.serve(edit self, edit receiver: Receiver, edit network: Network) {
  loop {
    if receiver.next_resumed() is some(connection) {
      network.offer(edit receiver, connection)
    } else if receiver.next_readable() is some(connection) {
      edit client = @clients[connection.slot]
      client.read(edit receiver, connection)
      if receiver.has_ended(connection) and receiver.unread_size(connection) == 0 {
        is_cut_short = client.is_in_body or not client.line.is_empty()
        client.close(edit receiver, connection, if is_cut_short { "broke off" } else { "finished" })
      }
    } else if receiver.next_holder() is some(connection) {
      while receiver.unread_size(connection) > 0 {
        @clients[connection.slot].read(edit receiver, connection)
      }

      @holders_named += 1
    } else {
      break
    }
  }
}

fn print_free_buffers(receiver: Receiver, when: Str) {
  counts = Tier.all.map(tier => "{receiver.free_buffers(tier)} {tier.name}")
  Console.print("free buffers {when}: {counts.join(", ")}")
}

fn main() {
  var receiver = Receiver.new(), network = Network {}
  connections = List.filled_by(100_000, _ => receiver.open())
  for connection in connections { receiver.set_framing(connection, lines) }
  print_free_buffers(receiver, "while all are idle")

  network.send(edit receiver, connections[7], "hello\nis anyone ")
  network.send(edit receiver, connections[42], "ping\npi")
  network.send(edit receiver, connections[7], "there?\n")
  network.send(edit receiver, connections[8], "PUT -1\n")
  upload = "a line of a big file\n".repeat(50_000)
  network.send(edit receiver, connections[99_999], "PUT {upload.size}\n{upload}bye\n")
  for at in [7, 42, 99_999] { network.finish(edit receiver, connections[at]) }
  print_free_buffers(receiver, "after the arrivals")

  var server = Server { clients: List.filled(connections.size, Client {}) }
  server.serve(edit receiver, edit network)
  Console.print("the upload was paused {network.pauses} times")

  crowd = connections[1000..1512]
  for connection in crowd {
    network.send(edit receiver, connection, "x".repeat(64 << 10))
  }

  server.serve(edit receiver, edit network)
  print_free_buffers(receiver, "once the crowd is quiet")

  network.send(edit receiver, connections[5], "is there room for me?\n")
  network.finish(edit receiver, connections[5])
  server.serve(edit receiver, edit network)
  Console.print("{server.holders_named} of the crowd had to make room")

  for connection in crowd { receiver.close(connection) }
  print_free_buffers(receiver, "at the end")
}
