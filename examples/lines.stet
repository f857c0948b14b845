import rxbuf { Connection, Framing, Receiver }

const lines = Framing.delimiter("\r\n") else panic("two bytes are a delimiter")
const max_line_size = 8000

// Moves a line, or as much of one as has come, to a list of your own, and handles it if it's whole.
fn read_line(edit receiver: Receiver, connection: Connection, edit line: List<u8>) {
  chain = receiver.read(connection) else return
  for bytes in receiver.slices(chain) { line.extend(bytes) }
  is_whole = chain.ends_message
  receiver.release(take chain)
  if line.size > max_line_size {
    receiver.close(connection)
  } else if is_whole {
    Console.print(line.trim_end().utf8_lossy())
    line.clear()
  }
}

// The application's side, which runs after each batch of arrivals.
pub fn serve(edit receiver: Receiver, edit copies: Map<Connection, List<u8>>) {
  loop {
    if receiver.next_resumed() is some(connection) {
      Console.print("offer connection {connection.slot} what was kept")
    } else if receiver.next_readable() is some(connection) {
      // It has a whole line, or else the rest of one can't come.
      edit line = copies.get_or_insert(connection, [])
      read_line(edit receiver, connection, edit line)
      if receiver.has_ended(connection) and receiver.unread_size(connection) == 0 {
        if not line.is_empty() { Console.print("the last line was cut short") }
        receiver.close(connection)
      }

      if not receiver.is_open(connection) { _ = copies.swap_remove(connection) }
    } else if receiver.next_holder() is some(connection) {
      // Another connection needs the room.
      while receiver.unread_size(connection) > 0 {
        read_line(edit receiver, connection, edit copies.get_or_insert(connection, []))
      }

      if not receiver.is_open(connection) { _ = copies.swap_remove(connection) }
    } else {
      break
    }
  }
}

fn main() {
  var receiver = Receiver.new(), copies = Map<Connection, List<u8>>()
  ann = receiver.open()
  receiver.set_framing(ann, lines)

  // The network's side.
  match receiver.arrive(ann, "hello\r\ngoodb") {
    :complete | :closed => {}
    :paused(taken) => Console.print("keep the bytes from {taken} on, until it's resumed")
  }

  if receiver.end_stream(ann) is :paused(_) { Console.print("keep the end, after those bytes") }

  serve(edit receiver, edit copies)
}
