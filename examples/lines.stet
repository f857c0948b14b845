import rxbuf { Connection, Framing, Receiver }

const lines = Framing.delimiter("\r\n") else panic("two bytes are a delimiter")
const max_line_size = 8000

// The start of each unfinished line that has had to be read. A finished line's list is dropped,
// since one that was cleared for reuse would keep its memory while its connection is idle.
pub type Copies = Map<Connection, List<u8>>

// Moves a line, or as much of one as has come, to a list of your own, and handles it if it's whole.
fn read_line(edit receiver: Receiver, connection: Connection, edit copies: Copies) {
  chain = receiver.read(connection) else return
  var line = copies.swap_remove(connection) else []
  for bytes in receiver.slices(chain) { line.extend(bytes) }
  is_whole = chain.ends_message
  receiver.release(take chain)
  if line.size > max_line_size {
    receiver.close(connection)
  } else if is_whole {
    Console.print(line.trim_end().utf8_lossy())
  } else {
    copies[connection] = line
  }
}

// The application's side, which runs after each batch of arrivals.
pub fn serve(edit receiver: Receiver, edit copies: Copies) {
  loop {
    if receiver.next_resumed() is some(connection) {
      // Do this now, before another is resumed. If you can't, see "Resuming".
      Console.print("offer connection {connection.slot} what was kept")
    } else if receiver.next_readable() is some(connection) {
      // It has a whole line, or else the rest of one can't come.
      read_line(edit receiver, connection, edit copies)
      if receiver.has_ended(connection) and receiver.unread_size(connection) == 0 {
        if copies.swap_remove(connection) is not none {
          Console.print("the last line was cut short")
        }

        receiver.close(connection)
      }
    } else if receiver.next_holder() is some(connection) {
      // Another connection needs the room.
      while receiver.unread_size(connection) > 0 {
        read_line(edit receiver, connection, edit copies)
      }
    } else {
      break
    }
  }
}

fn main() {
  var receiver = Receiver.new(), copies = Copies()
  ann = receiver.open()
  receiver.set_framing(ann, lines)

  // The network's side.
  match receiver.arrive(ann, "hello\r\ngoodb") {
    :complete | :closed => {}
    :paused(taken) => Console.print("keep the bytes from {taken} on, until it's resumed")
  }

  if receiver.end_stream(ann) is :paused(_) { Console.print("keep the end, after those bytes") }

  serve(edit receiver, edit copies)
}
