import rxbuf { Connection, Receiver }
import tasks

// Makes one read, and gives the handler its bytes and whether they end a message. If the handler
// panics, the connection is closed.
pub fn run_handler(
  edit receiver: Receiver,
  connection: Connection,
  handler: concurrent fn([u8], Bool),
) {
  chain = receiver.read(connection) else return
  bytes = receiver.copy_bytes(chain)
  ends_message = chain.ends_message
  receiver.release(take chain)
  tasks.isolated(() => handler(bytes, ends_message)) catch tasks.StopReport(_) {
    receiver.close(connection)
  }
}
