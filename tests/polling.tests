// A network that only offers a resumed connection its bytes at its next poll, and does as README.md
// says, gets them all taken without much needless resuming.
import rxbuf { Config, Connection, Framing, Receiver }
import ./model { Setup }

const letters = List.filled(4000, u8('x'))

type Advice = serve_after_each_offer | resume_one_for_each_poll

type Server {
  advice: Advice,
  receiver: Receiver,
  connections: List<Connection>,
  kept: List<Int>,                 // How many letters the network has for each slot.
  resumed: List<Connection> = [],  // Those that are waiting for the next poll.
  resumes: Int = 0,
  useful_offers: Int = 0,
  bytes_copied: Int = 0,
}

fn Server.new(advice: Advice, config: Config, count: Size) -> Server {
  var receiver = Receiver.new(config)
  lines = Framing.delimiter("\r\n") else panic("it was refused")
  connections = List.filled_by(count, _ => receiver.open())
  for connection in connections { receiver.set_framing(connection, lines) }
  Server { advice, receiver: take receiver, connections, kept: List.filled(count, 0) }
}

fn Server.send(edit self, slot: Int, size: Int) {
  has_backlog = @kept[slot] > 0
  @kept[slot] += size
  if not has_backlog { @offer(@connections[slot]) }
}

fn Server.offer(edit self, connection: Connection) {
  bytes = letters[..@kept[connection.slot]]
  taken = if @receiver.arrive(connection, bytes) is :paused(size) { size } else { bytes.size }
  @kept[connection.slot] -= taken
  if taken > 0 { @useful_offers += 1 }
}

fn Server.poll(edit self) {
  for connection in replace(edit @resumed, []) {
    @offer(connection)
    if @advice is :serve_after_each_offer { @serve() }
  }

  @serve()
}

fn Server.serve(edit self) {
  loop {
    may_resume = @advice is :serve_after_each_offer or @resumed.is_empty()
    if may_resume and @receiver.next_resumed() is some(connection) {
      @resumed.push(connection)
      @resumes += 1
    } else if (@receiver.next_readable() else @receiver.next_holder()) is some(connection) {
      chain = @receiver.read(connection) else panic("it holds nothing")
      @bytes_copied += @receiver.copy_bytes(chain).size
      @receiver.release(take chain)
    } else {
      break
    }
  }
}

test "100,000 connections get all their bytes taken, with under a million resumes" {
  var server = Server.new(each(Advice.all), Config {}, 100_000)
  for slot in 0..100_000 { server.send(slot, 4000) }
  server.serve()
  while not server.resumed.is_empty() {
    server.poll()
    expect server.resumes < 1_000_000
  }

  unread = server.connections.sum(connection => server.receiver.unread_size(connection))
  expect server.bytes_copied + unread == 400_000_000
}

type Who = Int where 0 <= it < 30
type Length = Int where 1 <= it <= 40
type Step = send(Who, Length) | poll
type Steps = List<Step> where it.size <= 100

test "there are at most two resumes for each offer that takes bytes" (setup: Setup, steps: Steps) {
  var server = Server.new(each(Advice.all), setup.config(), 30)
  for step in steps + [Step.poll] {
    match step {
      :send(who, length) => server.send(who, length)
      :poll => server.poll()
    }
  }

  while not server.resumed.is_empty() { server.poll() }
  expect server.kept.all(size => size == 0)
  expect server.resumes <= 2 * server.useful_offers
}
