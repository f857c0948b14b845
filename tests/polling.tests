// A network that only offers a resumed connection its bytes at its next poll, and does as README.md
// says, gets them all taken without much needless resuming.
import rxbuf { Config, Connection, Receiver }
import /support/helpers { delimiter, filler }
import /support/network { Network }
import ./setup { Setup }

type Advice = serve_after_each_offer | resume_one_for_each_poll

type Server {
  advice: Advice,
  receiver: Receiver,
  network: Network,
  resumed: List<Connection> = [],  // Those that are waiting for the next poll.
  resumes: Int = 0,
  useful_offers: Int = 0,
  bytes_copied: Int = 0,
}

fn Server.new(advice: Advice, config: Config, count: Size) -> Server {
  var receiver = Receiver.new(config)
  network = Network.new(edit receiver, count, filler(4000))
  for sender in network.senders { receiver.set_framing(sender.connection, delimiter("\r\n")) }
  Server { advice, receiver: take receiver, network }
}

// Bytes that are sent behind a backlog wait with it for a poll.
fn Server.send(edit self, slot: Int, size: Int) {
  has_backlog = @network.senders[slot].backlog() > 0
  @network.write(slot, size)
  if not has_backlog { @offer_and_count(slot) }
}

fn Server.offer_and_count(edit self, slot: Int) {
  before = @network.senders[slot].taken
  _ = @network.offer(edit @receiver, slot)
  if @network.senders[slot].taken > before { @useful_offers += 1 }
}

fn Server.poll(edit self) {
  for connection in replace(edit @resumed, []) {
    @offer_and_count(connection.slot)
    if @advice is :serve_after_each_offer { @serve() }
  }

  @serve()
}

// Unlike `Network.next_prompt`, this leaves a resumed connection's offer for the next poll.
fn Server.serve(edit self) {
  loop {
    may_resume = @advice is :serve_after_each_offer or @resumed.is_empty()
    if may_resume and @receiver.next_resumed() is some(connection) {
      @resumed.push(connection)
      @resumes += 1
    } else if (@receiver.next_readable() else @receiver.next_holder()) is some(connection) {
      chain = @receiver.read(connection) else panic("it holds nothing")
      @bytes_copied += @receiver.copy_bytes(chain).size
      @receiver.release(take chain)
    } else {
      break
    }
  }
}

test "100,000 connections get all their bytes taken, with under a million resumes" {
  var server = Server.new(each(Advice.all), Config {}, 100_000)
  for slot in 0..100_000 { server.send(slot, 4000) }
  server.serve()
  while not server.resumed.is_empty() {
    server.poll()
    expect server.resumes < 1_000_000
  }

  unread = server.network.senders.sum(sender => server.receiver.unread_size(sender.connection))
  expect server.bytes_copied + unread == 400_000_000
}

type Who = Int where 0 <= it < 30
type Length = Int where 1 <= it <= 40
type Step = send(Who, Length) | poll
type Steps = List<Step> where it.size <= 100

test "there are at most two resumes for each offer that takes bytes" (setup: Setup, steps: Steps) {
  var server = Server.new(each(Advice.all), setup.config(), 30)
  for step in steps + [Step.poll] {
    match step {
      :send(who, length) => server.send(who, length)
      :poll => server.poll()
    }
  }

  while not server.resumed.is_empty() { server.poll() }
  expect server.network.senders.all(sender => sender.backlog() == 0)
  expect server.resumes <= 2 * server.useful_offers
}
