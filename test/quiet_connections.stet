// Sends a million arrivals on half of 100,000 connections with the default rings, and checks every
// byte. Meanwhile 10,000 of the others each send the start of a request and go quiet, which is more
// than enough to pin every buffer. The server only copies those bytes out when it's told to.
import random
import rxbuf { Chain, Connection, Receiver }
import /support/helpers { verify }
import /support/network { Network }

const connection_count = 100_000
const busy_count = 50_000
const arrival_count = 1_000_000
const noise_period = 1_000_003

// What the server does with the start of a request.
type Habit = leaves_bytes_unread | keeps_chains

type Server {
  receiver: Receiver,
  network: Network,
  habit: Habit,
  checked: List<Int>,  // How many bytes of each slot's stream have been checked.
  holders_named: Int = 0,
}

fn Server.check_and_release(edit self, take chain: Chain) {
  slot = chain.connection.slot
  for bytes in @receiver.slices(chain) {
    verify(bytes == @network.stream(slot, @checked[slot], bytes.size), "the bytes are wrong")
    @checked[slot] += bytes.size
  }

  @receiver.release(take chain)
}

fn Server.copy_out(edit self, connection: Connection, edit kept: List<Chain>) {
  if connection.slot >= busy_count {
    while kept.find_where(chain => chain.connection == connection) is some(at) {
      @check_and_release(kept.remove(at))
    }
  }

  @check_and_release(@receiver.read(connection) else return)
}

fn Server.serve(edit self, edit kept: List<Chain>) {
  while @network.next_prompt(edit @receiver) is some(prompt) {
    match prompt {
      :readable(connection) => {
        if connection.slot < busy_count or @receiver.is_paused(connection) {
          @copy_out(connection, edit kept)
        } else if @habit is :keeps_chains {
          kept.push(@receiver.read(connection) else panic("it was reported with nothing to read"))
        }
      }
      :in_the_way(connection) => {
        verify(connection.slot >= busy_count, "one that holds nothing was named")
        @holders_named += 1
        @copy_out(connection, edit kept)
      }
    }
  }
}

fn Server.send(edit self, slot: Int, size: Int) { @network.send(edit @receiver, slot, size) }

fn run(habit: Habit) {
  var receiver = Receiver.new(), rng = random.new(1), kept = List<Chain>()
  network = Network.new(edit receiver, connection_count, rng.bytes(noise_period))
  checked = List.filled(connection_count, 0)
  var server = Server { receiver: take receiver, network, habit, checked }
  for arrival in 0..arrival_count {
    if arrival % 100 == 0 { server.send(busy_count + arrival / 100, 20) }
    server.send(rng.below(busy_count), 200 + rng.below(1201))
    server.serve(edit kept)
  }

  senders = server.network.senders.list()
  for sender in senders {
    verify(not server.receiver.is_paused(sender.connection), "one was left paused")
    verify(sender.backlog() == 0, "some bytes weren't taken in")
  }

  for sender in senders { server.copy_out(sender.connection, edit kept) }
  kept.drop_empty()
  verify(server.checked == senders.map(sender => sender.sent), "some bytes were lost")
  verify(server.holders_named > 0, "the rings never filled")
  Console.print("{habit.name}: {server.holders_named.with_commas()} holders were named")
}

fn main() {
  for habit in Habit.all { run(habit) }
}
