// A handler that's run as README.md shows can panic without losing a buffer.
import random
import rxbuf { Receiver }
import sim
import tasks
import /examples/handlers { run_handler }
import /support/helpers { free_counts }
import ./plain_framing { Rule }
import ./setup { Setup }

test "a thousand handlers that panic leave every buffer free" {
  sim.allow_panics(1000)
  var receiver = Receiver.new()
  request = List.filled(256 << 10, u8('x'))
  for _ in 0..1000 {
    client = receiver.open()
    expect receiver.arrive(client, request) == :complete
    run_handler(edit receiver, client, (_, _) => panic("the handler has a bug"))
    expect not receiver.is_open(client)
  }

  expect free_counts(receiver) == [4096, 512, 256]
  expect receiver.arrive(receiver.open(), "hello") == :complete
}

type Length = Int where 1 <= it <= 60

// A client's handler panics on the call that brings it this byte of its request, if it has one.
data Client { rule: Rule, request_size: Length, fatal_byte: Length }
type Clients = List<Client> where it.size <= 8

test "whichever handlers panic, only their connections are closed, and no buffer is lost" (
  setup: Setup,
  clients: Clients,
) {
  sim.allow_panics(clients.size)
  var receiver = Receiver.new(setup.config()), noise = random.new(1)
  all_free = free_counts(receiver)
  for client in clients {
    connection = receiver.open()
    receiver.set_framing(connection, client.rule.framing())
    request = noise.bytes(client.request_size).map(byte => byte % 2)
    var taken = 0
    while taken < request.size and receiver.is_open(connection) {
      delivery = receiver.arrive(connection, request[taken..])
      taken = if delivery is :paused(size) { taken + size } else { request.size }
      while receiver.unread_size(connection) > 0 {
        start = taken - receiver.unread_size(connection)
        is_whole = receiver.has_whole_message(connection)
        run_handler(edit receiver, connection, (bytes, ends_message) => {
          expect request[start..].starts_with(bytes) and ends_message == is_whole
          if start + bytes.size >= client.fatal_byte { panic("the handler has a bug") }
        })
      }

      expect free_counts(receiver) == all_free
      if receiver.is_paused(connection) { expect receiver.next_resumed() == connection }
    }

    expect receiver.is_open(connection) == (client.fatal_byte > request.size)
  }
}
