// A receiver refuses another's connections and chains.
import rxbuf { Chain, Connection, Framing, Limits, Receiver }
import sim
import tasks
import /support/helpers { consume, tiny }

type Call =
  | arrive
  | end_stream
  | set_framing
  | set_limits
  | read
  | close
  | is_open
  | is_paused
  | has_ended
  | has_whole_message
  | unread_size
  | slices
  | copy_bytes
  | release

// What a receiver has been through, before the connection and the chain that a test uses.
type Past { closed: Int, open: Int, has_closed_own: Bool } where 0 <= closed <= 3 and 0 <= open <= 3

fn Receiver.live_through(edit self, past: Past) -> Chain {
  for _ in 0..past.open { _ = @open() }
  for _ in 0..past.closed { @close(@open()) }
  connection = @open()
  _ = @arrive(connection, "bytes")
  chain = @read(connection, 3) else panic("bytes are unread")
  if past.has_closed_own { @close(connection) }
  chain
}

// Makes a call on one of two receivers, with its own connection or chain or else the other's. They
// have the same config and the same past, so nothing but who they are can tell that it's a mistake.
fn call_on_twin(call: Call, past: Past, is_mixed_up: Bool) {
  var receiver = Receiver.new(tiny), twin = Receiver.new(tiny)
  var chain = receiver.live_through(past), twins_chain = twin.live_through(past)
  if is_mixed_up { swap(edit chain, edit twins_chain) }
  match call {
    :arrive => _ = receiver.arrive(chain.connection, "x")
    :end_stream => _ = receiver.end_stream(chain.connection)
    :set_framing => receiver.set_framing(chain.connection, Framing.unframed())
    :set_limits => receiver.set_limits(chain.connection, Limits { bytes: 9, buffers: 9 })
    :read => _ = consume(edit receiver, chain.connection)
    :close => receiver.close(chain.connection)
    :is_open => _ = receiver.is_open(chain.connection)
    :is_paused => _ = receiver.is_paused(chain.connection)
    :has_ended => _ = receiver.has_ended(chain.connection)
    :has_whole_message => _ = receiver.has_whole_message(chain.connection)
    :unread_size => _ = receiver.unread_size(chain.connection)
    :slices => _ = receiver.slices(chain).count()
    :copy_bytes => _ = receiver.copy_bytes(chain)
    :release => {}
  }

  if is_mixed_up and call is not :release { swap(edit chain, edit twins_chain) }
  receiver.release(take chain)
  twin.release(take twins_chain)
}

test "one receiver refuses another's connection or chain, in every call" (past: Past) {
  call = each(Call.all)
  call_on_twin(call, past, false)  // So the panic below is from the mix-up, and from nothing else.
  sim.allow_panics(1)
  expect tasks.isolated(() => call_on_twin(call, past, true)) fails tasks.StopReport { .. }
}

test "no two receivers' connections are equal, even if one replaces the other" {
  var connections = Set<Connection>()
  for _ in 0..100 {
    var receiver = Receiver.new(tiny)
    connections.add(receiver.open())
  }

  expect connections.size == 100
}

fn read_with_anothers_connection() -> List<Text> {
  var first = Receiver.new(tiny), second = Receiver.new(tiny)
  ann = first.open()
  _ = second.arrive(second.open(), "secret")
  consume(edit second, ann).slices
}

test "a connection can't read from another receiver that has the same config" {
  sim.allow_panics(1)
  expect tasks.isolated(() => read_with_anothers_connection()) fails tasks.StopReport { .. }
}
