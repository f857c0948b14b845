// The rules about buffers and messages that follow from the Receiver's claims. Each holds between
// any two calls, as long as the receiver hasn't been given another's chain to release.
part of rxbuf

// Whether a connection has nothing unread, and all its chains have been released.
spec fn Receiver.is_idle(self, connection: Connection) -> Bool {
  @state_of(connection).unread.size == 0
    and every entry in @loans { entry?.connection != connection }
}

// A buffer is back in its ring exactly when every slice that was cut from it has been released.
pub proof fn buffer_returns_with_last_slice(receiver: Receiver, tier: Tier, buffer: u32) {
  require receiver.is_sound, buffer < receiver.config.buffer_count(tier)
  claim receiver.pool.store.is_free(tier, buffer)
    == every connection: Connection { not receiver.keeps(connection, Place { tier, buffer }) }

  place = Place { tier, buffer }
  pool.free_when_unheld(receiver.pool, place)

  // If some list did lie in the buffer, its owner would keep it.
  if every connection: Connection { not receiver.keeps(connection, place) } {
    prove every holder: Holder { not lies_in(receiver.pool.pieces(holder), place) } by {
      prove receiver.keeps(receiver.owner_of(holder), place)
    }
  }
}

// The connection whose bytes a holder has, if it has any.
spec fn Receiver.owner_of(self, holder: Holder) -> Connection {
  require @owns_all_slices(), not @pool.pieces(holder).is_empty()

  match holder {
    :slot(at) => Connection { slot: u32(at), generation: @slots[at].generation, receiver_id: @id }
    :chain(at) => (@loans[at] else never).connection
  }
}

// An idle connection holds no buffer, and isn't paused for holding too much.
pub proof fn idle_connection_holds_nothing(receiver: Receiver, connection: Connection) {
  require receiver.is_sound, receiver.is_idle(connection)
  claim every place: Place { not receiver.keeps(connection, place) }
  claim receiver.state_of(connection).flow is not :over_limit
}

// No buffer leaks. When every connection is idle, `free_buffers` gives the whole of each ring.
pub proof fn all_buffers_come_back(receiver: Receiver, tier: Tier) {
  require receiver.is_sound, every connection: Connection { receiver.is_idle(connection) }
  claim receiver.free_buffers(tier) == receiver.config.buffer_count(tier)

  prove every buffer in 0..receiver.config.buffer_count(tier) {
    receiver.pool.store.is_free(tier, buffer)
  } by {
    buffer_returns_with_last_slice(receiver, tier, u32(buffer))
  }
}

// No config leaves connections without room when nobody holds anything.
pub proof fn idle_receiver_has_room(receiver: Receiver) {
  require receiver.is_sound, every connection: Connection { receiver.is_idle(connection) }
  claim receiver.pool.has_room()

  prove every tier: Tier {
    receiver.free_buffers(tier) == receiver.config.buffer_count(tier)
  } by {
    all_buffers_come_back(receiver, tier)
  }
}

// However many connections go quiet, one that's waiting for room is never at a dead end. Either
// there's room, so `next_resumed` returns somebody, or else `next_holder` does.
pub proof fn waiting_is_never_a_dead_end(receiver: Receiver) {
  require receiver.is_sound

  // The application has released all that's held by those that it was told of, or has closed.
  require every connection: Connection {
    not receiver.holds_out_of_line(connection)
      and (receiver.has_open(connection) or receiver.is_idle(connection))
  }

  claim receiver.pool.has_room() or not receiver.holders.order.is_empty()

  if receiver.holders.order.is_empty() { idle_receiver_has_room(receiver) }
}

// A connection's unread bytes and unreleased chains together are within both of its limits, or what
// it held when a limit was set below that. These are the bytes and the buffers themselves, and not
// the receiver's counts of them.
pub proof fn connection_stays_within_limits(receiver: Receiver, connection: Connection) {
  require receiver.is_sound, receiver.has_open(connection)
  claim receiver.unread(connection).size
      + receiver.loans.sum(entry => bytes_lent_to(connection, entry))
    <= receiver.worst_case(connection).bytes
  claim receiver.footprint(connection).size <= receiver.worst_case(connection).buffers
  claim every place: Place {
    if receiver.keeps(connection, place) { receiver.footprint(connection).has(place) }
  }

  sum_same(
    receiver.loans,
    entry => bytes_lent_to(connection, entry),
    entry => lent_to(connection, entry).size,
  )
}

spec fn bytes_lent_to(connection: Connection, entry: Loan?) -> Int {
  if entry is some(loan) and loan.connection == connection { loan.bytes.size } else { 0 }
}

// A whole message makes its connection due, so it's reported, and a read has some of it to give.
pub proof fn whole_message_is_due(receiver: Receiver, connection: Connection) {
  require receiver.is_sound, receiver.rest_of_message(connection) is not none
  claim receiver.state_of(connection).may_need_reading()
  claim receiver.rest_of_message(connection) is some(size)
    and 0 < size <= receiver.unread(connection).size

  finding_is_right(receiver, connection)
}
