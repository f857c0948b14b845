// The terms that the Receiver's claims use, in the same groups. None of this is compiled.
part of rxbuf

// --- The spec's side of a slot's rules ---
// Claims use these and not the code's own functions, so that a slip in those can't hide.
//
//   In claims          In the code
//   bytes_in_all       held_bytes
//   buffers_in_all     held_buffers
//   is_down_to_half    may_resume
//   may_need_reading   may_be_due
//   may_have_news      may_be_worth_reporting

spec fn Slot.bytes_in_all(self) -> Int { @unread.size + @lent_bytes }

spec fn Slot.buffers_in_all(self) -> Int { @unread.buffers + @lent_buffers }

spec fn Slot.is_down_to_half(self, limits: Limits) -> Bool {
  // One that has given everything back is never left paused, and one that's let go has room.
  claim if @bytes_in_all() == 0 and @buffers_in_all() == 0 { result }
  claim if result {
    @bytes_in_all() < limits.bytes and @buffers_in_all() < limits.buffers
  }

  2 * @bytes_in_all() <= limits.bytes and 2 * @buffers_in_all() <= limits.buffers
}

// Whether a connection is due, which means that its reader has no reason to wait for more, or could
// turn out to be when a search that's put off is made.
spec fn Slot.may_need_reading(self) -> Bool {
  @unread.size > 0
    and (@search.finding is :whole | :unframed | :put_off
      or @flow is :over_limit | :waiting | :ended)
}

// Whether there's anything for `next_readable` to report, or could turn out to be.
spec fn Slot.may_have_news(self) -> Bool {
  @may_need_reading() or @flow is :ended or @is_paused_with_bytes()
}

// Whether no more bytes can come for a connection, perhaps until its reader gives some back.
spec fn Slot.is_paused_with_bytes(self) -> Bool {
  @flow is :over_limit | :waiting and @bytes_in_all() > 0
}

// --- Connections and their slots ---

// What `is_open` returns, or false where it would panic.
spec fn Receiver.has_open(self, connection: Connection) -> Bool {
  connection.receiver_id == @id
    and @slots.get(connection.slot) is some(slot)
    and slot.generation == connection.generation
    and slot.flow is not :vacant
}

spec fn Receiver.has_closed(self, connection: Connection) -> Bool {
  @slots.get(connection.slot) is some(slot) and slot.generation > connection.generation
}

// A connection's state, which is blank unless it's open.
spec fn Receiver.state_of(self, connection: Connection) -> Slot {
  if @has_open(connection) { @slots[connection.slot] } else { Slot { flow: :vacant } }
}

// Whether every other connection is open or closed, paused or not, and holds as much as it did.
spec fn Receiver.changes_only(self, before: Receiver, connection: Connection) -> Bool {
  every other: Connection {
    other == connection or @state_of(other) == before.state_of(other)
  }
}

// --- Bytes and chains ---

spec fn Config.buffer_count(self, tier: Tier) -> Int {
  match tier {
    :small => @small.buffer_count
    :medium => @medium.buffer_count
    :large => @large.buffer_count
  }
}

// What a proof remembers of a chain: how many were read before it, and what it had then.
spec data Loan {
  number: Int,
  connection: Connection,
  slices: SliceList,
  bytes: List<u8>,
  places: List<Place>,
}

// The loan for a chain that's being read, once the pool has its slices.
spec fn new_loan(pool: Pool, number: Int, connection: Connection, slices: SliceList) -> Loan {
  pieces = pool.pieces(:chain(number))
  Loan { number, connection, slices, bytes: bytes_of(pieces), places: buffers_of(pieces) }
}

// Whether a chain came from this receiver, and hasn't been released.
spec fn Receiver.has_lent(self, chain: Chain) -> Bool {
  0 <= chain.loan.number < @loans.size
    and @loans[chain.loan.number] == chain.loan
    and chain.connection == chain.loan.connection
    and chain.slices == chain.loan.slices
}

// Whether the pool's lists are just the connections' unread bytes and the chains that are out.
spec fn Receiver.owns_all_slices(self) -> Bool {
  @pool.is_valid()
    and (every at, slot in @slots { slot.unread.describes(@pool.pieces(:slot(at))) })
    and (every at, entry in @loans {
      pieces = @pool.pieces(:chain(at))
      if entry is some(loan) {
        loan.slices.describes(pieces)
          and loan.bytes == bytes_of(pieces)
          and loan.places == buffers_of(pieces)
      } else {
        pieces.is_empty()
      }
    })
    and every holder: Holder {
      @pool.pieces(holder).is_empty() or match holder {
        :slot(at) => 0 <= at < @slots.size
        :chain(at) => 0 <= at < @loans.size
      }
    }
}

// Whether each open connection's totals are those of its own unreleased chains.
spec fn Receiver.counts_all_loans(self) -> Bool {
  (every entry in @loans {
    if entry is some(loan) { @has_open(loan.connection) or @has_closed(loan.connection) }
  })
    and every connection: Connection {
      if @has_open(connection) {
        slot = @slots[connection.slot]
        slot.lent_bytes == @loans.sum(entry => lent_to(connection, entry).size)
          and slot.lent_buffers == @loans.sum(entry => lent_to(connection, entry).buffers)
      }
    }
}

spec fn lent_to(connection: Connection, entry: Loan?) -> SliceList {
  if entry is some(loan) and loan.connection == connection {
    loan.slices
  } else {
    SliceList.empty()
  }
}

// The bytes that lie in the rings for a connection, and haven't been read.
spec fn Receiver.unread(self, connection: Connection) -> [u8] {
  if @has_open(connection) { bytes_of(@pool.pieces(:slot(connection.slot))) } else { [] }
}

// Whether every connection but this one has the unread bytes that it had.
spec fn Receiver.keeps_unread_of(self, before: Receiver, changed: Connection?) -> Bool {
  if @is_sound {
    every other: Connection { changed == other or @unread(other) == before.unread(other) }
  }
}

// Whether a read gave a connection's oldest unread bytes, as many as were asked for and were in its
// current message, and left the rest.
spec fn Receiver.gave_oldest_bytes(
  self,
  before: Receiver,
  connection: Connection,
  at_most: Size,
  given: Chain?,
) -> Bool {
  unread = before.unread(connection)
  rest = before.rest_of_message(connection)
  wanted = min(rest else unread.size, at_most)
  0 <= wanted <= unread.size
    and @unread(connection) == unread[wanted..]
    and if given is some(chain) {
      wanted > 0
        and chain.connection == connection
        and chain.size() == wanted
        and chain.loan.bytes == unread[..wanted]
        and chain.ends_message == (rest == wanted)
    } else {
      wanted == 0
    }
}

// Whether any of a connection's unread bytes, or of its unreleased chains, lie in a buffer. That
// includes the chains of one that's been closed.
spec fn Receiver.keeps(self, connection: Connection, place: Place) -> Bool {
  (@has_open(connection) and lies_in(@pool.pieces(:slot(connection.slot)), place))
    or any at, entry in @loans {
      entry is some(loan)
        and loan.connection == connection
        and lies_in(@pool.pieces(:chain(at)), place)
    }
}

// --- Messages ---

// Whether each connection's message and search are in step with its unread bytes.
spec fn Receiver.tracks_all_messages(self) -> Bool {
  every at, slot in @slots {
    @messages.tracks(at, slot.search, bytes_of(@pool.pieces(:slot(at))))
  }
}

spec fn Receiver.position(self, connection: Connection) -> Position {
  @messages.position(connection.slot, @state_of(connection).search)
}

// Where a connection's next read would start, after one that gave this.
spec fn Receiver.position_after(self, connection: Connection, given: Chain?) -> Position {
  before = @position(connection)
  if given is some(chain) and @state_of(connection).search.finding is not :unframed {
    before.after(chain.loan.bytes, chain.ends_message)
  } else {
    before
  }
}

// Whether every connection but this one has the position that it had.
spec fn Receiver.keeps_positions_of(self, before: Receiver, changed: Connection?) -> Bool {
  if @is_sound {
    every other: Connection {
      changed == other or @position(other) == before.position(other)
    }
  }
}

// How many unread bytes are in a connection's current message, or none if that isn't whole. It goes
// by the framing and the message's bytes alone.
spec fn Receiver.rest_of_message(self, connection: Connection) -> Int? {
  Position { framing, already_read } = @position(connection)
  (try framing.message_size(already_read + @unread(connection))) - already_read.size
}

// Whether a slot is as it was, except that a search that was put off may have been made.
spec fn Slot.is_same_but_for_search(self, before: Slot) -> Bool {
  self == before
    or (before.search.finding is :put_off
      and self == Slot { ..before, search: @search }
      and @search.is_reframed == before.search.is_reframed)
}

// Whether nothing has changed but the queue for `next_readable`, and what's been searched.
spec fn Receiver.has_only_searched(self, before: Receiver) -> Bool {
  identical(self, Receiver { ..before, slots: @slots, messages: @messages, readable: @readable })
    and @slots.size == before.slots.size
    and (every at, slot in @slots { slot.is_same_but_for_search(before.slots[at]) })
    and @keeps_positions_of(before, none)
}

// --- Limits ---
// The claims say how much a connection holds in three ways, of which the code only has the first.
// - Its `Limits` are what the application set, and bound what it may take in.
// - Its `WorstCase` is the most that it can be holding. That's each of its limits, or else what it
//   held when they were last set, if that was more, since lowering them takes nothing away.
// - Its `Footprint` is a list of buffers that has all those that it keeps, and is no longer than
//   its worst case. Its count of buffers can't show that, since partial reads can take the count
//   past the limit. The list is made anew when an arrival takes another buffer, and when limits are
//   set.

spec data WorstCase { bytes: Int, buffers: Int }

spec data Footprint { places: List<Place> }

spec fn Config.limits(self) -> Limits {
  Limits { bytes: @max_held_bytes, buffers: @max_held_buffers }
}

// A connection's limits, which are the config's unless it's open.
spec fn Receiver.limits_of(self, connection: Connection) -> Limits {
  if @has_open(connection) { @limits.get(connection.slot) } else { @config.limits() }
}

// Whether every connection but this one has the limits that it had.
spec fn Receiver.keeps_limits_of(self, before: Receiver, changed: Connection?) -> Bool {
  every other: Connection {
    changed == other or @limits_of(other) == before.limits_of(other)
  }
}

spec fn Slot.worst_case_with(self, limits: Limits) -> WorstCase {
  WorstCase {
    bytes: max(@bytes_in_all(), limits.bytes),
    buffers: max(@buffers_in_all(), limits.buffers),
  }
}

spec fn Receiver.worst_case(self, connection: Connection) -> WorstCase {
  @worst_cases.get(connection)
    else WorstCase { bytes: @config.max_held_bytes, buffers: @config.max_held_buffers }
}

// Whether no open connection's worst case is below its limits, and none is set for one that's to
// come.
spec fn Receiver.worst_cases_follow_limits(self) -> Bool {
  every connection: Connection {
    if @has_open(connection) {
      @limits_of(connection).bytes <= @worst_case(connection).bytes
        and @limits_of(connection).buffers <= @worst_case(connection).buffers
    } else {
      @has_closed(connection) or @worst_cases.get(connection) is none
    }
  }
}

spec fn Receiver.footprint(self, connection: Connection) -> [Place] {
  if @footprints.get(connection) is some(footprint) { footprint.places } else { [] }
}

spec fn Receiver.keeps_to_footprints(self) -> Bool {
  every connection: Connection {
    @footprint(connection).size <= @worst_case(connection).buffers and every place: Place {
      if @keeps(connection, place) { @footprint(connection).has(place) }
    }
  }
}

// Whether a connection has taken in no byte, and no buffer, that leaves it over a limit.
spec fn Receiver.took_nothing_past_limits(self, before: Receiver, connection: Connection) -> Bool {
  was = before.state_of(connection)
  now = @state_of(connection)
  limits = @limits_of(connection)
  now.bytes_in_all() <= max(was.bytes_in_all(), limits.bytes)
    and now.buffers_in_all() <= max(was.buffers_in_all(), limits.buffers)
    and if @is_sound {
      @footprint(connection).size <= limits.buffers or every place: Place {
        if @keeps(connection, place) { before.keeps(connection, place) }
      }
    }
}

// The footprints, with this connection's made anew from the buffers that it counts now.
spec fn renewed(
  footprints: SpecMap<Connection, Footprint>,
  pool: Pool,
  loans: [Loan?],
  connection: Connection,
) -> SpecMap<Connection, Footprint> {
  footprints.with_entry(connection, Footprint { places: counted_places(pool, loans, connection) })
}

// The buffers that count toward a connection's limit, each as often as it's counted.
spec fn counted_places(pool: Pool, loans: [Loan?], connection: Connection) -> [Place] {
  buffers_of(pool.pieces(:slot(connection.slot))) + places_lent_to(connection, loans)
}

// The buffers of each chain that's lent to a connection.
spec fn places_lent_to(connection: Connection, loans: [Loan?]) -> [Place] {
  claim every entry in loans {
    if entry is some(loan) and loan.connection == connection {
      every place in loan.places { result.has(place) }
    }
  }

  claim if every entry in loans {
    if entry is some(loan) { loan.places.size == loan.slices.buffers }
  } {
    result.size == loans.sum(entry => lent_to(connection, entry).buffers)
  }

  if loans.is_empty() { return [] }
  before = places_lent_to(connection, loans[..loans.size - 1])
  if loans[loans.size - 1] is some(loan) and loan.connection == connection {
    before + loan.places
  } else {
    before
  }
}

// --- The queues ---

// A queue with a slot at its back, unless that was in it already.
spec fn joined(queue: [u32], at: u32) -> [u32] {
  if queue.has(at) { queue } else { queue + [at] }
}

// Whether a connection is paused at one of its limits, or else because every ring is full.
spec fn Receiver.has_reason_for_pause(self, connection: Connection) -> Bool {
  slot = @state_of(connection)
  limits = @limits_of(connection)
  if slot.bytes_in_all() >= limits.bytes or slot.buffers_in_all() >= limits.buffers {
    slot.flow is :over_limit
  } else {
    slot.flow is :waiting and not @pool.has_room()
  }
}

// Whether some connection is waiting for room, and no ring has any.
spec fn Receiver.is_short_of_room(self) -> Bool {
  (any slot in @slots { slot.flow is :waiting }) and not @pool.has_room()
}

// Whether a slot's search is put off, and would show that its connection isn't due.
spec fn Receiver.only_seems_due(self, at: u32) -> Bool {
  @slots.get(at) is some(slot)
    and slot.search.finding is :put_off
    and slot.flow is :flowing
    and if @is_sound {
      @rest_of_message(Connection { slot: at, generation: slot.generation, receiver_id: @id })
        is none
    }
}

// Whether one slot's search is no longer put off, and it has lost its turn if it only seemed due.
spec fn Receiver.has_searched(self, before: Receiver, at: u32) -> Bool {
  queue = before.readable.order
  @has_only_searched(before)
    and @slots.get(at) is some(slot)
    and slot.search.finding is not :put_off
    and @slots == before.slots.with_item_at(at, slot)
    and if queue.has(at) and not slot.may_have_news() {
      before.only_seems_due(at) and @readable.order == queue.filter(other => other != at)
    } else {
      @readable.order == queue
    }
}

// Whether a connection may be due, and `next_readable` won't bring it up.
spec fn Receiver.may_be_due_out_of_line(self, connection: Connection) -> Bool {
  @state_of(connection).may_need_reading() and not @readable.order.has(connection.slot)
}

// Whether a connection holds bytes that `next_holder` won't bring up.
spec fn Receiver.holds_out_of_line(self, connection: Connection) -> Bool {
  @state_of(connection).bytes_in_all() > 0 and not @holders.order.has(connection.slot)
}
