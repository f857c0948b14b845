// A connection's limits, the queue for room that paused connections join, and the line of holders
// who can make that room.
part of rxbuf

fn Slot.is_at_limit(self, limits: Limits) -> Bool {
  @held_bytes() >= limits.bytes or @held_buffers() >= limits.buffers
}

// Waiting for half keeps a busy connection from being paused again after every release.
fn Slot.may_resume(self, limits: Limits) -> Bool {
  claim result == @is_down_to_half(limits)

  @held_bytes() <= limits.bytes / 2 and @held_buffers() <= limits.buffers / 2
}

// Pauses a connection whose arrival couldn't be taken whole. If it isn't at a limit, that was
// because the rings are full.
fn Slot.pause(edit self, at: u32, limits: Limits, edit waiting: SlotQueue) {
  if @is_at_limit(limits) { @flow = :over_limit } else { @wait_for_room(at, edit waiting) }
}

fn Slot.wait_for_room(edit self, at: u32, edit waiting: SlotQueue) {
  @flow = :waiting
  waiting.push(at)
}

// Gives a connection its own limits, in place of the config's, until it's given others or closed.
// It keeps what it holds, even if that's more. If it's paused, and raising either leaves it under
// both, `next_resumed` returns it in its turn. On a closed connection this does nothing.
pub fn Receiver.set_limits(edit self, connection: Connection, limits: Limits) {
  spec was = (old self).state_of(connection)
  claim @changes_only(old self, connection) and @keeps_limits_of(old self, connection)
  claim if (old self).has_open(connection) {
    @limits_of(connection) == limits
      and identical(
        @worst_cases,
        (old @worst_cases).with_entry(connection, was.worst_case_with(limits)),
      )
  } else {
    identical(self, old self)
  }

  // Nothing else changes, unless it was paused at a limit and a raise leaves it under both.
  spec before = (old self).limits_of(connection)
  spec is_given_room = (limits.bytes > before.bytes or limits.buffers > before.buffers)
    and was.bytes_in_all() < limits.bytes
    and was.buffers_in_all() < limits.buffers
  spec may_go_on = was.flow is :over_limit and is_given_room
  claim @state_of(connection) == if may_go_on { Slot { ..was, flow: :waiting } } else { was }
  claim @waiting.order
    == if may_go_on { old @waiting.order + [connection.slot] } else { old @waiting.order }
  claim @readable.order == old @readable.order and identical(@pool, old @pool)

  // Whatever paused it, one that's been given room never has to wait for a release of its own.
  claim if is_given_room and @is_paused(connection) { @waiting.order.has(connection.slot) }

  if not @is_open(connection) { return }
  previous = @limits.get(connection.slot)
  is_raised = limits.bytes > previous.bytes or limits.buffers > previous.buffers
  @limits.set(connection.slot, limits)
  @worst_cases = proof_only(@worst_cases.with_entry(connection, was.worst_case_with(limits)))
  @footprints = proof_only(renewed(@footprints, @pool, @loans, connection))
  proof if @is_sound { new_footprint_fits(@pool, @loans, connection, was) }

  // This can't be left to the next release, since a reader that wants a whole message makes none.
  edit slot = @slots[connection.slot]
  if slot.flow is :over_limit and is_raised and not slot.is_at_limit(limits) {
    slot.wait_for_room(connection.slot, edit @waiting)
  }
}

// A paused connection takes no bytes, because it holds too much or because the rings were full.
pub fn Receiver.is_paused(self, connection: Connection) -> Bool {
  claim result == (@state_of(connection).flow is :over_limit | :waiting)

  @is_open(connection) and @slots[connection.slot].is_paused()
}

// Resumes the connection that has waited longest for buffers, if there's room now, and returns it.
// After releasing chains or closing connections, call this until it returns none, and offer each
// one its bytes before the next call, since no room is set aside for it. README.md says what to do
// if you can't.
pub fn Receiver.next_resumed(edit self) -> Connection? {
  spec queue = old @waiting.order
  claim (result is none) == (queue.is_empty() or not (old @pool).has_room())
  claim if result is some(connection) {
    connection.slot == queue[0]
      and @waiting.order == queue[1..]
      and @state_of(connection) == Slot { ..(old self).state_of(connection), flow: :flowing }
      and @has_open(connection)
      and @changes_only(old self, connection)
  } else {
    identical(self, old self)
  }

  if not @pool.has_room() { return none }
  at = try @waiting.pop()
  edit slot = @slots[at]
  slot.flow = :flowing
  slot.drop_stale_report(at, edit @readable)
  @connection_in(at)
}

// Returns a connection that's in the way, if another is waiting for room and no ring has any. Copy
// out and release all that it holds, or close it and release its chains. It isn't returned again
// until it takes in more.
pub fn Receiver.next_holder(edit self) -> Connection? {
  spec line = old @holders.order
  claim result?.slot == if (old self).is_short_of_room() { line.first() } else { none }
  claim @holders.order == if result is none { line } else { line[1..] }
  claim if result is some(connection) {
    @has_open(connection) and if @is_sound { not @is_idle(connection) }
  }

  claim identical(self, Receiver { ..old self, holders: @holders })

  if @waiting.is_empty() or @pool.has_room() { return none }
  @connection_in(try @holders.pop())
}
