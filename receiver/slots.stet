// Each open connection has a slot for its state. This opens and closes them.
part of rxbuf

// A slot that reaches this generation isn't reused, since starting over would revive old handles.
const last_generation: u32 = 0xffff_ffff

type Flow =
  | flowing
  | over_limit  // Paused until the application releases enough, or raises its limits enough.
  | waiting     // Paused until its turn comes in the queue for buffers.
  | ended       // No more bytes will come, and it's open until the application closes it.
  | vacant      // The slot has no connection.

// A connection's state. The generation counts the times that the slot was closed.
type Slot {
  generation: u32 = 0,
  unread: SliceList = SliceList.empty(),
  // These are the totals of the chains that the application has.
  lent_bytes: u32 = 0,
  lent_buffers: u32 = 0,
  recent_reads: RecentReads = RecentReads.new(),
  flow: Flow = :flowing,
  search: Search = Search.new(),
}

fn Slot.held_bytes(self) -> Size { Int(@unread.size) + @lent_bytes }

fn Slot.held_buffers(self) -> Size { Int(@unread.buffers) + @lent_buffers }

fn Slot.is_paused(self) -> Bool { @flow is :over_limit | :waiting }

fn Slot.unread_slices(self, at: u32, pool: Pool) -> Slices {
  from pool

  pool.slices_of(proof_only(:slot(at)), @unread)
}

// Adds a connection, which holds no buffer until bytes arrive for it.
pub fn Receiver.open(edit self) -> Connection {
  claim not (old self).has_open(result) and not (old self).has_closed(result)
  claim @state_of(result) == Slot { generation: result.generation }
  claim @limits_of(result) == @config.limits() and @worst_cases.get(result) is none
  claim @changes_only(old self, result)

  if @vacant_slots.pop() is some(slot) {
    @slots[slot].flow = :flowing
    return @connection_in(slot)
  }

  @slots.push(Slot {})
  @readable.add_slot()
  @waiting.add_slot()
  @holders.add_slot()
  @connection_in(u32(@slots.size) - 1)
}

// Ends a connection and discards what it has unread. Its chains stay valid, and still have to be
// released. Closing it again does nothing.
pub fn Receiver.close(edit self, connection: Connection) {
  claim not @has_open(connection) and @changes_only(old self, connection)
  claim @keeps_unread_of(old self, connection) and @keeps_positions_of(old self, connection)
  claim @keeps_limits_of(old self, connection)
  claim if (old self).has_open(connection) {
    @has_closed(connection)
      and @waiting.order == (old @waiting.order).filter(other => other != connection.slot)
      and @holders.order == (old @holders.order).filter(other => other != connection.slot)
  } else {
    identical(self, old self)
  }

  if not @is_open(connection) { return }
  edit slot = @slots[connection.slot]
  @pool.release(proof_only(:slot(connection.slot)), slot.unread)
  @readable.remove(connection.slot)
  @waiting.remove(connection.slot)
  @holders.remove(connection.slot)
  @limits.reset(connection.slot)
  slot = Slot { generation: slot.generation + 1, flow: :vacant }
  if slot.generation < last_generation { @vacant_slots.push(connection.slot) }
}

pub fn Receiver.is_open(self, connection: Connection) -> Bool {
  require @owns(connection)
  claim result == @has_open(connection)

  slot = @slots[connection.slot]
  slot.generation == connection.generation and slot.flow is not :vacant
}

fn Receiver.owns(self, connection: Connection) -> Bool { connection.receiver_id == @id }

fn Receiver.connection_in(self, slot: u32) -> Connection {
  Connection { slot, generation: @slots[slot].generation, receiver_id: @id }
}
