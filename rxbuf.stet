// Receive buffers on demand. Many connections share three rings of buffers, and a connection uses
// a part of one only from when bytes arrive until the application has released them.

pub module

import ./internal/pool { Pool, SliceList }
import ./internal/ring { Ring }
import ./internal/sizing { RecentReads }
import ./internal/slice_store
import ./internal/slot_queue { SlotQueue }

// Names one of the three rings: small, medium or large.
pub type Tier = slice_store.Tier

// Yields the bytes of each slice of a chain. No slice is empty.
pub type Slices = pool.Slices

pub type Positive = u32 where it >= 1

pub data RingShape { buffer_size: Positive, buffer_count: u32 }

pub data Config {
  small: RingShape = RingShape { buffer_size: 2 << 10, buffer_count: 4096 },
  medium: RingShape = RingShape { buffer_size: 16 << 10, buffer_count: 512 },
  large: RingShape = RingShape { buffer_size: 64 << 10, buffer_count: 256 },
  // A connection's unread bytes and unreleased chains count toward these two limits. An arrival
  // that would pass either one pauses it, until it holds no more than half of each.
  max_held_bytes: Positive = 256 << 10,
  // A buffer counts in full however little of it is used, and once for each chain that's in it.
  max_held_buffers: Positive = 32,
  // If you have several receivers, give each its own id. Passing one of them another's connection
  // or chain then panics, where it could otherwise reach someone else's bytes.
  id: u32 = 0,
} where small.buffer_size <= medium.buffer_size <= large.buffer_size

fn Config.tier_that_fits(self, size: Size) -> Tier {
  sizing.tier_that_fits(size, @small.buffer_size, @medium.buffer_size)
}

// Refers to a connection until that's closed, and never to another one.
pub type Connection {
  // No two open connections have the same slot, and slots are reused before new ones are added.
  // So it can index a list of the application's own state.
  pub readonly slot: u32,
  generation: u32,
  receiver_id: u32,
}

pub Connection is Equal

// Bytes that one connection received. It can't be copied or dropped, so it's released exactly once.
pub unique type Chain { pub readonly connection: Connection, slices: SliceList } must finish

// Returns the number of bytes in the chain, which is never 0.
pub fn Chain.size(self) -> Size { @slices.size }

// What became of an arrival. It isn't a failure, since passing one up would strand a caller's
// chains.
pub type Delivery =
  | complete
  | paused(taken: Size)  // Offer the bytes after these when `next_resumed` returns the connection.
  | closed

// More than a connection can hold.
const everything = 1 << 32

// A slot that reaches this generation isn't reused, since starting over would revive old handles.
const last_generation: u32 = 0xffff_ffff

type Flow =
  | flowing
  | over_limit  // Paused until the application releases enough of what it holds.
  | waiting     // Paused until its turn comes in the queue for buffers.
  | vacant      // The slot has no connection.

// A connection's state. The generation counts the times that the slot was closed.
type Slot {
  generation: u32 = 0,
  unread: SliceList = SliceList.empty(),
  // These are the totals of the chains that the application has.
  lent_bytes: u32 = 0,
  lent_buffers: u32 = 0,
  recent_reads: RecentReads = RecentReads.new(),
  flow: Flow = :flowing,
}

fn Slot.held_bytes(self) -> Size { Int(@unread.size) + @lent_bytes }

fn Slot.held_buffers(self) -> Size { Int(@unread.buffers) + @lent_buffers }

fn Slot.is_at_limit(self, config: Config) -> Bool {
  @held_bytes() >= config.max_held_bytes or @held_buffers() >= config.max_held_buffers
}

// Waiting for half keeps a busy connection from being paused again after every release.
fn Slot.may_resume(self, config: Config) -> Bool {
  // One that has given everything back is never left paused.
  claim if @held_bytes() == 0 and @held_buffers() == 0 { result }
  claim if result { not @is_at_limit(config) }

  @held_bytes() <= config.max_held_bytes / 2 and @held_buffers() <= config.max_held_buffers / 2
}

pub unique type Receiver {
  config: Config,
  pool: Pool,
  slots: List<Slot> = [],
  vacant_slots: List<u32> = [],
  readable: SlotQueue = SlotQueue.new(),
  waiting: SlotQueue = SlotQueue.new(),
}

pub fn Receiver.new(config: Config = Config {}) -> Receiver {
  pool = Pool.new(config.small.ring(), config.medium.ring(), config.large.ring())
  Receiver { config, pool }
}

fn RingShape.ring(self) -> Ring { Ring.new(@buffer_size, @buffer_count) }

// Adds a connection, which holds no buffer until bytes arrive for it.
pub fn Receiver.open(edit self) -> Connection {
  if @vacant_slots.pop() is some(slot) {
    @slots[slot].flow = :flowing
    return @connection_in(slot)
  }

  @slots.push(Slot {})
  @readable.add_slot()
  @waiting.add_slot()
  @connection_in(u32(@slots.size) - 1)
}

// Ends a connection and discards what it has unread. Its chains stay valid, and still have to be
// released. Closing it again does nothing.
pub fn Receiver.close(edit self, connection: Connection) {
  if not @is_open(connection) { return }
  edit slot = @slots[connection.slot]
  @pool.release(proof_only(:slot(connection.slot)), slot.unread)
  @readable.remove(connection.slot)
  @waiting.remove(connection.slot)
  slot = Slot { generation: slot.generation + 1, flow: :vacant }
  if slot.generation < last_generation { @vacant_slots.push(connection.slot) }
}

pub fn Receiver.is_open(self, connection: Connection) -> Bool {
  require @owns(connection)

  slot = @slots[connection.slot]
  slot.generation == connection.generation and slot.flow is not :vacant
}

// Offers the next bytes of a connection's stream, as the network would.
pub fn Receiver.arrive(edit self, connection: Connection, bytes: [u8]) -> Delivery {
  if not @is_open(connection) { return :closed }
  edit slot = @slots[connection.slot]
  if slot.flow is not :flowing { return :paused(0) }
  if bytes.is_empty() { return :complete }

  allowed = bytes.first_items(@config.max_held_bytes - slot.held_bytes())
  tier = slot.recent_reads.choose(@config.tier_that_fits(allowed.size))
  max_buffers = Int(@config.max_held_buffers) - slot.lent_buffers
  taken =
    @pool.append(proof_only(:slot(connection.slot)), edit slot.unread, allowed, tier, max_buffers)

  // Even if nothing was taken, a reader that's waiting for more has to learn of the pause.
  if slot.unread.size > 0 { @readable.push(connection.slot) }
  if taken == bytes.size { return :complete }

  slot.flow = if slot.is_at_limit(@config) { :over_limit } else { :waiting }
  if slot.flow is :waiting { @waiting.push(connection.slot) }
  :paused(taken)
}

// A hint that bytes will soon arrive for a connection. An idle one's state is seldom in the cache,
// so if you have a batch of arrivals, call this for each of them first.
pub fn Receiver.prefetch(self, connection: Connection) {
  @slots.prefetch(connection.slot)
  @readable.prefetch(connection.slot)
}

// A paused connection takes no bytes, because it holds too much or because the rings were full.
pub fn Receiver.is_paused(self, connection: Connection) -> Bool {
  @is_open(connection) and @slots[connection.slot].flow is not :flowing
}

// Resumes the connection that has waited longest for buffers, if there's room now, and returns it.
// After releasing chains or closing connections, call this until it returns none, and offer each
// one its bytes before the next call.
pub fn Receiver.next_resumed(edit self) -> Connection? {
  if not @pool.has_room() { return none }
  slot = try @waiting.pop()
  @slots[slot].flow = :flowing
  @connection_in(slot)
}

// Returns the next connection that has new bytes to read, oldest first. If you read none of them,
// it isn't returned again until more arrive or it's paused.
pub fn Receiver.next_readable(edit self) -> Connection? { @connection_in(try @readable.pop()) }

// Returns the number of bytes that have arrived and haven't been read.
pub fn Receiver.unread_size(self, connection: Connection) -> Size {
  if @is_open(connection) { @slots[connection.slot].unread.size } else { 0 }
}

// Takes a connection's oldest unread bytes, or returns none if that would be no bytes. If it leaves
// some, `next_readable` returns the connection again.
pub fn Receiver.read(edit self, connection: Connection, at_most: Size = everything) -> Chain? {
  size = min(@unread_size(connection), at_most)
  if size == 0 { return none }

  edit slot = @slots[connection.slot]
  slices = @pool.split_front(
    proof_only(:slot(connection.slot)),
    edit slot.unread,
    u32(size),
    proof_only(:chain(0)),
  )
  slot.lent_bytes += slices.size
  slot.lent_buffers += slices.buffers
  slot.recent_reads = slot.recent_reads.with_read(@config.tier_that_fits(slices.size))
  if slot.unread.size > 0 {
    @readable.push(connection.slot)
  } else {
    @readable.remove(connection.slot)
  }

  Chain { connection, slices }
}

// Lends a chain's bytes where they lie, as in "for bytes in receiver.slices(chain)".
pub fn Receiver.slices(self, chain: Chain) -> Slices {
  from self, chain
  require @owns(chain.connection)

  @pool.slices_of(proof_only(:chain(0)), chain.slices)
}

// Returns a copy of a chain's bytes, in one piece.
pub fn Receiver.copy_bytes(self, chain: Chain) -> List<u8> {
  var all = List<u8>()
  all.reserve(chain.size())
  for bytes in @slices(chain) { all.extend(bytes) }
  all
}

// Gives a chain back. Chains may be released in any order.
pub fn Receiver.release(edit self, take chain: Chain) {
  require @owns(chain.connection)

  Chain { connection, slices } = take chain
  @pool.release(proof_only(:chain(0)), slices)
  if not @is_open(connection) { return }

  edit slot = @slots[connection.slot]
  slot.lent_bytes -= slices.size
  slot.lent_buffers -= slices.buffers
  if slot.flow is :over_limit and slot.may_resume(@config) {
    slot.flow = :waiting
    @waiting.push(connection.slot)
  }
}

// Returns the number of buffers in a ring that have no slices cut from them.
pub fn Receiver.free_buffers(self, tier: Tier) -> Size { @pool.free_buffers(tier) }

fn Receiver.owns(self, connection: Connection) -> Bool { connection.receiver_id == @config.id }

fn Receiver.connection_in(self, slot: u32) -> Connection {
  Connection { slot, generation: @slots[slot].generation, receiver_id: @config.id }
}
