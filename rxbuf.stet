// Receive buffers on demand. Many connections share three rings of buffers, and a connection uses
// a part of one only from when bytes arrive until the application has released them.
//
// terms.stet defines the words in the claims, and rules.stet has the rules that follow from them.

pub module

part rules, terms

import clock
import ./internal/framing { ends_with_stream }
import ./internal/limits { LimitTable }
import ./internal/message_table { MessageTable, Search }
import ./internal/pieces { Place, buffers_of, bytes_of, lies_in, place_of }
import ./internal/pool { Holder, Pool, SliceList }
import ./internal/ring { Ring }
import ./internal/sizing { RecentReads }
import ./internal/slice_store
import ./internal/slot_queue { SlotQueue }

// Names one of the three rings: small, medium or large.
pub type Tier = slice_store.Tier

// Yields the bytes of each slice of a chain. No slice is empty.
pub type Slices = pool.Slices

// Says where a connection's messages end. Make one with `Framing.count(size)` or
// `Framing.delimiter(bytes)`, which return none for what they refuse, or with `Framing.unframed()`.
pub type Framing = framing.Framing

// A number from 1 to 2^32 - 1.
pub type Positive = limits.Positive

// How much one connection may hold, as in `Limits { bytes: 1 << 20, buffers: 64 }`. Each is a
// `Positive`, and is counted as the config's `max_held_bytes` or `max_held_buffers` is.
pub type Limits = limits.Limits

pub data RingShape { buffer_size: Positive, buffer_count: u32 }

pub data Config {
  small: RingShape = RingShape { buffer_size: 2 << 10, buffer_count: 4096 },
  medium: RingShape = RingShape { buffer_size: 16 << 10, buffer_count: 512 },
  large: RingShape = RingShape { buffer_size: 64 << 10, buffer_count: 256 },
  // A connection's unread bytes and unreleased chains count toward these two limits. An arrival
  // that would pass either one pauses it, until it holds no more than half of each. Every
  // connection starts with them, and `set_limits` gives it others.
  max_held_bytes: Positive = 256 << 10,
  // A buffer counts in full however little of it is used. It counts again for each chain that's in
  // it, and each time that the bytes go on in another ring and then come back to it.
  max_held_buffers: Positive = 32,
}
  where small.buffer_size <= medium.buffer_size <= large.buffer_size
    and (small.buffer_count > 0 or medium.buffer_count > 0 or large.buffer_count > 0)

fn Config.tier_that_fits(self, size: Size) -> Tier {
  sizing.tier_that_fits(size, @small.buffer_size, @medium.buffer_size)
}

// Refers to a connection until that's closed, and never to another one.
pub type Connection {
  // No two open connections have the same slot, and slots are reused before new ones are added.
  // So it can index a list of the application's own state.
  pub readonly slot: u32,
  generation: u32,
  receiver_id: Int,
}

pub Connection is Equal

// Bytes that one connection received. It can't be copied or dropped, so it's released exactly once.
// But a panic loses it and its buffers, so give code that may panic a copy of its bytes.
pub unique type Chain {
  pub readonly connection: Connection,
  // Whether its last byte is the last of a message.
  pub readonly ends_message: Bool,
  slices: SliceList,
  loan: ProofOnly<Loan>,
} must finish

// Returns the number of bytes in the chain, which is never 0.
pub fn Chain.size(self) -> Size { @slices.size }

// What became of an arrival, or of the end of a stream. It isn't a failure, since passing one up
// would strand a caller's chains.
pub type Delivery =
  | complete
  | paused(taken: Size)  // Offer the bytes after these when `next_resumed` returns the connection.
  | closed               // The connection is closed, or its stream has ended.

// More than a connection can hold.
const everything = 1 << 32

// A slot that reaches this generation isn't reused, since starting over would revive old handles.
const last_generation: u32 = 0xffff_ffff

type Flow =
  | flowing
  | over_limit  // Paused until the application releases enough, or raises its limits enough.
  | waiting     // Paused until its turn comes in the queue for buffers.
  | ended       // No more bytes will come, and it's open until the application closes it.
  | vacant      // The slot has no connection.

// A connection's state. The generation counts the times that the slot was closed.
type Slot {
  generation: u32 = 0,
  unread: SliceList = SliceList.empty(),
  // These are the totals of the chains that the application has.
  lent_bytes: u32 = 0,
  lent_buffers: u32 = 0,
  recent_reads: RecentReads = RecentReads.new(),
  flow: Flow = :flowing,
  search: Search = Search.new(),
}

fn Slot.held_bytes(self) -> Size { Int(@unread.size) + @lent_bytes }

fn Slot.held_buffers(self) -> Size { Int(@unread.buffers) + @lent_buffers }

fn Slot.is_paused(self) -> Bool { @flow is :over_limit | :waiting }

// What the network is told when it offers anything to a connection that isn't flowing.
fn Slot.refusal(self) -> Delivery {
  if @is_paused() { :paused(0) } else { :closed }
}

fn Slot.unread_slices(self, at: u32, pool: Pool) -> Slices {
  from pool

  pool.slices_of(proof_only(:slot(at)), @unread)
}

// Whether there are bytes to read, and no known reason to wait for more first. It's only true of a
// connection that isn't due while its search is put off.
fn Slot.may_be_due(self) -> Bool {
  @unread.size > 0 and (@search.finding is not :unfinished or @is_paused() or @flow is :ended)
}

fn Slot.may_be_worth_reporting(self) -> Bool {
  @may_be_due() or @flow is :ended or (@is_paused() and @held_bytes() > 0)
}

// Puts the slot in the queue for `next_readable`, leaves it as it is, or takes it out.
fn Slot.update_report(self, at: u32, edit readable: SlotQueue) {
  spec queue = old readable.order
  claim readable.order
    == if @may_need_reading() and not queue.has(at) {
      queue + [at]
    } else if @may_have_news() {
      queue
    } else {
      queue.filter(other => other != at)
    }

  claim every other: u32 {
    readable.order.has(other)
      == if other == at {
        @may_need_reading() or (@may_have_news() and queue.has(at))
      } else {
        queue.has(other)
      }
  }

  if @may_be_due() {
    readable.push(at)
  } else if not @may_be_worth_reporting() {
    readable.remove(at)
  }
}

fn Slot.is_at_limit(self, limits: Limits) -> Bool {
  @held_bytes() >= limits.bytes or @held_buffers() >= limits.buffers
}

// Waiting for half keeps a busy connection from being paused again after every release.
fn Slot.may_resume(self, limits: Limits) -> Bool {
  // One that has given everything back is never left paused.
  claim if @held_bytes() == 0 and @held_buffers() == 0 { result }
  claim if result { not @is_at_limit(limits) }
  claim result == @is_down_to_half(limits)

  @held_bytes() <= limits.bytes / 2 and @held_buffers() <= limits.buffers / 2
}

pub unique type Receiver {
  // This is drawn at random, so that another receiver's connection or chain causes a panic, and
  // can't reach someone else's bytes.
  id: Int,
  config: Config,
  pool: Pool,
  slots: List<Slot> = [],
  messages: MessageTable = MessageTable.new(),
  limits: LimitTable,
  vacant_slots: List<u32> = [],
  readable: SlotQueue = SlotQueue.new(),
  waiting: SlotQueue = SlotQueue.new(),
  // The connections that hold bytes, apart from those that `next_holder` has returned since they
  // last took any in.
  holders: SlotQueue = SlotQueue.new(),
  // Each chain that's been read, or none once it's been released.
  loans: ProofOnly<List<Loan?>> = proof_only([]),
  // For each connection, some buffers that include all those that it keeps.
  allowances: ProofOnly<SpecMap<Connection, Allowance>> =
    proof_only(SpecMap<Connection, Allowance>()),
  // The most that each connection may hold, if its limits have been set.
  ceilings: ProofOnly<SpecMap<Connection, Ceiling>> = proof_only(SpecMap<Connection, Ceiling>()),
  // This is true until it's given another receiver's chain to release. The id catches that,
  // but a proof can't rule out that two receivers drew the same one.
  is_sound: ProofOnly<Bool> = proof_only(true),
}
  // Every slice belongs to one connection's unread bytes or to one chain, and is counted there.
  claim if @is_sound { @owns_all_slices() and @counts_all_loans() }
  claim if @is_sound { @keeps_to_allowances() }
  claim if @is_sound { @tracks_all_messages() }
  // No chain is empty, so a connection that holds no bytes has none out.
  claim every entry in @loans { entry?.slices.size != 0 }
  claim @slots.size <= 1 << 32
  claim every tier: Tier { @pool.store.buffer_count(tier) == @config.buffer_count(tier) }
  claim every method except [release] { @is_sound == old @is_sound }
  // Only an arrival, a read or a close changes any connection's unread bytes.
  claim every method except [arrive, read, close] { @keeps_unread_of(old self, none) }
  // Only the application moves the start of a message, or changes a framing.
  claim every method except [read, set_framing, close] { @keeps_positions_of(old self, none) }
  // A chain stays valid, with the same bytes, until it's released.
  claim every method except [release] {
    every chain: Chain {
      if (old self).has_lent(chain) { @has_lent(chain) }
    }
  }
  // Only a read makes a chain, so a connection can't keep a buffer by one that nobody has.
  claim every method except [read, release] { @loans == old @loans }
  // No connection is ever over its limit of bytes, unless that was set below what it held.
  claim every connection: Connection {
    @state_of(connection).bytes_in_all() <= @ceiling(connection).bytes
  }
  claim @ceilings_follow_limits()
  // Only the application changes a connection's limits, and they end with that connection.
  claim every method except [set_limits, close] { @keeps_limits_of(old self, none) }
  claim every method except [set_limits] { identical(@ceilings, old @ceilings) }
  claim @limits.defaults == @config.limits()
  claim every at: u32 {
    @limits.get(at) == @config.limits()
      or (@slots.get(at) is some(slot) and slot.flow is not :vacant)
  }
  // No paused connection is forgotten. It's in the queue for room, unless it still holds too much.
  claim every at, slot in @slots {
    match slot.flow {
      :waiting => @waiting.order.has(at)
      :over_limit => not slot.is_down_to_half(@limits.get(u32(at)))
      :flowing | :ended | :vacant => true
    }
  }
  // The queues have only connections that belong there.
  claim every at in @waiting.order { @slots.get(at) is some(slot) and slot.flow is :waiting }
  claim every at in @readable.order { @slots.get(at) is some(slot) and slot.may_have_news() }
  claim every at in @holders.order { @slots.get(at) is some(slot) and slot.bytes_in_all() > 0 }
  // One that's to be reported as readable stays so, until it is or there's nothing left to report.
  claim every method except [next_readable] {
    every at in old @readable.order {
      @readable.order.has(at) or (@slots.get(at) is some(slot) and not slot.may_have_news())
    }
  }
  // Nobody overtakes it. Others join at the back, or leave. One that only seemed due may do both.
  claim every method except [next_readable] {
    (old @readable.order).is_prefix_of(@readable.order) or any gone: u32 {
      rest = (old @readable.order).filter(other => other != gone)
      @readable.order == rest
        or (@readable.order == rest + [gone] and (old self).only_seems_due(gone))
    }
  }
  // No reader is left waiting for bytes that won't come until it gives back those that it holds.
  claim every method {
    every connection: Connection {
      if @state_of(connection).is_paused_with_bytes()
          and not (old self).state_of(connection).is_paused_with_bytes() {
        @readable.order.has(connection.slot)
      }
    }
  }
  // Nor for bytes that have come. One that's due is to be reported as readable, unless it has been,
  // and no bytes have been taken in or read since.
  claim every method except [next_readable] {
    every connection: Connection {
      if @may_be_due_out_of_line(connection) {
        (old self).may_be_due_out_of_line(connection)
          and @state_of(connection).unread.size == (old self).state_of(connection).unread.size
      }
    }
  }
  // Only the network ends a stream, and it stays ended until its connection is closed.
  claim every method except [end_stream, close] {
    every connection: Connection {
      (@state_of(connection).flow is :ended) == ((old self).state_of(connection).flow is :ended)
    }
  }
  // Nobody keeps a buffer unnoticed. A connection that holds bytes is in the line of holders,
  // unless `next_holder` has returned it since it last took any in.
  claim every method except [next_holder] {
    every connection: Connection {
      if @holds_out_of_line(connection) {
        (old self).holds_out_of_line(connection)
          and @state_of(connection).bytes_in_all() <= (old self).state_of(connection).bytes_in_all()
      }
    }
  }
  claim every method except [arrive, release, close, next_holder] {
    @holders.order == old @holders.order
  }
  // A slot is blank when it's given to a new connection.
  claim every slot in @slots {
    if slot.flow is :vacant { slot == Slot { generation: slot.generation, flow: :vacant } }
  }
  claim every at in @vacant_slots { @slots.get(at) is some(slot) and slot.flow is :vacant }
  claim every j in 0..@vacant_slots.size {
    every i in 0..j { @vacant_slots[i] != @vacant_slots[j] }
  }
  claim every method { @id == old @id and @config == old @config }
  // A connection stays open until it's closed, and then stays closed.
  claim every method except [close] {
    every connection: Connection {
      if (old self).has_open(connection) { @has_open(connection) }
    }
  }
  claim every method {
    every connection: Connection {
      if (old self).has_closed(connection) { @has_closed(connection) }
    }
  }
  // A connection only leaves the queue for room, or loses its turn, by being resumed or closed.
  claim every method except [next_resumed, close] {
    (old @waiting.order).is_prefix_of(@waiting.order)
  }

// Allocates the rings. Connections and chains only work with the receiver that they came from.
pub fn Receiver.new(config: Config = Config {}) -> Receiver uses Random.bytes {
  claim result.is_sound and result.config == config and result.loans.is_empty()
  claim every connection: Connection { not result.has_open(connection) }

  pool = Pool.new(config.small.ring(), config.medium.ring(), config.large.ring())
  limits = LimitTable.new(Limits { bytes: config.max_held_bytes, buffers: config.max_held_buffers })
  Receiver { id: clock.random_id(Int.max_value()), config, pool, limits }
}

fn RingShape.ring(self) -> Ring { Ring.new(@buffer_size, @buffer_count) }

// Adds a connection, which holds no buffer until bytes arrive for it.
pub fn Receiver.open(edit self) -> Connection {
  claim not (old self).has_open(result) and not (old self).has_closed(result)
  claim @state_of(result) == Slot { generation: result.generation }
  claim @limits_of(result) == @config.limits() and @ceilings.get(result) is none
  claim @changes_only(old self, result)

  if @vacant_slots.pop() is some(slot) {
    @slots[slot].flow = :flowing
    return @connection_in(slot)
  }

  @slots.push(Slot {})
  @readable.add_slot()
  @waiting.add_slot()
  @holders.add_slot()
  @connection_in(u32(@slots.size) - 1)
}

// Ends a connection and discards what it has unread. Its chains stay valid, and still have to be
// released. Closing it again does nothing.
pub fn Receiver.close(edit self, connection: Connection) {
  claim not @has_open(connection) and @changes_only(old self, connection)
  claim @keeps_unread_of(old self, connection) and @keeps_positions_of(old self, connection)
  claim @keeps_limits_of(old self, connection)
  claim if (old self).has_open(connection) {
    @has_closed(connection)
      and @waiting.order == (old @waiting.order).filter(other => other != connection.slot)
      and @holders.order == (old @holders.order).filter(other => other != connection.slot)
  } else {
    identical(self, old self)
  }

  if not @is_open(connection) { return }
  edit slot = @slots[connection.slot]
  @pool.release(proof_only(:slot(connection.slot)), slot.unread)
  @readable.remove(connection.slot)
  @waiting.remove(connection.slot)
  @holders.remove(connection.slot)
  @limits.reset(connection.slot)
  slot = Slot { generation: slot.generation + 1, flow: :vacant }
  if slot.generation < last_generation { @vacant_slots.push(connection.slot) }
}

pub fn Receiver.is_open(self, connection: Connection) -> Bool {
  require @owns(connection)
  claim result == @has_open(connection)

  slot = @slots[connection.slot]
  slot.generation == connection.generation and slot.flow is not :vacant
}

// Offers the next bytes of a connection's stream, as the network would.
pub fn Receiver.arrive(edit self, connection: Connection, bytes: [u8]) -> Delivery {
  spec was = (old self).state_of(connection)
  claim @changes_only(old self, connection)
  claim (result is :closed) == (was.flow is :vacant | :ended)
  claim (result is :paused(_)) == @is_paused(connection)
  claim if was.flow is not :flowing { identical(self, old self) }

  // It takes in no byte, and no buffer, that would leave it over a limit.
  claim @state_of(connection).bytes_in_all()
    <= max(was.bytes_in_all(), @limits_of(connection).bytes)
  claim if @is_sound {
    @allowance(connection).size <= @limits_of(connection).buffers or every place: Place {
      if @keeps(connection, place) { (old self).keeps(connection, place) }
    }
  }

  claim @state_of(connection).buffers_in_all()
    <= max(was.buffers_in_all(), @limits_of(connection).buffers)

  // The bytes that it reports taking go at the end of this connection's, and nowhere else.
  claim @keeps_unread_of(old self, connection)
  claim if @is_sound {
    @unread(connection)
      == (old self).unread(connection) + match result {
        :complete => bytes
        :paused(taken) => bytes[..taken]
        :closed => []
      }
  }

  // A connection is only paused at a limit, or when every ring is full.
  claim if was.flow is :flowing and result is :paused(taken) {
    now = @state_of(connection)
    taken < bytes.size
      and if now.bytes_in_all() >= @limits_of(connection).bytes
          or now.buffers_in_all() >= @limits_of(connection).buffers {
            now.flow is :over_limit
          } else {
            now.flow is :waiting and not @pool.has_room()
          }
  }

  // The reader hears of new bytes if it's then due, and of a pause.
  claim if was.flow is :flowing and bytes.size > 0 and @state_of(connection).may_have_news() {
    @readable.order.has(connection.slot)
  }

  // Taking in a byte puts it at the back of the line of holders, unless it's there already.
  spec line = old @holders.order
  claim @holders.order
    == if @state_of(connection).bytes_in_all() > was.bytes_in_all()
        and not line.has(connection.slot) {
          line + [connection.slot]
        } else {
          line
        }

  if not @is_open(connection) { return :closed }
  if @slots[connection.slot].flow is not :flowing { return @slots[connection.slot].refusal() }
  if bytes.is_empty() { return :complete }
  @search_if_put_off(connection.slot)
  edit slot = @slots[connection.slot]

  // It may hold more than its limit, if that's been lowered.
  limits = @limits.get(connection.slot)
  allowed = bytes.first_items(max(limits.bytes - slot.held_bytes(), 0))

  // A count is the size of a read that's to come, so it has the same say as a recent one.
  count = @messages.known_size(connection.slot, slot.search)
  tier = slot.recent_reads.choose(@config.tier_that_fits(max(allowed.size, count else 0)))
  max_buffers = Int(limits.buffers) - slot.lent_buffers
  taken =
    @pool.append(proof_only(:slot(connection.slot)), edit slot.unread, allowed, tier, max_buffers)

  spec took_buffer = slot.unread.buffers > was.unread.buffers
  spec allowance = Allowance { places: counted_places(@pool, @loans, connection) }
  @allowances = proof_only(
    if took_buffer { @allowances.with_entry(connection, allowance) } else { @allowances }
  )
  proof if @is_sound {
    counted_places_are_all(@pool, @loans, connection)
    prove allowance.places.size == slot.buffers_in_all()
    prove every other: Connection {
      every place: Place {
        if @keeps(other, place) {
          if other == connection and took_buffer {
            allowance.places.has(place)
          } else {
            (old self).keeps(other, place)
          }
        }
      }
    }

    prove @keeps_to_allowances()
  }

  @messages.add(connection.slot, edit slot.search, bytes[..taken])
  if taken > 0 { @holders.push(connection.slot) }
  if taken == bytes.size {
    if slot.may_be_due() { @readable.push(connection.slot) }
    return :complete
  }

  // A reader that's waiting for more has to learn of a pause, even if nothing was taken and all
  // that it holds is in chains.
  if slot.held_bytes() > 0 { @readable.push(connection.slot) }
  slot.flow = if slot.is_at_limit(limits) { :over_limit } else { :waiting }
  if slot.flow is :waiting { @waiting.push(connection.slot) }
  :paused(taken)
}

// Offers the end of a connection's stream, which needs no buffer. If the answer is `:paused(0)`,
// offer it again after the bytes that were kept. The connection stays open, and can still be read.
pub fn Receiver.end_stream(edit self, connection: Connection) -> Delivery {
  spec was = (old self).state_of(connection)
  claim result == match was.flow {
    :flowing => Delivery.complete
    :over_limit | :waiting => :paused(0)
    :ended | :vacant => :closed
  }

  // The reader hears of the end, even if nothing is unread.
  claim if result is :complete {
    @state_of(connection).is_same_but_for_search(Slot { ..was, flow: :ended })
      and @readable.order.has(connection.slot)
      and @changes_only(old self, connection)
      and identical(@pool, old @pool)
  } else {
    identical(self, old self)
  }

  if not @is_open(connection) { return :closed }
  if @slots[connection.slot].flow is not :flowing { return @slots[connection.slot].refusal() }
  @search_if_put_off(connection.slot)
  @slots[connection.slot].flow = :ended
  @readable.push(connection.slot)
  :complete
}

// Whether the end of a connection's stream has been taken. Some bytes may still be unread.
pub fn Receiver.has_ended(self, connection: Connection) -> Bool {
  claim result == (@state_of(connection).flow is :ended)

  @is_open(connection) and @slots[connection.slot].flow is :ended
}

// A hint that bytes will soon arrive for a connection. An idle one's state is seldom in the cache,
// so if you have a batch of arrivals, call this for each of them first.
pub fn Receiver.prefetch(self, connection: Connection) {
  @slots.prefetch(connection.slot)
  @readable.prefetch(connection.slot)
  @holders.prefetch(connection.slot)
  @limits.prefetch(connection.slot)
  @messages.prefetch(connection.slot)
}

// Gives a connection its own limits, in place of the config's, until it's given others or closed.
// It keeps what it holds, even if that's more. If it's paused, and raising either leaves it under
// both, `next_resumed` returns it in its turn. On a closed connection this does nothing.
pub fn Receiver.set_limits(edit self, connection: Connection, limits: Limits) {
  spec was = (old self).state_of(connection)
  claim @changes_only(old self, connection) and @keeps_limits_of(old self, connection)
  claim if (old self).has_open(connection) {
    @limits_of(connection) == limits
      and identical(@ceilings, (old @ceilings).with_entry(connection, was.ceiling_with(limits)))
  } else {
    identical(self, old self)
  }

  // Nothing else changes, unless it was paused at a limit and a raise leaves it under both.
  spec before = (old self).limits_of(connection)
  spec is_given_room = (limits.bytes > before.bytes or limits.buffers > before.buffers)
    and was.bytes_in_all() < limits.bytes
    and was.buffers_in_all() < limits.buffers
  spec may_go_on = was.flow is :over_limit and is_given_room
  claim @state_of(connection) == if may_go_on { Slot { ..was, flow: :waiting } } else { was }
  claim @waiting.order
    == if may_go_on { old @waiting.order + [connection.slot] } else { old @waiting.order }
  claim @readable.order == old @readable.order and identical(@pool, old @pool)

  // Whatever paused it, one that's been given room never has to wait for a release of its own.
  claim if is_given_room and @is_paused(connection) { @waiting.order.has(connection.slot) }

  if not @is_open(connection) { return }
  previous = @limits.get(connection.slot)
  is_raised = limits.bytes > previous.bytes or limits.buffers > previous.buffers
  @limits.set(connection.slot, limits)
  @ceilings = proof_only(@ceilings.with_entry(connection, was.ceiling_with(limits)))
  spec allowance = Allowance { places: counted_places(@pool, @loans, connection) }
  @allowances = proof_only(@allowances.with_entry(connection, allowance))
  proof if @is_sound {
    counted_places_are_all(@pool, @loans, connection)
    prove allowance.places.size == was.buffers_in_all()
  }

  // This can't be left to the next release, since a reader that wants a whole message makes none.
  edit slot = @slots[connection.slot]
  if slot.flow is :over_limit and is_raised and not slot.is_at_limit(limits) {
    slot.flow = :waiting
    @waiting.push(connection.slot)
  }
}

// A paused connection takes no bytes, because it holds too much or because the rings were full.
pub fn Receiver.is_paused(self, connection: Connection) -> Bool {
  claim result == (@state_of(connection).flow is :over_limit | :waiting)

  @is_open(connection) and @slots[connection.slot].is_paused()
}

// Resumes the connection that has waited longest for buffers, if there's room now, and returns it.
// After releasing chains or closing connections, call this until it returns none, and offer each
// one its bytes before the next call, since no room is set aside for it. README.md says what to do
// if you can't.
pub fn Receiver.next_resumed(edit self) -> Connection? {
  spec queue = old @waiting.order
  claim (result is none) == (queue.is_empty() or not (old @pool).has_room())
  claim if result is some(connection) {
    connection.slot == queue[0]
      and @waiting.order == queue[1..]
      and @state_of(connection) == Slot { ..(old self).state_of(connection), flow: :flowing }
      and @has_open(connection)
      and @changes_only(old self, connection)
  } else {
    identical(self, old self)
  }

  if not @pool.has_room() { return none }
  slot = try @waiting.pop()
  @slots[slot].flow = :flowing
  if not @slots[slot].may_be_worth_reporting() { @readable.remove(slot) }
  @connection_in(slot)
}

// Returns the next connection that's due, has ended, or was paused while it holds bytes, oldest
// first. It's due with a whole message, or with unread bytes if it's paused, ended or unframed.
// One that isn't due may have nothing to read. If you read nothing, it isn't returned again until
// it takes in more, is paused again, ends or has its framing set.
pub fn Receiver.next_readable(edit self) -> Connection? {
  spec queue = old @readable.order
  claim @has_only_searched(old self)

  // It returns the first in the queue, once it has dropped those that only seemed due.
  claim if result is some(connection) {
    turn = queue.size - @readable.order.size - 1
    queue.get(turn) == connection.slot
      and @readable.order == queue[turn + 1..]
      and every at in queue[..turn] { (old self).only_seems_due(at) }
  } else {
    @readable.order.is_empty() and every at in queue { (old self).only_seems_due(at) }
  }

  claim if result is some(connection) {
    @state_of(connection).may_have_news() and @state_of(connection).search.finding is not :put_off
  }

  loop {
    spec done = queue.size - @readable.order.size

    invariant @has_only_searched(old self)
    invariant done >= 0 and @readable.order == queue[done..]
    invariant every gone in queue[..done] { (old self).only_seems_due(gone) }

    at = try @readable.pop()
    if @slots[at].search.finding is not :put_off { return @connection_in(at) }
    @search_now(at)
    if @slots[at].may_be_worth_reporting() { return @connection_in(at) }
  }
}

// Returns a connection that's in the way, if another is waiting for room and no ring has any. Copy
// out and release all that it holds, or close it and release its chains. It isn't returned again
// until it takes in more.
pub fn Receiver.next_holder(edit self) -> Connection? {
  spec line = old @holders.order
  claim result?.slot == if (old self).is_short_of_room() { line.first() } else { none }
  claim @holders.order == if result is none { line } else { line[1..] }
  claim if result is some(connection) {
    @has_open(connection) and if @is_sound { not @is_idle(connection) }
  }

  claim identical(self, Receiver { ..old self, holders: @holders })

  if @waiting.is_empty() or @pool.has_room() { return none }
  @connection_in(try @holders.pop())
}

// Returns the number of bytes that have arrived and haven't been read.
pub fn Receiver.unread_size(self, connection: Connection) -> Size {
  claim if @is_sound { result == @unread(connection).size }

  if @is_open(connection) { @slots[connection.slot].unread.size } else { 0 }
}

// Says where a connection's messages end from now on, and starts one at its first unread byte, even
// if the framing is the one that it had. On a closed connection it does nothing.
pub fn Receiver.set_framing(edit self, connection: Connection, framing: Framing) {
  spec was = (old self).state_of(connection)
  claim @changes_only(old self, connection) and @keeps_positions_of(old self, connection)
  claim if (old self).has_open(connection) {
    now = @state_of(connection)
    @position(connection) == Position { framing, already_read: [] }
      and now == Slot { ..was, search: now.search }
      and not @may_be_due_out_of_line(connection)
  } else {
    identical(self, old self)
  }

  if not @is_open(connection) { return }
  edit slot = @slots[connection.slot]
  @messages.grow_to(@slots.size)
  unread = slot.unread_slices(connection.slot, @pool)
  @messages.set_framing(connection.slot, edit slot.search, framing, unread)
  slot.update_report(connection.slot, edit @readable)
}

// Whether the last byte of the message that the next read is from has been taken in.
pub fn Receiver.has_whole_message(self, connection: Connection) -> Bool {
  claim if @is_sound { result == (@rest_of_message(connection) is not none) }

  proof if @is_sound { finding_is_right(self, connection) }
  if not @is_open(connection) { return false }
  slot = @slots[connection.slot]
  @messages.is_whole(connection.slot, slot.search, slot.unread_slices(connection.slot, @pool))
}

// Takes a connection's oldest unread bytes, up to the end of its current message, or returns none
// if that would be no bytes. If the connection is still due, `next_readable` returns it again.
pub fn Receiver.read(edit self, connection: Connection, at_most: Size = everything) -> Chain? {
  spec was = (old self).state_of(connection)
  spec rest = (old self).rest_of_message(connection)
  claim @changes_only(old self, connection) and @state_of(connection).flow == was.flow
  claim if result is some(chain) {
    @state_of(connection).recent_reads
      == was.recent_reads.with_read(@config.tier_that_fits(chain.size()))
  }

  claim if result is not none and @state_of(connection).may_need_reading() {
    @readable.order.has(connection.slot)
  }

  // The chain has this connection's oldest unread bytes, as many as were asked for and are in its
  // current message.
  claim @keeps_unread_of(old self, connection)
  claim if @is_sound {
    unread = (old self).unread(connection)
    wanted = min(rest else unread.size, at_most)
    @unread(connection) == unread[wanted..]
      and if result is some(chain) {
        wanted > 0
          and chain.connection == connection
          and chain.size() == wanted
          and chain.loan.bytes == unread[..wanted]
          and chain.ends_message == (rest == wanted)
      } else {
        wanted == 0
      }
  }

  // The next read goes on with that message, or else starts another with the same framing.
  claim @keeps_positions_of(old self, connection)
  claim if @is_sound {
    before = (old self).position(connection)
    @position(connection)
      == if result is some(chain) and was.search.finding is not :unframed {
        Position {
          ..before,
          already_read: if chain.ends_message {
            []
          } else {
            before.already_read + chain.loan.bytes
          },
        }
      } else {
        before
      }
  }

  claim if result is some(chain) {
    @has_lent(chain)
      and @loans == old @loans + [some(chain.loan)]
      and chain.loan.number == old @loans.size
  } else {
    @loans == old @loans
  }

  if not @is_open(connection) { return none }
  @search_if_put_off(connection.slot)
  proof if @is_sound { finding_is_right(self, connection) }
  edit slot = @slots[connection.slot]
  available = @messages.readable_size(connection.slot, slot.search, slot.unread.size)
  size = min(Int(available), at_most)
  if size == 0 { return none }

  slices = @pool.split_front(
    proof_only(:slot(connection.slot)),
    edit slot.unread,
    u32(size),
    proof_only(:chain(@loans.size)),
  )
  slot.lent_bytes += slices.size
  slot.lent_buffers += slices.buffers
  slot.recent_reads = slot.recent_reads.with_read(@config.tier_that_fits(slices.size))
  following = slot.unread_slices(connection.slot, @pool)
  ends_message = @messages.mark_read(connection.slot, edit slot.search, slices.size, following)
  slot.update_report(connection.slot, edit @readable)
  prove (old @readable.order).is_prefix_of(@readable.order)
    or @readable.order == (old @readable.order).filter(other => other != connection.slot)

  spec pieces = @pool.pieces(:chain(@loans.size))
  loan: ProofOnly<Loan> = proof_only(
    Loan {
      number: @loans.size,
      connection,
      slices,
      bytes: bytes_of(pieces),
      places: buffers_of(pieces),
    }
  )
  @loans = proof_only(@loans + [some(loan)])
  Chain { connection, ends_message, slices, loan }
}

// Afterward a connection is only in the queue for `next_readable` if it really has something to
// report. internal/message_table.stet says when a search is put off, and why.
inline fn Receiver.search_if_put_off(edit self, at: u32) {
  if @slots[at].search.finding is :put_off { @search_now(at) }
}

// This is a function of its own so that it costs nothing in the calls that don't need it.
fn Receiver.search_now(edit self, at: u32) {
  require @slots[at].search.finding is :put_off
  spec queue = old @readable.order
  claim @has_only_searched(old self) and @slots[at].search.finding is not :put_off
  claim @slots == (old @slots).with_item_at(at, @slots[at])
  claim if queue.has(at) and not @slots[at].may_have_news() {
    (old self).only_seems_due(at) and @readable.order == queue.filter(other => other != at)
  } else {
    @readable.order == queue
  }

  edit slot = @slots[at]
  unread = slot.unread_slices(at, @pool)
  @messages.search_now(at, edit slot.search, unread)
  if not slot.may_be_worth_reporting() { @readable.remove(at) }
}

// Lends a chain's bytes where they lie, as in "for bytes in receiver.slices(chain)".
pub fn Receiver.slices(self, chain: Chain) -> Slices {
  from self, chain
  require @owns(chain.connection)
  claim if @is_sound and @has_lent(chain) {
    result.is_valid() and result.unseen() == chain.loan.bytes
  }

  @pool.slices_of(proof_only(:chain(chain.loan.number)), chain.slices)
}

// Returns a copy of a chain's bytes, in one piece.
pub fn Receiver.copy_bytes(self, chain: Chain) -> List<u8> {
  claim if @is_sound and @has_lent(chain) { result == chain.loan.bytes }

  var all = List<u8>()
  all.reserve(chain.size())
  for bytes in @slices(chain) { all.extend(bytes) }
  all
}

// Gives a chain back. Chains may be released in any order.
pub fn Receiver.release(edit self, take chain: Chain) {
  require @owns(chain.connection)
  claim @is_sound == (old @is_sound and (old self).has_lent(chain))
  claim if @is_sound { @loans == (old @loans).with_item_at(chain.loan.number, none) }
  claim @changes_only(old self, chain.connection)

  // One that reached a limit has to get down to half of both, before it joins the queue.
  spec flow = old @state_of(chain.connection).flow
  claim @state_of(chain.connection).flow
    == if flow is :over_limit
        and @state_of(chain.connection).is_down_to_half(@limits_of(chain.connection)) {
          :waiting
        } else {
          flow
        }

  // It keeps its place in the line of holders until it holds nothing.
  claim @holders.order
    == if @has_open(chain.connection) and @state_of(chain.connection).bytes_in_all() == 0 {
      (old @holders.order).filter(other => other != chain.connection.slot)
    } else {
      old @holders.order
    }

  spec is_ours = @has_lent(chain)
  Chain { connection, slices, loan, .. } = take chain
  is_open = @is_open(connection)
  @pool.release(proof_only(:chain(loan.number)), slices)
  @is_sound = proof_only(@is_sound and is_ours)
  @loans = proof_only(if is_ours { @loans.with_item_at(loan.number, none) } else { @loans })
  if not is_open { return }

  edit slot = @slots[connection.slot]
  slot.lent_bytes -= slices.size
  slot.lent_buffers -= slices.buffers
  if slot.held_bytes() == 0 {
    @holders.remove(connection.slot)
    if slot.is_paused() { @readable.remove(connection.slot) }
  }

  if slot.flow is :over_limit and slot.may_resume(@limits.get(connection.slot)) {
    slot.flow = :waiting
    @waiting.push(connection.slot)
  }
}

// Returns the number of buffers in a ring that have no slices cut from them.
pub fn Receiver.free_buffers(self, tier: Tier) -> Size {
  claim result
    == range_list(0, @config.buffer_count(tier)).count(buffer => @pool.store.is_free(tier, buffer))

  @pool.free_buffers(tier)
}

fn Receiver.owns(self, connection: Connection) -> Bool { connection.receiver_id == @id }

fn Receiver.connection_in(self, slot: u32) -> Connection {
  Connection { slot, generation: @slots[slot].generation, receiver_id: @id }
}
