// Receive buffers on demand. Many connections share three rings of buffers, and a connection uses
// a part of one only from when bytes arrive until the application has released them.
//
// This file has the types, and the claims that hold of every receiver. Its calls are in receiver/.
// terms.stet defines the words in the claims, and rules.stet has the rules that follow from them.

pub module

part receiver/arrivals, receiver/pauses, receiver/reads, receiver/reports, receiver/slots
part proofs/rxbuf, rules, terms

import clock
import ./internal/framing { ends_with_stream }
import ./internal/limits { LimitTable }
import ./internal/message_table { MessageTable, Position, Search }
import ./internal/pieces { Place, buffers_of, bytes_of, lies_in, place_of }
import ./internal/pool { Holder, Pool, SliceList }
import ./internal/positive
import ./internal/ring { Ring }
import ./internal/sizing { RecentReads }
import ./internal/slice_store
import ./internal/slot_queue { SlotQueue }

// Names one of the three rings: small, medium or large.
pub type Tier = slice_store.Tier

// Yields the bytes of each slice of a chain. No slice is empty.
pub type Slices = pool.Slices

// Says where a connection's messages end. Make one with `Framing.count(size)` or
// `Framing.delimiter(bytes)`, which return none for what they refuse, or with `Framing.unframed()`.
pub type Framing = framing.Framing

// A number from 1 to 2^32 - 1.
pub type Positive = positive.Positive

// How much one connection may hold, as in `Limits { bytes: 1 << 20, buffers: 64 }`. Each is a
// `Positive`, and is counted as the config's `max_held_bytes` or `max_held_buffers` is.
pub type Limits = limits.Limits

pub data RingShape { buffer_size: Positive, buffer_count: u32 }

pub data Config {
  small: RingShape = RingShape { buffer_size: 2 << 10, buffer_count: 4096 },
  medium: RingShape = RingShape { buffer_size: 16 << 10, buffer_count: 512 },
  large: RingShape = RingShape { buffer_size: 64 << 10, buffer_count: 256 },
  // A connection's unread bytes and unreleased chains count toward these two limits. An arrival
  // that would pass either one pauses it, until it holds no more than half of each, or a raise
  // leaves it under both. Every connection starts with them, and `set_limits` gives it others.
  max_held_bytes: Positive = 256 << 10,
  // A buffer counts in full however little of it is used. It counts again for each chain that's in
  // it, and each time that the bytes go on in another ring and then come back to it.
  max_held_buffers: Positive = 32,
}
  where small.buffer_size <= medium.buffer_size <= large.buffer_size
    and (small.buffer_count > 0 or medium.buffer_count > 0 or large.buffer_count > 0)

fn Config.tier_that_fits(self, size: Size) -> Tier {
  sizing.tier_that_fits(size, @small.buffer_size, @medium.buffer_size)
}

// Refers to a connection until that's closed, and never to another one.
pub type Connection {
  // No two open connections have the same slot, and slots are reused before new ones are added.
  // So it can index a list of the application's own state.
  pub readonly slot: u32,
  generation: u32,
  receiver_id: Int,
}

pub Connection is Equal

// Bytes that one connection received. It can't be copied or dropped, so it's released exactly once.
// But a panic loses it and its buffers, so give code that may panic a copy of its bytes.
pub unique type Chain {
  pub readonly connection: Connection,
  // Whether its last byte is the last of a message.
  pub readonly ends_message: Bool,
  slices: SliceList,
  loan: ProofOnly<Loan>,
} must finish

// Returns the number of bytes in the chain, which is never 0.
pub fn Chain.size(self) -> Size { @slices.size }

// What became of an arrival, or of the end of a stream. It isn't a failure, since passing one up
// would strand a caller's chains.
pub type Delivery =
  | complete
  | paused(taken: Size)  // Offer the bytes after these when `next_resumed` returns the connection.
  | closed               // The connection is closed, or its stream has ended.

pub unique type Receiver {
  // This is drawn at random, so that another receiver's connection or chain causes a panic, and
  // can't reach someone else's bytes.
  id: Int,
  config: Config,
  pool: Pool,
  slots: List<Slot> = [],
  messages: MessageTable = MessageTable.new(),
  limits: LimitTable,
  vacant_slots: List<u32> = [],
  readable: SlotQueue = SlotQueue.new(),
  waiting: SlotQueue = SlotQueue.new(),
  // The connections that hold bytes, apart from those that `next_holder` has returned since they
  // last took any in.
  holders: SlotQueue = SlotQueue.new(),
  // Each chain that's been read, or none once it's been released.
  loans: ProofOnly<List<Loan?>> = proof_only([]),
  // terms.stet explains these two, under "Limits".
  worst_cases: ProofOnly<SpecMap<Connection, WorstCase>> =
    proof_only(SpecMap<Connection, WorstCase>()),
  footprints: ProofOnly<SpecMap<Connection, Footprint>> =
    proof_only(SpecMap<Connection, Footprint>()),
  // This is true until it's given another receiver's chain to release. The id catches that,
  // but a proof can't rule out that two receivers drew the same one.
  is_sound: ProofOnly<Bool> = proof_only(true),
}
  // --- Connections and their slots ---
  claim every method { @id == old @id and @config == old @config }
  // A connection stays open until it's closed, and then stays closed.
  claim every method except [close] {
    every connection: Connection {
      if (old self).has_open(connection) { @has_open(connection) }
    }
  }
  claim every method {
    every connection: Connection {
      if (old self).has_closed(connection) { @has_closed(connection) }
    }
  }
  // Only the network ends a stream, and it stays ended until its connection is closed.
  claim every method except [end_stream, close] {
    every connection: Connection {
      (@state_of(connection).flow is :ended) == ((old self).state_of(connection).flow is :ended)
    }
  }
  claim @slots.size <= 1 << 32
  // A slot is blank when it's given to a new connection.
  claim every slot in @slots {
    if slot.flow is :vacant { slot == Slot { generation: slot.generation, flow: :vacant } }
  }
  claim every at in @vacant_slots { @slots.get(at) is some(slot) and slot.flow is :vacant }
  claim every j in 0..@vacant_slots.size {
    every i in 0..j { @vacant_slots[i] != @vacant_slots[j] }
  }

  // --- Bytes and chains ---
  // Every slice belongs to one connection's unread bytes or to one chain, and is counted there.
  claim if @is_sound { @owns_all_slices() and @counts_all_loans() }
  // No chain is empty, so a connection that holds no bytes has none out.
  claim every entry in @loans { entry?.slices.size != 0 }
  claim every tier: Tier { @pool.store.buffer_count(tier) == @config.buffer_count(tier) }
  // Only an arrival, a read or a close changes any connection's unread bytes.
  claim every method except [arrive, read, close] { @keeps_unread_of(old self, none) }
  // A chain stays valid, with the same bytes, until it's released.
  claim every method except [release] {
    every chain: Chain {
      if (old self).has_lent(chain) { @has_lent(chain) }
    }
  }
  // Only a read makes a chain, so a connection can't keep a buffer by one that nobody has.
  claim every method except [read, release] { @loans == old @loans }
  claim every method except [release] { @is_sound == old @is_sound }

  // --- Messages ---
  claim if @is_sound { @tracks_all_messages() }
  // Only the application moves the start of a message, or changes a framing.
  claim every method except [read, set_framing, close] { @keeps_positions_of(old self, none) }

  // --- Limits ---
  // No connection is ever over its limit of bytes, unless that was set below what it held.
  claim every connection: Connection {
    @state_of(connection).bytes_in_all() <= @worst_case(connection).bytes
  }
  // Nor over its limit of buffers, by those that it really keeps.
  claim if @is_sound { @keeps_to_footprints() }
  claim @worst_cases_follow_limits()
  // Only the application changes a connection's limits, and they end with that connection.
  claim every method except [set_limits, close] { @keeps_limits_of(old self, none) }
  claim every method except [set_limits] { identical(@worst_cases, old @worst_cases) }
  claim @limits.defaults == @config.limits()
  claim every at: u32 {
    @limits.get(at) == @config.limits()
      or (@slots.get(at) is some(slot) and slot.flow is not :vacant)
  }

  // --- The queue for room ---
  claim every at in @waiting.order { @slots.get(at) is some(slot) and slot.flow is :waiting }
  // No paused connection is forgotten. It's in the queue for room, unless it still holds too much.
  claim every at, slot in @slots {
    match slot.flow {
      :waiting => @waiting.order.has(at)
      :over_limit => not slot.is_down_to_half(@limits.get(u32(at)))
      :flowing | :ended | :vacant => true
    }
  }
  // A connection only leaves the queue for room, or loses its turn, by being resumed or closed.
  claim every method except [next_resumed, close] {
    (old @waiting.order).is_prefix_of(@waiting.order)
  }

  // --- The queue for `next_readable` ---
  claim every at in @readable.order { @slots.get(at) is some(slot) and slot.may_have_news() }
  // One that's to be reported as readable stays so, until it is or there's nothing left to report.
  claim every method except [next_readable] {
    every at in old @readable.order {
      @readable.order.has(at) or (@slots.get(at) is some(slot) and not slot.may_have_news())
    }
  }
  // Nobody overtakes it. Others join at the back, or leave. One that only seemed due may do both.
  claim every method except [next_readable] {
    (old @readable.order).is_prefix_of(@readable.order) or any gone: u32 {
      rest = (old @readable.order).filter(other => other != gone)
      @readable.order == rest
        or (@readable.order == rest + [gone] and (old self).only_seems_due(gone))
    }
  }
  // No reader is left waiting for bytes that won't come until it gives back those that it holds.
  claim every method {
    every connection: Connection {
      if @state_of(connection).is_paused_with_bytes()
          and not (old self).state_of(connection).is_paused_with_bytes() {
        @readable.order.has(connection.slot)
      }
    }
  }
  // Nor for bytes that have come. One that's due is to be reported as readable, unless it has been,
  // and no bytes have been taken in or read since.
  claim every method except [next_readable] {
    every connection: Connection {
      if @may_be_due_out_of_line(connection) {
        (old self).may_be_due_out_of_line(connection)
          and @state_of(connection).unread.size == (old self).state_of(connection).unread.size
      }
    }
  }

  // --- The line of holders ---
  claim every at in @holders.order { @slots.get(at) is some(slot) and slot.bytes_in_all() > 0 }
  // Nobody keeps a buffer unnoticed. A connection that holds bytes is in the line of holders,
  // unless `next_holder` has returned it since it last took any in.
  claim every method except [next_holder] {
    every connection: Connection {
      if @holds_out_of_line(connection) {
        (old self).holds_out_of_line(connection)
          and @state_of(connection).bytes_in_all() <= (old self).state_of(connection).bytes_in_all()
      }
    }
  }
  claim every method except [arrive, release, close, next_holder] {
    @holders.order == old @holders.order
  }

// Allocates the rings. Connections and chains only work with the receiver that they came from.
pub fn Receiver.new(config: Config = Config {}) -> Receiver uses Random.bytes {
  claim result.is_sound and result.config == config and result.loans.is_empty()
  claim every connection: Connection { not result.has_open(connection) }

  pool = Pool.new(config.small.ring(), config.medium.ring(), config.large.ring())
  limits = LimitTable.new(Limits { bytes: config.max_held_bytes, buffers: config.max_held_buffers })
  Receiver { id: clock.random_id(Int.max_value()), config, pool, limits }
}

fn RingShape.ring(self) -> Ring { Ring.new(@buffer_size, @buffer_count) }

// Returns the number of buffers in a ring that have no slices cut from them.
pub fn Receiver.free_buffers(self, tier: Tier) -> Size {
  claim result
    == range_list(0, @config.buffer_count(tier)).count(buffer => @pool.store.is_free(tier, buffer))

  @pool.free_buffers(tier)
}
