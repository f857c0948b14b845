// The network's calls, which bring a connection's bytes and the end of its stream.
part of rxbuf

// Offers the next bytes of a connection's stream, as the network would.
pub fn Receiver.arrive(edit self, connection: Connection, bytes: [u8]) -> Delivery {
  spec was = (old self).state_of(connection)
  claim @changes_only(old self, connection) and @keeps_unread_of(old self, connection)
  claim (result is :closed) == (was.flow is :vacant | :ended)
  claim (result is :paused(_)) == @is_paused(connection)
  claim if was.flow is not :flowing { identical(self, old self) }
  claim @took_nothing_past_limits(old self, connection)
  claim if was.flow is :flowing and result is :paused(taken) {
    taken < bytes.size and @has_reason_for_pause(connection)
  }

  // The bytes that it reports taking go at the end of this connection's, and nowhere else.
  spec unread = (old self).unread(connection)
  claim if @is_sound {
    @unread(connection)
      == unread + match result {
        :complete => bytes
        :paused(taken) => bytes[..taken]
        :closed => []
      }
  }

  // The reader hears of new bytes if it's then due, and of a pause.
  claim if was.flow is :flowing and bytes.size > 0 and @state_of(connection).may_have_news() {
    @readable.order.has(connection.slot)
  }

  // Taking in a byte puts it at the back of the line of holders, unless it's there already.
  claim @holders.order
    == if @state_of(connection).bytes_in_all() > was.bytes_in_all() {
      joined(old @holders.order, connection.slot)
    } else {
      old @holders.order
    }

  if not @is_open(connection) { return :closed }
  at = connection.slot
  if @slots[at].flow is not :flowing { return @slots[at].refusal() }
  if bytes.is_empty() { return :complete }
  @search_if_put_off(at)

  edit slot = @slots[at]
  limits = @limits.get(at)
  allowed = bytes.first_items(slot.spare_bytes(limits))
  tier = slot.choose_ring(@config, allowed.size, @messages.known_size(at, slot.search))
  taken = slot.store(at, edit @pool, allowed, tier, limits)

  spec took_buffer = slot.unread.buffers > was.unread.buffers
  @footprints = proof_only(
    if took_buffer { renewed(@footprints, @pool, @loans, connection) } else { @footprints }
  )
  proof if @is_sound { new_footprint_fits(@pool, @loans, connection, slot) }

  @messages.add(at, edit slot.search, allowed[..taken], proof_only(unread))
  if taken > 0 { @holders.push(at) }
  if taken < bytes.size { slot.pause(at, limits, edit @waiting) }
  slot.report_delivery(at, edit @readable)
  if taken == bytes.size { :complete } else { :paused(taken) }
}

// A connection may hold more than its limit, if that's been lowered.
fn Slot.spare_bytes(self, limits: Limits) -> Size { max(limits.bytes - @held_bytes(), 0) }

// A count is the size of a read that's to come, so it has the same say as a recent one.
fn Slot.choose_ring(self, config: Config, arrival_size: Size, count: Size?) -> Tier {
  @recent_reads.choose(config.tier_that_fits(max(arrival_size, count else 0)))
}

// Adds to the unread bytes, as far as the rings and the limit of buffers allow, and returns how
// many.
fn Slot.store(
  edit self,
  at: u32,
  edit pool: Pool,
  bytes: [u8],
  tier: Tier,
  limits: Limits,
) -> Size {
  max_buffers = Int(limits.buffers) - @lent_buffers
  pool.append(proof_only(:slot(at)), edit @unread, bytes, tier, max_buffers)
}

// Offers the end of a connection's stream, which needs no buffer. If the answer is `:paused(0)`,
// offer it again after the bytes that were kept. The connection stays open, and can still be read.
pub fn Receiver.end_stream(edit self, connection: Connection) -> Delivery {
  spec was = (old self).state_of(connection)
  claim result == match was.flow {
    :flowing => Delivery.complete
    :over_limit | :waiting => :paused(0)
    :ended | :vacant => :closed
  }

  // The reader hears of the end, even if nothing is unread.
  claim if result is :complete {
    @state_of(connection).is_same_but_for_search(Slot { ..was, flow: :ended })
      and @readable.order.has(connection.slot)
      and @changes_only(old self, connection)
      and identical(@pool, old @pool)
  } else {
    identical(self, old self)
  }

  if not @is_open(connection) { return :closed }
  at = connection.slot
  if @slots[at].flow is not :flowing { return @slots[at].refusal() }
  @search_if_put_off(at)
  @slots[at].flow = :ended
  @slots[at].report_delivery(at, edit @readable)
  :complete
}

// What the network is told when it offers anything to a connection that isn't flowing.
fn Slot.refusal(self) -> Delivery {
  if @is_paused() { :paused(0) } else { :closed }
}

// Whether the end of a connection's stream has been taken. Some bytes may still be unread.
pub fn Receiver.has_ended(self, connection: Connection) -> Bool {
  claim result == (@state_of(connection).flow is :ended)

  @is_open(connection) and @slots[connection.slot].flow is :ended
}

// A hint that bytes will soon arrive for a connection. An idle one's state is seldom in the cache,
// so if you have a batch of arrivals, call this for each of them first.
pub fn Receiver.prefetch(self, connection: Connection) {
  @slots.prefetch(connection.slot)
  @readable.prefetch(connection.slot)
  @holders.prefetch(connection.slot)
  @limits.prefetch(connection.slot)
  @messages.prefetch(connection.slot)
}
