// The network's calls, which bring a connection's bytes and the end of its stream.
part of rxbuf

// Offers the next bytes of a connection's stream, as the network would.
pub fn Receiver.arrive(edit self, connection: Connection, bytes: [u8]) -> Delivery {
  spec was = (old self).state_of(connection)
  claim @changes_only(old self, connection)
  claim (result is :closed) == (was.flow is :vacant | :ended)
  claim (result is :paused(_)) == @is_paused(connection)
  claim if was.flow is not :flowing { identical(self, old self) }

  // It takes in no byte, and no buffer, that would leave it over a limit.
  claim @state_of(connection).bytes_in_all()
    <= max(was.bytes_in_all(), @limits_of(connection).bytes)
  claim if @is_sound {
    @footprint(connection).size <= @limits_of(connection).buffers or every place: Place {
      if @keeps(connection, place) { (old self).keeps(connection, place) }
    }
  }

  claim @state_of(connection).buffers_in_all()
    <= max(was.buffers_in_all(), @limits_of(connection).buffers)

  // The bytes that it reports taking go at the end of this connection's, and nowhere else.
  claim @keeps_unread_of(old self, connection)
  claim if @is_sound {
    @unread(connection)
      == (old self).unread(connection) + match result {
        :complete => bytes
        :paused(taken) => bytes[..taken]
        :closed => []
      }
  }

  // A connection is only paused at a limit, or when every ring is full.
  claim if was.flow is :flowing and result is :paused(taken) {
    now = @state_of(connection)
    taken < bytes.size
      and if now.bytes_in_all() >= @limits_of(connection).bytes
          or now.buffers_in_all() >= @limits_of(connection).buffers {
            now.flow is :over_limit
          } else {
            now.flow is :waiting and not @pool.has_room()
          }
  }

  // The reader hears of new bytes if it's then due, and of a pause.
  claim if was.flow is :flowing and bytes.size > 0 and @state_of(connection).may_have_news() {
    @readable.order.has(connection.slot)
  }

  // Taking in a byte puts it at the back of the line of holders, unless it's there already.
  spec line = old @holders.order
  claim @holders.order
    == if @state_of(connection).bytes_in_all() > was.bytes_in_all()
        and not line.has(connection.slot) {
          line + [connection.slot]
        } else {
          line
        }

  if not @is_open(connection) { return :closed }
  if @slots[connection.slot].flow is not :flowing { return @slots[connection.slot].refusal() }
  if bytes.is_empty() { return :complete }
  @search_if_put_off(connection.slot)
  edit slot = @slots[connection.slot]

  // It may hold more than its limit, if that's been lowered.
  limits = @limits.get(connection.slot)
  allowed = bytes.first_items(max(limits.bytes - slot.held_bytes(), 0))

  // A count is the size of a read that's to come, so it has the same say as a recent one.
  count = @messages.known_size(connection.slot, slot.search)
  tier = slot.recent_reads.choose(@config.tier_that_fits(max(allowed.size, count else 0)))
  max_buffers = Int(limits.buffers) - slot.lent_buffers
  taken =
    @pool.append(proof_only(:slot(connection.slot)), edit slot.unread, allowed, tier, max_buffers)

  spec took_buffer = slot.unread.buffers > was.unread.buffers
  @footprints = proof_only(if took_buffer { @renewed_footprints(connection) } else { @footprints })
  proof if @is_sound { counted_places_are_all(@pool, @loans, connection) }

  @messages.add(connection.slot, edit slot.search, bytes[..taken])
  if taken > 0 { @holders.push(connection.slot) }
  if taken < bytes.size { slot.pause(connection.slot, limits, edit @waiting) }
  slot.report_delivery(connection.slot, edit @readable)
  if taken == bytes.size { :complete } else { :paused(taken) }
}

// Offers the end of a connection's stream, which needs no buffer. If the answer is `:paused(0)`,
// offer it again after the bytes that were kept. The connection stays open, and can still be read.
pub fn Receiver.end_stream(edit self, connection: Connection) -> Delivery {
  spec was = (old self).state_of(connection)
  claim result == match was.flow {
    :flowing => Delivery.complete
    :over_limit | :waiting => :paused(0)
    :ended | :vacant => :closed
  }

  // The reader hears of the end, even if nothing is unread.
  claim if result is :complete {
    @state_of(connection).is_same_but_for_search(Slot { ..was, flow: :ended })
      and @readable.order.has(connection.slot)
      and @changes_only(old self, connection)
      and identical(@pool, old @pool)
  } else {
    identical(self, old self)
  }

  if not @is_open(connection) { return :closed }
  if @slots[connection.slot].flow is not :flowing { return @slots[connection.slot].refusal() }
  @search_if_put_off(connection.slot)
  edit slot = @slots[connection.slot]
  slot.flow = :ended
  slot.report_delivery(connection.slot, edit @readable)
  :complete
}

// What the network is told when it offers anything to a connection that isn't flowing.
fn Slot.refusal(self) -> Delivery {
  if @is_paused() { :paused(0) } else { :closed }
}

// Whether the end of a connection's stream has been taken. Some bytes may still be unread.
pub fn Receiver.has_ended(self, connection: Connection) -> Bool {
  claim result == (@state_of(connection).flow is :ended)

  @is_open(connection) and @slots[connection.slot].flow is :ended
}

// A hint that bytes will soon arrive for a connection. An idle one's state is seldom in the cache,
// so if you have a batch of arrivals, call this for each of them first.
pub fn Receiver.prefetch(self, connection: Connection) {
  @slots.prefetch(connection.slot)
  @readable.prefetch(connection.slot)
  @holders.prefetch(connection.slot)
  @limits.prefetch(connection.slot)
  @messages.prefetch(connection.slot)
}
