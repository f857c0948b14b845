// The application's calls, which cut a connection's bytes into messages, lend them as chains and
// take those back.
part of rxbuf

// More than a connection can hold.
const everything = 1 << 32

// Returns the number of bytes that have arrived and haven't been read.
pub fn Receiver.unread_size(self, connection: Connection) -> Size {
  claim if @is_sound { result == @unread(connection).size }

  if @is_open(connection) { @slots[connection.slot].unread.size } else { 0 }
}

// Says where a connection's messages end from now on, and starts one at its first unread byte, even
// if the framing is the one that it had. On a closed connection it does nothing.
pub fn Receiver.set_framing(edit self, connection: Connection, framing: Framing) {
  spec was = (old self).state_of(connection)
  claim @changes_only(old self, connection) and @keeps_positions_of(old self, connection)
  claim if (old self).has_open(connection) {
    now = @state_of(connection)
    @position(connection) == Position { framing, already_read: [] }
      and now == Slot { ..was, search: now.search }
      and not @may_be_due_out_of_line(connection)
  } else {
    identical(self, old self)
  }

  if not @is_open(connection) { return }
  edit slot = @slots[connection.slot]
  @messages.grow_to(@slots.size)
  unread = slot.unread_slices(connection.slot, @pool)
  @messages.set_framing(connection.slot, edit slot.search, framing, unread)
  slot.update_report(connection.slot, edit @readable)
}

// Whether the last byte of the message that the next read is from has been taken in.
pub fn Receiver.has_whole_message(self, connection: Connection) -> Bool {
  claim if @is_sound { result == (@rest_of_message(connection) is not none) }

  proof if @is_sound { finding_is_right(self, connection) }
  if not @is_open(connection) { return false }
  slot = @slots[connection.slot]
  @messages.is_whole(connection.slot, slot.search, slot.unread_slices(connection.slot, @pool))
}

// Takes a connection's oldest unread bytes, up to the end of its current message, or returns none
// if that would be no bytes. If the connection is still due, `next_readable` returns it again.
pub fn Receiver.read(edit self, connection: Connection, at_most: Size = everything) -> Chain? {
  spec was = (old self).state_of(connection)
  spec unread = (old self).unread(connection)
  claim @changes_only(old self, connection) and @state_of(connection).flow == was.flow
  claim @keeps_unread_of(old self, connection) and @keeps_positions_of(old self, connection)
  claim if @is_sound { @gave_oldest_bytes(old self, connection, at_most, result) }
  claim if @is_sound {
    @position(connection) == (old self).position_after(connection, result)
  }

  claim if result is some(chain) {
    @has_lent(chain)
      and @loans == old @loans + [some(chain.loan)]
      and chain.loan.number == old @loans.size
  } else {
    @loans == old @loans
  }

  claim if result is some(chain) {
    @state_of(connection).recent_reads
      == was.recent_reads.with_read(@config.tier_that_fits(chain.size()))
  }

  claim if result is not none and @state_of(connection).may_need_reading() {
    @readable.order.has(connection.slot)
  }

  if not @is_open(connection) { return none }
  at = connection.slot
  @search_if_put_off(at)
  proof if @is_sound { finding_is_right(self, connection) }

  edit slot = @slots[at]
  size = min(Int(@messages.readable_size(at, slot.search, slot.unread.size)), at_most)
  if size == 0 { return none }
  slices = slot.lend(at, edit @pool, u32(size), proof_only(:chain(@loans.size)))
  slot.recent_reads = slot.recent_reads.with_read(@config.tier_that_fits(slices.size))
  rest = slot.unread_slices(at, @pool)
  ends_message = @messages.mark_read(at, edit slot.search, slices.size, rest, proof_only(unread))
  slot.update_report(at, edit @readable)

  loan: ProofOnly<Loan> = proof_only(new_loan(@pool, @loans.size, connection, slices))
  @loans = proof_only(@loans + [some(loan)])
  Chain { connection, ends_message, slices, loan }
}

// Cuts off the first unread bytes for a chain. The connection holds them until that's released.
fn Slot.lend(
  edit self,
  at: u32,
  edit pool: Pool,
  size: u32,
  chain: ProofOnly<Holder>,
) -> SliceList {
  slices = pool.split_front(proof_only(:slot(at)), edit @unread, size, chain)
  @lent_bytes += slices.size
  @lent_buffers += slices.buffers
  slices
}

// Lends a chain's bytes where they lie, as in "for bytes in receiver.slices(chain)".
pub fn Receiver.slices(self, chain: Chain) -> Slices {
  from self, chain
  require @owns(chain.connection)
  claim if @is_sound and @has_lent(chain) {
    result.is_valid() and result.unseen() == chain.loan.bytes
  }

  @pool.slices_of(proof_only(:chain(chain.loan.number)), chain.slices)
}

// Returns a copy of a chain's bytes, in one piece.
pub fn Receiver.copy_bytes(self, chain: Chain) -> List<u8> {
  claim if @is_sound and @has_lent(chain) { result == chain.loan.bytes }

  var all = List<u8>()
  all.reserve(chain.size())
  for bytes in @slices(chain) { all.extend(bytes) }
  all
}

// Gives a chain back. Chains may be released in any order.
pub fn Receiver.release(edit self, take chain: Chain) {
  require @owns(chain.connection)
  claim @is_sound == (old @is_sound and (old self).has_lent(chain))
  claim if @is_sound { @loans == (old @loans).with_item_at(chain.loan.number, none) }
  claim @changes_only(old self, chain.connection)

  // One that reached a limit has to get down to half of both, before it joins the queue.
  spec flow = old @state_of(chain.connection).flow
  claim @state_of(chain.connection).flow
    == if flow is :over_limit
        and @state_of(chain.connection).is_down_to_half(@limits_of(chain.connection)) {
          :waiting
        } else {
          flow
        }

  // It keeps its place in the line of holders until it holds nothing.
  claim @holders.order
    == if @has_open(chain.connection) and @state_of(chain.connection).bytes_in_all() == 0 {
      (old @holders.order).filter(other => other != chain.connection.slot)
    } else {
      old @holders.order
    }

  spec is_ours = @has_lent(chain)
  Chain { connection, slices, loan, .. } = take chain
  is_open = @is_open(connection)
  @pool.release(proof_only(:chain(loan.number)), slices)
  @is_sound = proof_only(@is_sound and is_ours)
  @loans = proof_only(if is_ours { @loans.with_item_at(loan.number, none) } else { @loans })
  if not is_open { return }

  edit slot = @slots[connection.slot]
  slot.lent_bytes -= slices.size
  slot.lent_buffers -= slices.buffers
  if slot.held_bytes() == 0 { @holders.remove(connection.slot) }

  // The other two queues only depend on a connection's chains while it's paused.
  if not slot.is_paused() { return }
  slot.drop_stale_report(connection.slot, edit @readable)
  if slot.flow is :over_limit and slot.may_resume(@limits.get(connection.slot)) {
    slot.wait_for_room(connection.slot, edit @waiting)
  }
}
