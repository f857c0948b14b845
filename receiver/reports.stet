// The queue for `next_readable`, which tells the application what to read. A call that changes what
// an open connection has to report then calls `report_delivery`, `update_report` or
// `drop_stale_report`.
part of rxbuf

// Whether there are bytes to read, and no known reason to wait for more first. That's the same as
// being due, unless the connection's search is put off.
fn Slot.may_be_due(self) -> Bool {
  claim result == @may_need_reading()

  @unread.size > 0 and (@search.finding is not :unfinished or @is_paused() or @flow is :ended)
}

fn Slot.may_be_worth_reporting(self) -> Bool {
  claim result == @may_have_news()

  if @is_paused() { return @held_bytes() > 0 }
  @flow is :ended or (@unread.size > 0 and @search.finding is not :unfinished)
}

// Call this after an arrival or the end of a stream. A reader that's waiting for more has to learn
// of a pause, even if nothing was taken and all that it holds is in chains.
fn Slot.report_delivery(self, at: u32, edit readable: SlotQueue) {
  if @may_be_worth_reporting() { readable.push(at) }
}

// Call this after a read or a new framing. The reader knows of any pause or end, or is queued to
// hear of it, so only being due earns a new turn.
fn Slot.update_report(self, at: u32, edit readable: SlotQueue) {
  spec queue = old readable.order
  claim readable.order
    == if @may_need_reading() and not queue.has(at) {
      queue + [at]
    } else if @may_have_news() {
      queue
    } else {
      queue.filter(other => other != at)
    }

  if @may_be_due() { readable.push(at) } else { @drop_stale_report(at, edit readable) }
}

// Call this after a change that's no news to the reader, but may leave nothing to report.
fn Slot.drop_stale_report(self, at: u32, edit readable: SlotQueue) {
  if not @may_be_worth_reporting() { readable.remove(at) }
}

// Returns the next connection that's due, has ended, or was paused while it holds bytes, oldest
// first. It's due with a whole message, or with unread bytes if it's paused, ended or unframed.
// One that isn't due may have nothing to read. If you read nothing, it isn't returned again until
// it takes in more, is paused again, ends or has its framing set.
pub fn Receiver.next_readable(edit self) -> Connection? {
  spec queue = old @readable.order
  claim @has_only_searched(old self)

  // It returns the first in the queue, once it has dropped those that only seemed due.
  claim if result is some(connection) {
    turn = queue.size - @readable.order.size - 1
    queue.get(turn) == connection.slot
      and @readable.order == queue[turn + 1..]
      and every at in queue[..turn] { (old self).only_seems_due(at) }
  } else {
    @readable.order.is_empty() and every at in queue { (old self).only_seems_due(at) }
  }

  claim if result is some(connection) {
    @state_of(connection).may_have_news() and @state_of(connection).search.finding is not :put_off
  }

  loop {
    spec done = queue.size - @readable.order.size

    invariant @has_only_searched(old self)
    invariant done >= 0 and @readable.order == queue[done..]
    invariant every gone in queue[..done] { (old self).only_seems_due(gone) }

    at = try @readable.pop()
    if @slots[at].search.finding is not :put_off { return @connection_in(at) }
    @search_now(at)
    if @slots[at].may_be_worth_reporting() { return @connection_in(at) }
  }
}

// Makes a search that a read put off, and takes away the connection's turn if it only seemed due.
// internal/message_table.stet says when that happens, and which calls need this.
inline fn Receiver.search_if_put_off(edit self, at: u32) {
  claim @has_searched(old self, at)

  if @slots[at].search.finding is :put_off { @search_now(at) }
}

// This is kept out of the inline function so that it doesn't slow the calls that don't need it.
fn Receiver.search_now(edit self, at: u32) {
  require @slots[at].search.finding is :put_off
  claim @has_searched(old self, at)

  edit slot = @slots[at]
  unread = slot.unread_slices(at, @pool)
  @messages.search_now(at, edit slot.search, unread)
  slot.drop_stale_report(at, edit @readable)
}
