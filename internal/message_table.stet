// Keeps track of the message that each connection's next read is from, and of where that ends.
//
// The search that's put off
//
// A message's end is normally sought as soon as there are bytes to look through: when they arrive,
// when a framing is set, and when a read ends the message before. The last of those can be wasted.
// A reader whose messages each have their own delimiter is about to replace the old one, which may
// never come again, so looking for it would go through all the unread bytes after every message.
//
// So once a reader has replaced its framing, a read that ends at a delimiter puts the next search
// off. That lasts until the connection has nothing unread. Other readers still search at once,
// since `has_whole_message` can't keep what it finds.
//
// While its search is put off, a connection may or may not have a whole message. It takes its turn
// in the queue for `next_readable` as if it had one. If a framing is set next, the old search is
// never made, which is the saving. Otherwise receiver/reports.stet has it made, and takes the turn
// away if the connection only seemed due:
// - before a read, and when its turn comes, since those need the answer
// - before an arrival or the end, or else a connection that they make due would keep a turn from
//   when it wasn't
import ./framing { Framing, Message, Stage, ends_with_stream }
import ./pool { Slices }

// A message's stage, unless the search that would tell it is put off.
pub type Finding = unframed | unfinished | whole | put_off

table finding_for(stage: Stage) -> Finding {
  :unframed   => :unframed
  :unfinished => :unfinished
  :whole      => :whole
}

// How the search for the end of one connection's message stands. It's kept in the connection's
// slot, and only this module changes it.
pub type Search {
  // This repeats the message's stage so that a call can tell whether a connection is framed, or may
  // be due, without fetching its message from memory.
  pub readonly finding: Finding = :unframed,
  // Whether a framing has been replaced since the connection last had nothing unread.
  pub readonly is_reframed: Bool = false,
}

pub fn Search.new() -> Search { Search {} }

// The messages are kept apart from the slots, so that connections without a framing are no slower
// for them. An entry means nothing while its connection is unframed.
pub type MessageTable { pub readonly by_slot: List<Message> = [] }

pub fn MessageTable.new() -> MessageTable { MessageTable {} }

// Whether a framed connection's message has had its unread bytes, as far as the message's end. If
// the search is put off it has had none, and starts at the first of them.
pub spec fn MessageTable.tracks(self, slot: Int, search: Search, unread: [u8]) -> Bool {
  search.finding is :unframed
    or (@by_slot.get(slot) is some(message)
      and if search.finding is :put_off {
        message.stage() is :unfinished and message.already_read.is_empty()
      } else {
        search.finding == finding_for(message.stage()) and message.is_start_of(unread)
      })
}

// A connection's framing, and the bytes of its current message that have been read.
pub spec data Position { framing: Framing, already_read: List<u8> }

// The next read goes on with the same message, or else starts another with the same framing.
pub spec fn Position.after(self, taken: [u8], ends_message: Bool) -> Position {
  Position { ..self, already_read: if ends_message { [] } else { @already_read + taken } }
}

pub spec fn MessageTable.position(self, slot: Int, search: Search) -> Position {
  if search.finding is not :unframed and @by_slot.get(slot) is some(message) {
    Position { framing: message.framing, already_read: message.already_read }
  } else {
    Position { framing: Framing.unframed(), already_read: [] }
  }
}

spec fn MessageTable.changes_only(self, before: MessageTable, slot: u32) -> Bool {
  @by_slot.size == before.by_slot.size
    and every other, message in @by_slot { other == slot or message == before.by_slot[other] }
}

// Makes room for the messages of this many slots. Until then the table takes no memory.
pub fn MessageTable.grow_to(edit self, slot_count: Size) {
  @by_slot.grow_to(slot_count, Message.new(Framing.unframed()))
}

pub fn MessageTable.prefetch(self, slot: u32) {
  if slot < @by_slot.size { @by_slot.prefetch(slot) }
}

// Starts a message at the first unread byte.
pub fn MessageTable.set_framing(
  edit self,
  slot: u32,
  edit search: Search,
  framing: Framing,
  take unread: Slices,
) {
  if search.finding is not :unframed and unread.left > 0 { search.is_reframed = true }
  @start(slot, edit search, framing, unread)
}

// Looks through bytes that have just arrived, after the earlier ones that are unread.
pub fn MessageTable.add(
  edit self,
  slot: u32,
  edit search: Search,
  bytes: [u8],
  earlier: ProofOnly<List<u8>>,
) {
  claim @changes_only(old self, slot)
    and @position(slot, search) == (old self).position(slot, old search)
  claim search == old search
    or (old search.finding is :unfinished and search.finding is not :put_off)
  claim if (old self).tracks(slot, old search, earlier) { @tracks(slot, search, earlier + bytes) }

  if search.finding is not :unfinished { return }
  edit message = @by_slot[slot]
  message.add(bytes)
  search.finding = finding_for(message.stage())
}

// The size of each of a connection's messages, if that's known before it comes.
pub fn MessageTable.known_size(self, slot: u32, search: Search) -> Size? {
  if search.finding is :unframed { none } else { @by_slot[slot].framing.known_size() }
}

// How many of a connection's unread bytes one read may take. The search mustn't be put off.
pub fn MessageTable.readable_size(self, slot: u32, search: Search, unread_size: u32) -> u32 {
  if search.finding is :unframed { unread_size } else { @by_slot[slot].unread_size }
}

// Moves on past the bytes that a read took, and returns whether they ended the message. If so the
// next one starts, with the same framing. `before` is all that was unread before the read.
pub fn MessageTable.mark_read(
  edit self,
  slot: u32,
  edit search: Search,
  size: u32,
  take unread: Slices,
  before: ProofOnly<List<u8>>,
) -> Bool {
  spec was_tracked = (old self).tracks(slot, old search, before)
    and 0 < size <= before.size
    and (old unread).is_valid()
    and (old unread).unseen() == before[size..]
  claim @changes_only(old self, slot)
  claim if old search.finding is :unframed { search.finding is :unframed and not result }
  claim if was_tracked and old search.finding is :unfinished | :whole {
    result == (old search.finding is :whole and size >= (old @by_slot)[slot].unread_size)
      and @tracks(slot, search, before[size..])
      and @position(slot, search)
        == (old self).position(slot, old search).after(before[..size], result)
  }

  if unread.left == 0 { search.is_reframed = false }
  if search.finding is :unframed { return false }
  edit message = @by_slot[slot]
  if search.finding is :unfinished or size < message.unread_size {
    message.mark_read(size)
    return false
  }

  framing = message.framing
  if search.is_reframed and framing.known_size() is none {
    @put_off(slot, edit search, framing)
  } else {
    @start(slot, edit search, framing, unread)
  }

  true
}

// Makes the search that was put off.
pub fn MessageTable.search_now(edit self, slot: u32, edit search: Search, take unread: Slices) {
  @start(slot, edit search, @by_slot[slot].framing, unread)
}

// Whether the message's last byte has come. A search that's put off is made, and stays put off.
pub fn MessageTable.is_whole(self, slot: u32, search: Search, take unread: Slices) -> Bool {
  if search.finding is not :put_off { return search.finding is :whole }
  first_message(@by_slot[slot].framing, unread).stage() is :whole
}

// This and `first_message` are inline because a call would slow every read of a short message.
inline fn MessageTable.start(
  edit self,
  slot: u32,
  edit search: Search,
  framing: Framing,
  take unread: Slices,
) {
  message = first_message(framing, unread)
  @by_slot[slot] = message
  search.finding = finding_for(message.stage())
}

fn MessageTable.put_off(edit self, slot: u32, edit search: Search, framing: Framing) {
  @by_slot[slot] = Message.new(framing)
  search.finding = :put_off
}

// Starts a message at the first of some unread bytes, and looks through them as far as its end.
inline fn first_message(framing: Framing, take unread: Slices) -> Message {
  spec was_valid = (old unread).is_valid()
  spec all = (old unread).unseen()
  claim result.framing == framing and result.already_read.is_empty()
  claim if was_valid and result.stage() is not :unframed {
    result.is_start_of(all)
      and (result.stage() is :whole) == (framing.message_size(all) is not none)
  }

  var message = Message.new(framing)
  while unread.left > 0 and message.stage() is :unfinished {
    invariant if was_valid {
      unread.is_valid()
        and if message.stage() is :whole {
          message.is_start_of(all)
        } else {
          message.unread + unread.unseen() == all
        }
    }

    message.add(unread.next() else break)
  }

  proof if was_valid and message.stage() is not :unframed { ends_with_stream(message, all) }
  message
}
