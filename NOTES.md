# Notes

## Open questions about the spec
- **What is "too much" to hold?** The spec gives no measure. One byte can keep a whole shared buffer out of its ring, so there are two limits for each connection, on bytes and on buffers, and the application can set both, in the config or for one connection.
- **What happens to bytes that can't be taken?** They stay with the sender, as they would behind a closed TCP window, and are offered again when the connection is resumed. Nothing is dropped.
- **What is a "read"?** It's taken to be one chain that the application gets, which may span several arrivals. A partial read counts as the bytes that it took.
- **Which size picks the ring when only part of an arrival is allowed?** The part that the limit on bytes lets in, and not all that was offered, since the rest won't be stored yet.
- **May arrivals for different connections share a buffer?** Yes. Otherwise each connection with one unread byte would need a buffer to itself.

## Rules that must always hold
1. My connection gets only its own bytes, all of them, once and in order, however many receivers my program has.
2. The bytes in a chain don't change until I release it.
3. A buffer goes back to its ring when the last slice cut from it is released, and never sooner.
4. A connection with nothing unread, whose chains I've released, holds no buffer.
5. No connection takes in more than its limits allow, so one slow reader keeps only so many buffers from the others.
6. A paused connection is resumed once there's room for it, and is never forgotten.
7. If my connection is paused while I hold any of its bytes, I'm told, so I never wait for bytes that can't come.
8. However many connections go quiet, none waits for room for good, if I copy out and release all that each connection I'm told of holds, release closed connections' chains, and offer resumed connections their bytes.
9. `next_holder` only names an open connection that holds bytes, and only while somebody is waiting for room and there's none.
10. Where my messages end depends only on the bytes sent and the framings that I set, never on how the bytes arrived, were paused or were read in parts.
11. If I read whenever I'm told to, I get every whole message and learn of the end, so I never wait for what has come or can't come.
12. The limits that I set apply to that connection alone, and never to a later one in its slot.
13. If I set no limits, every connection has the config's, and I pay nothing for being able to set them.
14. Reading messages takes time in proportion to their bytes, even if each has its own delimiter, provided that I set each framing when README.md says to.
15. If I raise a paused connection's limits so that it's under both, it's resumed in its turn, without my releasing anything of its own. Like any other, it needs a ring to have room.
16. If I follow README.md, an idle connection's cost doesn't depend on what it once sent, and a handler's panic loses no buffer.

## Other rules
- A ring hands out the buffer that came back last, and not the oldest, since that's faster.
- A count guides the choice of ring for as long as it's the framing. It stands beside the last four reads, and pushes none of them out.
- A full ring falls back on a larger one before a smaller one, and the large ring on the medium one first.
- A buffer counts as full once it has one slice for each 16 of its bytes, or 16 slices if that's more. That's looked at when an arrival starts a slice in it, and it then stays full until it's back in its ring. That bounds the memory that tiny arrivals can use up in slice records.
- Arrivals for one connection that end up next to each other are read as one slice.
- Reaching a limit exactly doesn't pause a connection. The first byte that doesn't fit does.
- Reads are never refused, so many partial reads can take a connection's count of buffers past its limit. They don't add to the buffers that it really keeps.
- Connections are resumed in the order that they began to wait for room. One that isn't paused doesn't queue behind them.
- A connection at or over its limit of buffers can still add to the buffer that its unread bytes end in, if that's where the arrival would go anyway.
- A connection that's waiting for room keeps its turn if its limits are lowered. It's resumed as usual, and the first byte that doesn't fit pauses it again.
- A closed connection has nothing to read, isn't paused, hasn't ended and has no whole message. Closing it again, or setting its framing or its limits, does nothing.
- A delimiter only counts if all of it lies within the message. So "aa" cuts "aaaaa" into "aa", "aa" and an unfinished "a", and setting a framing forgets any part of a delimiter that's been read.
- A connection joins the queue for `next_readable` when it takes in bytes, gives a chain or has its framing set, if it's then due. It also joins when it becomes paused while holding bytes, and when its end is taken.
- It keeps its place in that queue. It leaves when it's reported or closed, or when it's neither due, nor ended, nor paused while holding bytes. So one that's resumed in the middle of a message leaves it.
- If its framing is set between a read and its next report, and it's then due, it may have the place that it would have had if that read had left it due.
- Even an empty arrival is answered "closed" once its connection has ended.
- Finding a message's end takes time in proportion to its length, however it arrives or is read.
- An idle connection costs at most 88 bytes.
