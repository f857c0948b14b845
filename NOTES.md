# Notes

## Rules that must always hold
1. My connection gets only its own bytes, all of them, once and in order, however many receivers my program has.
2. The bytes in a chain don't change until I release it.
3. A buffer goes back to its ring when the last slice cut from it is released, and never sooner.
4. A connection with nothing unread, whose chains I've released, holds no buffer.
5. No connection takes in more than its limits allow, so one slow reader keeps only so many buffers from the others.
6. Every connection has the config's limits until I set its own. Those apply to it alone, and never to a later one in its slot. If I set none, I pay nothing for being able to.
7. A paused connection is never forgotten. It's resumed in its turn, once a ring has room. One that reached a limit gets that turn when I release enough, or when I raise its limits so that it's under both, even if I release nothing of its own.
8. If I read whenever I'm told to, I never wait for what has come or can't come. I get every whole message, I learn of the end, and I'm told if my connection is paused while I hold any of its bytes.
9. However many connections go quiet, none waits for room for good, if I copy out and release all that each connection I'm told of holds, release closed connections' chains, and offer resumed connections their bytes.
10. `next_holder` only names an open connection that holds bytes, and only while somebody is waiting for room and there's none.
11. Where my messages end depends only on the bytes sent and the framings that I set, never on how the bytes arrived, were paused or were read in parts.
12. Finding and reading messages takes time in proportion to their bytes, however they arrive or are read, and even if each has its own delimiter. The exceptions are those in README.md's "What can be slow": setting a framing late, setting one again before its message has been read, and repeating `has_whole_message` after a framing was replaced.
13. An idle connection costs at most 88 bytes. If I follow README.md, its cost doesn't depend on what it once sent.
14. If I follow README.md, a handler's panic loses no buffer.

## Other rules
- In choosing a ring, a read is one chain, which may span several arrivals. A partial read counts as the bytes that it took.
- A ring hands out the buffer that came back last, and not the oldest, since that's faster.
- A full ring falls back on a larger one before a smaller one, and the large ring on the medium one first.
- A buffer counts as full once it has one slice for each 16 of its bytes, or 16 slices if that's more. That's looked at when an arrival starts a slice in it, and it then stays full until it's back in its ring. That bounds the memory that tiny arrivals can use up in slice records.
- Arrivals for one connection that end up next to each other are read as one slice.
- Reaching a limit exactly doesn't pause a connection. The first byte that doesn't fit does.
- Reads are never refused, so many partial reads can take a connection's count of buffers past its limit. They don't add to the buffers that it really keeps.
- A connection that isn't paused doesn't queue behind those that are waiting for room.
- A connection at or over its limit of buffers can still add to the buffer that its unread bytes end in, if that's where the arrival would go anyway.
- A connection that's waiting for room keeps its turn if its limits are lowered. It's resumed as usual, and the first byte that doesn't fit pauses it again.
- A closed connection has nothing to read, isn't paused, hasn't ended and has no whole message. Closing it again, or setting its framing, does nothing.
- A delimiter only counts if all of it lies within the message. So "aa" cuts "aaaaa" into "aa", "aa" and an unfinished "a", and setting a framing forgets any part of a delimiter that's been read.
