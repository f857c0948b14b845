# Reviews

## 2027-01-07, at 80bffe1
One bug, in speed. No lost or wrong byte, stall, leak or panic was found.

### What was tried
- A separate caller, checked against a plain model, for 100,000 random configs of 1,000 steps each. It mixed kept chains, partial reads, ends, closes, stale connections, framings and limits from 1 to 2^32 - 1. Every byte and message end was right, nobody was left paused, and every buffer came back.
- README.md's example, added to a new project, and the demo. Both do what they say.
- Seventeen ways to drop, copy or outlive a chain, or copy its receiver. The compiler refused each. `set_limits` with another receiver's connection panics, as it should.
- Millions of idle connections. Each costs 56, 76, 64 or 84 bytes, as README.md says, and opening them with a framing and limits takes linear time.
- Changing one argument and comparing times, which found the bug.

### Bug: messages that each have their own delimiter take quadratic time
**Input.** A client sends here-documents back to back, each with its own end tag. The nth is `DATA <<TAG\nhello\nTAG\n`, where TAG is n in six digits, so each has 27 bytes. They come in one arrival, with the default config. For the two larger sizes below, the connection's limits are that size and 1,024 buffers. The reader starts with the delimiter `"\n"`, and for each document it:
1. reads and releases the header line,
2. sets the delimiter `"\nTAG\n"`,
3. reads and releases the body, and
4. sets the delimiter `"\n"` again.

**The right answer.** Milliseconds, as when all the tags are the same. No message has over 14 bytes, and NOTES.md says, from the owner's ticket on messages, "Finding a message's end takes time in proportion to its length, however it arrives or is read."

**What it did.** The messages are right, but the time goes with the square of what's unread. The client chooses the tags, and the receiver serves nobody else during those calls. README.md says that a read to a message's end "also looks through what has come of the next one", which doesn't warn of this.

| Sent | Documents | All tags the same | Each tag different |
|-|-|-|-|
| 256 KiB, the default limit | 9,709 | 1.4 ms | 0.95 s |
| 1 MiB | 38,836 | 6 ms | 11.5 s |
| 4 MiB | 155,344 | 15 ms | 181 s |

### For the owner to decide
These follow the tickets and README.md, but could hurt a user. All use the default config.
1. **Should raising a paused connection's limits resume it whenever it's under them?** `"PUT 300000\n"` and its body come in one arrival, which is paused with 262,144 taken, before the reader can see the header. The reader reads the header, and sets a count of 300,000 and limits of 500,000 bytes and 64 buffers. The whole body would now fit, and 252 large buffers are free, but it stays paused. It's reported, so the reader can go on by taking the body in parts. A limit of 512 KiB does resume it.
2. **Should README.md say how to choose a limit of buffers?** What a body needs depends on how many others are arriving. The ticket's case 7 has no pause with twenty uploads. With 21, four are paused. With 22, all are, and with 50 the first is paused at 93,440 of its 200,000 bytes, while 185 large buffers are free.
3. **Should setting the same framing again be cheap?** With 256 KiB of `"abcdef\r\n"` unread and the delimiter `"\r\n.\r\n"`, reading 64 bytes at a time takes under 1 ms. Setting that delimiter again after each read makes it 454 ms.

## 2027-01-07, a second review, at 21fb7e9
One bug, in the memory that README.md's example keeps. None was found in the package's own code, which hasn't changed, so the bug and the questions above still stand.

### What was tried
- A separate model of the rules in README.md and NOTES.md, for 20,000 random configs of 600 steps each. It predicted the ring, the fallbacks, each slice's ends, buffers that are full of slices, the bytes taken before a pause and the order of all three queues. Every answer matched.
- The 32-bit edges: one arrival of over 4 GiB, two buffers of 2^32 - 1 bytes, a line of 2^32 bytes that's paused inside its delimiter, and one slot opened and closed until it's retired. All were right.
- Another receiver's connection or chain, in the thirteen calls that check for one and aren't named above. Each panics.
- 200 tasks sharing one receiver, each holding its chain across a wait. Every byte was right, and every buffer came back.
- `stet release`, which passes, and bench/main.stet, where rxbuf is no slower than README.md says.
- 100,000 connections after traffic and with the rings full, and handlers that panic. Those found what's below.

### Bug: in README.md's example, every idle connection keeps a buffer of its own
**Input.** README.md's `read_line` and application loop, unchanged, with the default config and 100,000 connections framed by `lines`. Each in turn gets one whole line in one arrival, and the loop runs after each. They all stay open. Nobody is paused or named as in the way.

**The right answer.** A few tens of MiB at most, however long the lines were. Every line has been handled, and nothing is unread or unfinished. SPEC.md says "An idle connection with nothing unread holds no buffer", and that a buffer for each connection is the waste that this package is there to avoid. Users will copy this example.

**What it did.** The lines are handled, every ring buffer is free and every list in `copies` is empty. But the process keeps the memory of each connection's longest line. A later `"ping\r\n"` on each doesn't give it back.

| Line, with its `"\r\n"` | Resident before | Resident once all are idle again |
|-|-|-|
| 20 bytes | 9 MiB | 20 MiB |
| 1,000 bytes | 9 MiB | 118 MiB |
| 4,000 bytes | 9 MiB | 402 MiB |
| 8,000 bytes, the example's limit | 9 MiB | 794 MiB |

### For the owner to decide
These break no stated rule, but could hurt a user. All use the default config.
1. **Should there be a way to get back a chain that a panic has lost, or at least a warning?** The receiver is behind a shared port. Each client sends 256 KiB, its handler panics inside `tasks.isolated` while it holds the chain, and the server closes that connection and goes on. After 224 such clients, no ring has a free buffer. `"hello"` for a new connection is `paused(0)`, `next_resumed` and `next_holder` both give none, and no call can free anything. README.md says that the compiler refuses code that drops a chain, and doesn't say that a panic loses one.
2. **Should README.md say that a resumed connection has to be offered its bytes before the next `next_resumed`?** Only that function's comment says so. A network that reopens the window, and brings the bytes at its next poll, has everyone who's waiting resumed for each buffer that's freed. 100,000 connections each send the first 4,000 bytes of a line, and holders are read out when they're named. Offering at once takes 192,154 resumes and 49 ms. Offering at the next poll takes 1.4 billion resumes and 25 s.
3. **Should README.md count the slice records, or should their memory be given back?** 100,000 connections take turns to get one byte until the rings are full, at 2,097,152 bytes. Once all are read and released, the process keeps 77 MiB. README.md's figures, 32 MiB of rings and 56 bytes for each idle connection, come to 37 MiB. NOTES.md says that the records are bounded, but not that they can outweigh the rings.
