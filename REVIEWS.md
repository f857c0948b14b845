# Reviews

## 2027-01-07, at 80bffe1
One bug, in speed. No lost or wrong byte, stall, leak or panic was found.

### What was tried
- A separate caller, checked against a plain model, for 100,000 random configs of 1,000 steps each. It mixed kept chains, partial reads, ends, closes, stale connections, framings and limits from 1 to 2^32 - 1. Every byte and message end was right, nobody was left paused, and every buffer came back.
- README.md's example, added to a new project, and the demo. Both do what they say.
- Seventeen ways to drop, copy or outlive a chain, or copy its receiver. The compiler refused each. `set_limits` with another receiver's connection panics, as it should.
- Millions of idle connections. Each costs 56, 76, 64 or 84 bytes, as README.md says, and opening them with a framing and limits takes linear time.
- Changing one argument and comparing times, which found the bug.

### Bug: messages that each have their own delimiter take quadratic time
**Input.** A client sends here-documents back to back, each with its own end tag. The nth is `DATA <<TAG\nhello\nTAG\n`, where TAG is n in six digits, so each has 27 bytes. They come in one arrival, with the default config. For the two larger sizes below, the connection's limits are that size and 1,024 buffers. The reader starts with the delimiter `"\n"`, and for each document it:
1. reads and releases the header line,
2. sets the delimiter `"\nTAG\n"`,
3. reads and releases the body, and
4. sets the delimiter `"\n"` again.

**The right answer.** Milliseconds, as when all the tags are the same. No message has over 14 bytes, and NOTES.md says, from the owner's ticket on messages, "Finding a message's end takes time in proportion to its length, however it arrives or is read."

**What it did.** The messages are right, but the time goes with the square of what's unread. The client chooses the tags, and the receiver serves nobody else during those calls. README.md says that a read to a message's end "also looks through what has come of the next one", which doesn't warn of this.

| Sent | Documents | All tags the same | Each tag different |
|-|-|-|-|
| 256 KiB, the default limit | 9,709 | 1.4 ms | 0.95 s |
| 1 MiB | 38,836 | 6 ms | 11.5 s |
| 4 MiB | 155,344 | 15 ms | 181 s |

### For the owner to decide
These follow the tickets and README.md, but could hurt a user. All use the default config.
1. **Should raising a paused connection's limits resume it whenever it's under them?** `"PUT 300000\n"` and its body come in one arrival, which is paused with 262,144 taken, before the reader can see the header. The reader reads the header, and sets a count of 300,000 and limits of 500,000 bytes and 64 buffers. The whole body would now fit, and 252 large buffers are free, but it stays paused. It's reported, so the reader can go on by taking the body in parts. A limit of 512 KiB does resume it.
2. **Should README.md say how to choose a limit of buffers?** What a body needs depends on how many others are arriving. The ticket's case 7 has no pause with twenty uploads. With 21, four are paused. With 22, all are, and with 50 the first is paused at 93,440 of its 200,000 bytes, while 185 large buffers are free.
3. **Should setting the same framing again be cheap?** With 256 KiB of `"abcdef\r\n"` unread and the delimiter `"\r\n.\r\n"`, reading 64 bytes at a time takes under 1 ms. Setting that delimiter again after each read makes it 454 ms.
