# rxbuf
rxbuf is a Stet package for servers that have many connections, most of them silent. Giving each connection its own receive buffer wastes gigabytes. Here they all share three rings of small, medium and large buffers, and a buffer is chosen only when bytes arrive. The default rings take 32 MiB, and an idle connection costs 56 to 84 bytes.

The package does no input or output. The part of your program that plays the network hands it each connection's bytes. The application reads them back as *chains*, which are lists of slices of those buffers, and releases each chain when it's done. A connection that holds too much is paused, and later resumed.

It's proved that each connection gets only its own bytes, complete and in order, and that a buffer comes back exactly when its last slice is released. Speed and memory are only tested or measured. The last section has the whole account.

## Getting started
Run these commands in the folder that contains this package's folder, which they suppose is named rxbuf. They create an empty project, add the package, and run the first example.

```sh
stet new hello tool empty
cd hello
stet add ../rxbuf local/rxbuf
echo '  may use Random' >> package.stet
sed 's|^import rxbuf|import local/rxbuf|' ../rxbuf/examples/lines.stet > src/main.stet
stet run
```

The last command prints this:

```text
hello
the last line was cut short
```

The line `may use Random` has to go below the package's entry in package.stet. Each receiver draws a random id, so that giving it another's connection or chain panics.

Here is the example. Its `main` plays a network that brings one whole line and the start of another, and then ends the stream. Its `serve` is the loop that every application needs.

```stet
import local/rxbuf { Connection, Framing, Receiver }

const lines = Framing.delimiter("\r\n") else panic("two bytes are a delimiter")
const max_line_size = 8000

// The start of each unfinished line that has had to be read. A finished line's list is dropped,
// since one that was cleared for reuse would keep its memory while its connection is idle.
pub type Copies = Map<Connection, List<u8>>

// Moves a line, or as much of one as has come, to a list of your own, and handles it if it's whole.
fn read_line(edit receiver: Receiver, connection: Connection, edit copies: Copies) {
  chain = receiver.read(connection) else return
  var line = copies.swap_remove(connection) else []
  for bytes in receiver.slices(chain) { line.extend(bytes) }
  is_whole = chain.ends_message
  receiver.release(take chain)
  if line.size > max_line_size {
    receiver.close(connection)
  } else if is_whole {
    Console.print(line.trim_end().utf8_lossy())
  } else {
    copies[connection] = line
  }
}

// The application's side, which runs after each batch of arrivals.
pub fn serve(edit receiver: Receiver, edit copies: Copies) {
  loop {
    if receiver.next_resumed() is some(connection) {
      // Do this now, before another is resumed. If you can't, see "Resuming".
      Console.print("offer connection {connection.slot} what was kept")
    } else if receiver.next_readable() is some(connection) {
      // It has a whole line, or else the rest of one can't come.
      read_line(edit receiver, connection, edit copies)
      if receiver.has_ended(connection) and receiver.unread_size(connection) == 0 {
        if copies.swap_remove(connection) is not none {
          Console.print("the last line was cut short")
        }

        receiver.close(connection)
      }
    } else if receiver.next_holder() is some(connection) {
      // Another connection needs the room.
      while receiver.unread_size(connection) > 0 {
        read_line(edit receiver, connection, edit copies)
      }
    } else {
      break
    }
  }
}

fn main() {
  var receiver = Receiver.new(), copies = Copies()
  ann = receiver.open()
  receiver.set_framing(ann, lines)

  // The network's side.
  match receiver.arrive(ann, "hello\r\ngoodb") {
    :complete | :closed => {}
    :paused(taken) => Console.print("keep the bytes from {taken} on, until it's resumed")
  }

  if receiver.end_stream(ann) is :paused(_) { Console.print("keep the end, after those bytes") }

  serve(edit receiver, edit copies)
}
```

demo/main.stet is the same loop with a reader that goes from a line to a body that it doesn't copy, and a network that keeps and offers what wasn't taken. To try it, run `stet build demo/main.stet -o tmp/demo` in this package's folder, and then `tmp/demo`.

## Calls
| Call | What it does |
|-|-|
| `Receiver.new(config)` | Allocates the rings. The config may be left out. |
| `open()` | Adds a connection. Its `slot` is a small number that can index your own state. |
| `close(connection)` | Discards its unread bytes. Its chains stay valid, and are still yours to release. |
| `arrive(connection, bytes)` | Copies bytes in, and answers `:complete`, `:paused(taken)` or `:closed`. |
| `end_stream(connection)` | Says that no more bytes will come, and answers `:complete`, `:paused(0)` or `:closed`. |
| `set_framing(connection, framing)` | Says where its messages end, and starts one at its first unread byte. |
| `set_limits(connection, limits)` | Gives it its own limits on bytes and on buffers, in place of the config's. |
| `next_readable()` | Returns a connection that's due, has ended, or was paused while it holds bytes. |
| `read(connection, at_most)` | Returns its unread bytes as a chain, up to the end of its current message, or none. `at_most` may be left out. |
| `slices(chain)`, `copy_bytes(chain)` | Lend a chain's bytes where they lie, or copy them into one list. |
| `release(take chain)` | Gives a chain back, in any order. |
| `next_resumed()` | Resumes one paused connection that can go on, and returns it. Offer it its bytes before the next call. |
| `next_holder()` | Returns a connection that holds bytes, if one is waiting for room and no ring has any. |
| `unread_size`, `has_whole_message`, `has_ended`, `is_paused`, `is_open`, `free_buffers` | Report on a connection or a ring. |
| `prefetch(connection)` | Warms the cache for an arrival that's coming. |

## The config
`Receiver.new` takes a `Config`, which gives the shape of each ring and how much a connection may hold. You can leave out any field, as in `Config { max_held_bytes: 1 << 20 }`.

| `Config` field | Default | Meaning |
|-|-|-|
| `small`, `medium`, `large` | 4096 × 2 KiB, 512 × 16 KiB, 256 × 64 KiB | Each is a `RingShape { buffer_size, buffer_count }`. The sizes can't go down, and at least one ring has to have a buffer. |
| `max_held_bytes` | 256 KiB | This limits the bytes that each connection holds, unread or in chains that haven't been released. |
| `max_held_buffers` | 32 | This limits the buffers that those bytes lie in. One counts again for each chain that's in it, and each time that the bytes go on in another ring and then come back to it. |

## Pausing
A connection is paused when an arrival can't be taken whole, and takes nothing more until `next_resumed` returns it. Nothing is dropped. The bytes that weren't taken stay with the network, as they would behind a closed TCP window, and it offers them again then.

If the rings were full, it joins the *queue for room* at once, and only waits for its turn. If it had reached one of its limits, it first has to get down to half of both, unless you raise them.

**Don't wait for more bytes on a paused connection.** If you leave part of a message unread, or keep its chain, the rest may never fit. `next_readable` reports a connection that's paused while it holds any bytes, even if they're all in your chains and `read` gives none. So check `is_paused`, and then copy out and release what you have.

## Resuming
**Offer a resumed connection its bytes at once, before you call `next_resumed` again.** Resuming sets no room aside. So until an arrival uses the room up, `next_resumed` goes on through everyone who's waiting, though there may be only one free buffer. Nearly all of them are then paused again, and that repeats for each buffer that's freed.

If your network can't offer the bytes at once, see "A network that polls".

## Messages
A connection's *framing* says where its messages end.

| Framing | A message is |
|-|-|
| `Framing.unframed()` | Nothing, since there are none. A connection starts like this. |
| `Framing.count(size)` | That many bytes, from 1 to 2^32 - 1. It may be over the connection's limit of bytes. |
| `Framing.delimiter(bytes)` | Everything up to and including the first whole delimiter, which has from 1 to 8 bytes. |

The last two return none for any other size. So handle a body of 0 bytes yourself, by staying with the header's framing.

A framing lasts until you set another. Setting one, even the same one, starts a message at the first byte that you haven't read, so you can read a header and then set its body's count.

A read never goes past the end of the current message, and `chain.ends_message` says whether it got there. You can read the start of a message early, and the next read goes on with it, even in the middle of a delimiter. `has_whole_message` says whether its last byte has been taken in.

A connection is **due** when it has a whole message, or has unread bytes and is paused, ended or unframed. `next_readable` reports it, and does so again after each read that leaves it due. So one read for each report is enough. If you set its framing between a read and its next report, it may be reported ahead of others that became due after that read.

## The end of a stream
`end_stream` needs no buffer. If the connection is paused it answers `:paused(0)`, and the network offers the end again after the bytes that it kept. Once the end is taken, that call and `arrive` answer `:closed`.

An ended connection is reported even if nothing is unread. It stays open until you close it, and its bytes can still be read. **After each report and its read, check whether it `has_ended` with nothing unread,** since there's no further report after its last bytes. The end doesn't finish a message, so the last one was cut short if its last chain didn't end it.

## Connections that are in the way
One byte keeps a whole buffer, so quiet connections that are each within their limits can fill the rings. `next_holder` tells you who they are. It gives none unless some connection is waiting for room and no ring has any. One that's paused at its own limit isn't waiting for room until it's down to half of both, or a raise leaves it under both.

**Copy out and release all that such a connection holds:** first the chains that you've kept, and then its unread bytes, which takes a read for each message. Or close it, as you should if your copy grows too large, since the receiver's limits don't cover that. **A closed connection's chains are still yours to release.** They keep their buffers until you do, and `next_holder` never names it.

Then call `next_resumed` before any other arrival can take the room. One connection may not free a buffer, so go on until neither call gives anything. Ask `next_readable` before `next_holder`, as the example does, since bytes that you've copied out aren't reported as readable. "The line of holders" says who is named first.

## Handlers that may panic
**A panic loses any chain that its task holds, and that chain's buffers, for good.** So does a limit that stops the task. Closing the connection doesn't bring them back, and no other call does. Once enough are lost, every arrival is paused, and nobody is resumed or named as in the way.

So never let such a handler hold a chain. Copy the bytes and release the chain first:

```stet
import local/rxbuf { Connection, Receiver }
import tasks

// Makes one read, and gives the handler its bytes and whether they end a message. If the handler
// panics, the connection is closed.
pub fn run_handler(
  edit receiver: Receiver,
  connection: Connection,
  handler: concurrent fn([u8], Bool),
) {
  chain = receiver.read(connection) else return
  bytes = receiver.copy_bytes(chain)
  ends_message = chain.ends_message
  receiver.release(take chain)
  tasks.isolated(() => handler(bytes, ends_message)) catch tasks.StopReport(_) {
    receiver.close(connection)
  }
}
```
If tasks share the receiver through a port, do the read, the copy and the release in one of its methods, and return the copy.

## One connection's limits
A connection starts with the config's two limits. You can give it higher or lower ones, which last until you set others or close it.

```stet
receiver.set_limits(uploader, Limits { bytes: 256 << 10, buffers: 64 })
```

Each is from 1 to 2^32 - 1, and a 0 panics, as it does in the config. They're used from its next arrival or release on. On a closed connection the call does nothing.
- **Lowering them takes nothing away,** and doesn't pause it. The next byte that doesn't fit does.
- **Raising them lets a paused one go on.** If it's paused at a limit, and you raise either, and it then holds less than both, it joins the back of the queue for room at once. So call `next_resumed` afterward. Otherwise it still has to get down to half of both.

**When many uploads take turns, a body needs a limit of about one buffer for each packet,** since their packets lie side by side in the same buffers. With 50 bodies of 200,000 bytes at once, in packets of 1,460, a limit of 64 buffers has 91% of the bytes read before their body is whole, and 256 has none.

## What can be slow
No call looks through all the connections or the buffers. The time that one takes depends on its own bytes and slices, apart from when a table grows, or when it looks for the end of a message.

Reading messages takes time in proportion to their bytes, even if each has its own delimiter. For example, 4 MiB of here-documents, with 155,344 different end tags, take about 35 ms.

But a search for a message's end is wasted if you then set a framing, and one for a delimiter that isn't there goes through all of that connection's unread bytes. So **set the next framing straight after the read that ends a message, and only once.** These can each take such a search, so the time goes with the square of what's unread if you do one for every message:
- **Setting the framing late.** The old delimiter is looked for if, before that, you read that connection again, ask `has_whole_message`, offer it bytes or its end, or let `next_readable` come to its turn. One `next_readable` may search several connections.
- **Setting a framing, and then another or the same one,** before you've read its message to the end.

`has_whole_message` can't keep what it finds, so **asking it again and again can be slow** in one case: you've replaced the framing since the connection last had nothing unread, and your last read ended at a delimiter, and you haven't set a framing after it. Calling `next_readable` until it gives none makes it quick again.

## A network that polls
If your network can only offer a resumed connection its bytes at its next poll, do one of these:
- **Run the application's loop after each connection's offer,** and not just once for the whole poll. That makes room for the next offer, whenever one has found none.
- **If a poll can't be interrupted, resume one connection for each poll.** Once `next_resumed` has returned one, don't call it again until that one has been offered its bytes, or closed. Go on with the rest of the loop. This takes a poll for each resume, so poll again without waiting.

Here's what it takes when 100,000 connections each send the first 4,000 bytes of a line.

| The bytes are offered | Resumes |
|-|-|
| At once | 192,154 |
| At the next poll, with the loop run after each offer | 192,157, in 5 polls |
| At the next poll, with one resume for each | 192,154, in as many polls |
| At the next poll, with neither | 1.4 billion |

## The line of holders
`next_holder` takes the first from a line of holders, and changes nothing else.
- A connection joins the back when it takes in at least one byte, unless it's in the line already. So **one that was returned isn't returned again until it takes in more,** even if you left it alone.
- It also leaves when it's closed, or holds nothing, either unread or in chains.
- Reading, releasing a part, pausing and resuming don't move it. A paused one can be returned too.

## Choosing a buffer
An arrival goes to the smallest ring whose buffers would hold it and each of the connection's last four reads, and its count too if that's its framing. If the limit on bytes lets in only part of it, that part's size is what counts. It's copied to the next part of that ring's open buffer, which other connections share, and carries on in another buffer if it has to. If that ring is full, another one is used.

## Memory
The default rings take 32 MiB in all. An idle connection costs 56 bytes, with 20 more if you ever set a framing and up to 8 more if you ever set limits. So the rings and 100,000 idle connections come to 37 MiB.

Each slice also has a small record, and **those records are kept for reuse.** After 100,000 connections fill the default rings with one-byte arrivals, the process keeps about 80 MiB, even when all has been read and released.

## Speed
bench/main.stet times 100,000 connections, in batches of 256 arrivals, from `arrive` to `release`, with no framing. These are from one core of a Xeon with a 300 MiB cache.

| Load | rxbuf, in 37 MiB | A 16 KiB buffer each, in 1.5 GiB |
|-|-|-|
| 16 to 200 bytes, on any connection | 60 ns | 25 ns |
| 200 to 4000 bytes, on any connection | 105 ns | 430 ns |
| 1460 bytes, on 64 busy connections | 65 ns | 42 ns |

## What's proved, and what's tested
**The compiler refuses** code that drops a chain, releases it twice, or uses its slices after releasing it. test/misuse.sh checks that it still does. **It can't stop a panic from losing a chain,** which is then never released.

**These rules are proved,** for any config and any order of calls. The claims are in rxbuf.stet, rules.stet, receiver/ and internal/. `stet prove --thorough` proves them.

Bytes and buffers:
- **Each connection gets only its own bytes, complete and in order.** An arrival adds the bytes that it reports taking to the end of that connection's unread ones, and a read takes from the front. Nothing else changes them, apart from closing it.
- **A chain's bytes don't change until it's released,** even if its connection is closed. `slices` and `copy_bytes` give exactly those bytes.
- **A buffer is back in its ring exactly when no unread bytes and no unreleased chain lie in it.**
- **An idle connection holds no buffer.** Idle means that nothing is unread and all its chains are released. When all are idle, including those that you've closed, every buffer is free and there's room.
- **A closed connection stays closed,** and the one that takes its slot starts with nothing.

Limits and pauses:
- **A connection stays within both limits,** by the bytes that it really has and the buffers that they really lie in. If you set a limit below what it holds, it keeps what it has, and no arrival adds a byte or a buffer that leaves it over that limit.
- **A connection's limits are its alone.** It starts with the config's, even in a slot that's been used, and only `set_limits` on it changes them while it's open. That call moves no bytes, disturbs no message, and reports or pauses nobody.
- **A connection is only paused at one of its limits, or when every ring is full.** Buffers are counted as `max_held_buffers` says, so it can be at that limit while its bytes lie in far fewer.
- **A paused connection is never forgotten.** If it was at a limit, it joins the queue for room as soon as a release leaves it with no more than half of both, or raising either leaves it under both. If it wasn't, it joins at once. Whenever any ring has room, `next_resumed` returns the first in that queue.
- **A connection in the queue for room is never at a dead end.** `next_resumed` or `next_holder` has a connection for you, provided that you've released all that's held by those that you closed, and by those that `next_holder` returned earlier.
- **`next_holder` only names an open connection that holds bytes, and only while somebody is waiting for room and there's none.** The line of holders keeps the order that's given above, and the call changes nothing but the line.

Messages and the end:
- **Where a message ends depends only on its bytes and its framing,** however they arrive or are read. `read`, `ends_message` and `has_whole_message` all agree on that end, and later bytes can't move it. Only setting a framing, or reading a message's last byte, starts another message.
- **Whole messages and the end are reported.** A connection is queued for `next_readable` if it's due after it takes in bytes, gives a chain or has its framing set. It's also queued when it ends, or is paused while it holds bytes. One report may cover both its last bytes and its end, so check `has_ended` after the read.
- **A queued connection keeps its turn.** It only loses it if it's closed, or is neither due, nor ended, nor paused while holding bytes. `next_readable` returns the first that's in one of those three states, and never any other.
- **No bytes are taken after the end,** and the end is only taken from a connection that's open and isn't paused.
- **Every count from 1 to 2^32 - 1 and every delimiter of 1 to 8 bytes is accepted,** and no other.

**Where the proofs stop:**
- They're about calls that return. That a correct call never panics or loops forever is only tested.
- They say nothing about the time that a call takes, or what an idle connection costs.
- They suppose that a chain is only given to the receiver that it came from. Every call that's given a chain or a connection checks that, apart from `prefetch`. The check misses only if two receivers drew the same id, which is one chance in 2^63.
- Your code has to call `next_resumed` and `next_holder`, and offer the bytes that weren't taken. That a whole loop of those calls ends with nobody waiting, and with every message read, is only tested.

**These are only tested.** `stet test --thorough --scripts` runs the tests and the scripts.
- Which ring an arrival goes to is tested. Only one step of that choice is proved: picking the largest of the rings that suit the arrival and the last four reads.
- So is where one slice ends and the next begins.
- So is when a buffer counts as full for having too many slices. "Every ring is full" above therefore doesn't mean that every byte is used.
- So is the rule that a connection which has been reported is only reported again for the reasons above, and gets no earlier a turn than they give it.

tests/model.tests checks those four on generated steps, with two models. An exact one predicts how much each arrival takes, the slices, the free buffers, and who is resumed or in the way. It knows nothing of reports or ends. A plain one predicts those, along with each connection's bytes and messages. It accepts a report out of turn if the connection's framing was set between a read and that report.

Other tests check that slots and slice records are reused, and that a reader that follows the advice above gets every message, however many connections go quiet. They count the work of reading messages with drawn framings, the resumes of a network that polls, and the bytes of 50 uploads that are read early. They also run this page's two examples, which are in examples/, and check that an idle connection keeps no copy and that a handler's panic loses no buffer.

| Script | What it does |
|-|-|
| test/getting_started.sh | It runs the commands in "Getting started", and checks what they print. |
| test/misuse.sh | It checks that the compiler refuses each misuse of a chain. |
| test/hundred_thousand.stet | It checks every byte of 2 GB over 100,000 connections. |
| test/quiet_connections.stet | It checks every byte of a million arrivals while 10,000 connections go quiet. |
| test/long_messages.stet | It times messages of 4 MB that arrive or are read a byte at a time, and one of 4 GB. |
| test/here_documents.stet | It times 4 MiB of here-documents that each have their own end tag. |
| test/idle_memory.stet | It checks that the first example keeps under 64 MiB after 100,000 long lines. |
| slow/largest_limits.stet | It has one connection hold 2^32 - 1 bytes. That takes 4 GiB, so it's only run by hand. |

The figures under "Memory" and "Speed" were measured by hand, and no test checks them. The same goes for the exact counts of resumes, of which the tests only check bounds.

**Some things are checked at run time.** They are indexes and arithmetic, the config, and which receiver a connection or a chain is from.
