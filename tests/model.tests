// Runs a Receiver beside two models, and compares them after every step. This uses only what the
// package's users can.
// - In the plain design here, each connection has a list of its own. That predicts its bytes, its
//   messages, its end and its reports, and checks for harm in ways that don't depend on how buffers
//   are chosen. It lets a report come early in the one case that README.md allows.
// - The model in exact.tests knows where each byte lies. It predicts how much an arrival takes, the
//   slices, the free buffers, and who is resumed or in the way. It knows nothing of reports or
//   ends.
import random
import rxbuf { Chain, Config, Connection, Limits, Receiver, Tier }
import /support/helpers { shape }
import ./exact { ExactModel }
import ./plain_framing { Rule }
import ./setup { Setup }
import ./steps { Length, Step, Who, draw_steps }

// `peer` is the connection's number in the exact model.
type Plain {
  connection: Connection,
  peer: Int,
  unread: List<u8> = [],
  is_paused: Bool = false,
  was_limited_in_pause: Bool = false,
  has_ended: Bool = false,
  rule: Rule = :unframed,
  read_so_far: List<u8> = [],  // Of the current message.
  was_read_since_report: Bool = false,
  may_be_reported_early: Bool = false,  // Its framing was set between a read and its next report.
}

// How many of the unread bytes are in the current message, if that's whole.
fn Plain.rest_of_message(self) -> Int? {
  (try @rule.message_size(@read_so_far + @unread)) - @read_so_far.size
}

fn Plain.is_due(self) -> Bool {
  @rest_of_message() is not none
    or (@unread.size > 0 and (@is_paused or @has_ended or @rule is :unframed))
}

type Loan { connection: Connection, bytes: List<u8>, ends_message: Bool }

type World {
  config: Config,
  receiver: Receiver,
  exact: ExactModel,
  plain: List<Plain>,
  closed: List<Connection> = [],
  loans: List<Loan> = [],  // What each of the chains that are out should hold.
  readable: List<Connection> = [],
  worst_cases: Map<Connection, Limits> = Map(),
  noise: random.Rng = random.new(1),
  alphabet_size: Int,
}

fn World.held_bytes(self, connection: Connection) -> Int {
  @plain.sum(plain => if plain.connection == connection { plain.unread.size } else { 0 })
    + @loans.sum(loan => if loan.connection == connection { loan.bytes.size } else { 0 })
}

// The most that a connection may hold. It's only over a limit if that was set below what it held.
fn World.worst_case(self, connection: Connection) -> Limits {
  if @worst_cases.get(connection) is some(worst_case) { return worst_case }
  Limits { bytes: @config.max_held_bytes, buffers: @config.max_held_buffers }
}

fn World.free_buffers(self) -> Int { Tier.all.sum(tier => @receiver.free_buffers(tier)) }

fn World.used_buffers(self) -> Int {
  [@config.small, @config.medium, @config.large].sum(ring => Int(ring.buffer_count))
    - @free_buffers()
}

fn World.arrive(edit self, who: Who, length: Length) {
  connection = @plain[who].connection
  bytes = @noise.bytes(length).map(byte => u8(Int(byte) % @alphabet_size))
  delivery = @receiver.arrive(connection, bytes)
  if @plain[who].has_ended {
    expect delivery == :closed
    return
  }

  expect delivery == @exact.arrive(@plain[who].peer, bytes)
  if @plain[who].is_paused {
    expect delivery == :paused(0)
    return
  }

  expect delivery != :closed
  taken = if delivery is :paused(size) { size } else { length }
  @plain[who].unread.extend(bytes[..taken])
  limits = @exact.limits(@plain[who].peer)
  expect taken == 0 or @held_bytes(connection) <= limits.bytes
  if taken > 0 { @report_if_due(who) }
  if delivery is :paused(_) {
    // A pause needs a reason. Each buffer that's held has at least one byte in it.
    held = @held_bytes(connection)
    expect taken < length
    expect held == max(limits.bytes, held - taken) or held >= limits.buffers or @free_buffers() == 0

    @plain[who].is_paused = true
    if held > 0 { @readable.push_unique(connection) }
  }
}

fn World.end_stream(edit self, who: Who) {
  edit plain = @plain[who]
  delivery = @receiver.end_stream(plain.connection)
  if plain.has_ended {
    expect delivery == :closed
  } else if plain.is_paused {
    expect delivery == :paused(0)
  } else {
    expect delivery == :complete
    plain.has_ended = true
    @readable.push_unique(plain.connection)
  }
}

fn World.set_framing(edit self, who: Who, rule: Rule) {
  @receiver.set_framing(@plain[who].connection, rule.framing())
  @exact.set_count(@plain[who].peer, if rule is :count(count) { count } else { none })
  @plain[who].rule = rule
  @plain[who].read_so_far.clear()
  @plain[who].may_be_reported_early = @plain[who].was_read_since_report
  @report_if_due(who)
}

fn World.set_limits(edit self, who: Who, limits: Limits) {
  Plain { connection, peer, .. } = @plain[who]
  @receiver.set_limits(connection, limits)
  @exact.set_limits(peer, limits)
  @worst_cases[connection] = Limits {
    bytes: max(limits.bytes, u32(@held_bytes(connection))),
    buffers: max(limits.buffers, u32(@exact.kept_buffers(peer))),
  }

  @plain[who].was_limited_in_pause = @plain[who].is_paused
}

fn World.report_if_due(edit self, who: Who) {
  if @plain[who].is_due() { @readable.push_unique(@plain[who].connection) }
}

fn World.read(edit self, who: Who, at_most: Length?, edit chains: List<Chain>) {
  connection = @plain[who].connection
  limit = at_most else @plain[who].unread.size
  rest = @plain[who].rest_of_message()
  bytes = @plain[who].unread.first_items(min(limit, rest else limit)).list()
  @plain[who].unread.remove_range(0, bytes.size)
  @exact.read(@plain[who].peer, bytes.size)
  chain = @receiver.read(connection, limit) else {
    expect bytes.is_empty()
    return
  }

  expect not bytes.is_empty()
  ends_message = rest == bytes.size
  if ends_message { @plain[who].read_so_far.clear() } else { @plain[who].read_so_far.extend(bytes) }
  @plain[who].was_read_since_report = true
  @report_if_due(who)
  @loans.push(Loan { connection, bytes, ends_message })
  chains.push(take chain)
}

fn World.release(edit self, pick: Int, edit chains: List<Chain>) {
  if chains.is_empty() { return }
  at = pick % chains.size
  @loans.remove(at)
  @exact.release(at)
  @receiver.release(chains.remove(at))
}

fn World.reconnect(edit self, who: Who) {
  connection = @plain[who].connection
  @receiver.close(connection)
  @exact.close(@plain[who].peer)
  @closed.push(connection)
  @plain[who] = Plain { connection: @receiver.open(), peer: @exact.open() }
}

// Returns whether a connection was resumed.
fn World.resume_one(edit self) -> Bool {
  expected = @exact.next_resumed()
  connection = @receiver.next_resumed() else {
    expect expected is none

    // Nobody who holds nothing is left paused while there's a free buffer.
    expect @free_buffers() == 0
      or @plain.all(plain => not plain.is_paused or @held_bytes(plain.connection) > 0)

    return false
  }

  who = @plain.find_where(plain => plain.connection == connection) else panic("it's closed")
  expect expected == @plain[who].peer
  held = @held_bytes(connection)
  edit plain = @plain[who]
  expect plain.is_paused

  // One that's waiting for room keeps its turn, however low its limits are then set.
  expect held < @exact.limits(plain.peer).bytes or plain.was_limited_in_pause
  plain.is_paused = false
  plain.was_limited_in_pause = false
  true
}

fn World.report_one(edit self) {
  connection = @receiver.next_readable() else {
    expect @readable.is_empty()
    return
  }

  turn = @readable.find(connection) else panic("it has nothing to report")
  @readable.remove(turn)
  edit plain = @plain.first_where(other => other.connection == connection) else panic("it's closed")
  expect turn == 0 or plain.may_be_reported_early
  plain.was_read_since_report = false
  plain.may_be_reported_early = false
}

fn World.name_holder(edit self) {
  expected = @exact.next_holder()
  connection = @receiver.next_holder() else {
    expect expected is none
    return
  }

  who = @plain.find_where(plain => plain.connection == connection) else panic("it's closed")
  expect expected == @plain[who].peer

  // Nobody is named without a reason.
  expect @held_bytes(connection) > 0 and @free_buffers() == 0
  expect @plain.any(plain => plain.is_paused)
}

// A connection is only worth reporting while it's due, has ended, or is paused and holds bytes.
fn World.drop_stale_reports(edit self) {
  worth_it = @plain
    .filter(
      plain => plain.is_due()
        or plain.has_ended
        or (plain.is_paused and @held_bytes(plain.connection) > 0)
    )
    .map(plain => plain.connection)
  @readable.retain(connection => worth_it.has(connection))
}

fn World.compare(self, chains: [Chain]) {
  for at, loan in @loans {
    expect chains[at].connection == loan.connection and chains[at].size() == loan.bytes.size
    expect @receiver.copy_bytes(chains[at]) == loan.bytes
    expect chains[at].ends_message == loan.ends_message
    expect @receiver.slices(chains[at]).map(bytes => bytes.list()) == @exact.slices(at)
  }

  for plain in @plain {
    expect @receiver.unread_size(plain.connection) == plain.unread.size
    expect @receiver.is_paused(plain.connection) == plain.is_paused
    expect @receiver.has_ended(plain.connection) == plain.has_ended
    expect @receiver.has_whole_message(plain.connection) == (plain.rest_of_message() is not none)
    expect @held_bytes(plain.connection) <= @worst_case(plain.connection).bytes
    expect @exact.kept_buffers(plain.peer) <= @worst_case(plain.connection).buffers
  }

  for tier in Tier.all {
    expect @receiver.free_buffers(tier) == @exact.free_buffers(tier)
  }

  // Only those who hold bytes keep buffers out of the rings, and none keeps more than its limit.
  everyone = @plain.map(plain => plain.connection) + @closed.filter(c => @held_bytes(c) > 0)
  expect @used_buffers() <= everyone.sum(c => min(@held_bytes(c), Int(@worst_case(c).buffers)))
  for connection in @closed {
    expect not @receiver.is_open(connection) and not @receiver.has_ended(connection)
    expect not @receiver.has_whole_message(connection)
  }
}

// A small alphabet makes delimiters common, and a large one makes it plain whose bytes are whose.
fn run(config: Config, steps: [Step], alphabet_size: Int = 256) {
  var receiver = Receiver.new(config), exact = ExactModel.new(config), chains = List<Chain>()
  plain = List.filled_by(4, _ => Plain { connection: receiver.open(), peer: exact.open() })
  var world = World { config, receiver: take receiver, exact, plain, alphabet_size }
  for step in steps {
    match step {
      :arrive(who, length) => world.arrive(who, length)
      :end_stream(who) => world.end_stream(who)
      :set_framing(who, rule) => world.set_framing(who, rule)
      :set_limits(who, limits) => world.set_limits(who, limits)
      :limit_the_closed(limits) => {
        for connection in world.closed { world.receiver.set_limits(connection, limits) }
      }
      :read(who, at_most) => world.read(who, at_most, edit chains)
      :release(pick) => world.release(pick, edit chains)
      :reconnect(who) => world.reconnect(who)
      :next_resumed => _ = world.resume_one()
      :next_holder => world.name_holder()
      :next_readable => world.report_one()
    }

    world.drop_stale_reports()
    world.compare(chains)
  }

  // Once everything is read and released, every buffer is back and everyone is resumed.
  for who in 0..4 {
    while not world.plain[who].unread.is_empty() { world.read(who, none, edit chains) }
  }

  world.compare(chains)
  while not chains.is_empty() { world.release(0, edit chains) }
  chains.drop_empty()
  expect world.used_buffers() == 0
  while world.resume_one() {}
}

// A run of this many rounds has about 100 arrivals, and 15 of even the rarest kind of traffic.
const long_run = 330

test "a receiver agrees with a list for each connection" (setup: Setup, steps: List<Step>) {
  run(setup.config(), steps)
}

test "it still does after a long, busy run" (setup: Setup, seed: u32) {
  run(setup.config(), draw_steps(seed, :traffic, long_run))
}

test "it still does when framings are set and streams end along the way" (setup: Setup, seed: u32) {
  run(setup.config(), draw_steps(seed, :messages, long_run), each(2, 256))
}

test "it still does when limits are raised and lowered along the way" (setup: Setup, seed: u32) {
  run(setup.config(), draw_steps(seed, :everything, long_run), each(2, 256))
}

// A Setup's buffers are too small to reach the limit on slices.
test "it still does when buffers fill up with slices before bytes" (seed: u32) {
  ring = shape(300, 1)   // 18 slices fill a buffer of this size.
  hoarding_rounds = 132  // These have about 40 arrivals, most of them tiny, and no release.
  ordinary_rounds = 88   // These have about 16 releases, so full buffers start to come back.
  hoarding = draw_steps(seed, :traffic, hoarding_rounds).filter(step => step is not :release(_))
  ordinary = draw_steps(~seed, :traffic, ordinary_rounds)
  run(Config { small: ring, medium: ring, large: ring }, hoarding + ordinary)
}
