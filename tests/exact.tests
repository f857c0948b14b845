// The rules about buffers, limits, pauses and holders in README.md and NOTES.md, in a form that
// shares no code with the package. It notes where each held byte lies, and works out every total
// and count from that.
import rxbuf { Config, Delivery, Limits, RingShape, Tier }

// Each time that a buffer leaves its ring, it gets a new number.
data Buffer { tier: Tier, number: Int }

// A byte that's held, and where it lies. Each slice has its own number too.
data Cell { byte: u8, buffer: Buffer, offset: Int, slice: Int }

type Peer {
  unread: List<Cell> = [],
  reads: List<Int> = [],
  count: Int? = none,
  limits: Limits? = none,
  is_over_limit: Bool = false,
}

data Loan { peer: Int, cells: List<Cell> }

// Peers are numbered in the order that they were opened, and a number is never reused.
pub type ExactModel {
  config: Config,
  peers: List<Peer> = [],
  loans: List<Loan> = [],
  waiting: List<Int> = [],
  holders: List<Int> = [],
  // The last byte that went in each ring, if its buffer wasn't full then.
  newest: Map<Tier, Cell> = Map(),
  numbers_used: Int = 0,
}

pub fn ExactModel.new(config: Config) -> ExactModel { ExactModel { config } }

pub fn ExactModel.open(edit self) -> Int {
  @peers.push(Peer {})
  @peers.size - 1
}

pub fn ExactModel.close(edit self, peer: Int) {
  @peers[peer] = Peer {}
  @waiting.retain(other => other != peer)
  @holders.retain(other => other != peer)
}

pub fn ExactModel.set_count(edit self, peer: Int, count: Int?) { @peers[peer].count = count }

pub fn ExactModel.set_limits(edit self, peer: Int, limits: Limits) {
  is_raised = limits.bytes > @limits(peer).bytes or limits.buffers > @limits(peer).buffers
  @peers[peer].limits = limits
  if is_raised and @held_bytes(peer) < limits.bytes and @held_buffers(peer) < limits.buffers {
    @queue_if_over_limit(peer)
  } else {
    @queue_if_down_to_half(peer)
  }
}

pub fn ExactModel.limits(self, peer: Int) -> Limits {
  if @peers[peer].limits is some(limits) { return limits }
  Limits { bytes: @config.max_held_bytes, buffers: @config.max_held_buffers }
}

pub fn ExactModel.arrive(edit self, peer: Int, bytes: [u8]) -> Delivery {
  if @is_paused(peer) { return :paused(0) }
  if bytes.is_empty() { return :complete }

  allowed = min(bytes.size, @limits(peer).bytes - @held_bytes(peer))
  var sizes = @peers[peer].reads.last_items(4).list() + [allowed]
  if @peers[peer].count is some(count) { sizes.push(count) }
  preferred = @tier_for(sizes)
  var taken = 0
  while taken < allowed {
    taken += @store(peer, bytes[taken..allowed], preferred) else break
  }

  if taken > 0 { @holders.push_unique(peer) }
  if taken == bytes.size { return :complete }

  if @held_bytes(peer) >= @limits(peer).bytes or @held_buffers(peer) >= @limits(peer).buffers {
    @peers[peer].is_over_limit = true
  } else {
    @waiting.push(peer)
  }

  :paused(taken)
}

pub fn ExactModel.read(edit self, peer: Int, at_most: Int) {
  cells = @peers[peer].unread.first_items(at_most).list()
  if cells.is_empty() { return }
  @peers[peer].unread.remove_range(0, cells.size)
  @peers[peer].reads.push(cells.size)
  @loans.push(Loan { peer, cells })
}

pub fn ExactModel.release(edit self, loan: Int) {
  peer = @loans.remove(loan).peer
  @holders = @holders.filter(holder => @held_bytes(holder) > 0)
  @queue_if_down_to_half(peer)
}

fn ExactModel.queue_if_down_to_half(edit self, peer: Int) {
  if 2 * @held_bytes(peer) <= @limits(peer).bytes
      and 2 * @held_buffers(peer) <= @limits(peer).buffers {
    @queue_if_over_limit(peer)
  }
}

fn ExactModel.queue_if_over_limit(edit self, peer: Int) {
  if replace(edit @peers[peer].is_over_limit, false) { @waiting.push(peer) }
}

pub fn ExactModel.next_resumed(edit self) -> Int? {
  if @waiting.is_empty() or not Tier.all.any(tier => @has_room(tier)) { return none }
  @waiting.remove(0)
}

pub fn ExactModel.next_holder(edit self) -> Int? {
  if @waiting.is_empty() or Tier.all.any(tier => @has_room(tier)) { return none }
  if @holders.is_empty() { none } else { @holders.remove(0) }
}

fn ExactModel.is_paused(self, peer: Int) -> Bool {
  @peers[peer].is_over_limit or @waiting.has(peer)
}

pub fn ExactModel.free_buffers(self, tier: Tier) -> Int {
  @shape(tier).buffer_count - buffers_of(@all_lists()).count(buffer => buffer.tier == tier)
}

fn ExactModel.held_bytes(self, peer: Int) -> Int { @lists_of(peer).sum(cells => cells.size) }

// The buffers that a peer really keeps out of the rings, each counted once.
pub fn ExactModel.kept_buffers(self, peer: Int) -> Int { buffers_of(@lists_of(peer)).size }

pub fn ExactModel.slices(self, loan: Int) -> List<List<u8>> {
  @loans[loan].cells.chunks_by(cell => cell.slice).map(cells => cells.map(cell => cell.byte))
}

// Puts bytes in one buffer, and returns how many. It returns none if there's no room, or if that
// would be a buffer too many.
fn ExactModel.store(edit self, peer: Int, bytes: [u8], preferred: Tier) -> Int? {
  order: [Tier; 3] = match preferred {
    :small => [:small, :medium, :large]
    :medium => [:medium, :large, :small]
    :large => [:large, :medium, :small]
  }

  tier = order[try order.find_where(other => @has_room(other))]
  @numbers_used += 1
  newest = @newest_in_open_buffer(tier)
  buffer = newest?.buffer else Buffer { tier, number: @numbers_used }
  last = @peers[peer].unread.last()
  if last?.buffer != buffer and @held_buffers(peer) >= @limits(peer).buffers { return none }

  slice = if last is some(cell) and newest == cell { cell.slice } else { @numbers_used }
  start = (newest?.offset else -1) + 1
  buffer_size = Int(@shape(tier).buffer_size)
  stored = bytes.first_items(buffer_size - start)
  for at, byte in stored {
    @newest[tier] = Cell { byte, buffer, offset: start + at, slice }
    @peers[peer].unread.push(@newest[tier])
  }

  has_too_many = slice == @numbers_used and @slices_in(buffer) >= max(buffer_size / 16, 16)
  if has_too_many or start + stored.size == buffer_size { _ = @newest.swap_remove(tier) }
  stored.size
}

fn ExactModel.newest_in_open_buffer(self, tier: Tier) -> Cell? {
  cell = try @newest.get(tier)
  if @slices_in(cell.buffer) > 0 { cell } else { none }
}

fn ExactModel.has_room(self, tier: Tier) -> Bool {
  @newest_in_open_buffer(tier) is not none or @free_buffers(tier) > 0
}

// The smallest ring whose buffers hold each of these sizes, or else the largest.
fn ExactModel.tier_for(self, sizes: [Int]) -> Tier {
  Tier.all.first_where(tier => sizes.all(size => size <= @shape(tier).buffer_size)) else :large
}

fn ExactModel.shape(self, tier: Tier) -> RingShape {
  [@config.small, @config.medium, @config.large][Int(tier)]
}

// A buffer counts once for each time that a list comes to it.
fn ExactModel.held_buffers(self, peer: Int) -> Int {
  @lists_of(peer).sum(cells => cells.chunks_by(cell => cell.buffer).size)
}

fn ExactModel.slices_in(self, buffer: Buffer) -> Int {
  @all_lists().sum(cells => {
    cells.chunks_by(cell => cell.slice).count(slice => slice[0].buffer == buffer)
  })
}

fn ExactModel.lists_of(self, peer: Int) -> List<List<Cell>> {
  @loans.filter(loan => loan.peer == peer).map(loan => loan.cells) + [@peers[peer].unread]
}

fn ExactModel.all_lists(self) -> List<List<Cell>> {
  @loans.map(loan => loan.cells) + @peers.map(peer => peer.unread)
}

fn buffers_of(lists: [List<Cell>]) -> Set<Buffer> {
  Set.of(lists.flat_map(cells => cells.map(cell => cell.buffer)))
}
