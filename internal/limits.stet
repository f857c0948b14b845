// How much the connection in each slot may hold.
import ./positive { Positive }

pub data Limits { bytes: Positive, buffers: Positive }

// The list only goes as far as the last slot whose limits have been set, so it takes no memory in a
// program that sets none.
pub type LimitTable { pub readonly defaults: Limits, by_slot: List<Limits> = [] }

pub fn LimitTable.new(defaults: Limits) -> LimitTable {
  claim result.defaults == defaults and every slot: u32 { result.get(slot) == defaults }

  LimitTable { defaults }
}

pub fn LimitTable.get(self, slot: u32) -> Limits { @by_slot.get(slot) else @defaults }

pub fn LimitTable.set(edit self, slot: u32, limits: Limits) {
  claim @get(slot) == limits and @changes_only(old self, slot)

  @by_slot.grow_to(Int(slot) + 1, @defaults)
  @by_slot[slot] = limits
}

pub fn LimitTable.reset(edit self, slot: u32) {
  claim @get(slot) == @defaults and @changes_only(old self, slot)

  if slot < @by_slot.size { @by_slot[slot] = @defaults }
}

spec fn LimitTable.changes_only(self, before: LimitTable, slot: u32) -> Bool {
  @defaults == before.defaults
    and every other: u32 { other == slot or @get(other) == before.get(other) }
}

pub fn LimitTable.prefetch(self, slot: u32) {
  if slot < @by_slot.size { @by_slot.prefetch(slot) }
}
