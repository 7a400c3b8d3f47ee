// The masks that a load's tables are meant to get, and which of their slots are spoken for.
import ./masks

// Nearly every slot is below this, so a plan has a bit for each of those.
const near_slots = 256

type Plan {
  mask: u32,
  // Where the last search for a vacant slot stopped.
  last_slot: u32,
  works: Bool,
  near_taken: [u64; near_slots / 64] = [0; near_slots / 64],
}

// Plans count from 0. `far_taken` has pairs of a plan and one of its other slots.
pub type Plans { all: List<Plan> = [], far_taken: Set<(u32, u32)> = Set() }

pub fn Plans.new() -> Plans { Plans {} }

pub spec fn Plans.is_empty(self) -> Bool { @all.is_empty() and @far_taken.is_empty() }

pub inline fn Plans.size(self) -> Size { @all.size }

pub inline fn Plans.mask(self, plan: u32) -> u32 { @all[plan].mask }

pub inline fn Plans.last_slot(self, plan: u32) -> u32 { @all[plan].last_slot }

pub inline fn Plans.stop_at(edit self, plan: u32, slot: u32) { @all[plan].last_slot = slot }

// Returns none if there's no such plan, or if a new number has collided in it.
pub inline fn Plans.working_mask(self, plan: Size) -> u32? {
  if plan < @all.size and @all[plan].works { @all[plan].mask } else { none }
}

pub inline fn Plans.clear(edit self) {
  @all.clear()
  if not @far_taken.is_empty() { @far_taken.clear() }
}

// Plans a table of `size` entries, of which these have numbers already. The mask separates those.
pub inline fn Plans.add(edit self, take mask: u32, older: [u32], size: Size) {
  // This sets its lowest clear bit.
  while masks.slot_count(mask) < size { mask |= mask + 1 }
  plan = u32(@all.size)
  @all.push(Plan { mask, last_slot: mask, works: true })
  if older.size < size {
    for number in older { @mark(plan, number & mask) }
  }
}

pub inline fn Plans.collides(self, plan: u32, number: u32) -> Bool {
  slot = number & @all[plan].mask
  if slot >= near_slots { return @far_taken.has((plan, slot)) }
  ((@all[plan].near_taken[slot / 64] >> (slot % 64)) & 1) != 0
}

pub inline fn Plans.put(edit self, plan: u32, number: u32) {
  slot = number & @all[plan].mask
  @all[plan].works &= not @collides(plan, slot)
  @mark(plan, slot)
}

inline fn Plans.mark(edit self, plan: u32, slot: u32) {
  if slot < near_slots {
    @all[plan].near_taken[slot / 64] |= u64(1) << (slot % 64)
  } else {
    @far_taken.add((plan, slot))
  }
}
