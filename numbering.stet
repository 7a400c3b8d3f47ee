// Chooses numbers for new interfaces, so that the tables they go in stay small.
//
// Each table that's about to be built gets a plan: the narrowest mask that suits its older numbers
// and has room for the new ones. A new interface then takes a number that lands on a vacant slot in
// as many of its tables as possible. A poor choice only costs space.
import ./index { Id }
import ./masks
import ./pool { Pool }
import ./tables { Number }

// How many of a table's vacant slots are tried for one interface.
const slots_to_try = 16

pub type Numbering { pub readonly numbers: List<Number> = [], pool: Pool = Pool.new() }

pub fn Numbering.new() -> Numbering { Numbering {} }

// Numbers the next `count` interfaces, and returns a mask that separates each of these layouts.
pub fn Numbering.add(edit self, count: Size, layouts: [[Id]]) -> List<u32> {
  claim @numbers.size == old @numbers.size + count
  claim every id, number in old @numbers { @numbers[id] == number }

  first = @numbers.size
  var plans = layouts.map(layout => Plan.of(layout, @numbers))

  // For each new interface, the plans that it's part of.
  var users = List.filled(count, List<Size>())
  for at, layout in layouts {
    for id in layout {
      if id >= first { users[id - first].push(at) }
    }
  }

  // An interface that's in many tables is the hardest to fit, so it chooses first.
  var order = List.filled_by(count, at => at), chosen = List.filled(count, Number(0))
  order.sort_by_int(at => -users[at].size)
  @pool.grow_for(first + count)
  for at in order {
    number = best_number(@pool, plans, users[at])
    @pool.use(number)
    for user in users[at] { plans[user].put(number) }
    chosen[at] = number
  }

  @numbers.extend(chosen)
  List.filled_by(layouts.size, at => {
    if not plans[at].has_collision { return plans[at].mask }
    masks.separating_mask(layouts[at].map(id => @numbers[id]))
  })
}

// Returns the free number that would waste the least space, among the few that it tries. Those are
// the lowest, and ones that land on vacant slots of the largest table.
fn best_number(pool: Pool, plans: [Plan], users: [Size]) -> u32 {
  var best = pool.lowest_free
  largest = plans[users.max_by(user => plans[user].mask.count_ones()) else return best]
  var least = waste(best, plans, users), slot = largest.last_slot, tried = 0
  while least > 0 and tried < slots_to_try {
    slot = masks.next_subset(slot, largest.mask)
    if not largest.taken.has(slot) {
      tried += 1
      if pool.free_for_slot(slot, largest.mask) is some(number) {
        wasted = waste(number, plans, users)
        if wasted < least { (best, least) = (number, wasted) }
      }
    }

    if slot == largest.last_slot { break }
  }

  best
}

// A table where a number collides will probably need another bit, which doubles its slots.
fn waste(number: u32, plans: [Plan], users: [Size]) -> Int {
  users.sum(user => {
    plan = plans[user]
    if plan.taken.has(number & plan.mask) { masks.slot_count(plan.mask) } else { 0 }
  })
}

type Plan {
  mask: u32,
  // The slots that are spoken for. It's left empty if no new number will go in the table.
  taken: Set<u32>,
  // The search for a vacant slot carries on after this one.
  last_slot: u32,
  has_collision: Bool = false,
}

fn Plan.of(layout: [Id], numbers: [Number]) -> Plan {
  older: List<u32> = layout.filter_map(id => numbers.get(id))
  var mask = masks.separating_mask(older)

  // This sets its lowest clear bit.
  while masks.slot_count(mask) < layout.size { mask |= mask + 1 }
  taken = if older.size < layout.size { Set.of(older.map(number => number & mask)) } else { Set() }
  Plan { mask, taken, last_slot: mask }
}

fn Plan.put(edit self, number: u32) {
  @last_slot = number & @mask
  if not @taken.add(@last_slot) { @has_collision = true }
}
