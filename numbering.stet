// Chooses numbers for new interfaces, so that the tables they go in stay small.
//
// Each table that's about to be built gets a plan: the narrowest mask that suits its older numbers
// and has room for the new ones. A new interface then takes a number that lands on a vacant slot in
// as many of its tables as possible. A poor choice only costs space.
//
// That scatters interfaces which were declared together, and can lose more than it gains. So if a
// plan fails, and the lowest free numbers in order would give smaller tables, the load takes those.
import ./growth { free_list_room, most_scratch_kept }
import ./index { Id }
import ./masks
import ./plans { Plans }
import ./pool { Pool }
import ./rows { Rows }
import ./tables { Number }

// How many of a table's vacant slots are tried for one interface.
const slots_to_try = 16

pub type Numbering {
  pub readonly numbers: List<Number> = [],
  pool: Pool = Pool.new(),
  scratch: Scratch = Scratch {},
}
  // No two interfaces have the same number.
  claim @numbers.all_distinct(number => number)
  claim every number in @numbers { @pool.is_used(number) }
  claim every number: u32 {
    if @pool.is_used(number) {
      any each in @numbers { each == number }
    }
  }

// What one load needs. The next load uses the memory again.
type Scratch {
  plans: Plans = Plans.new(),
  numbers: List<u32> = [],
  // For each new interface, the plans that it's part of. Spare lists at the end are empty.
  users: List<List<u32>> = [],
  order: List<u32> = [],
}

pub type Checkpoint { number_count: Size, user_lists: Size, pool: pool.Checkpoint }

// What holds between loads.
pub spec fn Numbering.is_idle(self) -> Bool {
  @scratch.plans.is_empty()
    and @scratch.numbers.is_empty()
    and @scratch.order.is_empty()
    and @has_no_users()
}

pub spec fn Numbering.has_no_users(self) -> Bool {
  every users in @scratch.users { users.is_empty() }
}

pub spec fn Numbering.starts_with(self, earlier: Numbering) -> Bool {
  earlier.numbers.is_prefix_of(@numbers) and earlier.pool.word_count() <= @pool.word_count()
}

pub fn Numbering.new() -> Numbering {
  claim result.is_idle() and result.numbers.is_empty()

  Numbering {}
}

pub inline fn Numbering.checkpoint(self) -> Checkpoint {
  Checkpoint {
    number_count: @numbers.size,
    user_lists: @scratch.users.size,
    pool: @pool.checkpoint(),
  }
}

// Goes back to the checkpoint from before a load.
pub fn Numbering.undo(edit self, to: Checkpoint, earlier: ProofOnly<Numbering>) {
  proved require to == earlier.checkpoint() and earlier.is_idle() and @starts_with(earlier)
  claim self == earlier and @is_idle()

  size_before = @numbers.size
  @take_back(size_before - to.number_count)
  free_list_room(edit @numbers, size_before)
  @pool.undo(to.pool, proof_only(earlier.pool))
  @scratch = Scratch { users: List.filled(to.user_lists, []) }
}

// Numbers the next `count` interfaces to suit the layouts from `first_layout` on. Then call
// `mask_for` on each of those layouts, and `keep` or `undo`. `loaded_mask` gives the mask of an
// earlier load's table that has just these interfaces, if there is one.
pub inline fn Numbering.add(
  edit self,
  count: Size,
  layouts: Rows,
  first_layout: Size,
  loaded_mask: fn([Id]) -> u32?,
) {
  claim @numbers.size == old @numbers.size + count and @starts_with(old self)
  claim if (old self).has_no_users() { @has_no_users() }

  if count > 0 {
    @plan(count, layouts, first_layout, loaded_mask)
    @choose(count)
    if @is_order_better(count, layouts, first_layout) {
      // An interface that's in no plan gets the lowest free number.
      @scratch.plans = Plans.new()
      @take_back(count)
      @choose(count)
    }
  }
}

// Returns a mask that separates a layout's numbers. `at` counts this load's layouts from 0.
pub inline fn Numbering.mask_for(edit self, at: Size, layout: [Id]) -> u32 {
  claim @numbers == old @numbers and @pool == old @pool and @scratch.users == old @scratch.users

  if @scratch.plans.working_mask(at) is some(mask) { return mask }
  @scratch.numbers.clear()
  for id in layout { @scratch.numbers.push(@numbers[id]) }
  masks.separating_mask(@scratch.numbers)
}

pub inline fn Numbering.keep(edit self) {
  claim @numbers == old @numbers
  claim if (old self).has_no_users() { @is_idle() }

  if max(@scratch.users.size, @scratch.plans.size()) > most_scratch_kept { @scratch = Scratch {} }
  @scratch.plans.clear()
  @scratch.numbers.clear()
  @scratch.order.clear()
}

fn Numbering.plan(
  edit self,
  count: Size,
  layouts: Rows,
  first_layout: Size,
  loaded_mask: fn([Id]) -> u32?,
) {
  claim if (old self).has_no_users() { are_empty_from(@scratch.users, count) }

  edit scratch = @scratch
  while scratch.users.size < count { scratch.users.push([]) }
  for at in 0..layouts.size() - first_layout {
    layout = layouts.at(first_layout + at)
    scratch.numbers.clear()
    for id in layout {
      if id < @numbers.size {
        scratch.numbers.push(@numbers[id])
      } else {
        scratch.users[..count][id - @numbers.size].push(u32(at))
      }
    }

    mask = mask_for_older(layout, scratch.numbers, loaded_mask)
    scratch.plans.add(mask, scratch.numbers, layout.size)
  }
}

// Returns a mask that separates the numbers which a layout's older interfaces have already.
//
// Those are often a parent's, and were chosen to suit its mask. The greedy search may miss that
// mask, and then each descendant's numbers would suit a different one.
inline fn mask_for_older(layout: [Id], older: [u32], loaded_mask: fn([Id]) -> u32?) -> u32 {
  found = masks.separating_mask(older)

  // A mask with fewer bits than this one would only be widened again, to fit the whole layout.
  if masks.slot_count(found) < 2 * layout.size { return found }

  // A layout begins with its first parent's. So if a class only adds new interfaces to an earlier
  // parent's, this prefix is that parent's layout. A prefix with no new interface is always just
  // the older ones, since it's as long. One that has a new interface can't be an earlier load's
  // layout, so it has no mask, and the search's answer stands. That can only cost space.
  inherited = loaded_mask(layout[..older.size]) else return found
  if inherited.count_ones() < found.count_ones() { inherited } else { found }
}

fn Numbering.choose(edit self, count: Size) {
  claim @numbers.size == old @numbers.size + count and @starts_with(old self)
  claim if are_empty_from(old @scratch.users, count) { @has_no_users() }

  edit scratch = @scratch
  first = @numbers.size
  scratch.order.clear()
  for at in 0..count {
    invariant scratch.order.size == at and every i in 0..at { scratch.order[i] == i }

    scratch.order.push(u32(at))
    @numbers.push(0)
  }

  // An interface that's in many tables is the hardest to fit, so it chooses first.
  scratch.order.sort_by(at => -scratch.users[at].size)
  @pool.grow_for(first + count)
  prove every at in 0..count { scratch.order.has(u32(at)) }
  for turn, at in scratch.order {
    invariant are_distinct_but_for(@numbers, @pool, first, scratch.order[turn..])
    invariant every id, users in scratch.users {
      users.is_empty()
        or id >= count and users == (old @scratch.users).get(id)
        or any later in turn..count { scratch.order[later] == id }
    }

    invariant every number: u32 {
      if @pool.is_used(number) {
        (old @pool).is_used(number)
          or any done in 0..turn { @numbers[first + scratch.order[done]] == number }
      }
    }

    number = best_number(@pool, edit scratch.plans, scratch.users[at])
    @pool.use(number)
    for user in scratch.users[at] { scratch.plans.put(user, number) }
    scratch.users[at].clear()
    @numbers[first + at] = number
  }
}

// Whether the last `count` interfaces' tables would be smaller if those were numbered in order.
fn Numbering.is_order_better(edit self, count: Size, layouts: Rows, first_layout: Size) -> Bool {
  claim @numbers == old @numbers and @pool == old @pool and @scratch.users == old @scratch.users

  // This counts the slots that the chosen numbers need beyond their plans.
  var excess = 0
  for at in 0..@scratch.plans.size() {
    mask = @mask_for(at, layouts.at(first_layout + at))
    excess += masks.slot_count(mask) - masks.slot_count(@scratch.plans.mask(u32(at)))
  }

  if excess <= 0 { return false }

  first = @numbers.size - count
  var in_order = @pool.lowest(count)
  in_order.extend(@numbers[first..])
  in_order.sort()

  edit scratch = @scratch
  for at in 0..scratch.plans.size() {
    scratch.numbers.clear()
    for id in layouts.at(first_layout + at) {
      scratch.numbers.push(if id < first { @numbers[id] } else { in_order[id - first] })
    }

    mask = masks.separating_mask(scratch.numbers)
    excess -= masks.slot_count(mask) - masks.slot_count(scratch.plans.mask(u32(at)))
    if excess <= 0 { return false }
  }

  true
}

// Frees the last `count` numbers, which no table or caller may have seen.
fn Numbering.take_back(edit self, count: Size) {
  proved require count <= @numbers.size
  claim @numbers == (old @numbers)[..old @numbers.size - count]
  claim @pool.word_count() == (old @pool).word_count()

  for _ in 0..count {
    number = @numbers.pop() else panic("there are that many")
    @pool.free(number)
  }
}

spec fn are_empty_from(users: [List<u32>], first: Int) -> Bool {
  every at in first..users.size { at < 0 or users[at].is_empty() }
}

// Each number is in use and differs from the rest, apart from those that are still to be chosen.
spec fn are_distinct_but_for(numbers: [Number], pool: Pool, first: Int, waiting: [u32]) -> Bool {
  every id in 0..numbers.size {
    if not waiting.any(at => first + at == id) {
      pool.is_used(numbers[id]) and every other in 0..id {
        numbers[other] != numbers[id] or waiting.any(at => first + at == other)
      }
    }
  }
}

// A free number, and the slots that it would waste.
type Offer { number: u32, wasted: Int }

// Returns the free number that would waste the least space, among the few that it tries. Those are
// the lowest, then ones that land on vacant slots of the largest table, and last one for the
// blocking table, which is the first in which the best number so far still collides.
fn best_number(pool: Pool, edit plans: Plans, users: [u32]) -> u32 {
  claim not pool.is_used(result)

  var best = Offer { number: pool.lowest_free, wasted: waste(pool.lowest_free, plans, users) }
  if best.wasted == 0 { return best.number }

  largest =
    users.max_by(user => plans.mask(user).count_ones()) else panic("only a table can waste space")
  improve(edit best, largest, slots_to_try, pool, edit plans, users)
  if best.wasted == 0 { return best.number }

  // A parent's table may be nearly full when its child's is half empty. Parents are planned first,
  // and any of their vacant slots suits the rest of a chain, so one try is enough.
  blocking = users.first_where(user => plans.collides(user, best.number)) else panic("it collides")
  if blocking != largest { improve(edit best, blocking, 1, pool, edit plans, users) }
  best.number
}

// Tries numbers that land on vacant slots of one table. A table's searches each start where the
// last one stopped, so that they don't all cross the same long run of taken slots.
inline fn improve(
  edit best: Offer,
  plan: u32,
  tries: Size,
  pool: Pool,
  edit plans: Plans,
  users: [u32],
) {
  proved require not pool.is_used(best.number)
  claim not pool.is_used(best.number)

  (mask, last_slot) = (plans.mask(plan), plans.last_slot(plan))
  var slot = last_slot, tried = 0
  while best.wasted > 0 and tried < tries {
    slot = masks.next_subset(slot, mask)
    if not plans.collides(plan, slot) {
      tried += 1
      if pool.free_for_slot(slot, mask) is some(number) {
        wasted = waste(number, plans, users)
        if wasted < best.wasted { best = Offer { number, wasted } }
      }
    }

    if slot == last_slot { break }
  }

  plans.stop_at(plan, slot)
}

// A table where a number collides will probably need another bit, which doubles its slots.
inline fn waste(number: u32, plans: Plans, users: [u32]) -> Int {
  users.sum(user => Int(plans.collides(user, number)) * masks.slot_count(plans.mask(user)))
}
