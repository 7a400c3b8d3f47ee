// Hands out interface numbers, each to one interface.
import bitset { BitSet }
import ./masks

pub type Pool {
  used: BitSet = BitSet.new(),
  pub readonly lowest_free: u32 = 0,
  latest: u32 = 0,
  // Every number is a subset of this. A table stretches as far as its mask's highest bit, so even
  // one huge number could make the array huge.
  allowed_bits: u32 = 0,
}
  claim not @used.has(@lowest_free)

pub fn Pool.new() -> Pool { Pool {} }

pub spec fn Pool.is_used(self, number: u32) -> Bool { @used.has(number) }

// Allows enough numbers that half are still free when there are this many interfaces.
pub fn Pool.grow_for(edit self, interface_count: Size) {
  @allowed_bits |= masks.low_mask(2 * interface_count)
}

pub fn Pool.use(edit self, number: u32) {
  require not @used.has(number)
  proved require not @is_used(number)
  claim every other: u32 {
    @is_used(other) == (other == number or (old self).is_used(other))
  }

  @used.add(number)
  @latest = number
  while @used.has(@lowest_free) { @lowest_free += 1 }
}

pub fn Pool.free(edit self, number: u32) {
  claim every other: u32 {
    @is_used(other) == (other != number and (old self).is_used(other))
  }

  @used.remove(number)
  @lowest_free = min(@lowest_free, number)
}

// The lowest free numbers, in order.
pub fn Pool.lowest(self, count: Size) -> List<u32> {
  var found = List<u32>(), number = @lowest_free
  while found.size < count {
    // A long run of used numbers is passed a word at a time.
    while @used.count_in(number, Int(number) + 64) == 64 { number += 64 }
    while @used.has(number) { number += 1 }
    found.push(number)
    number += 1
  }

  found
}

// Looks for a free number with `number & mask == slot`. Its other bits start as those of the latest
// number, and move on in doubling steps, to get out of a crowded stretch quickly.
pub fn Pool.free_for_slot(self, slot: u32, mask: u32) -> u32? {
  claim if result is some(number) { not @is_used(number) }

  var others = @latest
  for doublings in 0..=@allowed_bits.bit_width() - mask.count_ones() {
    number = ((others & ~mask) | slot) & @allowed_bits
    if not @used.has(number) { return number }
    others = (others | mask) +% (u32(1) <<% doublings)
  }

  none
}
