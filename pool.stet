// Hands out interface numbers, each to one interface.
import ./growth { cut_back }
import ./masks

// How many numbers from all over the allowed range are tried for one slot.
const far_tries = 64

// The golden ratio's fraction. Steps of this part of a range spread over it most evenly.
const golden_step: u64 = 0x9e37_79b9

pub type Pool {
  // A bit for each number. It isn't a BitSet, since `undo` has to shrink it.
  used: List<u64> = [],
  pub readonly lowest_free: u32 = 0,
  latest: u32 = 0,
  // Every number is a subset of this. A table stretches as far as its mask's highest bit, so even
  // one huge number could make the array huge.
  allowed_bits: u32 = 0,
}
  claim not is_in(@used, @lowest_free) and @used.size <= 1 << 26

// All that `undo` needs, apart from which numbers to free.
pub type Checkpoint { word_count: Size, lowest_free: u32, latest: u32, allowed_bits: u32 }

pub fn Pool.new() -> Pool { Pool {} }

pub spec fn Pool.is_used(self, number: u32) -> Bool { is_in(@used, number) }

pub spec fn Pool.word_count(self) -> Int { @used.size }

spec fn is_in(words: [u64], number: u32) -> Bool {
  number / 64 < words.size and has_bit(words[number / 64], number % 64)
}

inline fn has_number(words: [u64], number: u32) -> Bool {
  claim result == is_in(words, number)

  number / 64 < words.size and ((words[number / 64] >> (number % 64)) & 1) != 0
}

pub inline fn Pool.checkpoint(self) -> Checkpoint {
  Checkpoint {
    word_count: @used.size,
    lowest_free: @lowest_free,
    latest: @latest,
    allowed_bits: @allowed_bits,
  }
}

// Goes back to a checkpoint, once each number that was used since then has been freed.
pub fn Pool.undo(edit self, to: Checkpoint, earlier: ProofOnly<Pool>) {
  proved require to == earlier.checkpoint() and earlier.word_count() <= @word_count()
  proved require every number: u32 { @is_used(number) == earlier.is_used(number) }
  claim self == earlier

  proof same_words(earlier.used, @used)
  cut_back(edit @used, to.word_count)
  (@lowest_free, @latest, @allowed_bits) = (to.lowest_free, to.latest, to.allowed_bits)
}

// Allows enough numbers that half are still free when there are this many interfaces.
pub fn Pool.grow_for(edit self, interface_count: Size) {
  @allowed_bits |= masks.low_mask(2 * interface_count)
}

pub fn Pool.use(edit self, number: u32) {
  require not has_number(@used, number)
  proved require not @is_used(number)
  claim every other: u32 {
    @is_used(other) == (other == number or (old self).is_used(other))
  }

  claim @word_count() >= (old self).word_count()

  if @used.size <= number / 64 { @used.grow_to(number / 64 + 1, 0) }
  @used[number / 64] |= u64(1) << (number % 64)
  @latest = number
  while has_number(@used, @lowest_free) { @lowest_free += 1 }
}

pub fn Pool.free(edit self, number: u32) {
  claim every other: u32 {
    @is_used(other) == (other != number and (old self).is_used(other))
  }

  claim @word_count() == (old self).word_count()

  if has_number(@used, number) { @used[number / 64] ^= u64(1) << (number % 64) }
  @lowest_free = min(@lowest_free, number)
}

// The lowest free numbers, in order.
pub fn Pool.lowest(self, count: Size) -> List<u32> {
  var found = List<u32>(), number = @lowest_free
  while found.size < count {
    // A long run of used numbers is passed a word at a time.
    while has_number(@used, number) {
      number = if @used[number / 64] == u64.max_value() { (number | 63) + 1 } else { number + 1 }
    }

    found.push(number)
    number += 1
  }

  found
}

// Looks for a free number with `number & mask == slot`, so only its other bits can be chosen. They
// start as those of the latest number, and the far search goes on from where the near one stopped.
pub fn Pool.free_for_slot(self, slot: u32, mask: u32) -> u32? {
  claim if result is some(number) { not @is_used(number) }

  var others = @latest
  @search_near(slot, mask, edit others) else @search_far(slot, mask, others)
}

// Moves on in doubling steps, to get out of a crowded stretch quickly.
inline fn Pool.search_near(self, slot: u32, mask: u32, edit others: u32) -> u32? {
  claim if result is some(number) { not @is_used(number) }

  for doublings in 0..=@allowed_bits.bit_width() - mask.count_ones() {
    number = ((others & ~mask) | slot) & @allowed_bits
    if not has_number(@used, number) { return number }
    others = add_within(others, u32(1) <<% doublings, ~mask)
  }

  none
}

// Tries numbers from all over the allowed range. The few near ones can all be used, and if this is
// a table's last vacant slot, missing it widens the tables of every descendant too.
inline fn Pool.search_far(self, slot: u32, mask: u32, take others: u32) -> u32? {
  claim if result is some(number) { not @is_used(number) }

  // The spare bits, taken together, are a counter that wraps round. Their lowest makes the step odd
  // for that counter, so it visits every value before any comes up twice.
  spare = @allowed_bits & ~mask
  golden_part_of_range = u32(golden_step >> (32 - @allowed_bits.bit_width()))
  step = (golden_part_of_range & spare) | lowest_bit(spare)
  for _ in 0..min(masks.slot_count(spare), far_tries) {
    others = add_within(others, step, spare)
    number = (others | slot) & @allowed_bits
    if not has_number(@used, number) { return number }
  }

  none
}

// Adds a step to just these bits of a number. The rest are set first, so that a carry crosses them.
inline fn add_within(number: u32, step: u32, bits: u32) -> u32 { ((number | ~bits) +% step) & bits }

inline fn lowest_bit(bits: u32) -> u32 { bits & (0 -% bits) }

proof fn same_words(shorter: [u64], longer: [u64]) {
  require shorter.size <= longer.size <= 1 << 26
  require every number: u32 { is_in(shorter, number) == is_in(longer, number) }
  claim every at, word in shorter { longer[at] == word } by {
    same_bits_are_equal(longer[at], word)
  }
}

proof fn same_bits_are_equal(a: u64, b: u64) {
  require every bit in 0..64 { has_bit(a, bit) == has_bit(b, bit) }
  claim a == b
}
