// Finds a mask that tells a class's interface numbers apart.
//
// A number's slot is `number & mask`, so a table has one slot for each subset of its mask's bits.
// Other tables use the gaps between those slots. That makes a mask as cheap as it has few bits,
// wherever they are.

// A run of numbers that the bits chosen so far don't tell apart.
type Tie { from: Size, to: Size }

pub fn slot_count(mask: u32) -> Int { 1 << mask.count_ones() }

// The smallest mask whose table has this many slots.
pub fn low_mask(slots: Size) -> u32 { u32((1 << max(slots - 1, 0).bit_width()) - 1) }

// Counts through the subsets of a mask's bits, in rising order. After the last, it returns 0.
pub inline fn next_subset(subset: u32, mask: u32) -> u32 {
  claim is_subset(result, mask)
  claim every later: u32 {
    if is_subset(subset, mask) and is_subset(later, mask) and later > subset {
      subset < result <= later
    }
  }

  (subset -% mask) & mask
}

pub spec fn is_subset(bits: u32, mask: u32) -> Bool { (bits & mask) == bits }

// Whether each number gets a slot of its own.
fn separates(mask: u32, numbers: [u32]) -> Bool {
  var slots = numbers.map(number => number & mask)
  slots.sort_by_int(slot => slot)
  for at in 1..slots.size {
    if slots[at - 1] == slots[at] { return false }
  }

  true
}

// Returns a mask that separates these numbers, which have to be distinct, and that has no bit to
// spare. Finding the very fewest bits is NP-hard, so this is a greedy search. It has a version for
// each size of table, and they all find the same mask.
pub inline fn separating_mask(numbers: [u32]) -> u32 {
  if numbers.size > some_numbers { return mask_for_many(numbers) }

  ideal = low_mask(numbers.size)
  var slots: u64 = 0, all_bits: u32 = 0
  for number in numbers {
    slots |= u64(1) << (number & ideal)
    all_bits |= number
  }

  if slots.count_ones() == numbers.size { return ideal }
  if numbers.size > few_numbers { return mask_for_some(numbers) }
  if all_bits < 1 << 16 { mask_for_few<16>(numbers) } else { mask_for_few<32>(numbers) }
}

// A word has a bit for each pair of this many numbers. The pairs among the first n come first.
const few_numbers = 11

inline fn pair_count(size: Size) -> Int { size * (size - 1) / 2 }

// For each subset of a few numbers, the pairs that have one number in it and the other outside.
const pairs_split_by: List<u64> = List.filled_by(1 << few_numbers, subset => {
  var pairs: u64 = 0
  for second in 1..few_numbers {
    for first in 0..second {
      pairs |= u64(((subset >> first) ^ (subset >> second)) & 1) << (pair_count(second) + first)
    }
  }

  pairs
})

// Searches the low `width` bits, and keeps the pairs that are still tied in one word.
simd fn mask_for_few<width>(numbers: [u32]) -> u32 {
  require numbers.size <= few_numbers

  var having = [u32(0); width]
  for number in reverse numbers {
    for place in 0..width {
      having[place] = (having[place] <<% 1) | ((number >> place) & 1)
    }
  }

  var splits = [u64(0); width]
  for place in 0..width { splits[place] = pairs_split_by[having[place]] }

  all_pairs = (u64(1) << pair_count(numbers.size)) - 1
  var mask: u32 = 0, tied = all_pairs, split_twice: u64 = 0
  loop {
    // This ranks a bit by the ties that it breaks, and then by how low it is.
    var best = 0
    for place in 0..width {
      best = max(best, (splits[place] & tied).count_ones() * 32 + 31 - place)
    }

    if best < 32 { panic("the numbers are distinct") }

    place = 31 - best % 32
    mask |= u32(1) << place
    split_twice |= splits[place] & ~tied
    tied &= ~splits[place]
    if tied == 0 { break }
  }

  // A bit is spare if others split all of its pairs too, which is rare.
  var has_spare = false, rest = mask
  while rest != 0 {
    has_spare |= (splits[rest.trailing_zeros()] & all_pairs & ~split_twice) == 0
    rest &= rest - 1
  }

  if has_spare { without_spare_bits(mask, numbers) } else { mask }
}

// A word has a bit for each of this many numbers.
const some_numbers = 64

// Keeps each group of tied numbers in a word.
simd fn mask_for_some(numbers: [u32]) -> u32 {
  require 2 <= numbers.size <= some_numbers

  var having = [u64(0); 32], differing: u32 = 0
  for number in reverse numbers {
    for place in 0..32 {
      having[place] = (having[place] <<% 1) | ((u64(number) >> place) & 1)
    }

    differing |= number ^ numbers[0]
  }

  // A tie has two numbers or more. There's a spare place to write one that turns out not to.
  var ties = [u64(0); some_numbers / 2 + 1], left = ties, tie_count = 1, mask: u32 = 0
  ties[0] = u64.max_value() >> (64 - numbers.size)
  while tie_count > 0 {
    var best = 0
    for place in 0..differing.bit_width() {
      var pairs = 0
      for tie in ties[..tie_count] {
        pairs += (tie & having[place]).count_ones() * (tie & ~having[place]).count_ones()
      }

      best = max(best, pairs * 32 + 31 - place)
    }

    if best < 32 { panic("the numbers are distinct") }
    place = 31 - best % 32
    mask |= u32(1) << place

    var left_count = 0
    for tie in ties[..tie_count] {
      for half in [tie & having[place], tie & ~having[place]] {
        left[left_count] = half
        left_count += Int(half.count_ones() > 1)
      }
    }

    (ties, tie_count) = (left, left_count)
  }

  without_spare_bits(mask, numbers)
}

// Drops each bit, from the highest down, unless some pair differs in no other bit of the mask.
simd fn without_spare_bits(take mask: u32, numbers: [u32]) -> u32 {
  loop {
    var needed: u32 = 0
    for number in numbers {
      for other in numbers {
        differing = (number ^ other) & mask
        needed |= if (differing & (differing -% 1)) == 0 { differing } else { 0 }
      }
    }

    if needed == mask { return mask }
    mask ^= u32(1) << ((mask ^ needed).bit_width() - 1)
  }
}

// This works for any count of numbers.
fn mask_for_many(numbers: [u32]) -> u32 {
  ideal = low_mask(numbers.size)
  if separates(ideal, numbers) { return ideal }

  var mask = greedy_mask(numbers)
  for place in reverse 0..32 {
    if mask.count_ones() == ideal.count_ones() { break }
    narrower = mask & ~(u32(1) << place)
    if narrower != mask and separates(narrower, numbers) { mask = narrower }
  }

  mask
}

// Keeps adding the bit that breaks the most ties, until there are none.
fn greedy_mask(take numbers: List<u32>) -> u32 {
  var mask: u32 = 0, ties: List<Tie> = [Tie { from: 0, to: numbers.size }], left = List<Tie>()
  while best_bit(numbers, ties) is some(bit) {
    mask |= bit
    for tie in ties {
      middle = tie.from + partition(edit numbers[tie.from..tie.to], bit)
      if middle - tie.from > 1 { left.push(Tie { from: tie.from, to: middle }) }
      if tie.to - middle > 1 { left.push(Tie { from: middle, to: tie.to }) }
    }

    swap(edit ties, edit left)
    left.clear()
  }

  mask
}

// Returns the lowest of the bits that tell the most tied pairs apart, or none if no bit helps.
simd fn best_bit(numbers: [u32], ties: [Tie]) -> u32? {
  var pairs = [u64(0); 32]
  for tie in ties {
    tied = numbers[tie.from..tie.to]
    size = u32(tied.size)
    var ones = [u32(0); 32]
    for number in tied {
      for place in 0..32 { ones[place] += (number >> place) & 1 }
    }

    for place in 0..32 { pairs[place] += u64(ones[place]) * u64(size - ones[place]) }
  }

  var best = 0
  for place in 1..32 {
    if pairs[place] > pairs[best] { best = place }
  }

  if pairs[best] > 0 { u32(1) << best } else { none }
}

// Moves the numbers that lack a bit to the front, and returns how many there are.
fn partition(edit numbers: [u32], bit: u32) -> Size {
  var front = 0
  for at in 0..numbers.size {
    lacks_bit = (numbers[at] & bit) == 0
    numbers.swap(front, at)
    front += Int(lacks_bit)
  }

  front
}
