// Finds a mask that tells a class's interface numbers apart.
//
// A number's slot is `number & mask`, so a table has one slot for each subset of its mask's bits.
// Other tables use the gaps between those slots. That makes a mask as cheap as it has few bits,
// wherever they are.

// A run of numbers that the bits chosen so far don't tell apart.
type Tie { from: Size, to: Size }

pub fn slot_count(mask: u32) -> Int { 1 << mask.count_ones() }

// The smallest mask whose table has this many slots.
pub fn low_mask(slots: Size) -> u32 { u32((1 << max(slots - 1, 0).bit_width()) - 1) }

// Counts through the subsets of a mask's bits, in rising order. After the last, it returns 0.
pub inline fn next_subset(subset: u32, mask: u32) -> u32 { (subset -% mask) & mask }

// Whether each number gets a slot of its own.
pub fn separates(mask: u32, numbers: [u32]) -> Bool {
  var slots = numbers.map(number => number & mask)
  slots.sort()
  for at in 1..slots.size {
    if slots[at - 1] == slots[at] { return false }
  }

  true
}

// Returns a mask that separates these numbers, which have to be distinct, and that has no bit to
// spare. Finding the very fewest bits is NP-hard, so this is a greedy search.
pub fn separating_mask(numbers: [u32]) -> u32 {
  ideal = low_mask(numbers.size)
  if separates(ideal, numbers) { return ideal }

  var mask = greedy_mask(numbers)
  for place in reverse 0..32 {
    if mask.count_ones() == ideal.count_ones() { break }
    narrower = mask & ~(u32(1) << place)
    if narrower != mask and separates(narrower, numbers) { mask = narrower }
  }

  mask
}

// Keeps adding the bit that breaks the most ties, until there are none.
fn greedy_mask(take numbers: List<u32>) -> u32 {
  var mask: u32 = 0, ties: List<Tie> = [Tie { from: 0, to: numbers.size }], left = List<Tie>()
  while best_bit(numbers, ties) is some(bit) {
    mask |= bit
    for tie in ties {
      middle = tie.from + partition(edit numbers[tie.from..tie.to], bit)
      if middle - tie.from > 1 { left.push(Tie { from: tie.from, to: middle }) }
      if tie.to - middle > 1 { left.push(Tie { from: middle, to: tie.to }) }
    }

    swap(edit ties, edit left)
    left.clear()
  }

  mask
}

// Returns the lowest of the bits that tell the most tied pairs apart, or none if no bit helps.
simd fn best_bit(numbers: [u32], ties: [Tie]) -> u32? {
  var pairs = [u64(0); 32]
  for tie in ties {
    tied = numbers[tie.from..tie.to]
    size = u32(tied.size)
    var ones = [u32(0); 32]
    for number in tied {
      for place in 0..32 { ones[place] += (number >> place) & 1 }
    }

    for place in 0..32 { pairs[place] += u64(ones[place]) * u64(size - ones[place]) }
  }

  var best = 0
  for place in 1..32 {
    if pairs[place] > pairs[best] { best = place }
  }

  if pairs[best] > 0 { u32(1) << best } else { none }
}

// Moves the numbers that lack a bit to the front, and returns how many there are.
fn partition(edit numbers: [u32], bit: u32) -> Size {
  var front = 0
  for at in 0..numbers.size {
    if (numbers[at] & bit) == 0 {
      numbers.swap(front, at)
      front += 1
    }
  }

  front
}
