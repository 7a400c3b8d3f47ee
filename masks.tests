import random

test separating_mask {
  []                => 0
  [77]              => 0
  [0, 1, 2, 3]      => 0b11
  [6, 7, 8, 9, 10]  => 0b111
  [5, 0x8000_0005]  => 0x8000_0000
  [0, 16, 256, 272] => 0b1_0001_0000
}

test low_mask {
  0 => 0
  1 => 0
  2 => 1
  3 => 3
  4 => 3
  5 => 7
}

fn has_collision(mask: u32, numbers: [u32]) -> Bool {
  numbers.any(a => numbers.any(b => a != b and (a & mask) == (b & mask)))
}

test "a mask separates its numbers, and needs every one of its bits" (distinct: Set<u32>) {
  numbers = distinct.keys()
  mask = separating_mask(numbers)
  expect not has_collision(mask, numbers)
  for place in 0..32 {
    bit = u32(1) << place
    if (mask & bit) != 0 { expect has_collision(mask ^ bit, numbers) }
  }
}

test "separates agrees with comparing every pair" (mask: u32, distinct: Set<u32>) {
  expect separates(mask, distinct.keys()) == not has_collision(mask, distinct.keys())
}

// Tries every mask of ten bits.
fn fewest_slots(numbers: [u32]) -> Int {
  var fewest = 1024
  for mask in u32(0)..1024 {
    if slot_count(mask) < fewest and not has_collision(mask, numbers) { fewest = slot_count(mask) }
  }

  fewest
}

test "tables for random numbers are within a quarter of the smallest possible" {
  var rng = random.new(1), found = 0, fewest = 0
  pool = List.filled_by(1024, n => u32(n))
  for _ in 0..200 {
    numbers = rng.sample(pool, rng.between(2, 20))
    found += slot_count(separating_mask(numbers))
    fewest += fewest_slots(numbers)
  }

  expect found * 100 <= fewest * 125
}

fn tied_pairs(mask: u32, numbers: [u32]) -> Int {
  var counts = Map<u32, Int>()
  for number in numbers { counts.increment(number & mask) }
  counts.values().sum(count => count * (count - 1) / 2)
}

// The same search, written plainly.
fn plain_mask(numbers: [u32]) -> u32 {
  if tied_pairs(low_mask(numbers.size), numbers) == 0 { return low_mask(numbers.size) }

  bits = List.filled_by(32, place => u32(1) << place)
  var mask: u32 = 0
  while tied_pairs(mask, numbers) > 0 {
    mask |= bits.min_by(bit => tied_pairs(mask | bit, numbers)) else panic("there are bits")
  }

  for bit in reverse bits {
    if tied_pairs(mask & ~bit, numbers) == 0 { mask &= ~bit }
  }

  mask
}

test "each size of table gets the plain search's mask" (seed: u32) {
  var rng = random.new(seed)
  for size in [rng.between(2, 10), 11, 12, rng.between(13, 63), 64, 65] {
    width = rng.between(7, 32)
    var numbers = Set<u32>()
    while numbers.size < size { numbers.add(u32(rng.below(1 << width))) }
    expect separating_mask(numbers.keys()) == plain_mask(numbers.keys())
  }
}

test "a few close numbers get the plain search's mask, which may have had a bit to spare" {
  var rng = random.new(1)
  pool = List.filled_by(64, n => u32(n))
  for _ in 0..500 {
    numbers = rng.sample(pool, rng.between(2, few_numbers))
    expect separating_mask(numbers) == plain_mask(numbers)
  }
}
