import random

test separating_mask {
  []                => 0
  [77]              => 0
  [0, 1, 2, 3]      => 0b11
  [6, 7, 8, 9, 10]  => 0b111
  [5, 0x8000_0005]  => 0x8000_0000
  [0, 16, 256, 272] => 0b1_0001_0000
}

test low_mask {
  0 => 0
  1 => 0
  2 => 1
  3 => 3
  4 => 3
  5 => 7
}

fn has_collision(mask: u32, numbers: [u32]) -> Bool {
  numbers.any(a => numbers.any(b => a != b and (a & mask) == (b & mask)))
}

test "a mask separates its numbers, and needs every one of its bits" (distinct: Set<u32>) {
  numbers = distinct.keys()
  mask = separating_mask(numbers)
  expect not has_collision(mask, numbers)
  for place in 0..32 {
    bit = u32(1) << place
    if (mask & bit) != 0 { expect has_collision(mask ^ bit, numbers) }
  }
}

test "separates agrees with comparing every pair" (mask: u32, distinct: Set<u32>) {
  expect separates(mask, distinct.keys()) == not has_collision(mask, distinct.keys())
}

// Tries every mask of ten bits.
fn fewest_slots(numbers: [u32]) -> Int {
  var fewest = 1024
  for mask in u32(0)..1024 {
    if slot_count(mask) < fewest and not has_collision(mask, numbers) { fewest = slot_count(mask) }
  }

  fewest
}

test "tables for random numbers are within a quarter of the smallest possible" {
  var rng = random.new(1), found = 0, fewest = 0
  pool = List.filled_by(1024, n => u32(n))
  for _ in 0..200 {
    numbers = rng.sample(pool, rng.between(2, 20))
    found += slot_count(separating_mask(numbers))
    fewest += fewest_slots(numbers)
  }

  expect found * 100 <= fewest * 125
}
