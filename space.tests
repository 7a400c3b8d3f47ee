import random

type Mask = u32 where it < 1024

test "no slot is given to two tables" (masks: List<Mask>) {
  var space = Space.new(), owned = Set<Int>()
  for mask in masks {
    start = space.reserve(mask)
    for slot in u32(0)..=mask {
      if (slot & mask) == slot { expect owned.add(start + slot) }
    }
  }
}

test "tables with low masks lie side by side" {
  var space = Space.new()
  expect [u32(3), 0, 1, 0, 7, 127].map(mask => space.reserve(mask)) == [0, 4, 6, 5, 8, 64]
}

test "other tables go in the gap between a table's slots" {
  var space = Space.new()
  expect [u32(4096), 4096, 1, 4].map(mask => space.reserve(mask)) == [0, 1, 2, 8]
}

test "tables with scattered masks fill four fifths of the array" {
  var rng = random.new(1), space = Space.new(), slots = 0
  for _ in 0..3000 {
    var mask: u32 = 0
    for _ in 0..rng.below(7) { mask |= u32(1) << rng.below(10) }
    _ = space.reserve(mask)
    slots += 1 << mask.count_ones()
  }

  expect slots * 100 >= space.taken.size * 64 * 80
}

data Round { masks: List<Mask>, is_kept: Bool }

test "a trial that's undone leaves no trace, and one that's kept is like no trial" (
  rounds: List<Round>,
) {
  var tried = Space.new(), plain = Space.new()
  for round in rounds {
    tried.begin_trial()
    starts = round.masks.map(mask => tried.reserve(mask))
    if round.is_kept {
      tried.keep()
      expect starts == round.masks.map(mask => plain.reserve(mask))
    } else {
      tried.undo(proof_only(plain))
    }

    expect tried == plain
  }
}
