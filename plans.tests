test "a plan knows which slots are taken, whether they're near or far" (
  older: Set<u16>,
  new: List<u16>,
) {
  var plans = Plans.new()
  plans.add(0x100, [0, 0x100], 3)
  numbers = older.map(number => u32(number))
  plans.add(masks.separating_mask(numbers), numbers, older.size + new.size + 1)
  mask = plans.mask(1)
  var taken = Set.of(older.map(number => number & mask)), works = true
  for number in new {
    expect plans.collides(1, number) == taken.has(number & mask)
    plans.put(1, number)
    if not taken.add(number & mask) { works = false }
  }

  expect plans.working_mask(1) == if works { mask } else { none }
  expect [u32(0), 1, 0x100, 0x101].map(slot => plans.collides(0, slot))
    == [true, false, true, false]
}
