fn ids(from: Int, to: Int) -> List<Id> { List.filled_by(to - from, at => Id(from + at)) }

fn rows_of(layouts: [List<Id>]) -> Rows {
  var rows = Rows.new()
  for layout in layouts { rows.add_row(layout) }
  rows
}

fn Numbering.masks_for(edit self, count: Size, layouts: [List<Id>]) -> List<u32> {
  var found = List<u32>()
  @add(count, rows_of(layouts), 0, _ => none)
  for at, layout in layouts { found.push(@mask_for(at, layout)) }
  @keep()
  found
}

fn Numbering.slots_for(edit self, count: Size, layouts: [List<Id>]) -> List<Int> {
  @masks_for(count, layouts).map(masks.slot_count)
}

test "a class whose interfaces are all new gets the smallest possible table" (earlier: u8, n: u8) {
  var numbering = Numbering.new()
  _ = numbering.masks_for(earlier, [])
  [slots] = numbering.slots_for(n, [ids(earlier, Int(earlier) + n)]) else panic("one layout")
  expect slots == 1 or slots / 2 < n
}

test "a new interface takes the vacant slot, though that isn't the next number" {
  var numbering = Numbering.new()
  _ = numbering.masks_for(8, [])
  expect numbering.slots_for(1, [[0, 1, 2, 8]]) == [4] and numbering.numbers[8] == 11
}

test "a new interface suits all the classes of its load at once" {
  var numbering = Numbering.new()
  _ = numbering.masks_for(8, [])
  expect numbering.slots_for(1, [[0, 1, 8], [1, 2, 8]]) == [4, 4] and numbering.numbers[8] == 11
}

test "a table widens if no number suits every class" {
  var numbering = Numbering.new()
  _ = numbering.masks_for(8, [])
  expect numbering.slots_for(1, [[0, 1, 2, 8], [1, 2, 3, 8]]).sorted() == [4, 8]
}

test "numbers stay low when every class wants the same slot" {
  var numbering = Numbering.new()
  _ = numbering.masks_for(63, [])
  for id in 63..500 {
    expect numbering.slots_for(1, [ids(0, 63) + [Id(id)]])[0] <= 128
  }

  expect numbering.numbers.all(number => number < 1024)
}

// Each pick is reduced to one of the interfaces so far.
data Round { count: u8, layouts: List<List<u16>> } where count <= 20

fn Round.layouts_among(self, total: Int) -> List<List<Id>> {
  @layouts.map(picks => Set.of(picks.map(pick => Id(Int(pick) % total))).keys())
}

test "numbers are distinct and stable, and every mask separates its layout" (rounds: List<Round>) {
  var numbering = Numbering.new()
  _ = numbering.masks_for(1, [])
  for round in rounds {
    before = copy numbering.numbers
    total = before.size + round.count
    layouts = round.layouts_among(total)
    for at, mask in numbering.masks_for(round.count, layouts) {
      expect Set.of(layouts[at].map(id => numbering.numbers[id] & mask)).size == layouts[at].size
    }

    expect numbering.numbers[..before.size] == before and Set.of(numbering.numbers).size == total
    expect numbering.numbers.all(number => number < 4 * total)
  }
}

test "a load that's undone leaves no trace" (rounds: List<Round>) {
  var numbering = Numbering.new()
  _ = numbering.masks_for(1, [])
  for round in rounds {
    before = copy numbering
    checkpoint = numbering.checkpoint()
    layouts = round.layouts_among(numbering.numbers.size + round.count)
    numbering.add(round.count, rows_of(layouts), 0, _ => none)
    numbering.undo(checkpoint, proof_only(before))
    expect numbering == before

    _ = numbering.masks_for(round.count, layouts)
  }
}
