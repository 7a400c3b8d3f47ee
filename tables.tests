import ./masks

// Few enough that tables often hold the same numbers, and enough for masks to span several words.
type SmallNumber = u32 where it < 256

fn Tables.add(edit self, mask: u32, entries: [Slot]) -> Table {
  table = @reserve(mask) else panic("there is no limit")
  @grow_for(table)
  for entry in entries { @put(table, entry) }
  table
}

fn Tables.add_all(edit self, positions: Map<SmallNumber, u32>) -> Table {
  entries = positions.map((number, position) => Slot { number, position })
  @add(masks.separating_mask(entries.map(entry => entry.number)), entries)
}

test "each table holds its own entries and no others" (contents: List<Map<SmallNumber, u32>>) {
  var tables = Tables.new()
  added = contents.map(positions => tables.add_all(positions))
  for at, positions in contents {
    for number in u32(0)..256 {
      expect tables.find(added[at], number) == positions.get(number)
    }
  }
}

test "a table doesn't find the entries of another that lies in its gap" {
  var tables = Tables.new()
  wide = tables.add(8, [Slot { number: 0, position: 10 }, Slot { number: 8, position: 11 }])
  inner = tables.add(0, [Slot { number: 1, position: 12 }])
  expect wide.start == 0 and inner.start == 1 and tables.slots.size == 9
  expect tables.find(wide, 1) is none and tables.find(inner, 1) == 12
  expect tables.find(wide, 8) == 11 and tables.find(inner, 8) is none
}

test "a number that differs in one bit isn't found, whatever the position" {
  position = each(0, 1, u32.max_value())
  var tables = Tables.new()
  table = tables.add(0, [Slot { number: 0, position }])
  other = u32(1) << each(0..32)
  expect tables.find(table, 0) == position and tables.has(table, 0)
  expect tables.find(table, other) is none and not tables.has(table, other)
}

test "the array only grows when a table is filled" {
  var tables = Tables.new()
  first = tables.reserve(1) else panic("there is no limit")
  second = tables.reserve(1) else panic("there is no limit")
  expect tables.slots.is_empty()

  tables.fill(second, [1, 0], [4, 7], [3, 5])
  expect tables.slots.size == 4 and tables.find(second, 7) == 0 and tables.find(second, 4) == 5
  expect tables.find(first, 7) is none
}

test "a table's last slot has to be within the limit, however few it has" {
  var exact = Tables.new(9), short = Tables.new(8)
  expect exact.reserve(8) is not none and short.reserve(8) is none
}
