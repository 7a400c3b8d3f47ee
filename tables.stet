// The flat array that holds every table, and the lookup in it.
import ./growth { capacity_for }
import ./index { Id }
import ./masks
import ./space { Space }

// No interface has this number, so it marks a slot as empty.
pub const no_interface: u32 = 0xffff_ffff

pub type Number = u32 where it != no_interface

// An interface's number, and where its methods begin in a class's method table.
pub data Slot { number: u32, position: u32 }

const empty = Slot { number: no_interface, position: 0 }

// The entry for a number is in the slot at `start + (number & mask)`, if the table has one.
pub type Table { pub readonly start: u32, pub readonly mask: u32 }

pub fn Table.slot_count(self) -> Int { masks.slot_count(@mask) }

pub type Tables { pub readonly slots: List<Slot>, pub readonly slot_limit: Size?, space: Space }
  claim every place, slot in @slots { @space.is_taken(place) or slot == empty }

// Whether every slot that a test could read is in the array, and has been given out.
pub spec fn Tables.has_room_for(self, table: Table) -> Bool {
  every number: u32 {
    table.place_of(number) < @slots.size and @space.is_taken(table.place_of(number))
  }
}

// Whether each slot that had been given out is as it was, even if it's vacant.
pub spec fn Tables.keeps(self, earlier: Tables) -> Bool {
  earlier.slots.size <= @slots.size
    and (every place: Int {
      if earlier.space.is_taken(place) { @space.is_taken(place) }
    })
    and every place, slot in earlier.slots {
      if earlier.space.is_taken(place) { @slots[place] == slot }
    }
}

// Where an interface's methods begin, if they follow those of all the earlier ones in a layout.
pub spec fn position_at(layout: [Id], method_counts: [u32], at: Int) -> Int {
  require 0 <= at <= layout.size

  if at == 0 { return 0 }
  position_at(layout, method_counts, at - 1) + (method_counts.get(layout[at - 1]) else 0)
}

// Whether a table has an entry for each interface in a layout, and no others.
pub spec fn Tables.holds(
  self,
  table: Table,
  layout: [Id],
  numbers: [Number],
  method_counts: [u32],
) -> Bool {
  opaque

  claim if result { @has_room_for(table) }

  @has_room_for(table)
    and (every at, id in layout {
      id < numbers.size
        and answer(@slots, table, numbers[id]) is some(position)
        and position == position_at(layout, method_counts, at)
    })
    and every number: Number {
      answer(@slots, table, number) is none or any id in layout { numbers[id] == number }
    }
}

pub fn Tables.new(slot_limit: Size? = none) -> Tables {
  Tables { slots: [], slot_limit, space: Space.new() }
}

// Comes before a load reserves anything. Then call `keep` or `undo`, before filling any table.
pub inline fn Tables.begin_load(edit self) {
  // With no limit there's never anything to undo.
  if @slot_limit is not none { @space.begin_trial() }
}

pub inline fn Tables.keep(edit self) { @space.keep() }

pub fn Tables.undo(edit self) { @space.undo() }

// The one slot that a test reads.
pub spec fn Table.place_of(self, number: u32) -> Int { @start + (number & @mask) }

// README.md's formula for a test.
pub spec fn answer(slots: [Slot], table: Table, number: u32) -> u32? {
  slot = slots.get(table.place_of(number)) else return none
  if slot.number == number { slot.position } else { none }
}

// Returns the position that a table has for a number.
pub inline fn Tables.find(self, table: Table, number: Number) -> u32? {
  claim result == answer(@slots, table, number)

  slot = @slot_for(table, number)

  // This is just `slot.number == number`, since any difference shifts to more than a position can
  // be. Written this way, the position is read before the comparison, and so a caller's
  // `if … is some(position) { total += position }` needs no branch, which is three times as fast.
  if (u64(slot.number ^ number) << 32) <= slot.position { slot.position } else { none }
}

pub inline fn Tables.has(self, table: Table, number: Number) -> Bool {
  claim result == (answer(@slots, table, number) is not none)

  @slot_for(table, number).number == number
}

inline fn Tables.slot_for(self, table: Table, number: Number) -> Slot {
  @slots.get(Int(table.start) + Int(number & table.mask)) else foreign_class()
}

pub fn foreign_class() -> never { panic("this Class came from another Registry") }

// Finds room for a table, or returns none if that's past the limit. The array is left alone until
// the table is filled.
pub inline fn Tables.reserve(edit self, mask: u32) -> Table? {
  start = @space.reserve(mask)
  if @slot_limit is some(limit) and start + mask >= limit { return none }
  Table { start: u32.of(start) else panic("the tables have outgrown 2^32 slots"), mask }
}

// Puts a layout in a table that's been reserved. Its mask has to separate the layout's numbers.
pub inline fn Tables.fill(
  edit self,
  table: Table,
  layout: [Id],
  numbers: [Number],
  method_counts: [u32],
) {
  claim @holds(table, layout, numbers, method_counts)

  @grow_for(table)
  var position: u32 = 0
  for at, id in layout {
    invariant position == position_at(layout, method_counts, at)
      and @has_room_for(table)
      and @keeps(old self)
    invariant every done in 0..at {
      layout[done] < numbers.size
        and @slots[table.place_of(numbers[layout[done]])].number == numbers[layout[done]]
        and @slots[table.place_of(numbers[layout[done]])].position
          == position_at(layout, method_counts, done)
    }

    // The table's other slots are still vacant.
    invariant every number: u32 {
      @slots[table.place_of(number)].number == no_interface or any done in 0..at {
        numbers[layout[done]] == @slots[table.place_of(number)].number
      }
    }

    @put(table, Slot { number: numbers[id], position })
    position += method_counts[id]
  }
}

inline fn Tables.grow_for(edit self, table: Table) {
  end = Int(table.start) + Int(table.mask) + 1
  if @slots.size < end {
    @slots.reserve(capacity_for(end) - @slots.size)
    @slots.grow_to(end, empty)
  }
}

// The table's mask has to separate this entry's number from those of its other entries.
inline fn Tables.put(edit self, table: Table, entry: Slot) {
  spec place = table.place_of(entry.number)
  proved require @has_room_for(table)
  claim (old @slots)[place].number == no_interface
    and @slots == (old @slots).with_item_at(place, entry)
  claim identical(@space, old @space)

  edit slot = @slots[Int(table.start) + Int(entry.number & table.mask)]
  if slot.number != no_interface { panic("two entries were given one slot") }
  slot = entry
}

// A table still holds its layout once there are more tables and interfaces.
pub proof fn still_holds(
  before: Tables,
  after: Tables,
  table: Table,
  layout: [Id],
  numbers: [Number],
  more_numbers: [Number],
  counts: [u32],
  more_counts: [u32],
) {
  require before.holds(table, layout, numbers, counts), after.keeps(before)
  require numbers.is_prefix_of(more_numbers),
    counts.is_prefix_of(more_counts),
    numbers.size == counts.size
  claim after.holds(table, layout, more_numbers, more_counts)
  claim every number: u32 {
    table.place_of(number) < before.slots.size
      and after.slots[table.place_of(number)] == before.slots[table.place_of(number)]
  }
}
