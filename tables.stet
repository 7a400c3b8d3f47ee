// The flat array that holds every table, and the lookup in it.
import ./growth { capacity_for }
import ./masks
import ./space { Space }

// No interface has this number, so it marks a slot as empty.
pub const no_interface: u32 = 0xffff_ffff

pub type Number = u32 where it != no_interface

// An interface's number, and where its methods begin in a class's method table.
pub data Slot { number: u32, position: u32 }

const empty = Slot { number: no_interface, position: 0 }

// The entry for a number is in the slot at `start + (number & mask)`, if the table has one.
pub type Table { pub readonly start: u32, pub readonly mask: u32 }

pub fn Table.slot_count(self) -> Int { masks.slot_count(@mask) }

pub type Tables { pub readonly slots: List<Slot>, space: Space }

pub fn Tables.new() -> Tables { Tables { slots: [], space: Space.new() } }

// The one slot that a test reads.
pub spec fn Table.place_of(self, number: u32) -> Int { @start + (number & @mask) }

// README.md's formula for a test.
pub spec fn answer(slots: [Slot], table: Table, number: u32) -> u32? {
  slot = slots.get(table.place_of(number)) else return none
  if slot.number == number { slot.position } else { none }
}

// Returns the position that a table has for a number.
pub inline fn Tables.find(self, table: Table, number: Number) -> u32? {
  claim result == answer(@slots, table, number)

  slot = @slot_for(table, number)

  // This is just `slot.number == number`, since any difference shifts to more than a position can
  // be. Written this way, the position is read before the comparison, and so a caller's
  // `if … is some(position) { total += position }` needs no branch, which is three times as fast.
  if (u64(slot.number ^ number) << 32) <= slot.position { slot.position } else { none }
}

pub inline fn Tables.has(self, table: Table, number: Number) -> Bool {
  claim result == (answer(@slots, table, number) is not none)

  @slot_for(table, number).number == number
}

inline fn Tables.slot_for(self, table: Table, number: Number) -> Slot {
  @slots.get(Int(table.start) + Int(number & table.mask)) else foreign_class()
}

pub fn foreign_class() -> never { panic("this Class came from another Registry") }

// Adds an empty table.
pub inline fn Tables.reserve(edit self, mask: u32) -> Table {
  start = u32.of(@space.reserve(mask)) else panic("the tables have outgrown 2^32 slots")
  end = Int(start) + Int(mask) + 1
  if @slots.size < end {
    @slots.reserve(capacity_for(end) - @slots.size)
    @slots.grow_to(end, empty)
  }

  Table { start, mask }
}

// The table's mask has to separate this entry's number from those of its other entries.
pub inline fn Tables.put(edit self, table: Table, entry: Slot) {
  edit slot = @slots[Int(table.start) + Int(entry.number & table.mask)]
  if slot.number != no_interface { panic("two entries were given one slot") }
  slot = entry
}
