// The flat array that holds every table, and the lookup in it.
import ./growth { capacity_for }
import ./index { Id }
import ./masks
import ./space { Space }

// No interface has this number, so it marks a slot as empty.
pub const no_interface: u32 = 0xffff_ffff

pub type Number = u32 where it != no_interface

// An interface's number, and where its methods begin in a class's method table.
pub data Slot { number: u32, position: u32 }

const empty = Slot { number: no_interface, position: 0 }

// The entry for a number is in the slot at `start + (number & mask)`, if the table has one.
pub type Table { pub readonly start: u32, pub readonly mask: u32 }

pub fn Table.slot_count(self) -> Int { masks.slot_count(@mask) }

pub type Tables { pub readonly slots: List<Slot>, pub readonly slot_limit: Size?, space: Space }
  claim every place, slot in @slots { @space.is_taken(place) or slot == empty }
  claim if @slot_limit is some(limit) { @slots.size <= limit }

// Whether every slot that a test could read is in the array, and has been given out.
pub spec fn Tables.has_room_for(self, table: Table) -> Bool {
  every number: u32 {
    table.place_of(number) < @slots.size and @space.is_taken(table.place_of(number))
  }
}

// Whether each slot that had been given out is as it was, even if it's vacant.
pub spec fn Tables.keeps(self, earlier: Tables) -> Bool {
  earlier.slots.size <= @slots.size
    and (every place: Int {
      if earlier.space.is_taken(place) { @space.is_taken(place) }
    })
    and every place, slot in earlier.slots {
      if earlier.space.is_taken(place) { @slots[place] == slot }
    }
}

// Whether a table's slots have been given out, and are within the limit.
pub spec fn Tables.has_given(self, table: Table) -> Bool {
  (if @slot_limit is some(limit) { table.start + table.mask < limit })
    and every number: u32 { @space.is_taken(table.place_of(number)) }
}

pub spec fn Tables.is_free(self, table: Table) -> Bool {
  every number: u32 { not @space.is_taken(table.place_of(number)) }
}

// Whether all is as it was earlier, apart from this table's slots and any new ones that are empty.
pub spec fn Tables.only_changed(self, table: Table, earlier: Tables) -> Bool {
  identical(@space, earlier.space)
    and @slot_limit == earlier.slot_limit
    and earlier.slots.size <= @slots.size
    and every place, slot in @slots {
      slot == (earlier.slots.get(place) else empty)
        or any number: u32 { place == table.place_of(number) }
    }
}

pub spec fn Tables.is_vacant(self, table: Table) -> Bool {
  every number: u32 { (@slots.get(table.place_of(number)) else empty) == empty }
}

pub spec fn are_apart(a: Table, b: Table) -> Bool {
  every one: u32, other: u32 { a.place_of(one) != b.place_of(other) }
}

pub spec fn Tables.is_on_trial(self) -> Bool { @space.is_on_trial() }

pub spec fn Tables.takes_the_same_as(self, other: Tables) -> Bool {
  @space.takes_the_same_as(other.space) and @slot_limit == other.slot_limit
}

pub spec fn Tables.can_go_back_to(self, earlier: Tables) -> Bool {
  @slots == earlier.slots
    and @slot_limit == earlier.slot_limit
    and @space.can_go_back_to(earlier.space)
}

// Where an interface's methods begin, if they follow those of all the earlier ones in a layout.
pub spec fn position_at(layout: [Id], method_counts: [u32], at: Int) -> Int {
  require 0 <= at <= layout.size

  if at == 0 { return 0 }
  position_at(layout, method_counts, at - 1) + (method_counts.get(layout[at - 1]) else 0)
}

// Whether a table has an entry for each interface in a layout, and no others.
pub spec fn Tables.holds(
  self,
  table: Table,
  layout: [Id],
  numbers: [Number],
  method_counts: [u32],
) -> Bool {
  opaque

  claim if result { @has_room_for(table) }

  @has_room_for(table)
    and (every at, id in layout {
      id < numbers.size
        and answer(@slots, table, numbers[id]) is some(position)
        and position == position_at(layout, method_counts, at)
    })
    and every number: Number {
      answer(@slots, table, number) is none or any id in layout { numbers[id] == number }
    }
}

pub fn Tables.new(slot_limit: Size? = none) -> Tables {
  claim result.slot_limit == slot_limit and not result.is_on_trial()

  Tables { slots: [], slot_limit, space: Space.new() }
}

// Comes before a load reserves anything. Then call `keep` or `undo`, before filling any table.
pub inline fn Tables.begin_load(edit self, may_be_refused: Bool) {
  proved require not @is_on_trial()
  claim @takes_the_same_as(old self) and @slots == old @slots
  claim if may_be_refused { @can_go_back_to(old self) }

  if may_be_refused { @space.begin_trial() }
}

pub inline fn Tables.keep(edit self) {
  claim @takes_the_same_as(old self) and @slots == old @slots and not @is_on_trial()

  @space.keep()
}

pub fn Tables.undo(edit self, earlier: ProofOnly<Tables>) {
  proved require @can_go_back_to(earlier)
  claim self == earlier and @keeps(earlier) and not @is_on_trial()

  @space.undo(proof_only(earlier.space))
}

// The one slot that a test reads.
pub spec fn Table.place_of(self, number: u32) -> Int { @start + (number & @mask) }

// README.md's formula for a test.
pub spec fn answer(slots: [Slot], table: Table, number: u32) -> u32? {
  slot = slots.get(table.place_of(number)) else return none
  if slot.number == number { slot.position } else { none }
}

// Returns the position that a table has for a number.
pub inline fn Tables.find(self, table: Table, number: Number) -> u32? {
  claim result == answer(@slots, table, number)

  slot = @slot_for(table, number)

  // This is just `slot.number == number`, since any difference shifts to more than a position can
  // be. Written this way, the position is read before the comparison, and so a caller's
  // `if … is some(position) { total += position }` needs no branch, which is three times as fast.
  if (u64(slot.number ^ number) << 32) <= slot.position { slot.position } else { none }
}

pub inline fn Tables.has(self, table: Table, number: Number) -> Bool {
  claim result == (answer(@slots, table, number) is not none)

  @slot_for(table, number).number == number
}

inline fn Tables.slot_for(self, table: Table, number: Number) -> Slot {
  @slots.get(Int(table.start) + Int(number & table.mask)) else foreign_class()
}

pub fn foreign_class() -> never { panic("this Class came from another Registry") }

// Finds room for a table, or returns none if that's past the limit. The array is left alone until
// the table is filled.
pub inline fn Tables.reserve(edit self, mask: u32) -> Table? {
  claim @slots == old @slots and @slot_limit == old @slot_limit and @keeps(old self)
  claim if result is some(table) {
    @has_given(table) and (old self).is_free(table)
  } else {
    @slot_limit is not none
  }

  claim every earlier: Tables {
    if (old self).can_go_back_to(earlier) { @can_go_back_to(earlier) }
  }

  start = @space.reserve(mask)
  if @slot_limit is some(limit) and start + mask >= limit { return none }
  Table { start: u32.of(start) else panic("the tables have outgrown 2^32 slots"), mask }
}

// Puts a layout in a table that's been reserved. Its mask has to separate the layout's numbers.
pub inline fn Tables.fill(
  edit self,
  table: Table,
  layout: [Id],
  numbers: [Number],
  method_counts: [u32],
) {
  proved require @has_given(table) and @is_vacant(table)
  claim @holds(table, layout, numbers, method_counts) and @only_changed(table, old self)

  @grow_for(table)
  var position: u32 = 0
  for at, id in layout {
    invariant position == position_at(layout, method_counts, at)
      and @has_room_for(table)
      and @only_changed(table, old self)
    invariant every done in 0..at {
      layout[done] < numbers.size
        and @slots[table.place_of(numbers[layout[done]])].number == numbers[layout[done]]
        and @slots[table.place_of(numbers[layout[done]])].position
          == position_at(layout, method_counts, done)
    }

    // The table's other slots are still vacant.
    invariant every number: u32 {
      @slots[table.place_of(number)].number == no_interface or any done in 0..at {
        numbers[layout[done]] == @slots[table.place_of(number)].number
      }
    }

    @put(table, Slot { number: numbers[id], position })
    position += method_counts[id]
  }
}

inline fn Tables.grow_for(edit self, table: Table) {
  proved require @has_given(table)
  claim @has_room_for(table) and @only_changed(table, old self)
  claim every place, slot in @slots { slot == ((old @slots).get(place) else empty) }

  end = Int(table.start) + Int(table.mask) + 1
  if @slots.size < end {
    @slots.reserve(capacity_for(end) - @slots.size)
    @slots.grow_to(end, empty)
  }
}

// The table's mask has to separate this entry's number from those of its other entries.
inline fn Tables.put(edit self, table: Table, entry: Slot) {
  spec place = table.place_of(entry.number)
  proved require @has_room_for(table)
  claim (old @slots)[place].number == no_interface
    and @slots == (old @slots).with_item_at(place, entry)
  claim identical(@space, old @space) and @slot_limit == old @slot_limit

  edit slot = @slots[Int(table.start) + Int(entry.number & table.mask)]
  if slot.number != no_interface { panic("two entries were given one slot") }
  slot = entry
}

// Filling one table leaves another as it was.
pub proof fn is_left_alone(
  before: Tables,
  after: Tables,
  filled: Table,
  table: Table,
  layout: [Id],
  numbers: [Number],
  counts: [u32],
) {
  require after.only_changed(filled, before), are_apart(table, filled)
  claim if before.is_vacant(table) { after.is_vacant(table) }
  claim if before.holds(table, layout, numbers, counts) {
    after.holds(table, layout, numbers, counts)
  }
}

// A table still holds its layout once there are more tables and interfaces.
pub proof fn still_holds(
  before: Tables,
  after: Tables,
  table: Table,
  layout: [Id],
  numbers: [Number],
  more_numbers: [Number],
  counts: [u32],
  more_counts: [u32],
) {
  require before.holds(table, layout, numbers, counts), after.keeps(before)
  require numbers.is_prefix_of(more_numbers),
    counts.is_prefix_of(more_counts),
    numbers.size == counts.size
  claim after.holds(table, layout, more_numbers, more_counts)
  claim every number: u32 {
    table.place_of(number) < before.slots.size
      and after.slots[table.place_of(number)] == before.slots[table.place_of(number)]
  }
}
