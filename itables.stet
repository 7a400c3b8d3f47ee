// Constant-time interface tests for a language runtime.
//
// Load class and interface declarations into a Registry. Keep each Class in your class object and
// each Interface at the place that tests for it, and then `find` takes one mask and one comparison.

pub module

part loading, meaning, repeats, proofs/itables, proofs/positions, proofs/repeats

import ./ancestry {
  by_descent, descends, has_parent, leads_to, leads_to_parents, lineages, reaches_parents,
}
import ./batch { Batch }
import ./bodies { Choice, Source }
import ./checks
import ./declarations { block_size, is_among, is_from_checks, is_unsound }
import ./growth { cut_back }
import ./hierarchy { Hierarchy, NoRoom, is_closed, is_layout_for, stays_whole }
import ./index { Id, are_distinct }
import ./loaded { Loaded }
import ./names { Names, is_ids_of }
import ./numbering { Numbering }
import ./order
import ./rows { Rows, keep_once_each, once_each }
import ./rules {
  Program, bodies_are_kept, body_is_declared, concrete_has_body, program_of, stays_faultless,
  stays_sound,
}
import ./seen { Seen }
import ./tables {
  Tables, answer, are_apart, foreign_class, is_left_alone, position_at, still_holds,
}

pub type InterfaceDeclaration = declarations.InterfaceDeclaration
pub type MethodDeclaration = declarations.MethodDeclaration
pub type ClassDeclaration = declarations.ClassDeclaration
pub type Refusal = declarations.Refusal
pub type Reason = declarations.Reason
pub type Part = declarations.Part
pub type Kind = declarations.Kind
pub type Body = declarations.Body
pub type Number = tables.Number
pub type Slot = tables.Slot
pub type Table = tables.Table

// A Class and an Interface are small plain values that stay valid through later loads. Nothing ties
// them to one Registry, so use them only with the one that they came from.
pub type Class { id: Id, pub readonly table: Table }
pub type Interface { pub readonly number: Number }

Class is Equal
Interface is Equal

// To call a method, test for this interface and add the offset to the position that the test gives.
pub data Method { interface: Interface, offset: u32 }

// The part of a class's method table that holds one interface's methods.
pub data Block { interface_name: Text, position: u32, method_count: u32 }

// A named position in a class's method table. It has no body if its method is missing or ambiguous.
pub data NamedPosition { position: u32, interface_name: Text, method_name: Text, body: Body? }

pub type Registry {
  loaded: Loaded,
  // This is empty between loads.
  batch: Batch,
  hierarchy: Hierarchy,
  numbering: Numbering,
  table_of_layout: List<Table>,
  tables: Tables,
}
  claim @loaded.is_whole() and @batch.is_empty()
  claim @hierarchy.is_settled() and @numbering.is_idle() and not @tables.is_on_trial()
  claim @hierarchy.is_whole(@loaded.interface_parents.list())
  claim @numbering.numbers.size == @loaded.interfaces.list().size
  claim @hierarchy.layout_of_class.size == @loaded.classes.list().size
  claim @table_of_layout.size == @hierarchy.layouts.list().size
  claim have_layouts(
    @tables,
    @table_of_layout,
    @hierarchy.layouts.list(),
    @numbering.numbers,
    @loaded.method_counts,
  )
  // In a class that isn't abstract, every named position has a body.
  claim program_of(@loaded, @hierarchy).is_sound()
    and program_of(@loaded, @hierarchy).has_no_faults()
  // The claims on every method are about the two loads, since nothing else changes a registry.
  // First, the limit stays as it was set, and the array is never longer.
  claim every pub method {
    @slot_limit() == (old self).slot_limit()
      and if @slot_limit() is some(limit) { @slots().size <= limit }
  }
  // A refused load changes nothing.
  claim every pub method {
    if fails { self == old self }
  }
  // An earlier class gives the same answers, even for a new interface.
  claim every pub method {
    every class in (old self).class_names(), name: Text {
      @position_of(class, name) == (old self).position_of(class, name)
    }
  }
  // An earlier class runs the same bodies.
  claim every pub method {
    every class in (old self).class_names(), method: Text, body: Body {
      @runs(class, method, body) == (old self).runs(class, method, body)
    }
  }
  // An earlier interface keeps its parents and its methods.
  claim every pub method {
    every name in (old self).interface_names() {
      @parents_of(name) == (old self).parents_of(name)
        and @method_count_of(name) == (old self).method_count_of(name)
        and @methods_of(name) == (old self).methods_of(name)
    }
  }
  // No interface is renumbered or forgotten.
  claim every pub method {
    every name: Text {
      if (old self).interface(name) is some(before) { @interface(name) == before }
    }
  }
  // No class's table moves or gets another mask.
  claim every pub method {
    every name: Text {
      if (old self).class(name) is some(before) { @class(name) == before }
    }
  }
  // Each slot that a test on an earlier class could read is left alone, even if it's vacant.
  claim every pub method {
    every name: Text, number: u32 {
      if (old self).class(name) is some(class) {
        @slots()[class.table.place_of(number)] == (old self).slots()[class.table.place_of(number)]
      }
    }
  }

// With a limit, a load is refused if it would leave the array with more slots than that.
pub fn Registry.new(slot_limit: Size? = none) -> Registry {
  claim result.class_names().is_empty() and result.interface_names().is_empty()
  claim result.slot_limit() == slot_limit

  Registry {
    loaded: Loaded {},
    batch: Batch {},
    hierarchy: Hierarchy.new(),
    numbering: Numbering.new(),
    table_of_layout: [],
    tables: Tables.new(slot_limit),
  }
}

// Loads all of these declarations, or none of them. They may name each other in any order, and
// anything from an earlier load.
pub fn Registry.load(
  edit self,
  interfaces: [InterfaceDeclaration] = [],
  classes: [ClassDeclaration] = [],
) fails Refusal {
  // A load that isn't sound, such as one that's circular, is refused for that. A sound one can only
  // be refused as too large, which takes a limit, or for a method that's missing or ambiguous.
  claim if succeeds { (old @loaded).accepts(interfaces, classes) }
  claim if fails refusal {
    is_unsound(refusal.reason) != (old @loaded).accepts(interfaces, classes)
      and refusal.reason is not :differs(_)
  }

  claim if fails refusal {
    if refusal.reason is :too_large(limit) {
      @slot_limit() == limit
        and refusal.kind == :class
        and any class in classes { class.name == refusal.name }
    }
  }

  // It takes a named method, and a class that isn't abstract, to be refused for a body.
  claim if fails refusal {
    if refusal.reason is :missing_method(_, _) | :ambiguous_method(_, _, _) {
      refusal.kind == :class
        and (any class in classes { class.name == refusal.name and not class.is_abstract })
        and ((any declared in interfaces { not declared.methods.is_empty() })
          or any name in (old self).interface_names() {
            not (old self).methods_of(name).is_empty()
          })
    }
  }

  // These are recorded as they were declared, and nothing else is. Their tests are exact.
  claim if succeeds { @has_recorded(old self, interfaces, classes) }
  claim if succeeds {
    every class in classes, name: Text { @answers_as_declared(class, name) }
  }

  // Checking the declarations records them. If that fails, nothing else has changed yet.
  before = @checkpoint()
  checks.record(edit @loaded, edit @batch, interfaces, classes)
  spec checked = @batch

  // Whether a load fits is only known once its tables have their places, and its methods are judged
  // after that. So each step up to there can be undone, and the array isn't touched until then.
  has_named_methods = @loaded.methods.listed.id_count() > 0
  @tables.begin_load(may_be_refused: has_named_methods or @tables.slot_limit is not none)
  {
    lay_out(edit @hierarchy, edit @batch, @loaded, @tables.slot_limit, proof_only(old self))
    choose_numbers(edit @numbering, interfaces.size, @hierarchy, @table_of_layout)
    reserve_tables(edit @tables, edit @table_of_layout, edit @numbering, @hierarchy, classes.size)

    proof is_sound_so_far(old self, @loaded, @hierarchy, checked, interfaces, classes)
    proof faults_need_names(old self, @loaded, @hierarchy, interfaces, classes)
    if has_named_methods { bodies.check(@loaded, @hierarchy, before.class_count) }
    proof stays_faultless((old self).program(), program_of(@loaded, @hierarchy), checked.order)
  } catch fault {
    undo_load(
      edit @loaded,
      edit @hierarchy,
      edit @numbering,
      edit @table_of_layout,
      edit @tables,
      before,
      proof_only(old self),
    )
    proof earlier_loads_are_kept(old self, self)
    prove @batch == old @batch
    match fault {
      Refusal(refusal) => fail refusal
      NoRoom(no_room) => fail refusal_for_size(classes[no_room.class], @tables.slot_limit)
    }
  }

  keep_load(
    edit @loaded,
    edit @hierarchy,
    edit @numbering,
    @table_of_layout,
    edit @tables,
    before,
    proof_only(old self),
  )
  proof earlier_loads_are_kept(old self, self)
  proof declarations_are_recorded(old self, self, interfaces, classes)
  proof tests_are_exact(self, checked, classes)
}

// Loads these as `load` does, but passes over each that's already loaded. If one has other
// ancestors, interfaces or methods than it had then, the load is refused for that.
pub fn Registry.load_allowing_repeats(
  edit self,
  interfaces: [InterfaceDeclaration] = [],
  classes: [ClassDeclaration] = [],
) fails Refusal {
  spec are_allowed = (old self).allows_interfaces(interfaces) and (old self).allows_classes(classes)
  spec new_interfaces = (old self).new_interfaces(interfaces)
  spec new_classes = (old self).new_classes(classes)

  // It's sound if its repeats agree with what's loaded, and the rest is sound by itself.
  spec is_sound = are_allowed and (old @loaded).accepts(new_interfaces, new_classes)
  claim if succeeds { is_sound }
  claim if fails refusal { is_unsound(refusal.reason) != is_sound }

  // A repeat is only said to differ in the first part in which it does, and only if the load has it
  // once. Such a repeat is never called declared twice.
  claim if fails refusal {
    edited = (old self).edit_of(refusal.kind, refusal.name, interfaces, classes)
    match refusal.reason {
      :differs(part) => edited == part
      :duplicate => edited is none
      else => true
    }
  }

  // With nothing new, it changes nothing, and is accepted under any limit if its repeats agree.
  claim if new_interfaces.is_empty() and new_classes.is_empty() {
    self == old self and succeeds == are_allowed
  }

  // Only a new class can be too large, which takes a limit, or be refused for a body.
  claim if fails refusal {
    not is_sound
      or (refusal.kind == :class and any class in new_classes {
        class.name == refusal.name
          and if refusal.reason is :too_large(limit) {
            @slot_limit() == limit
          } else {
            not class.is_abstract
          }
      })
  }

  // Just the new declarations are recorded, so after this they're all repeats.
  claim if succeeds { @has_recorded(old self, new_interfaces, new_classes) }

  // The tests are exact for a repeat's latest declaration too.
  claim if succeeds {
    every class in classes, name: Text { @answers_as_declared(class, name) }
  } by {
    if (old self).class_names().has(class.name) { repeat_stays_exact(old self, self, class, name) }
  }

  sifted_interfaces = @sift_interfaces(interfaces)
  sifted_classes = @sift_classes(classes)
  @check_repeats(sifted_interfaces, sifted_classes)
  if sifted_interfaces.rest.is_empty() and sifted_classes.rest.is_empty() { return }
  @load(sifted_interfaces.rest, sifted_classes.rest)
}

pub fn Registry.class(self, name: Str) -> Class? {
  // A test on this class stays inside the array, whatever the interface.
  claim if result is some(class) {
    every number: u32 { class.table.place_of(number) < @slots().size }
  }

  id = try @loaded.classes.find(name)
  Class { id, table: @table_of_layout[@hierarchy.layout_of_class[id]] }
}

pub fn Registry.interface(self, name: Str) -> Interface? {
  id = try @loaded.interfaces.find(name)
  Interface { number: @numbering.numbers[id] }
}

// Finds a method in the interface's own list, or else in that of the nearest one that it extends.
pub fn Registry.method(self, interface_name: Str, method_name: Str) -> Method? {
  claim if result is some(method) {
    any name in @interface_names() {
      @interface(name) == method.interface
        and @methods_of(name).get(method.offset) == method_name
        and @is_or_extends(interface_name, name)
        and (name == interface_name or not @methods_of(interface_name).has(method_name))
    }
  } else {
    every name in @interface_names() {
      not (@is_or_extends(interface_name, name) and @methods_of(name).has(method_name))
    }
  }

  proof extends_by_ids(self, interface_name)
  proof lists_by_ids(self, method_name)
  start = try @loaded.interfaces.find(interface_name)
  name = try @loaded.methods.names.find(method_name)
  family = ancestry.lineage(@loaded.interface_parents, start)
  for at in 0..family.size {
    invariant every id in family.keys()[..at] { not @loaded.methods.listed.list()[id].has(name) }

    id = family.key_at(at)
    if @loaded.methods.listed.at(id).find(name) is some(offset) {
      return Method { interface: Interface { number: @numbering.numbers[id] }, offset: u32(offset) }
    }
  }

  prove every id in family { not @loaded.methods.listed.list()[id].has(name) }
  prove every id, each in @interface_names() {
    @is_or_extends(interface_name, each) == family.has(Id(id))
  }

  none
}

// Tests whether a class supports an interface. If it does, this returns the position of the
// interface's first method in the class's method table.
pub inline fn Registry.find(self, class: Class, interface: Interface) -> u32? {
  claim result == answer(@slots(), class.table, interface.number)
  claim never allocates
  claim never panics except [foreign_class]
  claim before foreign_class() { class.table.place_of(interface.number) >= @slots().size }

  @tables.find(class.table, interface.number)
}

pub inline fn Registry.supports(self, class: Class, interface: Interface) -> Bool {
  claim result == (@find(class, interface) is not none)
  claim never allocates
  claim never panics except [foreign_class]
  claim before foreign_class() { class.table.place_of(interface.number) >= @slots().size }

  @tables.has(class.table, interface.number)
}

// Says how to fill a class's method table. The blocks lie end to end from position 0, and the first
// parent's blocks come first, at the positions that they have in that parent.
pub fn Registry.blocks(self, class: Class) -> List<Block> {
  // Each position that a test yields is that of the interface's own block.
  claim every name: Text {
    if @class(name) == class { @is_method_table(name, result) }
  }

  layout = @hierarchy.layout(class.id)
  var blocks = List<Block>(), position: u32 = 0
  blocks.reserve(layout.size)
  for at, id in layout {
    invariant position == position_at(layout, @loaded.method_counts, at)

    method_count = @loaded.method_counts[id]
    blocks.push(Block { interface_name: @loaded.interfaces.at(id), position, method_count })
    position += method_count
  }

  proof blocks_match_tests(self, class.id, blocks)
  blocks
}

// Says which body to put at each position of a class's method table, in order. The positions of an
// interface that only has a count are left out.
pub fn Registry.named_positions(self, class: Class) -> List<NamedPosition> {
  // Each named position has exactly the body that the rules choose.
  claim every name: Text {
    if @class(name) == class { @are_named_positions(name, result) }
  }

  // Only an abstract class can have a position with no body.
  claim not @program().is_concrete(class.id) or every each in result { each.body is not none }

  layout = @hierarchy.layout(class.id)
  wanted = bodies.names_in(@loaded, layout)
  choices = bodies.choose(@loaded, @hierarchy, class.id, wanted)
  var positions = List<NamedPosition>(), start: u32 = 0
  positions.reserve(wanted.size)
  for at, id in layout {
    for offset, name in @loaded.methods.listed.at(id) {
      invariant @has_positions_before(class.id, positions, at, offset)

      choice = choices[wanted.position(name) else panic("each listed name was wanted")]
      next = NamedPosition {
        position: u32(start + offset),
        interface_name: @loaded.interfaces.at(id),
        method_name: @loaded.methods.names.at(name),
        body: if choice is :one(source) { source.body(@loaded) } else { none },
      }

      proof concrete_has_body(@program(), class.id, id, offset)
      proof choice_gives_body(self, class.id, name, choice, next.body)
      proof one_more_position(self, class.id, positions, at, offset, next)
      positions.push(next)
    }

    start += @loaded.method_counts[id]
  }

  proof positions_are_complete(self, class.id, positions)
  positions
}

// The flat array, for a runtime that emits the test as machine code. A load may move it.
pub fn Registry.slots(self) -> [Slot] { @tables.slots }
