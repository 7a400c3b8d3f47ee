// The words that the registry's claims use. None of this is compiled.
part of itables

// What `find` gives for two names, or none if one isn't loaded. proved.stet ties this to the calls.
pub spec fn Registry.position_of(self, class_name: Text, interface_name: Text) -> u32? {
  class = try @loaded.classes.id_of(class_name)
  interface = try @loaded.interfaces.id_of(interface_name)
  table = @table_of_layout[@hierarchy.layout_of_class[class]]
  answer(@tables.slots, table, @numbering.numbers[interface])
}

pub spec fn Registry.passes(self, class_name: Text, interface_name: Text) -> Bool {
  @position_of(class_name, interface_name) is not none
}

pub spec fn Registry.slot_limit(self) -> Size? { @tables.slot_limit }

pub spec fn Registry.class_names(self) -> List<Text> { @loaded.classes.list() }

pub spec fn Registry.interface_names(self) -> List<Text> { @loaded.interfaces.list() }

// The names that an interface was declared to extend.
pub spec fn Registry.parents_of(self, interface_name: Text) -> List<Text> {
  id = @loaded.interfaces.id_of(interface_name) else return []
  @loaded.interface_parents.list()[id].map(parent => @interface_names().get(parent) else "")
}

pub spec fn Registry.method_count_of(self, interface_name: Text) -> Int {
  id = @loaded.interfaces.id_of(interface_name) else return 0
  @loaded.method_counts[id]
}

// Interfaces of which each extends the next.
pub spec data Line { names: List<Text> }

pub spec fn Registry.is_line(self, line: Line, from: Text, to: Text) -> Bool {
  names = line.names
  names.size > 0
    and names[0] == from
    and names[names.size - 1] == to
    and every step in 1..names.size {
      any parent in @parents_of(names[step - 1]) { parent == names[step] }
    }
}

pub spec fn Registry.is_or_extends(self, from: Text, to: Text) -> Bool {
  opaque

  any line: Line { @is_line(line, from, to) }
}

// A class has what its parents have, what it names, and all that those extend. No class is its own
// ancestor, so this allows just one answer.
pub spec fn Registry.declares_or_inherits(
  self,
  class: ClassDeclaration,
  interface_name: Text,
) -> Bool {
  (any parent in class.extends { @passes(parent, interface_name) })
    or any named in class.implements { @is_or_extends(named, interface_name) }
}

// Whether these blocks lie end to end from 0, with one for each interface that a class supports, at
// the position that its test gives and with room for just its methods.
pub spec fn Registry.is_method_table(self, class_name: Text, blocks: [Block]) -> Bool {
  (every at, block in blocks {
    block.position
        == (if at == 0 { 0 } else { blocks[at - 1].position + blocks[at - 1].method_count })
      and @position_of(class_name, block.interface_name) == block.position
      and block.method_count == @method_count_of(block.interface_name)
      and every earlier in blocks[..at] { earlier.interface_name != block.interface_name }
  })
    and every name: Text {
      not @passes(class_name, name) or any block in blocks { block.interface_name == name }
    }
}
