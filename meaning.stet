// The words that the registry's claims use. None of this is compiled.
part of itables

// What `find` gives for two names, or none if one isn't loaded. proved.stet ties this to the calls.
pub spec fn Registry.position_of(self, class_name: Text, interface_name: Text) -> u32? {
  class = try @loaded.classes.id_of(class_name)
  interface = try @loaded.interfaces.id_of(interface_name)
  table = @table_of_layout[@hierarchy.layout_of_class[class]]
  answer(@tables.slots, table, @numbering.numbers[interface])
}

pub spec fn Registry.passes(self, class_name: Text, interface_name: Text) -> Bool {
  @position_of(class_name, interface_name) is not none
}

pub spec fn Registry.slot_limit(self) -> Size? { @tables.slot_limit }

pub spec fn Registry.class_names(self) -> List<Text> { @loaded.classes.list() }

pub spec fn Registry.interface_names(self) -> List<Text> { @loaded.interfaces.list() }

// The names that an interface was declared to extend.
pub spec fn Registry.parents_of(self, interface_name: Text) -> List<Text> {
  id = @loaded.interfaces.id_of(interface_name) else return []
  @loaded.interface_parents.list()[id].map(parent => @interface_names().get(parent) else "")
}

pub spec fn Registry.method_count_of(self, interface_name: Text) -> Int {
  id = @loaded.interfaces.id_of(interface_name) else return 0
  @loaded.method_counts[id]
}

// Interfaces of which each extends the next.
pub spec data Line { names: List<Text> }

pub spec fn Registry.is_line(self, line: Line, from: Text, to: Text) -> Bool {
  names = line.names
  names.size > 0
    and names[0] == from
    and names[names.size - 1] == to
    and every step in 1..names.size {
      any parent in @parents_of(names[step - 1]) { parent == names[step] }
    }
}

pub spec fn Registry.is_or_extends(self, from: Text, to: Text) -> Bool {
  opaque

  any line: Line { @is_line(line, from, to) }
}

// A class has what its parents have, what it names, and all that those extend. No class is its own
// ancestor, so this allows just one answer.
pub spec fn Registry.declares_or_inherits(
  self,
  class: ClassDeclaration,
  interface_name: Text,
) -> Bool {
  (any parent in class.extends { @passes(parent, interface_name) })
    or any named in class.implements { @is_or_extends(named, interface_name) }
}

// Whether a test succeeds exactly when the class declares or inherits the interface, and gives the
// position that it has in the class's first parent, if that has it.
spec fn Registry.answers_as_declared(self, class: ClassDeclaration, interface_name: Text) -> Bool {
  @passes(class.name, interface_name) == @declares_or_inherits(class, interface_name)
    and if class.extends.first() is some(parent) and @passes(parent, interface_name) {
      @position_of(class.name, interface_name) == @position_of(parent, interface_name)
    }
}

// Whether these blocks lie end to end from 0, with one for each interface that a class supports, at
// the position that its test gives and with room for just its methods.
pub spec fn Registry.is_method_table(self, class_name: Text, blocks: [Block]) -> Bool {
  (every at, block in blocks {
    block.position
        == (if at == 0 { 0 } else { blocks[at - 1].position + blocks[at - 1].method_count })
      and @position_of(class_name, block.interface_name) == block.position
      and block.method_count == @method_count_of(block.interface_name)
      and every earlier in blocks[..at] { earlier.interface_name != block.interface_name }
  })
    and every name: Text {
      not @passes(class_name, name) or any block in blocks { block.interface_name == name }
    }
}

// What's been loaded, as rules.stet sees it.
spec fn Registry.program(self) -> Program { program_of(@loaded, @hierarchy) }

// Whether the program has an interface's methods as they were declared.
pub spec fn Registry.has_methods_of(self, declared: InterfaceDeclaration) -> Bool {
  @loaded.interfaces.id_of(declared.name) is some(id)
    and @loaded.methods.has_interface(id, declared)
}

// The same for a class's methods, its parents and whether it's abstract.
pub spec fn Registry.has_class(self, declared: ClassDeclaration) -> Bool {
  @loaded.classes.id_of(declared.name) is some(id)
    and @loaded.methods.has_class(id, declared)
    and is_ids_of(@class_names(), @loaded.class_parents.list()[id], once_each(declared.extends))
}

// Whether it has just the earlier names and then these, as they were declared but with each parent
// once.
spec fn Registry.has_recorded(
  self,
  earlier: Registry,
  interfaces: [InterfaceDeclaration],
  classes: [ClassDeclaration],
) -> Bool {
  @class_names() == earlier.class_names() + classes.map(declared => declared.name)
    and @interface_names() == earlier.interface_names() + interfaces.map(declared => declared.name)
    and (every declared in interfaces {
      @parents_of(declared.name) == once_each(declared.extends)
        and @method_count_of(declared.name) == declared.method_count + declared.methods.size
        and @has_methods_of(declared)
    })
    and every declared in classes { @has_class(declared) }
}

// The names that an interface lists, in order.
pub spec fn Registry.methods_of(self, interface_name: Text) -> List<Text> {
  id = @loaded.interfaces.id_of(interface_name) else return []
  @loaded.methods.listed.list()[id].map(name => @loaded.methods.names.list().get(name) else "")
}

// Whether the rules choose this body for a class's method.
pub spec fn Registry.runs(self, class_name: Text, method_name: Text, body: Body) -> Bool {
  opaque

  owners = if body.kind == :class { @loaded.classes } else { @loaded.interfaces }
  class = @loaded.classes.id_of(class_name) else return false
  name = @loaded.methods.names.id_of(method_name) else return false
  owner = owners.id_of(body.name) else return false
  @program()
    .is_body(Id(class), Id(name), Source { kind: body.kind, owner: Id(owner), index: body.index })
}

// Whether a call would reach this position for this method, and it has the body that the rules
// choose.
pub spec fn Registry.is_named_position(self, class_name: Text, each: NamedPosition) -> Bool {
  @position_of(class_name, each.interface_name) is some(start)
    and @methods_of(each.interface_name).get(each.position - start) == each.method_name
    and every body: Body {
      (each.body == body) == @runs(class_name, each.method_name, body)
    }
}

// Whether these are all of a class's named positions, in order.
pub spec fn Registry.are_named_positions(self, class_name: Text, all: [NamedPosition]) -> Bool {
  (every each in all { @is_named_position(class_name, each) })
    and (every at in 1..all.size { all[at - 1].position < all[at].position })
    and every name: Text {
      if @position_of(class_name, name) is some(start) {
        every offset in 0..@methods_of(name).size {
          any each in all {
            each.position == start + offset and each.interface_name == name
          }
        }
      }
    }
}

spec fn are_loaded(names: Names, wanted: [Text]) -> Bool {
  every name in wanted { names.list().has(name) }
}

spec fn ids_named(names: Names, wanted: [Text]) -> List<Id> {
  claim if are_loaded(names, wanted) { is_ids_of(names.list(), result, wanted) }

  wanted.map(name => Id(names.id_of(name) else 0))
}

// Whether a declaration would have the ancestors that it has, if it named these parents.
spec fn keeps_ancestors(parents: [[Id]], id: Int, named: [Id]) -> Bool {
  0 <= id < parents.size and every other: Id {
    leads_to(parents, parents[id], other) == leads_to(parents, named, other)
  }
}

// The first part in which a loaded interface differs from this declaration of it.
pub spec fn Registry.interface_difference(self, declared: InterfaceDeclaration) -> Part? {
  opaque

  id = try @loaded.interfaces.id_of(declared.name)
  parents = ids_named(@loaded.interfaces, declared.extends)
  if not (are_loaded(@loaded.interfaces, declared.extends)
      and keeps_ancestors(@loaded.interface_parents.list(), id, parents)) {
    return :parents
  }

  has_same_methods = @has_methods_of(declared)
    and (declared.methods.is_empty() or declared.method_count == 0)
    and @method_count_of(declared.name) == declared.method_count + declared.methods.size
  if has_same_methods { none } else { :methods }
}

// The first part in which what the registry says of a loaded class is wrong for this declaration.
pub spec fn Registry.class_difference(self, declared: ClassDeclaration) -> Part? {
  opaque

  id = try @loaded.classes.id_of(declared.name)
  parents = ids_named(@loaded.classes, declared.extends)
  if not (are_loaded(@loaded.classes, declared.extends)
      and keeps_ancestors(@loaded.class_parents.list(), id, parents)) {
    return :parents
  }

  has_same_interfaces = are_loaded(@loaded.interfaces, declared.implements)
    and (every name: Text {
      @passes(declared.name, name) == @declares_or_inherits(declared, name)
    })
    and (parents.is_empty()
      or @hierarchy.layout_of(parents[0]).is_prefix_of(@hierarchy.layout_of(id)))
  if not has_same_interfaces { return :interfaces }

  defined = @loaded.methods.defined.list()[id]
  has_same_methods = is_ids_of(@loaded.methods.names.list(), defined, declared.methods)
    and (declared.is_abstract or @program().has_every_body(Id(id)))
  if has_same_methods { none } else { :methods }
}

// If a load declares a name just once, the first part in which that differs from what's loaded.
pub spec fn Registry.edit_of(
  self,
  kind: Kind,
  name: Text,
  interfaces: [InterfaceDeclaration],
  classes: [ClassDeclaration],
) -> Part? {
  if kind == :interface and interfaces.filter(each => each.name == name) is [only] {
    return @interface_difference(only)
  }

  if kind == :class and classes.filter(each => each.name == name) is [only] {
    return @class_difference(only)
  }

  none
}

// Whether each repeat among these agrees with what's loaded, and is only declared once.
pub spec fn Registry.allows_interfaces(self, interfaces: [InterfaceDeclaration]) -> Bool {
  every at, declared in interfaces {
    if @interface_names().has(declared.name) {
      @interface_difference(declared) is none
        and every earlier in 0..at { interfaces[earlier].name != declared.name }
    }
  }
}

pub spec fn Registry.allows_classes(self, classes: [ClassDeclaration]) -> Bool {
  every at, declared in classes {
    if @class_names().has(declared.name) {
      @class_difference(declared) is none
        and every earlier in 0..at { classes[earlier].name != declared.name }
    }
  }
}

// Those that aren't repeats.
pub spec fn Registry.new_interfaces(
  self,
  interfaces: [InterfaceDeclaration],
) -> List<InterfaceDeclaration> {
  interfaces.filter(declared => not @interface_names().has(declared.name))
}

pub spec fn Registry.new_classes(self, classes: [ClassDeclaration]) -> List<ClassDeclaration> {
  classes.filter(declared => not @class_names().has(declared.name))
}
