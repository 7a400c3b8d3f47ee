// Carries what's known of ids, layouts and tables over to names and tests.
part of itables

spec fn have_layouts(
  tables: Tables,
  table_of_layout: [Table],
  layouts: [List<Id>],
  numbers: [Number],
  method_counts: [u32],
) -> Bool {
  table_of_layout.size <= layouts.size and every id, table in table_of_layout {
    tables.holds(table, layouts[id], numbers, method_counts)
  }
}

// Whether the tables from `first` on have slots of their own, which were free earlier.
spec fn are_reserved(
  tables: Tables,
  table_of_layout: [Table],
  first: Size,
  earlier: Tables,
) -> Bool {
  every id in first..table_of_layout.size {
    tables.has_given(table_of_layout[id])
      and earlier.is_free(table_of_layout[id])
      and every other in first..id { are_apart(table_of_layout[other], table_of_layout[id]) }
  }
}

// The earlier tables still hold their layouts.
proof fn tables_are_kept(
  before: Registry,
  tables: Tables,
  layouts: [List<Id>],
  numbers: [Number],
  method_counts: [u32],
) {
  require tables.keeps(before.tables), before.hierarchy.layouts.list().is_prefix_of(layouts)
  require before.numbering.numbers.is_prefix_of(numbers),
    before.loaded.method_counts.is_prefix_of(method_counts)
  claim every id, table in before.table_of_layout {
    tables.holds(table, layouts[id], numbers, method_counts)
  } by {
    still_holds(
      before.tables,
      tables,
      table,
      before.hierarchy.layouts.list()[id],
      before.numbering.numbers,
      numbers,
      before.loaded.method_counts,
      method_counts,
    )
  }
}

// Whether a class's layout has the interface with this name.
spec fn Registry.lists(self, class: Int, name: Text) -> Bool {
  any id in @hierarchy.layout_of(class) { @interface_names().get(id) == name }
}

// A test gives just what the class's layout says.
proof fn test_follows_layout(registry: Registry, class: Int) {
  spec names = registry.interface_names()
  spec class_name = registry.class_names()[class]
  spec layout = registry.hierarchy.layout_of(class)

  require 0 <= class < registry.class_names().size

  claim is_closed(layout, registry.loaded.interface_parents.list())
  claim every at, id in layout {
    registry.position_of(class_name, names[id]) is some(position)
      and position == position_at(layout, registry.loaded.method_counts, at)
  }

  claim every name: Text {
    registry.passes(class_name, name) == registry.lists(class, name)
  }

  table = registry.table_of_layout[registry.hierarchy.layout_of_class[class]]
  prove registry.tables.holds(
    table, layout, registry.numbering.numbers, registry.loaded.method_counts,
  )
  prove every id, name in names { registry.loaded.interfaces.id_of(name) == id }
}

proof fn is_itself(registry: Registry, name: Text) {
  claim registry.is_or_extends(name, name)

  prove registry.is_line(Line { names: [name] }, name, name)
}

proof fn one_more_step(registry: Registry, from: Text, child: Int, parent: Id) {
  spec names = registry.interface_names()

  require 0 <= child < names.size, parent < names.size
  require registry.is_or_extends(from, names[child]),
    registry.loaded.interface_parents.list()[child].has(parent)

  claim registry.is_or_extends(from, names[parent])

  prove every line: Line {
    if registry.is_line(line, from, names[child]) { registry.is_or_extends(from, names[parent]) }
  } by {
    prove registry.is_line(Line { names: line.names + [names[parent]] }, from, names[parent])
  }
}

proof fn layout_has_line(
  registry: Registry,
  class: Int,
  line: Line,
  from: Text,
  to: Text,
  step: Int,
) {
  require 0 <= class < registry.class_names().size, 0 <= step < line.names.size
  require registry.lists(class, from), registry.is_line(line, from, to)
  decreases step
  claim registry.lists(class, line.names[step])

  if step > 0 {
    layout_has_line(registry, class, line, from, to, step - 1)
    child = line.names[step - 1]
    layout = registry.hierarchy.layout_of(class)
    prove is_closed(layout, registry.loaded.interface_parents.list())
    prove registry.loaded.interfaces.id_of(child) is some(id) and any each in layout { each == id }
    prove every parent in registry.parents_of(child) { registry.lists(class, parent) }
  }
}

// A layout that has an interface has all that it extends.
proof fn layout_has_ancestor(registry: Registry, class: Int, from: Text, to: Text) {
  require 0 <= class < registry.class_names().size
  claim if registry.lists(class, from) and registry.is_or_extends(from, to) {
    registry.lists(class, to)
  }

  prove every line: Line {
    if registry.lists(class, from) and registry.is_line(line, from, to) {
      registry.lists(class, to)
    }
  } by {
    layout_has_line(registry, class, line, from, to, line.names.size - 1)
  }
}

// Whether a class was laid out from this declaration, whose names have these ids.
spec fn Registry.has_layout_for(
  self,
  class: Int,
  declared: ClassDeclaration,
  parents: [Id],
  named: [Id],
) -> Bool {
  @class_names().get(class) == declared.name
    and is_ids_of(@class_names(), parents, once_each(declared.extends))
    and is_ids_of(@interface_names(), named, declared.implements)
    and is_layout_for(
      @hierarchy.layout_of(class),
      @hierarchy.layouts_of(parents),
      named,
      @loaded.interface_parents.list(),
    )
}

proof fn has_a_reason(
  registry: Registry,
  class: Int,
  declared: ClassDeclaration,
  parents: [Id],
  named: [Id],
  at: Int,
) {
  spec layout = registry.hierarchy.layout_of(class)
  spec names = registry.interface_names()

  require registry.has_layout_for(class, declared, parents, named),
    0 <= at < layout.size,
    layout[at] < names.size
  decreases at

  claim (any parent in parents { registry.hierarchy.layout_of(parent).has(layout[at]) })
    or any name in declared.implements { registry.is_or_extends(name, names[layout[at]]) }

  extended = registry.loaded.interface_parents.list()
  unfold is_layout_for(layout, registry.hierarchy.layouts_of(parents), named, extended)
  is_itself(registry, names[layout[at]])
  if layout[..at].find_where(id => id < names.size and extended[id].has(layout[at]))
      is some(earlier) {
    has_a_reason(registry, class, declared, parents, named, earlier)
    prove every name in declared.implements {
      if registry.is_or_extends(name, names[layout[earlier]]) {
        registry.is_or_extends(name, names[layout[at]])
      }
    } by {
      one_more_step(registry, name, layout[earlier], layout[at])
    }
  }
}

proof fn test_is_exact(
  registry: Registry,
  class: Int,
  declared: ClassDeclaration,
  parents: [Id],
  named: [Id],
  name: Text,
) {
  require registry.has_layout_for(class, declared, parents, named)
  claim registry.passes(declared.name, name) == registry.declares_or_inherits(declared, name)

  layout = registry.hierarchy.layout_of(class)
  test_follows_layout(registry, class)
  prove every at, parent in parents {
    registry.passes(once_each(declared.extends)[at], name) == registry.lists(parent, name)
  } by {
    test_follows_layout(registry, parent)
  }

  if layout.find_where(id => registry.interface_names().get(id) == name) is some(at) {
    has_a_reason(registry, class, declared, parents, named, at)
    prove registry.declares_or_inherits(declared, name)
  } else {
    unfold is_layout_for(
      layout,
      registry.hierarchy.layouts_of(parents),
      named,
      registry.loaded.interface_parents.list(),
    )
    prove not registry.lists(class, name)
    prove every at, parent in parents { not registry.lists(parent, name) } by {
      prove registry.hierarchy.layouts_of(parents)[at] == registry.hierarchy.layout_of(parent)
    }

    prove every at, each in declared.implements { not registry.is_or_extends(each, name) } by {
      prove layout.has(named[at]) and registry.lists(class, each)
      layout_has_ancestor(registry, class, each, name)
    }
  }
}

proof fn tests_are_exact(registry: Registry, batch: Batch, classes: [ClassDeclaration]) {
  spec first = registry.class_names().size - classes.size

  require first >= 0, registry.class_names()[first..] == classes.map(declared => declared.name)
  require batch.is_for(registry.loaded, classes)
  require every at, parents in batch.parents.list() {
    is_layout_for(
      registry.hierarchy.layout_of(first + at),
      registry.hierarchy.layouts_of(parents),
      batch.interfaces.list()[at],
      registry.loaded.interface_parents.list(),
    )
  }

  claim every at, declared in classes, name: Text {
    registry.passes(declared.name, name) == registry.declares_or_inherits(declared, name)
  } by {
    test_is_exact(
      registry,
      first + at,
      declared,
      batch.parents.list()[at],
      batch.interfaces.list()[at],
      name,
    )
  }

  claim every at, declared in classes, name: Text {
    if declared.extends.first() is some(parent) and registry.passes(parent, name) {
      registry.position_of(declared.name, name) == registry.position_of(parent, name)
    }
  } by {
    keeps_first_parents_position(
      registry,
      first + at,
      declared,
      batch.parents.list()[at],
      batch.interfaces.list()[at],
      name,
    )
  }
}

proof fn declarations_are_recorded(
  before: Registry,
  after: Registry,
  interfaces: [InterfaceDeclaration],
  classes: [ClassDeclaration],
) {
  require after.loaded.has_all(before.loaded, interfaces, classes)
  claim every at, declared in interfaces {
    after.parents_of(declared.name) == once_each(declared.extends)
      and after.method_count_of(declared.name) == declared.method_count + declared.methods.size
  } by {
    id = before.interface_names().size + at
    prove after.interface_names()[id] == declared.name
  }

  claim every at, declared in interfaces { after.has_methods_of(declared) } by {
    prove after.interface_names()[before.interface_names().size + at] == declared.name
  }

  claim every at, declared in classes { after.has_class(declared) } by {
    prove after.class_names()[before.class_names().size + at] == declared.name
  }
}

// What was loaded keeps its declarations, its answers and its bodies.
proof fn earlier_loads_are_kept(before: Registry, after: Registry) {
  require after.loaded.starts_with(before.loaded), after.tables.keeps(before.tables)
  require before.numbering.numbers.is_prefix_of(after.numbering.numbers)
  require before.table_of_layout.is_prefix_of(after.table_of_layout)
  require before.hierarchy.layout_of_class.is_prefix_of(after.hierarchy.layout_of_class)
  require before.hierarchy.layouts.list().is_prefix_of(after.hierarchy.layouts.list())

  claim every id, name in before.interface_names() {
    after.parents_of(name) == before.parents_of(name)
      and after.method_count_of(name) == before.method_count_of(name)
      and after.methods_of(name) == before.methods_of(name)
  } by {
    prove before.loaded.interfaces.id_of(name) == id and after.loaded.interfaces.id_of(name) == id
  }

  // An earlier class's slots are as they were, and none of them has a new interface's number.
  claim every class, class_name in before.class_names(), name: Text {
    after.position_of(class_name, name) == before.position_of(class_name, name)
  } by {
    table = before.table_of_layout[before.hierarchy.layout_of_class[class]]
    layout = before.hierarchy.layout_of(class)
    prove before.tables.holds(table, layout, before.numbering.numbers, before.loaded.method_counts)
    prove every number: u32 {
      answer(after.tables.slots, table, number) == answer(before.tables.slots, table, number)
    }
  }

  claim every class, class_name in before.class_names(), method: Text, body: Body {
    after.runs(class_name, method, body) == before.runs(class_name, method, body)
  } by {
    prove before.program().is_linked()
    prove after.program().starts_with(before.program())
    prove before.loaded.classes.id_of(class_name) == class
      and after.loaded.classes.id_of(class_name) == class
    unfold before.runs(class_name, method, body)
    unfold after.runs(class_name, method, body)
    owners = if body.kind == :class { after.loaded.classes } else { after.loaded.interfaces }
    if after.loaded.methods.names.id_of(method) is some(name)
        and owners.id_of(body.name) is some(owner) {
      bodies_are_kept(before.program(), after.program(), Id(class), Id(name))
      body_is_declared(before.program(), Id(class), Id(name), Source {
        kind: body.kind,
        owner: Id(owner),
        index: body.index,
      })
    }
  }
}

proof fn same_start_same_positions(shorter: [Id], longer: [Id], method_counts: [u32]) {
  require shorter.is_prefix_of(longer)
  claim every at in 0..shorter.size + 1 {
    position_at(longer, method_counts, at) == position_at(shorter, method_counts, at)
  }
}

proof fn keeps_first_parents_position(
  registry: Registry,
  class: Int,
  declared: ClassDeclaration,
  parents: [Id],
  named: [Id],
  name: Text,
) {
  require registry.has_layout_for(class, declared, parents, named)
  claim if declared.extends.first() is some(parent) and registry.passes(parent, name) {
    registry.position_of(declared.name, name) == registry.position_of(parent, name)
  }

  if parents.first() is some(parent) {
    (layout, inherited) =
      (registry.hierarchy.layout_of(class), registry.hierarchy.layout_of(parent))
    unfold is_layout_for(
      layout,
      registry.hierarchy.layouts_of(parents),
      named,
      registry.loaded.interface_parents.list(),
    )
    same_start_same_positions(inherited, layout, registry.loaded.method_counts)
    test_follows_layout(registry, class)
    test_follows_layout(registry, parent)
    prove every at, id in inherited { layout[at] == id }
  }
}

spec fn Registry.are_blocks_of(self, ids: [Id], blocks: [Block]) -> Bool {
  blocks.size == ids.size and every at, block in blocks {
    ids[at] < @interface_names().size
      and block.interface_name == @interface_names()[ids[at]]
      and block.method_count == @loaded.method_counts[ids[at]]
  }
}

proof fn blocks_match_tests(registry: Registry, class: Int, blocks: [Block]) {
  spec layout = registry.hierarchy.layout_of(class)

  require 0 <= class < registry.class_names().size, registry.are_blocks_of(layout, blocks)
  require every at, block in blocks {
    block.position == position_at(layout, registry.loaded.method_counts, at)
  }

  claim registry.is_method_table(registry.class_names()[class], blocks)

  test_follows_layout(registry, class)
  prove every at, block in blocks {
    registry.loaded.interfaces.id_of(block.interface_name) == layout[at]
  }
}

proof fn later_blocks_start_later(layout: [Id], method_counts: [u32], earlier: Int, later: Int) {
  require 0 <= earlier <= later <= layout.size
  claim position_at(layout, method_counts, earlier) <= position_at(layout, method_counts, later)
}

// The steps for proved.stet's `methods_never_overlap`, which need the registry's fields.
pub proof fn blocks_are_apart(registry: Registry, class_name: Text, a: Text, b: Text) {
  claim if a != b
      and registry.position_of(class_name, a) is some(first)
      and registry.position_of(class_name, b) is some(second) {
    first + registry.method_count_of(a) <= second or second + registry.method_count_of(b) <= first
  }

  if registry.loaded.classes.id_of(class_name) is some(class) {
    layout = registry.hierarchy.layout_of(class)
    test_follows_layout(registry, class)
    prove every later in 0..layout.size, earlier in 0..later {
      position_at(layout, registry.loaded.method_counts, earlier)
          + registry.method_count_of(registry.interface_names()[layout[earlier]])
        <= position_at(layout, registry.loaded.method_counts, later)
    } by {
      later_blocks_start_later(layout, registry.loaded.method_counts, earlier + 1, later)
    }
  }
}
