// Why comparing a repeat's ids with a layout is as good as comparing its tests.
part of itables

// Whether a class came from this registry.
spec fn Registry.is_own(self, class: Class) -> Bool {
  class.id < @class_names().size
    and class.table == @table_of_layout[@hierarchy.layout_of_class[class.id]]
}

// Whether a refusal names a repeat that this load has twice, or else the first part in which its
// one declaration differs.
spec fn Registry.is_faulty_repeat(
  self,
  refusal: Refusal,
  interfaces: [InterfaceDeclaration],
  classes: [ClassDeclaration],
) -> Bool {
  (names, count) = match refusal.kind {
    :interface => (@interface_names(), interfaces.filter(each => each.name == refusal.name).size)
    :class => (@class_names(), classes.filter(each => each.name == refusal.name).size)
  }

  names.has(refusal.name) and match refusal.reason {
    :duplicate => count > 1
    :differs(part) => @edit_of(refusal.kind, refusal.name, interfaces, classes) == part
    else => false
  }
}

// Whether a class's layout has just what it would inherit from these parents, and what these
// interfaces lead to.
spec fn Registry.has_just(self, class: Id, parents: [Id], named: [Id]) -> Bool {
  every id: Id {
    @hierarchy.layout_of(class).has(id)
      == ((any parent in parents { @hierarchy.layout_of(parent).has(id) })
        or leads_to(@loaded.interface_parents.list(), named, id))
  }
}

// Whether a parent other than the first has this interface.
spec fn Registry.is_from_others(self, parents: [Id], id: Id) -> Bool {
  any at in 1..parents.size { @hierarchy.layout_of(parents[at]).has(id) }
}

// Whether an interface comes from one of those parents, or from one of the named interfaces.
spec fn Registry.is_given_by(self, parents: [Id], named: [Id], id: Id) -> Bool {
  @is_from_others(parents, id) or leads_to(@loaded.interface_parents.list(), named, id)
}

// A layout that has some interfaces has all that they lead to.
proof fn has_what_they_extend(registry: Registry, class: Id, named: [Id]) {
  spec layout = registry.hierarchy.layout_of(class)
  spec extended = registry.loaded.interface_parents.list()

  require class < registry.class_names().size

  claim are_distinct(layout)
  claim (every id in named { layout.has(id) })
    == every id: Id { layout.has(id) or not leads_to(extended, named, id) }

  test_follows_layout(registry, class)
  prove every start in named, id: Id {
    if layout.has(start) and descends(extended, start, id) { layout.has(id) }
  } by {
    by_descent(extended, start, each => layout.has(each))
  }
}

proof fn table_has_layout(registry: Registry, class: Id) {
  spec table = registry.table_of_layout[registry.hierarchy.layout_of_class[class]]
  spec layout = registry.hierarchy.layout_of(class)

  require class < registry.class_names().size

  claim are_distinct(layout)
  claim every id, number in registry.numbering.numbers {
    (answer(registry.slots(), table, number) is not none) == layout.has(Id(id))
  } by {
    test_follows_layout(registry, class)
    name = registry.interface_names()[id]
    prove registry.passes(registry.class_names()[class], name) == layout.has(Id(id))
  }
}

proof fn passes_by_id(registry: Registry, class: Id, name: Text) {
  require class < registry.class_names().size
  claim registry.passes(registry.class_names()[class], name)
    == (registry.loaded.interfaces.id_of(name) is some(id)
      and registry.hierarchy.layout_of(class).has(Id(id)))

  test_follows_layout(registry, class)
}

// A line that starts at a loaded interface stays among those that were loaded then.
proof fn line_is_kept(
  before: Registry,
  after: Registry,
  line: Line,
  from: Text,
  to: Text,
  step: Int,
) {
  require before.interface_names().has(from), 0 <= step < line.names.size
  require every name in before.interface_names() {
    after.parents_of(name) == before.parents_of(name)
  }

  require before.is_line(line, from, to) or after.is_line(line, from, to)
  decreases step
  claim before.interface_names().has(line.names[step])

  if step > 0 { line_is_kept(before, after, line, from, to, step - 1) }
}

proof fn extends_the_same(before: Registry, after: Registry, from: Text, to: Text) {
  require before.interface_names().has(from)
  require every name in before.interface_names() {
    after.parents_of(name) == before.parents_of(name)
  }

  claim after.is_or_extends(from, to) == before.is_or_extends(from, to)

  prove every line: Line {
    after.is_line(line, from, to) == before.is_line(line, from, to)
  } by {
    if before.is_line(line, from, to) or after.is_line(line, from, to) {
      prove every step in 0..line.names.size { before.interface_names().has(line.names[step]) } by {
        line_is_kept(before, after, line, from, to, step)
      }
    }
  }
}

proof fn declares_by_id(
  registry: Registry,
  declared: ClassDeclaration,
  parents: [Id],
  named: [Id],
  name: Text,
) {
  spec extended = registry.loaded.interface_parents.list()

  require is_ids_of(registry.class_names(), parents, declared.extends)
  require is_ids_of(registry.interface_names(), named, declared.implements)

  claim registry.declares_or_inherits(declared, name)
    == (registry.loaded.interfaces.id_of(name) is some(id)
      and ((any parent in parents { registry.hierarchy.layout_of(parent).has(Id(id)) })
        or leads_to(extended, named, Id(id))))

  prove every at, parent in parents {
    registry.passes(declared.extends[at], name)
      == (registry.loaded.interfaces.id_of(name) is some(id)
        and registry.hierarchy.layout_of(parent).has(Id(id)))
  } by {
    passes_by_id(registry, parent, name)
  }

  prove every at, start in named {
    registry.is_or_extends(declared.implements[at], name)
      == (registry.loaded.interfaces.id_of(name) is some(id)
        and (start == id or descends(extended, start, Id(id))))
  } by {
    from = declared.implements[at]
    extends_by_ids(registry, from)
    unfold registry.is_or_extends(from, name)
    prove every line: Line {
      if registry.is_line(line, from, name) { registry.interface_names().has(name) }
    } by {
      line_is_kept(registry, registry, line, from, name, line.names.size - 1)
    }
  }
}

proof fn layout_decides_tests(
  registry: Registry,
  class: Id,
  declared: ClassDeclaration,
  parents: [Id],
  named: [Id],
) {
  spec names = registry.interface_names()
  spec extended = registry.loaded.interface_parents.list()

  require registry.class_names().get(class) == declared.name
  require is_ids_of(registry.class_names(), parents, declared.extends)
  require is_ids_of(names, named, declared.implements)

  claim registry.has_just(class, parents, named) == every name: Text {
    registry.passes(declared.name, name) == registry.declares_or_inherits(declared, name)
  }

  if registry.has_just(class, parents, named) {
    prove every name: Text {
      registry.passes(declared.name, name) == registry.declares_or_inherits(declared, name)
    } by {
      passes_by_id(registry, class, name)
      declares_by_id(registry, declared, parents, named, name)
    }
  } else if every name: Text {
    registry.passes(declared.name, name) == registry.declares_or_inherits(declared, name)
  } {
    prove every id: Id {
      registry.hierarchy.layout_of(class).has(id)
        == ((any parent in parents { registry.hierarchy.layout_of(parent).has(id) })
          or leads_to(extended, named, id))
    } by {
      if id < names.size {
        passes_by_id(registry, class, names[id])
        declares_by_id(registry, declared, parents, named, names[id])
      } else {
        prove every start in named { not descends(extended, start, id) } by {
          by_descent(extended, start, each => each < names.size)
        }
      }
    }
  }
}

// A repeat's tests are still right once the rest of its load is in.
proof fn repeat_stays_exact(
  before: Registry,
  after: Registry,
  declared: ClassDeclaration,
  name: Text,
) {
  require before.class_names().has(declared.name), before.class_difference(declared) is none
  require every each in before.interface_names() {
    after.parents_of(each) == before.parents_of(each)
  }

  require every class in before.class_names() {
    after.position_of(class, name) == before.position_of(class, name)
  }

  claim after.passes(declared.name, name) == after.declares_or_inherits(declared, name)
  claim if declared.extends.first() is some(parent) and after.passes(parent, name) {
    after.position_of(declared.name, name) == after.position_of(parent, name)
  }

  prove every from in declared.implements {
    after.is_or_extends(from, name) == before.is_or_extends(from, name)
  } by {
    extends_the_same(before, after, from, name)
  }

  if before.loaded.classes.id_of(declared.name) is some(class)
      and ids_named(before.loaded.classes, declared.extends).first() is some(parent) {
    (layout, inherited) = (before.hierarchy.layout_of(class), before.hierarchy.layout_of(parent))
    same_start_same_positions(inherited, layout, before.loaded.method_counts)
    test_follows_layout(before, class)
    test_follows_layout(before, parent)
  }
}
