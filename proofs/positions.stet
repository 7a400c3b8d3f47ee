// Carries what's known of methods' ids and bodies over to names and positions.
part of itables

spec fn Registry.is_body_of(self, source: Source, body: Body) -> Bool {
  names = if source.kind == :class { @class_names() } else { @interface_names() }
  body.kind == source.kind and body.index == source.index and names.get(source.owner) == body.name
}

spec fn Registry.is_chosen(self, class: Id, name: Id, given: Body?) -> Bool {
  class < @class_names().size and name < @loaded.methods.names.list().size and every body: Body {
    (given == body) == @runs(@class_names()[class], @loaded.methods.names.list()[name], body)
  }
}

proof fn choice_gives_body(registry: Registry, class: Id, name: Id, choice: Choice, given: Body?) {
  spec program = registry.program()

  require class < registry.class_names().size, name < registry.loaded.methods.names.list().size
  require every source: Source {
    program.is_body(class, name, source) == (choice == :one(source))
  }

  require if choice is :one(source) {
    given is some(body) and registry.is_body_of(source, body)
  } else {
    given is none
  }

  claim registry.is_chosen(class, name, given)
}

// Whether these are the named positions that come before an offset in the layout's block at `at`.
spec fn Registry.has_positions_before(
  self,
  class: Id,
  all: [NamedPosition],
  at: Int,
  offset: Int,
) -> Bool {
  opaque

  layout = @hierarchy.layout_of(class)
  class < @class_names().size
    and 0 <= at <= layout.size
    and (every each in all {
      @is_named_position(@class_names()[class], each)
        and each.position < position_at(layout, @loaded.method_counts, at) + offset
    })
    and (every later in 1..all.size { all[later - 1].position < all[later].position })
    and (every block in 0..at { @has_block(layout, all, block, @listed_count(layout[block])) })
    and (at == layout.size or @has_block(layout, all, at, offset))
}

spec fn Registry.listed_count(self, interface: Id) -> Int {
  (@loaded.methods.listed.list().get(interface) else []).size
}

spec fn Registry.has_block(self, layout: [Id], all: [NamedPosition], at: Int, count: Int) -> Bool {
  0 <= at < layout.size and every offset in 0..count {
    any each in all {
      each.position == position_at(layout, @loaded.method_counts, at) + offset
        and @interface_names().get(layout[at]) == each.interface_name
    }
  }
}

proof fn one_more_position(
  registry: Registry,
  class: Id,
  all: [NamedPosition],
  at: Int,
  offset: Int,
  next: NamedPosition,
) {
  spec layout = registry.hierarchy.layout_of(class)
  spec listed = registry.loaded.methods.listed.list()

  require registry.has_positions_before(class, all, at, offset)
  require 0 <= at < layout.size, layout[at] < listed.size, 0 <= offset < listed[layout[at]].size
  require next.position == position_at(layout, registry.loaded.method_counts, at) + offset
  require registry.interface_names().get(layout[at]) == next.interface_name
  require registry.loaded.methods.names.list().get(listed[layout[at]][offset]) == next.method_name
  require registry.is_chosen(class, listed[layout[at]][offset], next.body)

  claim registry.has_positions_before(class, all + [next], at, offset + 1)

  test_follows_layout(registry, class)
  prove registry.is_named_position(registry.class_names()[class], next)

  prove registry.has_block(layout, all + [next], at, offset + 1)
}

proof fn positions_are_complete(registry: Registry, class: Id, all: [NamedPosition]) {
  spec layout = registry.hierarchy.layout_of(class)

  require class < registry.class_names().size,
    registry.has_positions_before(class, all, layout.size, 0)

  claim registry.are_named_positions(registry.class_names()[class], all)

  unfold registry.has_positions_before(class, all, layout.size, 0)
  test_follows_layout(registry, class)
}

// Once a load's classes are laid out, they're fit to have their methods judged.
proof fn is_sound_so_far(
  before: Registry,
  loaded: Loaded,
  hierarchy: Hierarchy,
  batch: Batch,
  interfaces: [InterfaceDeclaration],
  classes: [ClassDeclaration],
) {
  spec first = before.class_names().size
  spec program = program_of(loaded, hierarchy)

  require loaded.can_settle(),
    loaded.starts_with(before.loaded),
    loaded.has_all(before.loaded, interfaces, classes)
  require batch.is_for(loaded, classes),
    every declared in classes { are_distinct(declared.methods) }
  require hierarchy.starts_with(before.hierarchy),
    hierarchy.is_whole(loaded.interface_parents.list())
  require hierarchy.layout_of_class.size == loaded.classes.list().size
  require every at, parents in batch.parents.list() {
    is_layout_for(
      hierarchy.layout_of(first + at),
      hierarchy.layouts_of(parents),
      batch.interfaces.list()[at],
      loaded.interface_parents.list(),
    )
  }

  claim program.is_sound()
    and program.starts_with(before.program())
    and program.has_order(first, batch.order)

  prove program.is_linked()
  prove program.starts_with(before.program())
  prove every at, parents in batch.parents.list() {
    program.class_parents[first..][at] == parents
  } by {
    prove is_ids_of(loaded.classes.list(), parents, classes[at].extends)
    prove is_ids_of(loaded.classes.list(), program.class_parents[first..][at], classes[at].extends)
  }

  prove program.class_parents[first..] == batch.parents.list()
  prove program.has_order(first, batch.order)
  prove every at, names in program.defined[first..] { are_distinct(names) } by {
    prove loaded.methods.has_class(first + at, classes[at])
  }

  prove every class in first..program.class_parents.size {
    if program.class_parents[class] is [parent] {
      program.layout(parent).is_prefix_of(program.layouts[class])
    }
  } by {
    parents = batch.parents.list()[class - first]
    prove parents == program.class_parents[class]
    unfold is_layout_for(
      hierarchy.layout_of(class),
      hierarchy.layouts_of(parents),
      batch.interfaces.list()[class - first],
      loaded.interface_parents.list(),
    )
  }

  stays_sound(before.program(), program, batch.order)
}

proof fn faults_need_names(
  before: Registry,
  loaded: Loaded,
  hierarchy: Hierarchy,
  interfaces: [InterfaceDeclaration],
  classes: [ClassDeclaration],
) {
  spec first = before.class_names().size
  spec program = program_of(loaded, hierarchy)

  require loaded.starts_with(before.loaded), loaded.has_all(before.loaded, interfaces, classes)

  claim every class in first..loaded.classes.list().size {
    if program.is_faulty(Id(class)) {
      (any declared in classes {
        declared.name == loaded.classes.list()[class] and not declared.is_abstract
      })
        and ((any declared in interfaces { not declared.methods.is_empty() })
          or any name in before.interface_names() { not before.methods_of(name).is_empty() })
    }
  } by {
    prove loaded.methods.has_class(class, classes[class - first])
    known = before.interface_names()
    if program.listed.find_where(names => not names.is_empty()) is some(id) {
      if id < known.size {
        prove not before.methods_of(known[id]).is_empty()
      } else {
        prove loaded.methods.has_interface(id, interfaces[id - known.size])
      }
    }
  }
}

// Names and ids agree about what an interface extends.
proof fn extends_by_ids(registry: Registry, from: Text) {
  spec names = registry.interface_names()
  spec parents = registry.loaded.interface_parents.list()
  claim every id, name in names {
    registry.is_or_extends(from, name)
      == (registry.loaded.interfaces.id_of(from) is some(start)
        and (start == id or descends(parents, Id(start), Id(id))))
  } by {
    is_itself(registry, from)
    prove every line: Line {
      if registry.is_line(line, from, name) {
        registry.loaded.interfaces.id_of(from) is some(start)
          and (start == id or descends(parents, Id(start), Id(id)))
      }
    } by {
      if registry.loaded.interfaces.id_of(from) is some(start) {
        line_descends(registry, line, Id(start), name, line.names.size - 1)
      }
    }

    if registry.loaded.interfaces.id_of(from) is some(start) {
      prove every child: Id, parent: Id {
        if has_parent(parents, child, parent) and registry.is_or_extends(from, names[child]) {
          parent < names.size and registry.is_or_extends(from, names[parent])
        }
      } by {
        one_more_step(registry, from, child, parent)
      }

      by_descent(parents, Id(start), to => registry.is_or_extends(from, names.get(to) else ""))
    }
  }
}

proof fn line_descends(registry: Registry, line: Line, start: Id, to: Text, step: Int) {
  spec names = registry.interface_names()
  spec parents = registry.loaded.interface_parents.list()

  require start < names.size, registry.is_line(line, names[start], to), 0 <= step < line.names.size
  decreases step

  claim registry.loaded.interfaces.id_of(line.names[step]) is some(id)
    and (id == start or descends(parents, start, Id(id)))

  if step > 0 {
    line_descends(registry, line, start, to, step - 1)
    if registry.loaded.interfaces.id_of(line.names[step - 1]) is some(child) {
      reaches_parents(parents, start, Id(child))
      prove any parent in parents[child] { names[parent] == line.names[step] }
    }
  }
}

proof fn lists_by_ids(registry: Registry, method: Text) {
  spec methods = registry.loaded.methods
  claim every id, name in registry.interface_names() {
    registry.methods_of(name).has(method)
      == (methods.names.id_of(method) is some(wanted) and methods.listed.list()[id].has(Id(wanted)))
  } by {
    prove registry.loaded.interfaces.id_of(name) == id
    prove every at, each in methods.listed.list()[id] {
      registry.methods_of(name)[at] == methods.names.list()[each]
    }
  }
}
