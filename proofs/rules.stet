// Why a later load changes no body, and why a class needn't check all that it inherits.
part of rules

// Whether the lists have matching sizes, and each id in them is in range.
pub spec fn Program.is_linked(self) -> Bool {
  classes = @class_parents.size
  interfaces = @interface_parents.size
  @defined.size == classes
    and @is_abstract.size == classes
    and @layouts.size == classes
    and @listed.size == interfaces
    and @has_default.size == interfaces
    and are_below(@class_parents, classes)
    and are_below(@layouts, interfaces)
    and are_below(@interface_parents, interfaces)
}

pub spec fn Program.starts_with(self, earlier: Program) -> Bool {
  earlier.class_parents.is_prefix_of(@class_parents)
    and earlier.defined.is_prefix_of(@defined)
    and earlier.is_abstract.is_prefix_of(@is_abstract)
    and earlier.layouts.is_prefix_of(@layouts)
    and earlier.interface_parents.is_prefix_of(@interface_parents)
    and earlier.listed.is_prefix_of(@listed)
    and earlier.has_default.is_prefix_of(@has_default)
}

// Later declarations give an earlier one no new ancestors.
proof fn ancestors_are_kept(before: [[Id]], after: [[Id]]) {
  require before.is_prefix_of(after), are_below(before, before.size)
  claim every from: Id, to: Id {
    if from < before.size {
      descends(after, from, to) == descends(before, from, to)
        and (to < before.size or not descends(before, from, to))
    }
  } by {
    prove every child: Id, parent: Id {
      if has_parent(before, child, parent) and (child == from or descends(before, from, child)) {
        descends(before, from, parent)
      }
    } by {
      reaches_parents(before, from, child)
    }

    prove every child: Id, parent: Id {
      if has_parent(after, child, parent) and (child == from or descends(after, from, child)) {
        descends(after, from, parent)
      }
    } by {
      reaches_parents(after, from, child)
    }

    by_descent(after, from, id => id < before.size and descends(before, from, id))
    by_descent(before, from, id => descends(after, from, id))
  }
}

pub proof fn bodies_are_kept(before: Program, after: Program, class: Id, name: Id) {
  require before.is_linked(), after.starts_with(before), class < before.class_parents.size
  claim after.needs(class, name) == before.needs(class, name)
  claim every source: Source {
    after.is_body(class, name, source) == before.is_body(class, name, source)
  }

  ancestors_are_kept(before.class_parents, after.class_parents)
  ancestors_are_kept(before.interface_parents, after.interface_parents)
  prove after.layout(class) == before.layout(class)
  prove every id in before.layout(class) {
    lists_name(after.listed, id, name) == lists_name(before.listed, id, name)
  }

  prove every id: Id {
    if id < before.defined.size {
      lists_name(after.defined, id, name) == lists_name(before.defined, id, name)
    }
  }

  prove every source: Source {
    after.is_class_candidate(class, name, source) == before.is_class_candidate(class, name, source)
  }

  prove every source: Source {
    after.is_last_listing(class, name, source) == before.is_last_listing(class, name, source)
  }

  prove every source: Source {
    after.is_candidate(class, name, source) == before.is_candidate(class, name, source)
  }
}

// A body is one that its owner declared.
pub proof fn body_is_declared(program: Program, class: Id, name: Id, source: Source) {
  claim if program.is_body(class, name, source) {
    has_at(
      if source.kind == :class { program.defined } else { program.listed },
      source.owner,
      source.index,
      name,
    )
  }
}
