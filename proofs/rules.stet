// Why a later load changes no body, and why a class needn't check all that it inherits.
part of rules

// Whether the lists have matching sizes, and each id in them is in range.
pub spec fn Program.is_linked(self) -> Bool {
  classes = @class_parents.size
  interfaces = @interface_parents.size
  @defined.size == classes
    and @is_abstract.size == classes
    and @layouts.size == classes
    and @listed.size == interfaces
    and @has_default.size == interfaces
    and (every names in @listed { names.size <= 1 << 32 })
    and are_below(@class_parents, classes)
    and are_below(@layouts, interfaces)
    and are_below(@interface_parents, interfaces)
}

pub spec fn Program.starts_with(self, earlier: Program) -> Bool {
  earlier.class_parents.is_prefix_of(@class_parents)
    and earlier.defined.is_prefix_of(@defined)
    and earlier.is_abstract.is_prefix_of(@is_abstract)
    and earlier.layouts.is_prefix_of(@layouts)
    and earlier.interface_parents.is_prefix_of(@interface_parents)
    and earlier.listed.is_prefix_of(@listed)
    and earlier.has_default.is_prefix_of(@has_default)
}

// Later declarations give an earlier one no new ancestors.
proof fn ancestors_are_kept(before: [[Id]], after: [[Id]]) {
  require before.is_prefix_of(after), are_below(before, before.size)
  claim every from: Id, to: Id {
    if from < before.size {
      descends(after, from, to) == descends(before, from, to)
        and (to < before.size or not descends(before, from, to))
    }
  } by {
    prove every child: Id, parent: Id {
      if has_parent(before, child, parent) and (child == from or descends(before, from, child)) {
        descends(before, from, parent)
      }
    } by {
      reaches_parents(before, from, child)
    }

    by_descent(after, from, id => id < before.size and descends(before, from, id))
  }
}

pub proof fn bodies_are_kept(before: Program, after: Program, class: Id, name: Id) {
  require before.is_linked(), after.starts_with(before), class < before.class_parents.size
  claim after.needs(class, name) == before.needs(class, name)
  claim every source: Source {
    after.is_body(class, name, source) == before.is_body(class, name, source)
  }

  ancestors_are_kept(before.class_parents, after.class_parents)
  ancestors_are_kept(before.interface_parents, after.interface_parents)

  prove every source: Source {
    after.is_class_candidate(class, name, source) == before.is_class_candidate(class, name, source)
  }
}

pub proof fn needs_what_is_listed(program: Program, class: Id) {
  require program.is_linked()
  claim every name: Id {
    program.needs(class, name) == any id in program.layout(class) { program.listed[id].has(name) }
  }
}

// A body is one that its owner declared.
pub proof fn body_is_declared(program: Program, class: Id, name: Id, source: Source) {
  claim if program.is_body(class, name, source) {
    has_at(
      if source.kind == :class { program.defined } else { program.listed },
      source.owner,
      source.index,
      name,
    )
  }
}

// What holds of any program that can load, even before its methods are judged.
pub spec fn Program.is_sound(self) -> Bool {
  opaque

  claim if result { @is_linked() }

  @is_linked()
    and (every class: Id { not descends(@class_parents, class, class) })
    and (every names in @defined { are_distinct(names) and names.size <= 1 << 32 })
    and every class, parents in @class_parents {
      if parents is [parent] { @layout(parent).is_prefix_of(@layouts[class]) }
    }
}

pub spec fn Program.has_no_faults(self) -> Bool {
  opaque

  every class: Id { not @is_faulty(class) }
}

// Whether the classes from `first` on were laid out in this order.
pub spec fn Program.has_order(self, first: Int, turns: [u32]) -> Bool {
  0 <= first <= @class_parents.size
    and are_below(@class_parents[..first], first)
    and order.is_order_for(@class_parents[first..], first, turns)
}

// Earlier loads come first, and then this one's classes by their turns.
spec fn rank(first: Int, turns: [u32], class: Id) -> Int {
  claim result >= 0

  if class < first { return 0 }
  if turns.is_empty() { return 1 + class - first }
  1 + (turns.find_where(at => first + at == class) else 0)
}

proof fn ancestors_come_first(program: Program, first: Int, turns: [u32], class: Id) {
  spec parents = program.class_parents

  require program.has_order(first, turns), class >= first

  claim every other: Id {
    if descends(parents, class, other) { rank(first, turns, other) < rank(first, turns, class) }
  }

  by_descent(parents, class, other => rank(first, turns, other) < rank(first, turns, class))
}

pub proof fn stays_sound(before: Program, after: Program, turns: [u32]) {
  spec first = before.class_parents.size

  require before.is_sound(),
    after.is_linked(),
    after.starts_with(before),
    after.has_order(first, turns)
  require every names in after.defined[first..] { are_distinct(names) }
  require every class in first..after.class_parents.size {
    if after.class_parents[class] is [parent] {
      after.layout(parent).is_prefix_of(after.layouts[class])
    }
  }

  claim after.is_sound()

  ancestors_are_kept(before.class_parents, after.class_parents)
  prove every class: Id { not descends(after.class_parents, class, class) } by {
    if class >= first { ancestors_come_first(after, first, turns, class) }
  }

  prove every class, names in after.defined { are_distinct(names) and names.size <= 1 << 32 } by {
    if class >= first { prove after.defined[first..][class - first] == names }
    pigeonhole_in_range(names, id => Int(id), 0, 1 << 32)
  }
}

// Whether a class has no fault but those that it inherits from a class that's faulty too.
pub spec fn Program.adds_no_fault(self, class: Id) -> Bool {
  opaque

  not @is_faulty(class)
    or any other: Id { descends(@class_parents, class, other) and @is_faulty(other) }
}

pub proof fn stays_faultless(before: Program, after: Program, turns: [u32]) {
  spec first = before.class_parents.size

  require before.is_linked(),
    before.has_no_faults(),
    after.starts_with(before),
    after.has_order(first, turns)
  require every class: Id { class < first or after.adds_no_fault(class) }

  claim after.has_no_faults()

  prove every class: Id { class >= first or not after.is_faulty(class) } by {
    if class < first {
      prove every name: Id { not after.needs(class, name) or after.has_body(class, name) } by {
        bodies_are_kept(before, after, class, name)
      }
    }
  }

  prove every class: Id { not after.is_faulty(class) } by {
    is_faultless(after, first, turns, class)
  }
}

proof fn is_faultless(program: Program, first: Int, turns: [u32], class: Id) {
  require program.has_order(first, turns)
  require every each: Id {
    if each < first { not program.is_faulty(each) } else { program.adds_no_fault(each) }
  }

  decreases rank(first, turns, class)
  claim not program.is_faulty(class)

  if class >= first {
    ancestors_come_first(program, first, turns, class)
    prove every other: Id {
      if descends(program.class_parents, class, other) { not program.is_faulty(other) }
    } by {
      is_faultless(program, first, turns, other)
    }
  }
}

spec fn Program.has_one_definition(self, class: Id, name: Id) -> Bool {
  any only: Source {
    @is_class_candidate(class, name, only) and every source: Source {
      source == only or not @is_class_candidate(class, name, source)
    }
  }
}

// Whether a class has just what it inherits from an ancestor, apart from overrides and more
// interfaces.
pub spec fn Program.only_overrides(self, class: Id, ancestor: Id) -> Bool {
  opaque

  claim if result {
    @is_or_descends(class, ancestor) and @layout(ancestor).is_prefix_of(@layout(class))
  }

  @is_or_descends(class, ancestor)
    and @layout(ancestor).is_prefix_of(@layout(class))
    and every name: Id {
      @has_one_definition(class, name) or every source: Source {
        @is_class_candidate(class, name, source) == @is_class_candidate(ancestor, name, source)
      }
    }
}

// A class's own definition hides every other.
pub proof fn own_body_runs(program: Program, class: Id, name: Id) {
  require program.is_sound()
  claim if lists_name(program.defined, class, name) {
    program.has_one_definition(class, name) and program.has_body(class, name)
  }

  unfold program.is_sound()
  prove every other: Id {
    not (descends(program.class_parents, class, other)
      and descends(program.class_parents, other, class))
  } by {
    if descends(program.class_parents, class, other) {
      descent_is_transitive(program.class_parents, class, other)
    }
  }

  prove every index: u32 {
    if has_at(program.defined, class, index, name) {
      program.has_one_definition(class, name) and program.has_body(class, name)
    }
  } by {
    own = Source { kind: :class, owner: class, index }
    prove every source: Source {
      program.is_class_candidate(class, name, source) == (source == own)
    }

    prove program.is_class_candidate(class, name, own)
    prove program.is_body(class, name, own)
  }
}

proof fn descent_is_transitive(parents: [[Id]], from: Id, middle: Id) {
  require descends(parents, from, middle)
  claim every to: Id {
    if descends(parents, middle, to) { descends(parents, from, to) }
  }

  prove every child: Id, parent: Id {
    if has_parent(parents, child, parent) and descends(parents, from, child) {
      descends(parents, from, parent)
    }
  } by {
    reaches_parents(parents, from, child)
  }

  by_descent(parents, middle, to => descends(parents, from, to))
}

proof fn inherits_from_one(program: Program, child: Id, parent: Id) {
  spec parents = program.class_parents

  require child < parents.size, parents[child] == [parent]

  claim every other: Id {
    descends(parents, child, other) == program.is_or_descends(parent, other)
  }

  reaches_parents(parents, child, child)
  descent_is_transitive(parents, child, parent)
  prove every each: Id, next: Id {
    if has_parent(parents, each, next) and program.is_or_descends(parent, each) {
      descends(parents, parent, next)
    }
  } by {
    reaches_parents(parents, parent, each)
  }

  by_descent(parents, child, other => program.is_or_descends(parent, other))
}

pub proof fn one_more_parent(program: Program, class: Id, child: Id, parent: Id) {
  require program.is_sound(), program.only_overrides(class, child)
  require child < program.class_parents.size, program.class_parents[child] == [parent]
  claim program.only_overrides(class, parent) and descends(program.class_parents, class, parent)

  inherits_from_one(program, child, parent)
  reaches_parents(program.class_parents, class, child)
  prove every name: Id {
    program.has_one_definition(class, name) or every source: Source {
      program.is_class_candidate(class, name, source)
        == program.is_class_candidate(parent, name, source)
    }
  } by {
    if lists_name(program.defined, child, name) { own_body_runs(program, child, name) }
  }
}

// A name keeps a body, unless one of the interfaces that were added lists it.
pub proof fn keeps_a_body(program: Program, class: Id, ancestor: Id, name: Id) {
  spec inherited = program.layout(ancestor)

  require program.only_overrides(class, ancestor), program.needs(class, name)
  require every id in program.layout(class)[inherited.size..] {
    not lists_name(program.listed, id, name)
  }

  claim program.needs(ancestor, name)
  claim if program.has_body(ancestor, name) { program.has_body(class, name) }
}

pub proof fn concrete_has_body(program: Program, class: Id, interface: Id, offset: Int) {
  require program.is_linked(), program.has_no_faults(), program.layout(class).has(interface)
  require 0 <= offset < program.listed[interface].size
  claim if program.is_concrete(class) { program.has_body(class, program.listed[interface][offset]) }
}
