// Takes a load's repeats out, so that the rest can load as usual.
//
// What's loaded never changes. So a repeat is only taken out if the registry's answers are right
// for its new declaration too. It's faulty if they aren't, or if the load has had its name already.
part of itables

// A load's interfaces or its classes, without the repeats that agree with what's loaded.
type Sifted<Declaration: Owned> {
  rest: List<Declaration> = [],
  // The refusal for the first faulty repeat, and where that is in `rest`.
  fault: Refusal? = none,
  fault_at: Size = 0,
}
  claim @fault_at <= @rest.size

// Notes that the next of `rest` is a faulty repeat. Only the first is reported, but if that one's
// name comes again then it's declared twice, whether or not it differs.
inline fn Sifted.note_fault(edit self, kind: Kind, name: Str, take reason: Reason) {
  if edit @fault is some(first) {
    if first.name == name { first.reason = :duplicate }
  } else {
    (@fault, @fault_at) = (Refusal { kind, name, reason }, @rest.size)
  }
}

// The declarations before the first faulty repeat, which are all new.
fn Sifted.before_fault(self) -> [Declaration] {
  claim never panics

  if @fault is none { @rest } else { @rest[..@fault_at] }
}

// Refuses a load if it has a faulty repeat. That ranks where `load` calls a name declared twice, so
// the order of faults is:
//   1. A faulty list of methods, anywhere in the load.
//   2. A name that's declared twice, too many methods or a faulty repeat, whichever is declared
//      first. Interfaces come before classes.
//   3. All the others, which are left to `load`.
inline fn Registry.check_repeats(
  self,
  interfaces: Sifted<InterfaceDeclaration>,
  classes: Sifted<ClassDeclaration>,
) fails Refusal {
  claim succeeds == (interfaces.fault is none and classes.fault is none)
  claim if fails refusal {
    refusal == interfaces.fault
      or refusal == classes.fault
      or (is_from_checks(refusal.reason)
        and (refusal.reason != :duplicate
          or is_among(refusal, interfaces.before_fault(), classes.before_fault())))
  }

  fault = interfaces.fault else classes.fault else return
  checks.check_method_lists(interfaces.rest, classes.rest)
  checks.check_new_names(
    @loaded,
    interfaces.before_fault(),
    if fault.kind == :class { classes.before_fault() } else { [] },
  )

  fail fault
}

inline fn Registry.sift_interfaces(
  self,
  interfaces: [InterfaceDeclaration],
) -> Sifted<InterfaceDeclaration> {
  claim (result.fault is none) == @allows_interfaces(interfaces)
  claim if result.fault is some(fault) {
    fault.kind == :interface and @is_faulty_repeat(fault, interfaces, [])
  } else {
    result.rest == @new_interfaces(interfaces)
  }

  claim every declared in result.before_fault() { not @interface_names().has(declared.name) }

  var sifted = Sifted<InterfaceDeclaration> {}, seen = Seen.new()
  for at, declared in interfaces {
    invariant every id, name in @interface_names() {
      seen.has(Id(id)) == any earlier in 0..at { interfaces[earlier].name == name }
    }

    invariant (sifted.fault is none) == @allows_interfaces(interfaces[..at])
    invariant if sifted.fault is some(fault) {
      fault.kind == :interface and @is_faulty_repeat(fault, interfaces[..at], [])
    } else {
      sifted.rest == @new_interfaces(interfaces[..at])
    }

    invariant every each in sifted.before_fault() { not @interface_names().has(each.name) }

    if @loaded.interfaces.find(declared.name) is some(id) {
      reason: Reason = if seen.add(id) {
        :differs(@compare_interface(id, declared) else continue)
      } else {
        :duplicate
      }

      sifted.note_fault(:interface, declared.name, reason)
    }

    sifted.rest.push(declared)
  }

  sifted
}

inline fn Registry.sift_classes(self, classes: [ClassDeclaration]) -> Sifted<ClassDeclaration> {
  claim (result.fault is none) == @allows_classes(classes)
  claim if result.fault is some(fault) {
    fault.kind == :class and @is_faulty_repeat(fault, [], classes)
  } else {
    result.rest == @new_classes(classes)
  }

  claim every declared in result.before_fault() { not @class_names().has(declared.name) }

  var sifted = Sifted<ClassDeclaration> {}, seen = Seen.new()
  for at, declared in classes {
    invariant every id, name in @class_names() {
      seen.has(Id(id)) == any earlier in 0..at { classes[earlier].name == name }
    }

    invariant (sifted.fault is none) == @allows_classes(classes[..at])
    invariant if sifted.fault is some(fault) {
      fault.kind == :class and @is_faulty_repeat(fault, [], classes[..at])
    } else {
      sifted.rest == @new_classes(classes[..at])
    }

    invariant every each in sifted.before_fault() { not @class_names().has(each.name) }

    if @class(declared.name) is some(class) {
      reason: Reason = if seen.add(class.id) {
        :differs(@compare_class(class, declared) else continue)
      } else {
        :duplicate
      }

      sifted.note_fault(:class, declared.name, reason)
    }

    sifted.rest.push(declared)
  }

  sifted
}

fn Registry.compare_interface(self, id: Id, declared: InterfaceDeclaration) -> Part? {
  proved require @interface_names().get(id) == declared.name
  claim result == @interface_difference(declared)

  parents = parents_named(@loaded.interfaces, declared.extends) else return :parents
  if not has_same_ancestors(@loaded.interface_parents, id, parents) { return :parents }

  listed = @loaded.methods.listed.at(id)
  has_same_methods = (declared.method_count == 0 or declared.methods.is_empty())
    and @loaded.method_counts[id] == block_size(declared)
    and are_spelled(@loaded.methods.names, listed, declared.methods.map(method => method.name))
    and @loaded.methods.has_default[id] == declared.methods.map(method => method.has_default)
  if has_same_methods { none } else { :methods }
}

fn Registry.compare_class(self, class: Class, declared: ClassDeclaration) -> Part? {
  proved require @class_names().get(class.id) == declared.name and @is_own(class)
  claim result == @class_difference(declared)

  parents = parents_named(@loaded.classes, declared.extends) else return :parents
  if not has_same_ancestors(@loaded.class_parents, class.id, parents) { return :parents }

  named = ids_of(@loaded.interfaces, declared.implements) else return :interfaces
  spec as_declared = ids_named(@loaded.classes, declared.extends)
  proof layout_decides_tests(self, class.id, declared, as_declared, named)
  prove @has_just(class.id, parents, named) == @has_just(class.id, as_declared, named)
  prove keeps_ancestors(@loaded.class_parents.list(), class.id, as_declared)
  if not @has_same_interfaces(class, parents, named) { return :interfaces }

  defined = @loaded.methods.defined.at(class.id)
  has_same_methods = are_spelled(@loaded.methods.names, defined, declared.methods)
    and (declared.is_abstract or bodies.are_all_there(@loaded, @hierarchy, class.id))
  if has_same_methods { none } else { :methods }
}

// Whether a class has just the interfaces that these would give it, with its first parent's first.
// The interfaces that a class named aren't kept, so this goes by its layout.
fn Registry.has_same_interfaces(self, class: Class, parents: [Id], named: [Id]) -> Bool {
  proved require @is_own(class) and every parent in parents { parent < @class_names().size }
  claim result
    == (@has_just(class.id, parents, named)
      and (parents.is_empty()
        or @hierarchy.layout_of(parents[0]).is_prefix_of(@hierarchy.layout_of(class.id))))

  inherited: [Id] = if parents.first() is some(first) { @hierarchy.layout(first) } else { [] }
  if parents.first() is some(first) and not @hierarchy.begins_as(class.id, first) { return false }

  proof has_what_they_extend(self, class.id, named)
  if not @supports_all(class, named) { return false }
  for at in 1..parents.size {
    invariant every done in 1..min(at, parents.size), id in @hierarchy.layout_of(parents[done]) {
      @hierarchy.layout_of(class.id).has(id)
    }

    if not @supports_all(class, @hierarchy.layout(parents[at])) { return false }
  }

  @has_no_more(class.id, inherited.size, parents, named)
}

fn Registry.supports_all(self, class: Class, interfaces: [Id]) -> Bool {
  proved require @is_own(class)
  claim result == every id in interfaces { @hierarchy.layout_of(class.id).has(id) }

  proof table_has_layout(self, class.id)
  interfaces.all(id => @tables.has(class.table, @numbering.numbers[id]))
}

// Whether each of a class's interfaces, past those that its first parent gives, comes from another
// parent or from one that it names.
fn Registry.has_no_more(self, class: Id, inherited: Size, parents: [Id], named: [Id]) -> Bool {
  proved require inherited <= @hierarchy.layout_of(class).size
  claim result == every at in inherited..@hierarchy.layout_of(class).size {
    @is_given_by(parents, named, @hierarchy.layout_of(class)[at])
  }

  layout = @hierarchy.layout(class)
  end = @given_in_order(layout, inherited, parents, named)
  end == layout.size or @are_all_given(layout[end..], parents, named)
}

// This is the shortcut. It follows a layout from `start` in the order that these parents and
// interfaces would have built it, and returns how far it got. For an unchanged declaration, that's
// the end.
inline fn Registry.given_in_order(
  self,
  layout: [Id],
  start: Size,
  parents: [Id],
  named: [Id],
) -> Size {
  spec extended = @loaded.interface_parents.list()
  proved require start <= layout.size
  claim start <= result <= layout.size
  claim every at in start..result { @is_given_by(parents, named, layout[at]) }

  var end = start
  for at in 1..parents.size {
    invariant start <= end <= layout.size
    invariant every done in start..end { @is_from_others(parents, layout[done]) }

    end = follow(layout, end, @hierarchy.layout(parents[at]))
  }

  spec first_named = end
  var next = end
  end = follow(layout, end, named)
  while next < end < layout.size {
    invariant every done in first_named..end { leads_to(extended, named, layout[done]) }

    proof leads_to_parents(extended, named, layout[next])
    end = follow(layout, end, @loaded.interface_parents.at(layout[next]))
    next += 1
  }

  end
}

// This is the full search. It gathers all that the named interfaces and the later parents give.
fn Registry.are_all_given(self, ids: [Id], parents: [Id], named: [Id]) -> Bool {
  claim result == every id in ids { @is_given_by(parents, named, id) }

  var given = lineages(@loaded.interface_parents, named)
  for at in 1..parents.size {
    invariant every id: Id {
      given.has(id) == @is_given_by(parents.first_items(at), named, id)
    }

    given.extend(@hierarchy.layout(parents[at]))
  }

  ids.all(id => given.has(id))
}

// Moves along a layout from `start`, for as long as its ids come up in turn among these.
inline fn follow(layout: [Id], start: Size, ids: [Id]) -> Size {
  proved require start <= layout.size
  claim start <= result <= layout.size and every at in start..result { ids.has(layout[at]) }

  var end = start
  for id in ids {
    if layout.get(end) == id { end += 1 }
  }

  end
}

// Returns none if one of them isn't loaded.
fn ids_of(names: Names, wanted: [Text]) -> List<Id>? {
  claim (result is not none) == are_loaded(names, wanted)
  claim if result is some(ids) { ids == ids_named(names, wanted) }

  var ids = List<Id>()
  for name in wanted { ids.push(try names.find(name)) }
  ids
}

// Has each parent once, as a load would record it.
fn parents_named(names: Names, wanted: [Text]) -> List<Id>? {
  claim (result is not none) == are_loaded(names, wanted)
  claim if result is some(ids) { ids == once_each(ids_named(names, wanted)) }

  var ids = try ids_of(names, wanted)
  keep_once_each(edit ids, 0)
  ids
}

fn are_spelled(names: Names, ids: [Id], spellings: [Text]) -> Bool {
  claim result == is_ids_of(names.list(), ids, spellings)

  if ids.size != spellings.size { return false }
  for at, id in ids {
    if names.at(id) != spellings[at] { return false }
  }

  true
}

fn has_same_ancestors(parents: Rows, id: Id, named: [Id]) -> Bool {
  claim result == keeps_ancestors(parents.list(), id, named)

  parents.at(id) == named or lineages(parents, parents.at(id)) == lineages(parents, named)
}
