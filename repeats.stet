// Takes a load's repeats out, so that the rest can load as usual.
//
// What's loaded never changes. So a repeat is only taken out if the registry's answers are right
// for its new declaration too. Any other stays in, as does the second of two with one name, and
// `load` refuses those as declared twice.
part of itables

fn Registry.sift_interfaces(
  self,
  interfaces: [InterfaceDeclaration],
) -> List<InterfaceDeclaration> {
  var rest = List<InterfaceDeclaration>(), seen = Set<Id>()
  for declared in interfaces {
    if @loaded.interfaces.find(declared.name) is some(id) and seen.add(id) {
      if @is_same_interface(id, declared) { continue }
    }

    rest.push(declared)
  }

  rest
}

fn Registry.sift_classes(self, classes: [ClassDeclaration]) -> List<ClassDeclaration> {
  var rest = List<ClassDeclaration>(), seen = Set<Id>()
  for declared in classes {
    if @class(declared.name) is some(class) and seen.add(class.id) {
      if @is_same_class(class, declared) { continue }
    }

    rest.push(declared)
  }

  rest
}

fn Registry.is_same_interface(self, id: Id, declared: InterfaceDeclaration) -> Bool {
  parents = ids_of(@loaded.interfaces, declared.extends) else return false
  listed = @loaded.methods.listed.at(id)
  has_same_ancestors(@loaded.interface_parents, id, parents)
    and declared.method_count == (if listed.is_empty() { @loaded.method_counts[id] } else { 0 })
    and are_spelled(@loaded.methods.names, listed, declared.methods.map(method => method.name))
    and @loaded.methods.has_default[id] == declared.methods.map(method => method.has_default)
}

fn Registry.is_same_class(self, class: Class, declared: ClassDeclaration) -> Bool {
  parents = ids_of(@loaded.classes, declared.extends) else return false
  named = ids_of(@loaded.interfaces, declared.implements) else return false
  is_no_longer_abstract = @loaded.methods.is_abstract[class.id] and not declared.is_abstract
  has_same_ancestors(@loaded.class_parents, class.id, parents)
    and @has_same_interfaces(class, parents, named)
    and are_spelled(@loaded.methods.names, @loaded.methods.defined.at(class.id), declared.methods)
    and (not is_no_longer_abstract or @named_positions(class).all(each => each.body is not none))
}

// Whether a class has just the interfaces that these would give it, with its first parent's first.
// The interfaces that a class named aren't kept, so this goes by its layout.
fn Registry.has_same_interfaces(self, class: Class, parents: [Id], named: [Id]) -> Bool {
  layout = @hierarchy.layout(class.id)
  inherited: [Id] = if parents.first() is some(first) { @hierarchy.layout(first) } else { [] }
  if layout.first_items(inherited.size) != inherited { return false }

  var others = lineages(@loaded.interface_parents, named)
  for at in 1..parents.size { others.extend(@hierarchy.layout(parents[at])) }
  layout[inherited.size..].all(id => others.has(id))
    and others.all(id => @tables.has(class.table, @numbering.numbers[id]))
}

// Returns none if one of them isn't loaded.
fn ids_of(names: Names, wanted: [Text]) -> List<Id>? {
  var ids = List<Id>()
  for name in wanted { ids.push(try names.find(name)) }
  ids
}

fn are_spelled(names: Names, ids: [Id], spellings: [Text]) -> Bool {
  if ids.size != spellings.size { return false }
  for at, id in ids {
    if names.at(id) != spellings[at] { return false }
  }

  true
}

// Whether a declaration would have the ancestors that it has, if it named these parents.
fn has_same_ancestors(parents: Rows, id: Id, named: [Id]) -> Bool {
  parents.at(id) == named or lineages(parents, parents.at(id)) == lineages(parents, named)
}
