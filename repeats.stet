// Takes a load's repeats out, so that the rest can load as usual.
//
// What's loaded never changes. So a repeat is only taken out if the registry's answers are right
// for its new declaration too. Any other stays in, as does the second of two with one name, and
// `load` refuses those as declared twice.
part of itables

fn Registry.sift_interfaces(
  self,
  interfaces: [InterfaceDeclaration],
) -> List<InterfaceDeclaration> {
  var rest = List<InterfaceDeclaration>(), seen = Set<Id>()
  for declared in interfaces {
    if @loaded.interfaces.find(declared.name) is some(id) and seen.add(id) {
      if @is_same_interface(id, declared) { continue }
    }

    rest.push(declared)
  }

  rest
}

fn Registry.is_same_interface(self, id: Id, declared: InterfaceDeclaration) -> Bool {
  parents = ids_of(@loaded.interfaces, declared.extends) else return false
  listed = @loaded.methods.listed.at(id)
  has_same_ancestors(@loaded.interface_parents, id, parents)
    and declared.method_count == (if listed.is_empty() { @loaded.method_counts[id] } else { 0 })
    and are_spelled(@loaded.methods.names, listed, declared.methods.map(method => method.name))
    and @loaded.methods.has_default[id] == declared.methods.map(method => method.has_default)
}

// Returns none if one of them isn't loaded.
fn ids_of(names: Names, wanted: [Text]) -> List<Id>? {
  var ids = List<Id>()
  for name in wanted { ids.push(try names.find(name)) }
  ids
}

fn are_spelled(names: Names, ids: [Id], spellings: [Text]) -> Bool {
  if ids.size != spellings.size { return false }
  for at, id in ids {
    if names.at(id) != spellings[at] { return false }
  }

  true
}

// Whether a declaration would have the ancestors that it has, if it named these parents.
fn has_same_ancestors(parents: Rows, id: Id, named: [Id]) -> Bool {
  parents.at(id) == named or lineages(parents, parents.at(id)) == lineages(parents, named)
}
