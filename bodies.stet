// Chooses the body that a class runs for each of its methods.
//
// Nothing here is stored. A class can inherit thousands of bodies from a one-line declaration, so
// they're worked out from the declarations, for one class at a time.
import ./ancestry { lineage, unhidden }
import ./batch { Loaded }
import ./declarations { Body, Kind, Reason, Refusal }
import ./hierarchy { Hierarchy }
import ./index { Id }

// A body, whose class or interface is known by its id.
pub data Source { kind: Kind, owner: Id, index: u32 }

pub type Choice = missing | one(Source) | ambiguous(Source, Source)

fn Choice.with_candidate(self, candidate: Source) -> Choice {
  match self {
    :missing => :one(candidate)
    :one(first) => :ambiguous(first, candidate)
    :ambiguous(_, _) => self
  }
}

// Makes a choice for each of the wanted names. `layout` has the class's interfaces.
pub fn choose(loaded: Loaded, class: Id, layout: [Id], wanted: Set<Id>) -> List<Choice> {
  var choices = List.filled(wanted.size, Choice.missing)
  if wanted.is_empty() { return choices }

  classes = lineage(loaded.class_parents, class)
  for listing in unhidden(loaded.class_parents, loaded.methods.defined, classes, wanted) {
    edit choice = choices[listing.wanted_at]
    choice =
      choice.with_candidate(Source { kind: :class, owner: listing.owner, index: listing.index })
  }

  is_defined = choices.map(choice => choice is not :missing)
  if not is_defined.has(false) { return choices }

  // An interface that requires a method still hides the defaults of those that it extends.
  for listing in unhidden(loaded.interface_parents, loaded.methods.listed, Set.of(layout), wanted) {
    if is_defined[listing.wanted_at]
        or not loaded.methods.has_default[listing.owner][listing.index] {
      continue
    }

    edit choice = choices[listing.wanted_at]
    choice =
      choice.with_candidate(Source { kind: :interface, owner: listing.owner, index: listing.index })
  }

  choices
}

// The names that these interfaces list.
pub fn names_in(loaded: Loaded, interfaces: [Id]) -> Set<Id> {
  var names = Set<Id>()
  names.reserve(interfaces.sum(id => loaded.methods.listed.at(id).size))
  for id in interfaces { names.extend(loaded.methods.listed.at(id)) }
  names
}

pub fn Source.body(self, loaded: Loaded) -> Body {
  name = match @kind {
    :class => loaded.classes.at(@owner)
    :interface => loaded.interfaces.at(@owner)
  }

  Body { kind: @kind, name, index: @index }
}

// Refuses a load if one of its classes isn't abstract, and has a missing or ambiguous method.
pub fn check(loaded: Loaded, hierarchy: Hierarchy, first_class: Size) fails Refusal {
  claim if fails refused {
    refused.reason is :missing_method(_, _) | :ambiguous_method(_, _, _)
  }

  for at in first_class..loaded.classes.size() {
    if loaded.methods.is_abstract[at] { continue }
    class = Id(at)
    layout = hierarchy.layouts.at(hierarchy.layout_of_class[class])
    wanted = names_in_doubt(loaded, hierarchy, class)
    for wanted_at, choice in choose(loaded, class, layout, wanted) {
      name = wanted.key_at(wanted_at)
      method = loaded.methods.names.at(name)
      reason: Reason = match choice {
        :one(_) => continue
        :missing => :missing_method(method, loaded.interfaces.at(requirer(loaded, layout, name)))
        :ambiguous(first, second) =>
          :ambiguous_method(method, first.body(loaded), second.body(loaded))
      }

      fail Refusal { kind: :class, name: loaded.classes.at(class), reason }
    }
  }
}

// The names that could be missing or ambiguous in a class. An override can't spoil a body, so under
// a complete ancestor, that's only those of the interfaces that were added since.
fn names_in_doubt(loaded: Loaded, hierarchy: Hierarchy, class: Id) -> Set<Id> {
  inherited = if complete_ancestor(loaded, class) is some(ancestor) {
    hierarchy.layouts.at(hierarchy.layout_of_class[ancestor]).size
  } else {
    0
  }

  var names = names_in(loaded, hierarchy.layouts.at(hierarchy.layout_of_class[class])[inherited..])
  for name in loaded.methods.defined.at(class) { names.swap_remove(name) }
  names
}

// The nearest ancestor that isn't abstract, if each class on the way to it has just one parent. It
// has all of its bodies, or else this load will be refused for it.
fn complete_ancestor(loaded: Loaded, class: Id) -> Id? {
  var child = class
  while loaded.class_parents.at(child) is [parent] {
    if not loaded.methods.is_abstract[parent] { return parent }
    child = parent
  }

  none
}

// An interface that lists a missing method and isn't hidden, so it has no default for it.
fn requirer(loaded: Loaded, layout: [Id], name: Id) -> Id {
  found = unhidden(loaded.interface_parents, loaded.methods.listed, Set.of(layout), Set.of([name]))
  found.first()?.owner else panic("one of the class's interfaces lists the name")
}
