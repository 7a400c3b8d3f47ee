// Chooses the body that a class runs for each of its methods.
//
// Nothing here is stored. A class can inherit thousands of bodies from a one-line declaration, so
// they're worked out from the declarations, for one class at a time.
import ./ancestry { lineage, unhidden }
import ./batch { Loaded }
import ./declarations { Body, Kind }
import ./index { Id }

// A body, whose class or interface is known by its id.
pub data Source { kind: Kind, owner: Id, index: u32 }

pub type Choice = missing | one(Source) | ambiguous(Source, Source)

fn Choice.with_candidate(self, candidate: Source) -> Choice {
  match self {
    :missing => :one(candidate)
    :one(first) => :ambiguous(first, candidate)
    :ambiguous(_, _) => self
  }
}

// Makes a choice for each of the wanted names. `layout` has the class's interfaces.
pub fn choose(loaded: Loaded, class: Id, layout: [Id], wanted: Set<Id>) -> List<Choice> {
  var choices = List.filled(wanted.size, Choice.missing)
  if wanted.is_empty() { return choices }

  classes = lineage(loaded.class_parents, class)
  for listing in unhidden(loaded.class_parents, loaded.methods.defined, classes, wanted) {
    edit choice = choices[listing.wanted_at]
    choice =
      choice.with_candidate(Source { kind: :class, owner: listing.owner, index: listing.index })
  }

  is_defined = choices.map(choice => choice is not :missing)
  if not is_defined.has(false) { return choices }

  // An interface that requires a method still hides the defaults of those that it extends.
  for listing in unhidden(loaded.interface_parents, loaded.methods.listed, Set.of(layout), wanted) {
    if is_defined[listing.wanted_at]
        or not loaded.methods.has_default[listing.owner][listing.index] {
      continue
    }

    edit choice = choices[listing.wanted_at]
    choice =
      choice.with_candidate(Source { kind: :interface, owner: listing.owner, index: listing.index })
  }

  choices
}

// The names that these interfaces list.
pub fn names_in(loaded: Loaded, interfaces: [Id]) -> Set<Id> {
  var names = Set<Id>()
  names.reserve(interfaces.sum(id => loaded.methods.listed.at(id).size))
  for id in interfaces { names.extend(loaded.methods.listed.at(id)) }
  names
}

pub fn Source.body(self, loaded: Loaded) -> Body {
  name = match @kind {
    :class => loaded.classes.at(@owner)
    :interface => loaded.interfaces.at(@owner)
  }

  Body { kind: @kind, name, index: @index }
}
