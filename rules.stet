// Rule 10 of NOTES.md, in the words that claims use. None of this is compiled.

part proofs/rules

import ./ancestry { by_descent, descends, has_at, has_parent, lists_name, reaches_parents }
import ./bodies { Source }
import ./hierarchy { Hierarchy }
import ./index { Id, are_distinct }
import ./loaded { Loaded }
import ./order
import ./rows { are_below }

// All that the choice of a body depends on. Each list has an item for each class or interface.
pub spec data Program {
  class_parents: List<List<Id>>,
  defined: List<List<Id>>,
  is_abstract: List<Bool>,
  // The interfaces that a class declares or inherits.
  layouts: List<List<Id>>,
  interface_parents: List<List<Id>>,
  listed: List<List<Id>>,
  has_default: List<List<Bool>>,
}

pub spec fn program_of(loaded: Loaded, hierarchy: Hierarchy) -> Program {
  Program {
    class_parents: loaded.class_parents.list(),
    defined: loaded.methods.defined.list(),
    is_abstract: loaded.methods.is_abstract,
    layouts: hierarchy.layout_of_class.map(id => hierarchy.layouts.list().get(id) else []),
    interface_parents: loaded.interface_parents.list(),
    listed: loaded.methods.listed.list(),
    has_default: loaded.methods.has_default,
  }
}

pub spec fn Program.layout(self, class: Id) -> List<Id> { @layouts.get(class) else [] }

pub spec fn Program.is_or_descends(self, class: Id, other: Id) -> Bool {
  class == other or descends(@class_parents, class, other)
}

// Take the class and its ancestors that define the name. Drop each that another descends from.
pub spec fn Program.is_class_candidate(self, class: Id, name: Id, source: Source) -> Bool {
  source.kind == :class
    and @is_or_descends(class, source.owner)
    and has_at(@defined, source.owner, source.index, name)
    and not any other: Id {
      @is_or_descends(class, other)
        and lists_name(@defined, other, name)
        and descends(@class_parents, other, source.owner)
    }
}

// Take the class's interfaces that list the name. Drop each that another of them extends.
pub spec fn Program.is_last_listing(self, class: Id, name: Id, source: Source) -> Bool {
  source.kind == :interface
    and @layout(class).has(source.owner)
    and has_at(@listed, source.owner, source.index, name)
    and not any other in @layout(class) {
      lists_name(@listed, other, name) and descends(@interface_parents, other, source.owner)
    }
}

pub spec fn Program.is_default(self, source: Source) -> Bool {
  source.owner < @has_default.size and @has_default[source.owner].get(source.index) == true
}

pub spec fn Program.is_candidate(self, class: Id, name: Id, source: Source) -> Bool {
  opaque

  if any defined: Source { @is_class_candidate(class, name, defined) } {
    @is_class_candidate(class, name, source)
  } else {
    @is_last_listing(class, name, source) and @is_default(source)
  }
}

// One candidate gives the body.
pub spec fn Program.is_body(self, class: Id, name: Id, source: Source) -> Bool {
  @is_candidate(class, name, source)
    and every other: Source { other == source or not @is_candidate(class, name, other) }
}

pub spec fn Program.has_body(self, class: Id, name: Id) -> Bool {
  any source: Source { @is_body(class, name, source) }
}

// Whether one of a class's interfaces lists a name.
pub spec fn Program.needs(self, class: Id, name: Id) -> Bool {
  any interface in @layout(class) { lists_name(@listed, interface, name) }
}

pub spec fn Program.is_concrete(self, class: Id) -> Bool { @is_abstract.get(class) == false }

// Whether a class isn't abstract, and has a missing or ambiguous method.
pub spec fn Program.is_faulty(self, class: Id) -> Bool {
  @is_concrete(class) and any name: Id { @needs(class, name) and not @has_body(class, name) }
}

pub spec fn Program.has_every_body(self, class: Id) -> Bool {
  every name: Id { not @needs(class, name) or @has_body(class, name) }
}
