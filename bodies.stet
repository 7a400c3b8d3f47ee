// Chooses the body that a class runs for each of its methods.
//
// Nothing here is stored. A class can inherit thousands of bodies from a one-line declaration, so
// they're worked out from the declarations, for one class at a time.
import ./ancestry { Listing, descends, lineage, unhidden }
import ./declarations { Body, Kind, Reason, Refusal }
import ./hierarchy { Hierarchy }
import ./index { Id, are_distinct }
import ./loaded { Loaded }
import ./rules {
  Program, keeps_a_body, needs_what_is_listed, one_more_parent, own_body_runs, program_of,
}

// A body, whose class or interface is known by its id.
pub data Source { kind: Kind, owner: Id, index: u32 }

pub type Choice = missing | one(Source) | ambiguous(Source, Source)

fn Choice.with_candidate(self, candidate: Source) -> Choice {
  match self {
    :missing => :one(candidate)
    :one(first) => :ambiguous(first, candidate)
    :ambiguous(_, _) => self
  }
}

// Whether a choice is the right one for these candidates.
pub spec fn Choice.is_for(self, is_candidate: fn(Source) -> Bool) -> Bool {
  match self {
    :missing => every source: Source { not is_candidate(source) }
    :one(only) => every source: Source { is_candidate(source) == (source == only) }
    :ambiguous(first, second) => first != second and is_candidate(first) and is_candidate(second)
  }
}

// Makes a choice for each of the wanted names.
pub fn choose(loaded: Loaded, hierarchy: Hierarchy, class: Id, wanted: Set<Id>) -> List<Choice> {
  spec program = program_of(loaded, hierarchy)
  spec names = wanted.keys()
  claim result.size == wanted.size
  claim every at, choice in result {
    choice.is_for(source => is_candidate_at(program, class, names, at, source))
  }

  var choices = List.filled(wanted.size, Choice.missing)
  if wanted.is_empty() { return choices }

  classes = lineage(loaded.class_parents, class)
  definitions = unhidden(loaded.class_parents, loaded.methods.defined, classes, wanted)
  add_candidates(edit choices, :class, definitions)
  prove every at, name in names, source: Source {
    has_source(definitions, :class, at, source) == program.is_class_candidate(class, name, source)
  }

  if not choices.has(:missing) { return choices }

  // An interface that requires a method still hides the defaults of those that it extends.
  interfaces = Set.of(hierarchy.layout(class))
  listings = unhidden(loaded.interface_parents, loaded.methods.listed, interfaces, wanted)
  prove every at, name in names, source: Source {
    has_source(listings, :interface, at, source) == program.is_last_listing(class, name, source)
  }

  defaults = listings.filter(listing => {
    choices[listing.wanted_at] is :missing
      and loaded.methods.has_default[listing.owner][listing.index]
  })

  prove every at, name in names, source: Source {
    has_source(defaults, :interface, at, source)
      == (choices[at] is :missing and program.is_candidate(class, name, source))
  }

  add_candidates(edit choices, :interface, defaults)
  choices
}

spec fn is_candidate_at(program: Program, class: Id, names: [Id], at: Int, source: Source) -> Bool {
  0 <= at < names.size and program.is_candidate(class, names[at], source)
}

spec fn has_source(listings: [Listing], kind: Kind, at: Int, source: Source) -> Bool {
  0 <= at <= u32.max_value()
    and source.kind == kind
    and listings.has(Listing { wanted_at: u32(at), owner: source.owner, index: source.index })
}

fn add_candidates(edit choices: [Choice], kind: Kind, listings: [Listing]) {
  proved require are_distinct(listings)
  claim every at, choice in choices {
    if (old choices)[at] is :missing {
      choice.is_for(source => has_source(listings, kind, at, source))
    } else {
      choice == (old choices)[at] or any listing in listings { listing.wanted_at == at }
    }
  }

  for done, listing in listings {
    invariant every at, choice in choices {
      if (old choices)[at] is :missing {
        choice.is_for(source => has_source(listings[..done], kind, at, source))
      } else {
        choice == (old choices)[at] or any each in listings { each.wanted_at == at }
      }
    }

    edit choice = choices[listing.wanted_at]
    choice = choice.with_candidate(Source { kind, owner: listing.owner, index: listing.index })
  }
}

// The names that these interfaces list.
pub fn names_in(loaded: Loaded, interfaces: [Id]) -> Set<Id> {
  spec listed = loaded.methods.listed.list()
  claim every name: Id {
    result.has(name) == any id in interfaces { id < listed.size and listed[id].has(name) }
  }

  var names = Set<Id>()
  names.reserve(interfaces.sum(id => loaded.methods.listed.at(id).size))
  for id in interfaces { names.extend(loaded.methods.listed.at(id)) }
  names
}

pub fn Source.body(self, loaded: Loaded) -> Body {
  name = match @kind {
    :class => loaded.classes.at(@owner)
    :interface => loaded.interfaces.at(@owner)
  }

  Body { kind: @kind, name, index: @index }
}

// Whether each of a loaded class's named positions has a body.
pub fn are_all_there(loaded: Loaded, hierarchy: Hierarchy, class: Id) -> Bool {
  spec program = program_of(loaded, hierarchy)
  proved require program.is_sound() and program.has_no_faults()
  claim result == program.has_every_body(class)

  if not loaded.methods.is_abstract[class] { return true }
  wanted = names_in(loaded, hierarchy.layout(class))
  proof needs_what_is_listed(program, class)
  choices = choose(loaded, hierarchy, class, wanted)
  prove every at, name in wanted.keys() {
    program.has_body(class, name) == (choices[at] is :one(_))
  }

  choices.all(choice => choice is :one(_))
}

// Refuses a load if one of its classes isn't abstract, and has a missing or ambiguous method.
pub fn check(loaded: Loaded, hierarchy: Hierarchy, first_class: Size) fails Refusal {
  spec program = program_of(loaded, hierarchy)
  proved require program.is_sound() and program.class_parents.size == loaded.classes.list().size
  claim if succeeds {
    every class: Id { class < first_class or program.adds_no_fault(class) }
  }

  claim if fails refused {
    refused.kind == :class
      and refused.reason is :missing_method(_, _) | :ambiguous_method(_, _, _)
      and any class in first_class..loaded.classes.list().size {
        loaded.classes.list()[class] == refused.name and program.is_faulty(Id(class))
      }
  }

  for at in first_class..loaded.classes.size() {
    class = Id(at)
    if loaded.methods.is_abstract[class] { continue }
    if fault_in(loaded, hierarchy, class) is some(reason) {
      fail Refusal { kind: :class, name: loaded.classes.at(class), reason }
    }
  }
}

// Finds a method with no body. It may pass over one whose fault is inherited from a class that
// isn't abstract, since the load will be refused for that class.
fn fault_in(loaded: Loaded, hierarchy: Hierarchy, class: Id) -> Reason? {
  spec program = program_of(loaded, hierarchy)
  proved require program.is_sound() and program.is_concrete(class)
  claim if result is some(reason) {
    reason is :missing_method(_, _) | :ambiguous_method(_, _, _) and program.is_faulty(class)
  } else {
    program.adds_no_fault(class)
  }

  wanted = names_in_doubt(loaded, hierarchy, class)
  for at, choice in choose(loaded, hierarchy, class, wanted) {
    invariant every name in wanted.keys()[..at] { program.has_body(class, name) }

    name = wanted.key_at(at)
    match choice {
      :one(_) => {}
      :missing => {
        interface = loaded.interfaces.at(requirer(loaded, hierarchy.layout(class), name))
        return :missing_method(loaded.methods.names.at(name), interface)
      }

      :ambiguous(first, second) => {
        method = loaded.methods.names.at(name)
        return :ambiguous_method(method, first.body(loaded), second.body(loaded))
      }
    }
  }

  none
}

// The names that could be missing or ambiguous in a class. An override can't spoil a body, so under
// an ancestor that isn't abstract, that's only those of the interfaces that were added since.
fn names_in_doubt(loaded: Loaded, hierarchy: Hierarchy, class: Id) -> Set<Id> {
  spec program = program_of(loaded, hierarchy)
  proved require program.is_sound()
  claim every name in result { program.needs(class, name) }
  claim program.adds_no_fault(class) or any name in result { not program.has_body(class, name) }

  ancestor = concrete_ancestor(loaded, class, proof_only(hierarchy))
  inherited = if ancestor is some(id) { hierarchy.layout(id).size } else { 0 }
  var names = names_in(loaded, hierarchy.layout(class)[inherited..])
  spec added = names
  prove every name in added { program.needs(class, name) } by {
    needs_what_is_listed(program, class)
  }

  for name in loaded.methods.defined.at(class) { names.swap_remove(name) }
  prove every name: Id {
    if added.has(name) and not names.has(name) { program.has_body(class, name) }
  } by {
    own_body_runs(program, class, name)
  }

  prove every name: Id {
    if program.needs(class, name) and not added.has(name) {
      ancestor is some(id) and (program.has_body(class, name) or program.is_faulty(id))
    }
  } by {
    if ancestor is some(id) { keeps_a_body(program, class, id, name) }
  }

  names
}

// The nearest ancestor that isn't abstract, if each class on the way to it has just one parent.
fn concrete_ancestor(loaded: Loaded, class: Id, hierarchy: ProofOnly<Hierarchy>) -> Id? {
  spec program = program_of(loaded, hierarchy)
  proved require program.is_sound()
  claim if result is some(ancestor) {
    program.is_concrete(ancestor)
      and descends(program.class_parents, class, ancestor)
      and program.only_overrides(class, ancestor)
  }

  var child = class
  while loaded.class_parents.at(child) is [parent] {
    // With one parent, a class either defines a name itself or has that parent's candidates.
    invariant program.only_overrides(class, child)

    proof one_more_parent(program, class, child, parent)
    if not loaded.methods.is_abstract[parent] { return parent }
    child = parent
  }

  none
}

// An interface that lists a missing method and isn't hidden, so it has no default for it.
fn requirer(loaded: Loaded, layout: [Id], name: Id) -> Id {
  found = unhidden(loaded.interface_parents, loaded.methods.listed, Set.of(layout), Set.of([name]))
  found.first()?.owner else panic("one of the class's interfaces lists the name")
}
