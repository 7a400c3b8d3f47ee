// Checks the declarations of one load, and replaces the names in them with ids.
//
// Every refusal comes from here, where what's already loaded is only read.
import graph
import ./declarations { ClassDeclaration, InterfaceDeclaration, Kind, Reason, Refusal }

// Classes and interfaces each count from 0, in the order that they were declared. An interface's id
// isn't its number, which is chosen later.
pub type Id = u32

// What the checks need to know about earlier loads. A name's position in its Set is its id.
pub data Loaded { interfaces: Set<Text> = Set(), classes: Set<Text> = Set(), method_total: u32 = 0 }

pub data NewInterface { method_count: u32, parents: List<Id> }
pub data NewClass { parents: List<Id>, interfaces: List<Id> }

// A load that has passed the checks. An order lists positions in the batch, with parents first.
pub data Batch {
  interfaces: List<NewInterface>,
  interface_order: List<u32>,
  classes: List<NewClass>,
  class_order: List<u32>,
}

pub fn check(
  loaded: Loaded,
  interfaces: [InterfaceDeclaration],
  classes: [ClassDeclaration],
) -> Batch fails Refusal {
  var interface_scope = Scope { kind: :interface, loaded: loaded.interfaces }
  var method_total = loaded.method_total
  for declared in interfaces {
    interface_scope.declare(declared.name)
    method_total = method_total.checked_add(declared.method_count)
      else fail Refusal { kind: :interface, name: declared.name, reason: :too_many_methods }
  }

  var class_scope = Scope { kind: :class, loaded: loaded.classes }
  for declared in classes { class_scope.declare(declared.name) }

  new_interfaces = interfaces.map(declared => NewInterface {
    method_count: declared.method_count,
    parents: interface_scope.ids(declared.extends, :interface, declared.name),
  })

  new_classes = classes.map(declared => NewClass {
    parents: class_scope.ids(declared.extends, :class, declared.name),
    interfaces: interface_scope.ids(declared.implements, :class, declared.name),
  })

  interface_order = interface_scope.parents_first(new_interfaces.map(new => new.parents[..]))
  class_order = class_scope.parents_first(new_classes.map(new => new.parents[..]))
  Batch { interfaces: new_interfaces, interface_order, classes: new_classes, class_order }
}

// Records declarations that have passed the checks.
pub fn Loaded.add(edit self, interfaces: [InterfaceDeclaration], classes: [ClassDeclaration]) {
  claim keeps_ids(old @interfaces, @interfaces) and keeps_ids(old @classes, @classes)

  for declared in interfaces {
    @interfaces.add(declared.name)
    @method_total += declared.method_count
  }

  for declared in classes { @classes.add(declared.name) }
}

pub spec fn keeps_ids(before: Set<Text>, after: Set<Text>) -> Bool {
  every name: Text {
    if before.position(name) is some(id) { after.position(name) == id }
  }
}

// The names of one kind that a declaration may use.
type Scope { kind: Kind, loaded: read Set<Text>, loading: Set<Str> = Set() }

fn Scope.declare(edit self, name: Str) {
  from name

  if @loaded.has(name) or not @loading.add(name) {
    fail Refusal { kind: @kind, name, reason: :duplicate }
  }
}

// Looks up the names that a declaration uses.
fn Scope.ids(self, names: [Text], user_kind: Kind, user: Str) -> List<Id> {
  names.map(name => {
    if @loading.position(name) is some(at) { return Id(@loaded.size + at) }
    if @loaded.position(name) is some(id) { return Id(id) }
    reason = match @kind {
      :class => Reason.unknown_class(name)
      :interface => Reason.unknown_interface(name)
    }

    fail Refusal { kind: user_kind, name: user, reason }
  })
}

// Orders this load's declarations, given the parents of each.
fn Scope.parents_first(self, parent_lists: [[Id]]) -> List<u32> {
  // What's already loaded can't extend anything new, so it can't be on a cycle.
  inherits = graph.Graph.of(parent_lists, (edit edges, parents) => {
    for parent in parents {
      if parent >= @loaded.size { edges.add(parent - @loaded.size) }
    }
  })

  inherits.reverse_toposort() catch cycle {
    path: List<Text> = cycle.nodes.map(at => copy @loading.key_at(at))
    fail Refusal { kind: @kind, name: path[0], reason: :circular(path) }
  }
}
