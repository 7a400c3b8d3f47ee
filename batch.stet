// Checks the declarations of one load, and replaces the names in them with ids.
//
// Every refusal comes from here. Declarations are recorded as they're checked, so that each name is
// looked up in just one place, and a refusal takes them out again.
import graph
import ./declarations { ClassDeclaration, InterfaceDeclaration, Kind, Reason, Refusal }
import ./index { Id }
import ./names { Names }
import ./rows { Rows }

// What's kept of the declarations. An interface's id isn't its number, which is chosen later.
pub data Loaded {
  interfaces: Names = Names.new(),
  method_counts: List<u32> = [],
  method_total: u32 = 0,
  interface_parents: Rows = Rows.new(),
  classes: Names = Names.new(),
}

// The classes of a load that has passed the checks.
pub data Batch {
  parents: Rows = Rows.new(),
  interfaces: Rows = Rows.new(),
  // Positions in the batch, with parents first. It's empty if they were declared that way.
  order: List<u32> = [],
}

// Empties the batch for the next load. It keeps its memory, unless that's unusually large.
pub fn Batch.clear(edit self) {
  if @parents.size() > 1024 { self = Batch {} }
  @parents.truncate(0)
  @interfaces.truncate(0)
  @order.clear()
}

// Records these declarations and fills an empty batch, or else changes nothing.
pub fn Loaded.add(
  edit self,
  edit batch: Batch,
  interfaces: [InterfaceDeclaration],
  classes: [ClassDeclaration],
) fails Refusal {
  (interface_count, class_count, method_total) =
    (@interfaces.size(), @classes.size(), @method_total)
  @record(edit batch, interfaces, classes) catch refusal {
    @interfaces.truncate(interface_count)
    @method_counts.truncate(interface_count)
    @method_total = method_total
    @interface_parents.truncate(interface_count)
    @classes.truncate(class_count)
    batch.clear()
    fail refusal
  }

  @interfaces.keep()
  @classes.keep()
}

fn Loaded.record(
  edit self,
  edit batch: Batch,
  interfaces: [InterfaceDeclaration],
  classes: [ClassDeclaration],
) fails Refusal {
  (first_interface, first_class) = (@interfaces.size(), @classes.size())
  prefetch_names(interfaces.first_items(prefetch_limit), classes.first_items(prefetch_limit))
  @interfaces.make_room(interfaces.size)
  for declared in interfaces {
    if not @interfaces.add(declared.name) { fail refusal(:interface, declared.name, :duplicate) }
    @method_counts.push(declared.method_count)
    @method_total = @method_total.checked_add(declared.method_count)
      else fail refusal(:interface, declared.name, :too_many_methods)
  }

  @classes.make_room(classes.size)
  for declared in classes {
    if not @classes.add(declared.name) { fail refusal(:class, declared.name, :duplicate) }
  }

  // There can only be a cycle if something extends itself, or what's declared after it.
  var interfaces_look_ahead = false, classes_look_ahead = false
  for at, declared in interfaces {
    for name in declared.extends {
      parent = @interfaces.find(name)
        else fail refusal(:interface, declared.name, :unknown_interface(name))
      @interface_parents.push(parent)
      if parent >= first_interface + at { interfaces_look_ahead = true }
    }

    @interface_parents.end_row()
  }

  for at, declared in classes {
    for name in declared.extends {
      parent = @classes.find(name) else fail refusal(:class, declared.name, :unknown_class(name))
      batch.parents.push(parent)
      if parent >= first_class + at { classes_look_ahead = true }
    }

    for name in declared.implements {
      batch.interfaces.push(
        @interfaces.find(name) else fail refusal(:class, declared.name, :unknown_interface(name))
      )
    }

    batch.parents.end_row()
    batch.interfaces.end_row()
  }

  if interfaces_look_ahead {
    parents = List.filled_by(interfaces.size, at => @interface_parents.at(first_interface + at))
    _ = parents_first(:interface, @interfaces, parents)
  }

  if classes_look_ahead {
    parents = List.filled_by(classes.size, at => batch.parents.at(at))
    batch.order = parents_first(:class, @classes, parents)
  }
}

// Any more declarations than this would push the first ones out of the cache again.
const prefetch_limit = 256

// Names are scattered in memory, and waiting for all of them at once is quicker than one by one.
inline fn prefetch_names(interfaces: [InterfaceDeclaration], classes: [ClassDeclaration]) {
  for declared in interfaces {
    prefetch(declared.name)
    declared.extends.prefetch(0)
  }

  for declared in classes {
    prefetch(declared.name)
    declared.extends.prefetch(0)
    declared.implements.prefetch(0)
  }

  for declared in classes {
    for name in declared.extends { prefetch(name) }
    for name in declared.implements { prefetch(name) }
  }
}

inline fn prefetch(name: [u8]) {
  name.prefetch(0)
  name.prefetch(name.size - 1)
}

fn refusal(kind: Kind, name: Str, take reason: Reason) -> Refusal { Refusal { kind, name, reason } }

// Orders the last of these names, which are this load's, given the parents of each.
fn parents_first(kind: Kind, names: Names, parent_lists: [[Id]]) -> List<u32> {
  // What's already loaded can't extend anything new, so it can't be on a cycle.
  first = names.size() - parent_lists.size
  inherits = graph.Graph.of(parent_lists, (edit edges, parents) => {
    for parent in parents {
      if parent >= first { edges.add(parent - first) }
    }
  })

  inherits.reverse_toposort() catch cycle {
    path: List<Text> = cycle.nodes.map(at => copy names.at(Id(first + at)))
    fail Refusal { kind, name: path[0], reason: :circular(path) }
  }
}
