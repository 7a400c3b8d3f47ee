// Checks the declarations of one load, and replaces the names in them with ids.
//
// Every refusal comes from here. Declarations are recorded as they're checked, so that each name is
// looked up in just one place, and a refusal takes them out again.
import ./declarations { ClassDeclaration, InterfaceDeclaration, Kind, Reason, Refusal }
import ./index { Id }
import ./names { Names, same_names }
import ./order
import ./rows { Rows, same_rows }

// What's kept of the declarations. An interface's id isn't its number, which is chosen later.
pub data Loaded {
  interfaces: Names = Names.new(),
  method_counts: List<u32> = [],
  method_total: u32 = 0,
  interface_parents: Rows = Rows.new(),
  classes: Names = Names.new(),
}

// What holds between loads.
pub spec fn Loaded.is_whole(self) -> Bool {
  @interfaces.is_settled() and @classes.is_settled() and @has_every_interface()
}

spec fn Loaded.can_settle(self) -> Bool {
  @interfaces.can_settle_at(@interfaces.list().size)
    and @classes.can_settle_at(@classes.list().size)
    and @has_every_interface()
}

spec fn Loaded.has_every_interface(self) -> Bool {
  count = @interfaces.list().size
  @method_counts.size == count
    and @interface_parents.list().size == count
    and @interface_parents.pending().is_empty()
}

pub spec fn Loaded.starts_with(self, earlier: Loaded) -> Bool {
  earlier.interfaces.list().is_prefix_of(@interfaces.list())
    and earlier.method_counts.is_prefix_of(@method_counts)
    and earlier.interface_parents.list().is_prefix_of(@interface_parents.list())
    and earlier.classes.list().is_prefix_of(@classes.list())
}

pub spec fn Loaded.has_the_same_as(self, other: Loaded) -> Bool {
  @interfaces.list() == other.interfaces.list()
    and @method_counts == other.method_counts
    and @method_total == other.method_total
    and @interface_parents.list() == other.interface_parents.list()
    and @classes.list() == other.classes.list()
}

pub proof fn same_loaded(a: Loaded, b: Loaded) {
  require a.is_whole(), b.is_whole(), a.has_the_same_as(b)
  claim a == b

  same_names(a.interfaces, b.interfaces)
  same_names(a.classes, b.classes)
  same_rows(a.interface_parents, b.interface_parents)
}

// Whether this has just the earlier declarations and then these.
pub spec fn Loaded.has_all(
  self,
  earlier: Loaded,
  interfaces: [InterfaceDeclaration],
  classes: [ClassDeclaration],
) -> Bool {
  @interfaces.list() == earlier.interfaces.list() + interfaces.map(declared => declared.name)
    and @method_counts == earlier.method_counts + interfaces.map(declared => declared.method_count)
    and @classes.list() == earlier.classes.list() + classes.map(declared => declared.name)
}

// The classes of a load that has passed the checks.
pub data Batch {
  parents: Rows = Rows.new(),
  interfaces: Rows = Rows.new(),
  // Positions in the batch, with parents first. It's empty if they were declared that way.
  order: List<u32> = [],
}

pub spec fn Batch.is_empty(self) -> Bool { identical(self, Batch {}) }

// Empties the batch for the next load. It keeps its memory, unless that's unusually large.
pub fn Batch.clear(edit self) {
  claim @is_empty()

  if @parents.size() > 1024 { self = Batch {} }
  @parents.truncate(0)
  @interfaces.truncate(0)
  @order.clear()
  proof same_rows(@parents, Rows.new())
  proof same_rows(@interfaces, Rows.new())
}

// Records these declarations and fills an empty batch, or else changes nothing.
pub fn Loaded.add(
  edit self,
  edit batch: Batch,
  interfaces: [InterfaceDeclaration],
  classes: [ClassDeclaration],
) fails Refusal {
  proved require @is_whole() and batch.is_empty()
  claim if fails { @has_the_same_as(old self) and batch.is_empty() }

  // Each earlier name keeps its id.
  claim @is_whole() and @starts_with(old self)
  claim if succeeds {
    @has_all(old self, interfaces, classes) and batch.parents.list().size == classes.size
  }

  (interface_count, class_count, method_total) =
    (@interfaces.size(), @classes.size(), @method_total)
  @record(edit batch, interfaces, classes) catch refusal {
    @interfaces.truncate(interface_count)
    @method_counts.truncate(interface_count)
    @method_total = method_total
    @interface_parents.truncate(interface_count)
    @classes.truncate(class_count)
    batch.clear()
    fail refusal
  }

  @interfaces.keep()
  @classes.keep()
}

fn Loaded.record(
  edit self,
  edit batch: Batch,
  interfaces: [InterfaceDeclaration],
  classes: [ClassDeclaration],
) fails Refusal {
  proved require @is_whole() and batch.is_empty()
  claim @starts_with(old self)
  claim if succeeds { @can_settle() and @has_all(old self, interfaces, classes) }
  claim if succeeds { batch.parents.list().size == classes.size }

  first_interface = @interfaces.size()
  prefetch_names(interfaces.first_items(prefetch_limit), classes.first_items(prefetch_limit))
  @name_interfaces(interfaces)
  name_classes(edit @classes, classes)

  // There can only be a cycle if something extends itself, or what's declared after it.
  interfaces_look_ahead = link_interfaces(edit @interface_parents, @interfaces, interfaces)
  classes_look_ahead = batch.link_classes(@classes, @interfaces, classes)
  if interfaces_look_ahead {
    parents = List.filled_by(interfaces.size, at => @interface_parents.at(first_interface + at))
    _ = parents_first(:interface, @interfaces, parents)
  }

  if classes_look_ahead {
    parents = List.filled_by(classes.size, at => batch.parents.at(at))
    batch.order = parents_first(:class, @classes, parents)
  }
}

inline fn Loaded.name_interfaces(edit self, interfaces: [InterfaceDeclaration]) fails Refusal {
  spec before = old @interfaces.list()
  proved require @is_whole()
  claim identical(@classes, old @classes) and identical(@interface_parents, old @interface_parents)
  claim before.is_prefix_of(@interfaces.list())
    and (old @method_counts).is_prefix_of(@method_counts)
  claim if succeeds {
    @interfaces.list() == before + interfaces.map(declared => declared.name)
      and @method_counts == old @method_counts + interfaces.map(declared => declared.method_count)
      and @interfaces.can_settle_at(before.size + interfaces.size)
  }

  @interfaces.make_room(interfaces.size)
  for at, declared in interfaces {
    invariant @interfaces.list() == before + interfaces[..at].map(each => each.name)
    invariant @method_counts == old @method_counts + interfaces[..at].map(each => each.method_count)
    invariant @interfaces.can_settle_at(before.size + interfaces.size)

    if not @interfaces.add(declared.name) { fail refusal(:interface, declared.name, :duplicate) }
    @method_counts.push(declared.method_count)
    @method_total = @method_total.checked_add(declared.method_count)
      else fail refusal(:interface, declared.name, :too_many_methods)
  }
}

inline fn name_classes(edit names: Names, classes: [ClassDeclaration]) fails Refusal {
  spec before = (old names).list()
  proved require names.is_settled()
  claim before.is_prefix_of(names.list())
  claim if succeeds {
    names.list() == before + classes.map(declared => declared.name)
      and names.can_settle_at(before.size + classes.size)
  }

  names.make_room(classes.size)
  for at, declared in classes {
    invariant names.list() == before + classes[..at].map(each => each.name)
    invariant names.can_settle_at(before.size + classes.size)

    if not names.add(declared.name) { fail refusal(:class, declared.name, :duplicate) }
  }
}

// Adds a row of parents for each interface, and returns whether any of them looks ahead.
inline fn link_interfaces(
  edit parents: Rows,
  names: Names,
  interfaces: [InterfaceDeclaration],
) -> Bool fails Refusal {
  spec before = (old parents).list()
  proved require parents.pending().is_empty()
  claim before.is_prefix_of(parents.list())
  claim if succeeds {
    parents.list().size == before.size + interfaces.size and parents.pending().is_empty()
  }

  first = parents.size()
  var looks_ahead = false
  for at, declared in interfaces {
    invariant before.is_prefix_of(parents.list()) and parents.list().size == first + at
    invariant parents.pending().is_empty()

    spec rows = parents.list()
    for name in declared.extends {
      invariant parents.list() == rows

      parent =
        names.find(name) else fail refusal(:interface, declared.name, :unknown_interface(name))
      parents.push(parent)
      if parent >= first + at { looks_ahead = true }
    }

    parents.end_row()
  }

  looks_ahead
}

// Adds each class's two rows, and returns whether any of its parents looks ahead.
inline fn Batch.link_classes(
  edit self,
  class_names: Names,
  interface_names: Names,
  classes: [ClassDeclaration],
) -> Bool fails Refusal {
  proved require @is_empty()
  claim if succeeds { @parents.list().size == classes.size }

  first = class_names.size() - classes.size
  var looks_ahead = false
  for at, declared in classes {
    invariant @parents.list().size == at

    spec rows = @parents.list()
    for name in declared.extends {
      invariant @parents.list() == rows

      parent = class_names.find(name) else fail refusal(:class, declared.name, :unknown_class(name))
      @parents.push(parent)
      if parent >= first + at { looks_ahead = true }
    }

    for name in declared.implements {
      @interfaces.push(
        interface_names.find(name)
          else fail refusal(:class, declared.name, :unknown_interface(name))
      )
    }

    @parents.end_row()
    @interfaces.end_row()
  }

  looks_ahead
}

// Any more declarations than this would push the first ones out of the cache again.
const prefetch_limit = 256

// Names are scattered in memory, and waiting for all of them at once is quicker than one by one.
inline fn prefetch_names(interfaces: [InterfaceDeclaration], classes: [ClassDeclaration]) {
  for declared in interfaces {
    prefetch(declared.name)
    declared.extends.prefetch(0)
  }

  for declared in classes {
    prefetch(declared.name)
    declared.extends.prefetch(0)
    declared.implements.prefetch(0)
  }

  for declared in classes {
    for name in declared.extends { prefetch(name) }
    for name in declared.implements { prefetch(name) }
  }
}

inline fn prefetch(name: [u8]) {
  name.prefetch(0)
  name.prefetch(name.size - 1)
}

fn refusal(kind: Kind, name: Str, take reason: Reason) -> Refusal { Refusal { kind, name, reason } }

// Orders the last of these names, which are this load's, given the parents of each.
fn parents_first(kind: Kind, names: Names, parent_lists: [[Id]]) -> List<u32> {
  first = names.size() - parent_lists.size
  order.parents_first(parent_lists, first) catch cycle {
    path: List<Text> = cycle.positions.map(at => copy names.at(Id(first + at)))
    fail Refusal { kind, name: path[0], reason: :circular(path) }
  }
}
