// Checks the declarations of one load, and replaces the names in them with ids.
//
// Every refusal comes from here, unless it's for a load's size or a method's body. Declarations are
// recorded as they're checked, so that each name is looked up in just one place, and a refusal
// takes them out again.

part proofs/batch

import ./declarations {
  ClassDeclaration, InterfaceDeclaration, Kind, Reason, Refusal, are_known, block_size,
  have_sound_methods, is_among, is_circle, is_circular, is_unsound,
}
import ./growth { cut_back, most_scratch_kept }
import ./index { Id, are_distinct }
import ./methods { Methods, same_methods }
import ./names { Names, same_names }
import ./order
import ./rows { Rows, once_each, same_rows }

// What's kept of the declarations. An interface's id isn't its number, which is chosen later.
pub data Loaded {
  interfaces: Names = Names.new(),
  method_counts: List<u32> = [],
  method_total: u32 = 0,
  interface_parents: Rows = Rows.new(),
  classes: Names = Names.new(),
  class_parents: Rows = Rows.new(),
  methods: Methods = Methods {},
}

// What holds between loads.
pub spec fn Loaded.is_whole(self) -> Bool {
  @interfaces.is_settled()
    and @classes.is_settled()
    and @methods.names.is_settled()
    and @has_every_interface()
    and @has_every_class()
}

pub spec fn Loaded.starts_with(self, earlier: Loaded) -> Bool {
  earlier.interfaces.list().is_prefix_of(@interfaces.list())
    and earlier.method_counts.is_prefix_of(@method_counts)
    and earlier.interface_parents.list().is_prefix_of(@interface_parents.list())
    and earlier.classes.list().is_prefix_of(@classes.list())
    and earlier.class_parents.list().is_prefix_of(@class_parents.list())
    and @methods.starts_with(earlier.methods)
}

pub spec fn Loaded.has_the_same_as(self, other: Loaded) -> Bool {
  @interfaces.list() == other.interfaces.list()
    and @method_counts == other.method_counts
    and @method_total == other.method_total
    and @interface_parents.list() == other.interface_parents.list()
    and @classes.list() == other.classes.list()
    and @class_parents.list() == other.class_parents.list()
    and @methods.has_the_same_as(other.methods)
}

// Whether a load is sound: no name is declared twice or unknown, the methods fit, and nothing is
// circular.
pub spec fn Loaded.accepts(
  self,
  interfaces: [InterfaceDeclaration],
  classes: [ClassDeclaration],
) -> Bool {
  new_interfaces = interfaces.map(declared => declared.name)
  new_classes = classes.map(declared => declared.name)
  all_interfaces = @interfaces.list() + new_interfaces
  all_classes = @classes.list() + new_classes
  are_distinct(all_interfaces)
    and are_distinct(all_classes)
    and have_sound_methods(interfaces, classes)
    and @method_counts.sum() + interfaces.sum(declared => block_size(declared)) <= u32.max_value()
    and are_known(all_interfaces, interfaces.map(declared => declared.extends))
    and are_known(all_classes, classes.map(declared => declared.extends))
    and are_known(all_interfaces, classes.map(declared => declared.implements))
    and not is_circular(new_interfaces, interfaces.map(declared => declared.extends))
    and not is_circular(new_classes, classes.map(declared => declared.extends))
}

pub spec fn is_ids_of(names: [Text], ids: [Id], wanted: [Text]) -> Bool {
  ids.size == wanted.size and every at, id in ids { id < names.size and names[id] == wanted[at] }
}

pub spec fn are_ids_of(names: [Text], rows: [List<Id>], wanted: [List<Text>]) -> Bool {
  rows.size == wanted.size and every at, ids in rows { is_ids_of(names, ids, wanted[at]) }
}

// Whether the counts from `first` on are those of these interfaces.
pub spec fn are_counts_of(counts: [u32], first: Int, interfaces: [InterfaceDeclaration]) -> Bool {
  first >= 0
    and counts.size == first + interfaces.size
    and every at, declared in interfaces { counts[first + at] == block_size(declared) }
}

// Whether this has just the earlier declarations and then these.
pub spec fn Loaded.has_all(
  self,
  earlier: Loaded,
  interfaces: [InterfaceDeclaration],
  classes: [ClassDeclaration],
) -> Bool {
  @interfaces.list() == earlier.interfaces.list() + interfaces.map(declared => declared.name)
    and are_counts_of(@method_counts, earlier.method_counts.size, interfaces)
    and @classes.list() == earlier.classes.list() + classes.map(declared => declared.name)
    and earlier.interfaces.list().size <= @interface_parents.list().size
    and are_ids_of(
      @interfaces.list(),
      @interface_parents.list()[earlier.interfaces.list().size..],
      interfaces.map(declared => once_each(declared.extends)),
    )
    and earlier.classes.list().size <= @class_parents.list().size
    and are_ids_of(
      @classes.list(),
      @class_parents.list()[earlier.classes.list().size..],
      classes.map(declared => once_each(declared.extends)),
    )
    and @methods.has_all(earlier.methods, interfaces, classes)
}

// The classes of a load that has passed the checks.
pub data Batch {
  parents: Rows = Rows.new(),
  interfaces: Rows = Rows.new(),
  // Positions in the batch, with parents first. It's empty if they were declared that way.
  order: List<u32> = [],
}

pub spec fn Batch.is_empty(self) -> Bool { identical(self, Batch {}) }

// Whether it stands for these classes, which are the last that were loaded.
pub spec fn Batch.is_for(self, loaded: Loaded, classes: [ClassDeclaration]) -> Bool {
  are_ids_of(
    loaded.classes.list(),
    @parents.list(),
    classes.map(declared => once_each(declared.extends)),
  )
    and are_ids_of(
      loaded.interfaces.list(),
      @interfaces.list(),
      classes.map(declared => declared.implements),
    )
    and order.is_order_for(@parents.list(), loaded.classes.list().size - classes.size, @order)
}

// Empties the batch for the next load. It keeps its memory, unless that's unusually large.
pub fn Batch.clear(edit self) {
  claim @is_empty()

  if @parents.size() > most_scratch_kept { self = Batch {} }
  @parents.truncate(0)
  @interfaces.truncate(0)
  @order.clear()
}

pub type Checkpoint {
  interface_count: Size,
  class_count: Size,
  method_total: u32,
  methods: methods.Checkpoint,
}

pub inline fn Loaded.checkpoint(self) -> Checkpoint {
  Checkpoint {
    interface_count: @interfaces.size(),
    class_count: @classes.size(),
    method_total: @method_total,
    methods: @methods.checkpoint(),
  }
}

pub inline fn Loaded.keep(edit self) {
  proved require @can_settle()
  claim @is_whole() and @has_the_same_as(old self)

  @interfaces.keep()
  @classes.keep()
  @methods.keep()
}

pub fn Loaded.undo(edit self, to: Checkpoint, earlier: ProofOnly<Loaded>) {
  proved require to == earlier.checkpoint() and earlier.is_whole() and @starts_with(earlier)
  claim @is_whole() and @has_the_same_as(earlier)
  claim self == earlier by { same_loaded(self, earlier) }

  cut_back(edit @method_counts, to.interface_count)
  @method_total = to.method_total
  @interface_parents.truncate(to.interface_count)
  @class_parents.truncate(to.class_count)
  @methods.undo(to.methods, proof_only(earlier.methods))

  // The names came first, so they go last. `undo_load` says why that matters.
  @classes.truncate(to.class_count)
  @interfaces.truncate(to.interface_count)
}

// Records these declarations and fills an empty batch, or else changes nothing. If it succeeds,
// call `keep` or `undo`.
pub fn Loaded.add(
  edit self,
  edit batch: Batch,
  interfaces: [InterfaceDeclaration],
  classes: [ClassDeclaration],
) fails Refusal {
  proved require @is_whole() and batch.is_empty()
  claim if fails {
    @is_whole() and @has_the_same_as(old self) and self == old self and batch.is_empty()
  }

  claim if fails refused { is_unsound(refused.reason) }

  // Each earlier name keeps its id.
  claim @starts_with(old self)
  claim if succeeds {
    @can_settle() and @has_all(old self, interfaces, classes) and batch.is_for(self, classes)
  }

  claim succeeds == (old self).accepts(interfaces, classes)

  before = @checkpoint()
  @record(edit batch, interfaces, classes) catch refusal {
    batch.clear()
    @undo(before, proof_only(old self))
    fail refusal
  }
}

fn Loaded.record(
  edit self,
  edit batch: Batch,
  interfaces: [InterfaceDeclaration],
  classes: [ClassDeclaration],
) fails Refusal {
  proved require @is_whole() and batch.is_empty()
  claim @starts_with(old self)
  claim if fails refused { is_unsound(refused.reason) }
  claim succeeds == (old self).accepts(interfaces, classes)
  claim if succeeds {
    @can_settle() and @has_all(old self, interfaces, classes) and batch.is_for(self, classes)
  }

  first_interface = @interfaces.size()
  prefetch_names(interfaces.first_items(prefetch_limit), classes.first_items(prefetch_limit))
  check_method_lists(interfaces, classes)
  @name_interfaces(interfaces)
  name_classes(edit @classes, classes)
  interfaces_look_ahead = link_interfaces(edit @interface_parents, @interfaces, interfaces)
  classes_look_ahead = batch.link_classes(@classes, @interfaces, classes)

  proof same_cycles(
    @interfaces.list(),
    @interface_parents.list()[first_interface..],
    interfaces.map(each => each.name),
    interfaces.map(each => each.extends),
  )

  // Ids and names give the same cycles among the classes too.
  proof same_cycles(
    @classes.list(),
    batch.parents.list(),
    classes.map(each => each.name),
    classes.map(each => each.extends),
  )
  _ = parents_first(
    :interface, @interfaces, @interface_parents, first_interface, interfaces_look_ahead,
  )
  batch.order = parents_first(:class, @classes, batch.parents, 0, classes_look_ahead)
  add_rows(edit @class_parents, batch.parents)
  @methods.add(interfaces, classes)
}

// Checks the names of these declarations and their total of methods as `add` would, but records
// nothing. None of the names may be loaded, so they can only clash with each other.
pub fn Loaded.check_new_names(self, interfaces: [InterfaceDeclaration], classes: [ClassDeclaration])
    fails Refusal {
  claim if fails refused {
    is_unsound(refused.reason) and is_among(refused, interfaces, classes)
  }

  var scratch = Loaded { method_total: @method_total }
  scratch.name_interfaces(interfaces)
  name_classes(edit scratch.classes, classes)
}

inline fn add_rows(edit rows: Rows, more: Rows) {
  proved require rows.pending().is_empty()
  claim rows.list() == (old rows).list() + more.list() and rows.pending().is_empty()

  for at in 0..more.size() {
    invariant rows.list() == (old rows).list() + more.list()[..at] and rows.pending().is_empty()

    rows.add_row(more.at(at))
  }
}

pub inline fn check_method_lists(interfaces: [InterfaceDeclaration], classes: [ClassDeclaration])
    fails Refusal {
  claim succeeds == have_sound_methods(interfaces, classes)
  claim if fails refused { refused.reason is :count_and_names | :duplicate_method(_) }

  for declared in interfaces {
    if declared.methods.is_empty() { continue }
    if declared.method_count > 0 { fail refusal(:interface, declared.name, :count_and_names) }
    check_distinct(:interface, declared.name, declared.methods.map(method => method.name))
  }

  for declared in classes {
    if not declared.methods.is_empty() { check_distinct(:class, declared.name, declared.methods) }
  }
}

fn check_distinct(kind: Kind, name: Str, listed: [Text]) fails Refusal {
  claim succeeds == are_distinct(listed)
  claim if fails refused { refused.reason is :duplicate_method(_) }

  var seen = Set<Str>()
  seen.reserve(listed.size)
  for method in listed {
    if not seen.add(method) { fail refusal(kind, name, :duplicate_method(method)) }
  }
}

inline fn Loaded.name_interfaces(edit self, interfaces: [InterfaceDeclaration]) fails Refusal {
  spec before = old @interfaces.list()
  spec total = old @method_total + interfaces.sum(declared => block_size(declared))
  proved require @interfaces.is_settled() and @method_counts.size == before.size
  claim succeeds
    == (are_distinct(before + interfaces.map(declared => declared.name))
      and total <= u32.max_value())
  claim if fails refused {
    is_unsound(refused.reason) and is_among(refused, interfaces, [])
  }

  claim if succeeds and old @method_total == (old @method_counts).sum() {
    @method_total == @method_counts.sum()
  }

  claim identical(@classes, old @classes) and identical(@interface_parents, old @interface_parents)
  claim identical(@class_parents, old @class_parents) and identical(@methods, old @methods)
  claim before.is_prefix_of(@interfaces.list())
    and (old @method_counts).is_prefix_of(@method_counts)
  claim if succeeds {
    @interfaces.list() == before + interfaces.map(declared => declared.name)
      and are_counts_of(@method_counts, before.size, interfaces)
      and @interfaces.can_settle_at(before.size + interfaces.size)
  }

  @interfaces.make_room(interfaces.size)
  for at, declared in interfaces {
    invariant @interfaces.list() == before + interfaces[..at].map(each => each.name)

    if not @interfaces.add(declared.name) { fail refusal(:interface, declared.name, :duplicate) }
    @method_total = u32.of(@method_total + block_size(declared))
      else fail refusal(:interface, declared.name, :too_many_methods)
    @method_counts.push(u32(block_size(declared)))
  }
}

inline fn name_classes(edit names: Names, classes: [ClassDeclaration]) fails Refusal {
  spec before = (old names).list()
  proved require names.is_settled()
  claim succeeds == are_distinct(before + classes.map(declared => declared.name))
  claim if fails refused {
    is_unsound(refused.reason) and is_among(refused, [], classes)
  }

  claim before.is_prefix_of(names.list())
  claim if succeeds {
    names.list() == before + classes.map(declared => declared.name)
      and names.can_settle_at(before.size + classes.size)
  }

  names.make_room(classes.size)
  for at, declared in classes {
    invariant names.list() == before + classes[..at].map(each => each.name)

    if not names.add(declared.name) { fail refusal(:class, declared.name, :duplicate) }
  }
}

// Adds a row of parents for each interface, and returns whether any of them looks ahead.
inline fn link_interfaces(
  edit parents: Rows,
  names: Names,
  interfaces: [InterfaceDeclaration],
) -> Bool fails Refusal {
  spec before = (old parents).list()
  spec extends = interfaces.map(declared => once_each(declared.extends))
  proved require parents.pending().is_empty()
  claim before.is_prefix_of(parents.list())
  claim succeeds == are_known(names.list(), interfaces.map(declared => declared.extends))
  claim if fails refused { is_unsound(refused.reason) }
  claim if succeeds {
    are_ids_of(names.list(), parents.list()[before.size..], extends)
      and parents.pending().is_empty()
      and (result or order.looks_back(parents.list()[before.size..], before.size))
  }

  first = parents.size()
  var looks_ahead = false
  for at, declared in interfaces {
    invariant before.is_prefix_of(parents.list())
      and parents.list().size == first + at
      and parents.pending().is_empty()
    invariant every done in 0..at {
      is_ids_of(names.list(), parents.list()[first + done], extends[done])
    }

    end = link_parents(edit parents, names, declared.extends) catch unknown {
      fail refusal(:interface, declared.name, :unknown_interface(unknown.name))
    }

    if end > first + at { looks_ahead = true }
  }

  looks_ahead
}

// Adds each class's two rows, and returns whether any of its parents looks ahead.
inline fn Batch.link_classes(
  edit self,
  class_names: Names,
  interface_names: Names,
  classes: [ClassDeclaration],
) -> Bool fails Refusal {
  spec extends = classes.map(declared => once_each(declared.extends))
  spec implements = classes.map(declared => declared.implements)
  proved require @is_empty()
  claim succeeds
    == (are_known(class_names.list(), classes.map(declared => declared.extends))
      and are_known(interface_names.list(), implements))
  claim if fails refused { is_unsound(refused.reason) }
  claim if succeeds {
    are_ids_of(class_names.list(), @parents.list(), extends)
      and are_ids_of(interface_names.list(), @interfaces.list(), implements)
      and (result or order.looks_back(@parents.list(), class_names.list().size - classes.size))
  }

  first = class_names.size() - classes.size
  var looks_ahead = false
  for at, declared in classes {
    invariant @parents.list().size == at and @parents.pending().is_empty()
    invariant @interfaces.list().size == at and @interfaces.pending().is_empty()
    invariant every done in 0..at {
      is_ids_of(class_names.list(), @parents.list()[done], extends[done])
    }

    invariant every done in 0..at {
      is_ids_of(interface_names.list(), @interfaces.list()[done], implements[done])
    }

    invariant looks_ahead or order.looks_back(@parents.list(), first)

    prove extends[at] == once_each(declared.extends) and implements[at] == declared.implements
    end = link_parents(edit @parents, class_names, declared.extends) catch unknown {
      fail refusal(:class, declared.name, :unknown_class(unknown.name))
    }

    if end > first + at { looks_ahead = true }
    _ = link(edit @interfaces, interface_names, declared.implements) catch unknown {
      fail refusal(:class, declared.name, :unknown_interface(unknown.name))
    }
  }

  looks_ahead
}

data Unknown { name: Text }

// Links as `link` does, but keeps each parent once, so that nothing later pays for a second name.
inline fn link_parents(edit rows: Rows, names: Names, wanted: [Text]) -> Int fails Unknown {
  spec before = (old rows).list()
  proved require rows.pending().is_empty()
  claim before.is_prefix_of(rows.list())
  claim succeeds == every name in wanted { names.list().has(name) }
  claim if succeeds {
    rows.list().size == before.size + 1
      and rows.pending().is_empty()
      and is_ids_of(names.list(), rows.list()[before.size], once_each(wanted))
      and every id in rows.list()[before.size] { id < result }
  }

  end = link(edit rows, names, wanted)
  proof same_once_each(names.list(), rows.list()[before.size], wanted)
  rows.keep_once_each_in_last()
  end
}

// Adds a row with the ids of the wanted names, and returns a number that all of those are below.
inline fn link(edit rows: Rows, names: Names, wanted: [Text]) -> Int fails Unknown {
  spec before = (old rows).list()
  proved require rows.pending().is_empty()
  claim before.is_prefix_of(rows.list())
  claim succeeds == every name in wanted { names.list().has(name) }
  claim if succeeds {
    rows.list().size == before.size + 1
      and rows.pending().is_empty()
      and is_ids_of(names.list(), rows.list()[before.size], wanted)
      and every id in rows.list()[before.size] { id < result }
  }

  var end = 0
  for name in wanted {
    id = names.find(name) else fail Unknown { name }
    rows.push(id)
    end = max(end, Int(id) + 1)
  }

  rows.end_row()
  end
}

// Any more declarations than this would push the first ones out of the cache again.
const prefetch_limit = 256

// Names are scattered in memory, and waiting for all of them at once is quicker than one by one.
inline fn prefetch_names(interfaces: [InterfaceDeclaration], classes: [ClassDeclaration]) {
  for declared in interfaces {
    prefetch(declared.name)
    declared.extends.prefetch(0)
  }

  for declared in classes {
    prefetch(declared.name)
    declared.extends.prefetch(0)
    declared.implements.prefetch(0)
  }

  for declared in classes {
    for name in declared.extends { prefetch(name) }
    for name in declared.implements { prefetch(name) }
  }
}

inline fn prefetch(name: [u8]) {
  name.prefetch(0)
  name.prefetch(name.size - 1)
}

fn refusal(kind: Kind, name: Str, take reason: Reason) -> Refusal { Refusal { kind, name, reason } }

// Orders the last of these names, which are this load's. Their parents start at `first_row`.
inline fn parents_first(
  kind: Kind,
  names: Names,
  parents: Rows,
  first_row: Size,
  looks_ahead: Bool,
) -> List<u32> fails Refusal {
  spec lists = parents.list()[first_row..]
  spec first_id = names.list().size - lists.size
  proved require first_row <= parents.list().size and first_id >= 0
  proved require looks_ahead or order.looks_back(lists, first_id)
  proved require every ids in lists {
    every id in ids { id < names.list().size }
  }

  claim fails == order.has_cycle(lists, first_id)
  claim if fails refused { is_unsound(refused.reason) }
  claim if succeeds { order.is_order_for(lists, first_id, result) }

  // There can only be a cycle if something extends itself, or what's declared after it.
  proof order.order_means_no_cycle(lists, first_id, [])
  if not looks_ahead { return [] }

  parent_lists = List.filled_by(parents.size() - first_row, at => parents.at(first_row + at))
  prove parent_lists == lists
  first = names.size() - parent_lists.size
  positions = order.parents_first(parent_lists, first) catch cycle {
    path: List<Text> = cycle.positions.map(at => copy names.at(Id(first + at)))
    fail Refusal { kind, name: path[0], reason: :circular(path) }
  }

  proof order.order_means_no_cycle(lists, first_id, positions)
  positions
}
