// Checks the declarations of one load, and replaces the names in them with ids.
//
// Declarations are recorded as they're checked, so that each name is looked up in just one place,
// and a refusal takes them out again.
//
// Three kinds of refusal don't come from here. repeats.stet refuses a faulty repeat, loading.stet a
// load that's too large, and bodies.stet a missing or ambiguous method.

part proofs/checks

import ./batch { Batch }
import ./declarations {
  ClassDeclaration, InterfaceDeclaration, Kind, Reason, Refusal, are_known, block_size,
  have_sound_methods, is_among, is_circle, is_circular, is_from_checks,
}
import ./index { Id, are_distinct }
import ./loaded { Loaded, are_counts_of }
import ./names { Names, are_ids_of, is_ids_of }
import ./order
import ./rows { Rows, once_each }

// Records these declarations and fills an empty batch, or else changes nothing. If it succeeds,
// call `loaded.keep` or `loaded.undo`.
pub fn record(
  edit loaded: Loaded,
  edit batch: Batch,
  interfaces: [InterfaceDeclaration],
  classes: [ClassDeclaration],
) fails Refusal {
  proved require loaded.is_whole() and batch.is_empty()
  claim if fails {
    loaded.is_whole()
      and loaded.has_the_same_as(old loaded)
      and loaded == old loaded
      and batch.is_empty()
  }

  claim if fails refused { is_from_checks(refused.reason) }

  // Each earlier name keeps its id.
  claim loaded.starts_with(old loaded)
  claim if succeeds {
    loaded.can_settle()
      and loaded.has_all(old loaded, interfaces, classes)
      and batch.is_for(loaded, classes)
  }

  claim succeeds == (old loaded).accepts(interfaces, classes)

  before = loaded.checkpoint()
  check_and_add(edit loaded, edit batch, interfaces, classes) catch refusal {
    batch.clear()
    loaded.undo(before, proof_only(old loaded))
    fail refusal
  }
}

fn check_and_add(
  edit loaded: Loaded,
  edit batch: Batch,
  interfaces: [InterfaceDeclaration],
  classes: [ClassDeclaration],
) fails Refusal {
  proved require loaded.is_whole() and batch.is_empty()
  claim loaded.starts_with(old loaded)
  claim if fails refused { is_from_checks(refused.reason) }
  claim succeeds == (old loaded).accepts(interfaces, classes)
  claim if succeeds {
    loaded.can_settle()
      and loaded.has_all(old loaded, interfaces, classes)
      and batch.is_for(loaded, classes)
  }

  first_interface = loaded.interfaces.size()
  prefetch_names(interfaces.first_items(prefetch_limit), classes.first_items(prefetch_limit))
  check_method_lists(interfaces, classes)
  name_interfaces(edit loaded, interfaces)
  name_classes(edit loaded.classes, classes)
  interfaces_look_ahead =
    link_interfaces(edit loaded.interface_parents, loaded.interfaces, interfaces)
  classes_look_ahead = link_classes(edit batch, loaded.classes, loaded.interfaces, classes)

  proof same_cycles(
    loaded.interfaces.list(),
    loaded.interface_parents.list()[first_interface..],
    interfaces.map(each => each.name),
    interfaces.map(each => each.extends),
  )

  // Ids and names give the same cycles among the classes too.
  proof same_cycles(
    loaded.classes.list(),
    batch.parents.list(),
    classes.map(each => each.name),
    classes.map(each => each.extends),
  )
  _ = parents_first(
    :interface, loaded.interfaces, loaded.interface_parents, first_interface, interfaces_look_ahead,
  )
  batch.order = parents_first(:class, loaded.classes, batch.parents, 0, classes_look_ahead)
  add_rows(edit loaded.class_parents, batch.parents)
  loaded.methods.add(interfaces, classes)
}

// Checks the names of these declarations and their total of methods as `record` would, but
// records nothing. None of the names may be loaded, so they can only clash with each other.
pub fn check_new_names(
  loaded: Loaded,
  interfaces: [InterfaceDeclaration],
  classes: [ClassDeclaration],
) fails Refusal {
  claim if fails refused {
    is_from_checks(refused.reason) and is_among(refused, interfaces, classes)
  }

  var scratch = Loaded { method_total: loaded.method_total }
  name_interfaces(edit scratch, interfaces)
  name_classes(edit scratch.classes, classes)
}

inline fn add_rows(edit rows: Rows, more: Rows) {
  proved require rows.pending().is_empty()
  claim rows.list() == (old rows).list() + more.list() and rows.pending().is_empty()

  for at in 0..more.size() {
    invariant rows.list() == (old rows).list() + more.list()[..at] and rows.pending().is_empty()

    rows.add_row(more.at(at))
  }
}

pub inline fn check_method_lists(interfaces: [InterfaceDeclaration], classes: [ClassDeclaration])
    fails Refusal {
  claim succeeds == have_sound_methods(interfaces, classes)
  claim if fails refused { refused.reason is :count_and_names | :duplicate_method(_) }

  for declared in interfaces {
    if declared.methods.is_empty() { continue }
    if declared.method_count > 0 { fail refusal(:interface, declared.name, :count_and_names) }
    check_distinct(:interface, declared.name, declared.methods.map(method => method.name))
  }

  for declared in classes {
    if not declared.methods.is_empty() { check_distinct(:class, declared.name, declared.methods) }
  }
}

fn check_distinct(kind: Kind, name: Str, listed: [Text]) fails Refusal {
  claim succeeds == are_distinct(listed)
  claim if fails refused { refused.reason is :duplicate_method(_) }

  var seen = Set<Str>()
  seen.reserve(listed.size)
  for method in listed {
    if not seen.add(method) { fail refusal(kind, name, :duplicate_method(method)) }
  }
}

inline fn name_interfaces(edit loaded: Loaded, interfaces: [InterfaceDeclaration]) fails Refusal {
  spec before = old loaded.interfaces.list()
  spec total = old loaded.method_total + interfaces.sum(declared => block_size(declared))
  proved require loaded.interfaces.is_settled() and loaded.method_counts.size == before.size
  claim succeeds
    == (are_distinct(before + interfaces.map(declared => declared.name))
      and total <= u32.max_value())
  claim if fails refused {
    is_from_checks(refused.reason) and is_among(refused, interfaces, [])
  }

  claim if succeeds and old loaded.method_total == (old loaded.method_counts).sum() {
    loaded.method_total == loaded.method_counts.sum()
  }

  claim identical(loaded.classes, old loaded.classes)
    and identical(loaded.interface_parents, old loaded.interface_parents)
  claim identical(loaded.class_parents, old loaded.class_parents)
    and identical(loaded.methods, old loaded.methods)
  claim before.is_prefix_of(loaded.interfaces.list())
    and (old loaded.method_counts).is_prefix_of(loaded.method_counts)
  claim if succeeds {
    loaded.interfaces.list() == before + interfaces.map(declared => declared.name)
      and are_counts_of(loaded.method_counts, before.size, interfaces)
      and loaded.interfaces.can_settle_at(before.size + interfaces.size)
  }

  loaded.interfaces.make_room(interfaces.size)
  for at, declared in interfaces {
    invariant loaded.interfaces.list() == before + interfaces[..at].map(each => each.name)

    if not loaded.interfaces.add(declared.name) {
      fail refusal(:interface, declared.name, :duplicate)
    }

    loaded.method_total = u32.of(loaded.method_total + block_size(declared))
      else fail refusal(:interface, declared.name, :too_many_methods)
    loaded.method_counts.push(u32(block_size(declared)))
  }
}

inline fn name_classes(edit names: Names, classes: [ClassDeclaration]) fails Refusal {
  spec before = (old names).list()
  proved require names.is_settled()
  claim succeeds == are_distinct(before + classes.map(declared => declared.name))
  claim if fails refused {
    is_from_checks(refused.reason) and is_among(refused, [], classes)
  }

  claim before.is_prefix_of(names.list())
  claim if succeeds {
    names.list() == before + classes.map(declared => declared.name)
      and names.can_settle_at(before.size + classes.size)
  }

  names.make_room(classes.size)
  for at, declared in classes {
    invariant names.list() == before + classes[..at].map(each => each.name)

    if not names.add(declared.name) { fail refusal(:class, declared.name, :duplicate) }
  }
}

// Adds a row of parents for each interface, and returns whether any of them looks ahead.
inline fn link_interfaces(
  edit parents: Rows,
  names: Names,
  interfaces: [InterfaceDeclaration],
) -> Bool fails Refusal {
  spec before = (old parents).list()
  spec extends = interfaces.map(declared => once_each(declared.extends))
  proved require parents.pending().is_empty()
  claim before.is_prefix_of(parents.list())
  claim succeeds == are_known(names.list(), interfaces.map(declared => declared.extends))
  claim if fails refused { is_from_checks(refused.reason) }
  claim if succeeds {
    are_ids_of(names.list(), parents.list()[before.size..], extends)
      and parents.pending().is_empty()
      and (result or order.looks_back(parents.list()[before.size..], before.size))
  }

  first = parents.size()
  var looks_ahead = false
  for at, declared in interfaces {
    invariant before.is_prefix_of(parents.list())
      and parents.list().size == first + at
      and parents.pending().is_empty()
    invariant every done in 0..at {
      is_ids_of(names.list(), parents.list()[first + done], extends[done])
    }

    end = link_parents(edit parents, names, declared.extends) catch unknown {
      fail refusal(:interface, declared.name, :unknown_interface(unknown.name))
    }

    if end > first + at { looks_ahead = true }
  }

  looks_ahead
}

// Adds each class's two rows, and returns whether any of its parents looks ahead.
inline fn link_classes(
  edit batch: Batch,
  class_names: Names,
  interface_names: Names,
  classes: [ClassDeclaration],
) -> Bool fails Refusal {
  spec extends = classes.map(declared => once_each(declared.extends))
  spec implements = classes.map(declared => declared.implements)
  proved require batch.is_empty()
  claim succeeds
    == (are_known(class_names.list(), classes.map(declared => declared.extends))
      and are_known(interface_names.list(), implements))
  claim if fails refused { is_from_checks(refused.reason) }
  claim if succeeds {
    are_ids_of(class_names.list(), batch.parents.list(), extends)
      and are_ids_of(interface_names.list(), batch.interfaces.list(), implements)
      and (result or order.looks_back(batch.parents.list(), class_names.list().size - classes.size))
  }

  first = class_names.size() - classes.size
  var looks_ahead = false
  for at, declared in classes {
    invariant batch.parents.list().size == at and batch.parents.pending().is_empty()
    invariant batch.interfaces.list().size == at and batch.interfaces.pending().is_empty()
    invariant every done in 0..at {
      is_ids_of(class_names.list(), batch.parents.list()[done], extends[done])
    }

    invariant every done in 0..at {
      is_ids_of(interface_names.list(), batch.interfaces.list()[done], implements[done])
    }

    invariant looks_ahead or order.looks_back(batch.parents.list(), first)

    prove extends[at] == once_each(declared.extends) and implements[at] == declared.implements
    end = link_parents(edit batch.parents, class_names, declared.extends) catch unknown {
      fail refusal(:class, declared.name, :unknown_class(unknown.name))
    }

    if end > first + at { looks_ahead = true }
    _ = link(edit batch.interfaces, interface_names, declared.implements) catch unknown {
      fail refusal(:class, declared.name, :unknown_interface(unknown.name))
    }
  }

  looks_ahead
}

data Unknown { name: Text }

// Links as `link` does, but keeps each parent once, so that nothing later pays for a second name.
inline fn link_parents(edit rows: Rows, names: Names, wanted: [Text]) -> Int fails Unknown {
  spec before = (old rows).list()
  proved require rows.pending().is_empty()
  claim before.is_prefix_of(rows.list())
  claim succeeds == every name in wanted { names.list().has(name) }
  claim if succeeds {
    rows.list().size == before.size + 1
      and rows.pending().is_empty()
      and is_ids_of(names.list(), rows.list()[before.size], once_each(wanted))
      and every id in rows.list()[before.size] { id < result }
  }

  end = link(edit rows, names, wanted)
  proof same_once_each(names.list(), rows.list()[before.size], wanted)
  rows.keep_once_each_in_last()
  end
}

// Adds a row with the ids of the wanted names, and returns a number that all of those are below.
inline fn link(edit rows: Rows, names: Names, wanted: [Text]) -> Int fails Unknown {
  spec before = (old rows).list()
  proved require rows.pending().is_empty()
  claim before.is_prefix_of(rows.list())
  claim succeeds == every name in wanted { names.list().has(name) }
  claim if succeeds {
    rows.list().size == before.size + 1
      and rows.pending().is_empty()
      and is_ids_of(names.list(), rows.list()[before.size], wanted)
      and every id in rows.list()[before.size] { id < result }
  }

  var end = 0
  for name in wanted {
    id = names.find(name) else fail Unknown { name }
    rows.push(id)
    end = max(end, Int(id) + 1)
  }

  rows.end_row()
  end
}

// Any more declarations than this would push the first ones out of the cache again.
const prefetch_limit = 256

// Names are scattered in memory, and waiting for all of them at once is quicker than one by one.
inline fn prefetch_names(interfaces: [InterfaceDeclaration], classes: [ClassDeclaration]) {
  for declared in interfaces {
    prefetch(declared.name)
    declared.extends.prefetch(0)
  }

  for declared in classes {
    prefetch(declared.name)
    declared.extends.prefetch(0)
    declared.implements.prefetch(0)
  }

  for declared in classes {
    for name in declared.extends { prefetch(name) }
    for name in declared.implements { prefetch(name) }
  }
}

inline fn prefetch(name: [u8]) {
  name.prefetch(0)
  name.prefetch(name.size - 1)
}

fn refusal(kind: Kind, name: Str, take reason: Reason) -> Refusal { Refusal { kind, name, reason } }

// Orders the last of these names, which are this load's. Their parents start at `first_row`.
inline fn parents_first(
  kind: Kind,
  names: Names,
  parents: Rows,
  first_row: Size,
  looks_ahead: Bool,
) -> List<u32> fails Refusal {
  spec lists = parents.list()[first_row..]
  spec first_id = names.list().size - lists.size
  proved require first_row <= parents.list().size and first_id >= 0
  proved require looks_ahead or order.looks_back(lists, first_id)
  proved require every ids in lists {
    every id in ids { id < names.list().size }
  }

  claim fails == order.has_cycle(lists, first_id)
  claim if fails refused { is_from_checks(refused.reason) }
  claim if succeeds { order.is_order_for(lists, first_id, result) }

  // There can only be a cycle if something extends itself, or what's declared after it.
  proof order.order_means_no_cycle(lists, first_id, [])
  if not looks_ahead { return [] }

  parent_lists = List.filled_by(parents.size() - first_row, at => parents.at(first_row + at))
  prove parent_lists == lists
  first = names.size() - parent_lists.size
  positions = order.parents_first(parent_lists, first) catch cycle {
    path: List<Text> = cycle.positions.map(at => copy names.at(Id(first + at)))
    fail Refusal { kind, name: path[0], reason: :circular(path) }
  }

  proof order.order_means_no_cycle(lists, first_id, positions)
  positions
}
