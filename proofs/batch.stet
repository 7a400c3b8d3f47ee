// What holds partway through a load, and why checking ids is as good as checking names.
part of batch

pub spec fn Loaded.can_settle(self) -> Bool {
  @interfaces.can_settle_at(@interfaces.list().size)
    and @classes.can_settle_at(@classes.list().size)
    and @methods.names.can_settle_at(@methods.names.list().size)
    and @has_every_interface()
    and @has_every_class()
}

spec fn Loaded.has_every_interface(self) -> Bool {
  count = @interfaces.list().size
  @method_counts.size == count
    and @method_total == @method_counts.sum()
    and @interface_parents.list().size == count
    and @interface_parents.pending().is_empty()
    and @methods.listed.list().size == count
    and (every id, names in @methods.listed.list() { names.size <= @method_counts[id] })
    and every parents in @interface_parents.list() {
      every id in parents { id < count }
    }
}

spec fn Loaded.has_every_class(self) -> Bool {
  count = @classes.list().size
  @class_parents.list().size == count
    and @class_parents.pending().is_empty()
    and @methods.defined.list().size == count
    and @methods.is_whole()
    and every parents in @class_parents.list() {
      every id in parents { id < count }
    }
}

proof fn same_loaded(a: Loaded, b: Loaded) {
  require a.is_whole(), b.is_whole(), a.has_the_same_as(b)
  claim a == b

  same_names(a.interfaces, b.interfaces)
  same_names(a.classes, b.classes)
  same_rows(a.interface_parents, b.interface_parents)
  same_rows(a.class_parents, b.class_parents)
  same_methods(a.methods, b.methods)
}

// Names are distinct, so an id comes up again just where its name does.
proof fn same_once_each(names: [Text], ids: [Id], wanted: [Text]) {
  require are_distinct(names), is_ids_of(names, ids, wanted)
  claim is_ids_of(names, once_each(ids), once_each(wanted))

  if ids.size > 0 {
    same_once_each(names, ids[..ids.size - 1], wanted[..ids.size - 1])
  }
}

proof fn same_cycles(all: [Text], rows: [List<Id>], names: [Text], extends: [List<Text>]) {
  spec first = all.size - names.size

  require first >= 0, all[first..] == names, are_distinct(all)
  require rows.size == names.size, are_ids_of(all, rows, extends.map(list => once_each(list)))

  claim order.has_cycle(rows, first) == is_circular(names, extends)

  // Names are distinct, so ids and names give the same edges.
  prove every child in 0..rows.size, parent in 0..rows.size {
    order.extends(rows, first, child, parent) == extends[child].has(names[parent])
  }
}
