// What holds partway through a load, and why undoing one leaves no trace.
part of loaded

pub spec fn Loaded.can_settle(self) -> Bool {
  @interfaces.can_settle_at(@interfaces.list().size)
    and @classes.can_settle_at(@classes.list().size)
    and @methods.names.can_settle_at(@methods.names.list().size)
    and @has_every_interface()
    and @has_every_class()
}

spec fn Loaded.has_every_interface(self) -> Bool {
  count = @interfaces.list().size
  @method_counts.size == count
    and @method_total == @method_counts.sum()
    and @interface_parents.list().size == count
    and @interface_parents.pending().is_empty()
    and @methods.listed.list().size == count
    and (every id, names in @methods.listed.list() { names.size <= @method_counts[id] })
    and every parents in @interface_parents.list() {
      every id in parents { id < count }
    }
}

spec fn Loaded.has_every_class(self) -> Bool {
  count = @classes.list().size
  @class_parents.list().size == count
    and @class_parents.pending().is_empty()
    and @methods.defined.list().size == count
    and @methods.is_whole()
    and every parents in @class_parents.list() {
      every id in parents { id < count }
    }
}

proof fn same_loaded(a: Loaded, b: Loaded) {
  require a.is_whole(), b.is_whole(), a.has_the_same_as(b)
  claim a == b

  same_names(a.interfaces, b.interfaces)
  same_names(a.classes, b.classes)
  same_rows(a.interface_parents, b.interface_parents)
  same_rows(a.class_parents, b.class_parents)
  same_methods(a.methods, b.methods)
}
