// The lasting record of the declarations. checks.stet adds to it.

part proofs/loaded

import ./declarations {
  ClassDeclaration, InterfaceDeclaration, are_known, block_size, have_sound_methods, is_circular,
}
import ./growth { cut_back }
import ./index { are_distinct }
import ./methods { Methods, same_methods }
import ./names { Names, are_ids_of, same_names }
import ./rows { Rows, once_each, same_rows }

// What's kept of the declarations. An interface's id isn't its number, which is chosen later.
pub data Loaded {
  interfaces: Names = Names.new(),
  method_counts: List<u32> = [],
  method_total: u32 = 0,
  interface_parents: Rows = Rows.new(),
  classes: Names = Names.new(),
  class_parents: Rows = Rows.new(),
  methods: Methods = Methods {},
}

// What holds between loads.
pub spec fn Loaded.is_whole(self) -> Bool {
  @interfaces.is_settled()
    and @classes.is_settled()
    and @methods.names.is_settled()
    and @has_every_interface()
    and @has_every_class()
}

pub spec fn Loaded.starts_with(self, earlier: Loaded) -> Bool {
  earlier.interfaces.list().is_prefix_of(@interfaces.list())
    and earlier.method_counts.is_prefix_of(@method_counts)
    and earlier.interface_parents.list().is_prefix_of(@interface_parents.list())
    and earlier.classes.list().is_prefix_of(@classes.list())
    and earlier.class_parents.list().is_prefix_of(@class_parents.list())
    and @methods.starts_with(earlier.methods)
}

pub spec fn Loaded.has_the_same_as(self, other: Loaded) -> Bool {
  @interfaces.list() == other.interfaces.list()
    and @method_counts == other.method_counts
    and @method_total == other.method_total
    and @interface_parents.list() == other.interface_parents.list()
    and @classes.list() == other.classes.list()
    and @class_parents.list() == other.class_parents.list()
    and @methods.has_the_same_as(other.methods)
}

// Whether a load is sound: no name is declared twice or unknown, the methods fit, and nothing is
// circular.
pub spec fn Loaded.accepts(
  self,
  interfaces: [InterfaceDeclaration],
  classes: [ClassDeclaration],
) -> Bool {
  new_interfaces = interfaces.map(declared => declared.name)
  new_classes = classes.map(declared => declared.name)
  all_interfaces = @interfaces.list() + new_interfaces
  all_classes = @classes.list() + new_classes
  are_distinct(all_interfaces)
    and are_distinct(all_classes)
    and have_sound_methods(interfaces, classes)
    and @method_counts.sum() + interfaces.sum(declared => block_size(declared)) <= u32.max_value()
    and are_known(all_interfaces, interfaces.map(declared => declared.extends))
    and are_known(all_classes, classes.map(declared => declared.extends))
    and are_known(all_interfaces, classes.map(declared => declared.implements))
    and not is_circular(new_interfaces, interfaces.map(declared => declared.extends))
    and not is_circular(new_classes, classes.map(declared => declared.extends))
}

// Whether the counts from `first` on are those of these interfaces.
pub spec fn are_counts_of(counts: [u32], first: Int, interfaces: [InterfaceDeclaration]) -> Bool {
  first >= 0
    and counts.size == first + interfaces.size
    and every at, declared in interfaces { counts[first + at] == block_size(declared) }
}

// Whether this has just the earlier declarations and then these.
pub spec fn Loaded.has_all(
  self,
  earlier: Loaded,
  interfaces: [InterfaceDeclaration],
  classes: [ClassDeclaration],
) -> Bool {
  @interfaces.list() == earlier.interfaces.list() + interfaces.map(declared => declared.name)
    and are_counts_of(@method_counts, earlier.method_counts.size, interfaces)
    and @classes.list() == earlier.classes.list() + classes.map(declared => declared.name)
    and earlier.interfaces.list().size <= @interface_parents.list().size
    and are_ids_of(
      @interfaces.list(),
      @interface_parents.list()[earlier.interfaces.list().size..],
      interfaces.map(declared => once_each(declared.extends)),
    )
    and earlier.classes.list().size <= @class_parents.list().size
    and are_ids_of(
      @classes.list(),
      @class_parents.list()[earlier.classes.list().size..],
      classes.map(declared => once_each(declared.extends)),
    )
    and @methods.has_all(earlier.methods, interfaces, classes)
}

pub type Checkpoint {
  interface_count: Size,
  class_count: Size,
  method_total: u32,
  methods: methods.Checkpoint,
}

pub inline fn Loaded.checkpoint(self) -> Checkpoint {
  Checkpoint {
    interface_count: @interfaces.size(),
    class_count: @classes.size(),
    method_total: @method_total,
    methods: @methods.checkpoint(),
  }
}

pub inline fn Loaded.keep(edit self) {
  proved require @can_settle()
  claim @is_whole() and @has_the_same_as(old self)

  @interfaces.keep()
  @classes.keep()
  @methods.keep()
}

pub fn Loaded.undo(edit self, to: Checkpoint, earlier: ProofOnly<Loaded>) {
  proved require to == earlier.checkpoint() and earlier.is_whole() and @starts_with(earlier)
  claim @is_whole() and @has_the_same_as(earlier)
  claim self == earlier by { same_loaded(self, earlier) }

  cut_back(edit @method_counts, to.interface_count)
  @method_total = to.method_total
  @interface_parents.truncate(to.interface_count)
  @class_parents.truncate(to.class_count)
  @methods.undo(to.methods, proof_only(earlier.methods))

  // The names came first, so they go last. `undo_load` says why that matters.
  @classes.truncate(to.class_count)
  @interfaces.truncate(to.interface_count)
}
