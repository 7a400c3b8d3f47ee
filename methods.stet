// Keeps the methods that each declaration names.
import ./declarations { ClassDeclaration, InterfaceDeclaration }
import ./growth { cut_back }
import ./index { Id }
import ./names { Names, is_ids_of, same_names }
import ./rows { Rows, are_below, same_rows }

// Each name is spelled once, and the rows have its id.
pub data Methods {
  names: Names = Names.new(),
  // A row for each interface, which is empty if it only has a count.
  listed: Rows = Rows.new(),
  has_default: List<List<Bool>> = [],
  // A row for each class.
  defined: Rows = Rows.new(),
  is_abstract: List<Bool> = [],
}

pub spec fn Methods.is_whole(self) -> Bool {
  @listed.pending().is_empty()
    and @defined.pending().is_empty()
    and @has_default.size == @listed.list().size
    and @is_abstract.size == @defined.list().size
    and are_below(@listed.list(), @names.list().size)
    and are_below(@defined.list(), @names.list().size)
}

pub spec fn Methods.starts_with(self, earlier: Methods) -> Bool {
  earlier.names.list().is_prefix_of(@names.list())
    and earlier.listed.list().is_prefix_of(@listed.list())
    and earlier.has_default.is_prefix_of(@has_default)
    and earlier.defined.list().is_prefix_of(@defined.list())
    and earlier.is_abstract.is_prefix_of(@is_abstract)
}

pub spec fn Methods.has_the_same_as(self, other: Methods) -> Bool {
  @names.list() == other.names.list()
    and @listed.list() == other.listed.list()
    and @has_default == other.has_default
    and @defined.list() == other.defined.list()
    and @is_abstract == other.is_abstract
}

pub spec fn Methods.has_interface(self, id: Int, declared: InterfaceDeclaration) -> Bool {
  0 <= id < min(@listed.list().size, @has_default.size)
    and is_ids_of(@names.list(), @listed.list()[id], declared.methods.map(method => method.name))
    and @has_default[id] == declared.methods.map(method => method.has_default)
}

pub spec fn Methods.has_class(self, id: Int, declared: ClassDeclaration) -> Bool {
  0 <= id < min(@defined.list().size, @is_abstract.size)
    and is_ids_of(@names.list(), @defined.list()[id], declared.methods)
    and @is_abstract[id] == declared.is_abstract
}

// Whether this has just the earlier declarations' methods and then these.
pub spec fn Methods.has_all(
  self,
  earlier: Methods,
  interfaces: [InterfaceDeclaration],
  classes: [ClassDeclaration],
) -> Bool {
  (first_interface, first_class) = (earlier.listed.list().size, earlier.defined.list().size)
  @listed.list().size == first_interface + interfaces.size
    and @defined.list().size == first_class + classes.size
    and (every at, declared in interfaces { @has_interface(first_interface + at, declared) })
    and every at, declared in classes { @has_class(first_class + at, declared) }
}

pub proof fn same_methods(a: Methods, b: Methods) {
  require a.is_whole(),
    b.is_whole(),
    a.names.is_settled(),
    b.names.is_settled(),
    a.has_the_same_as(b)
  claim a == b

  same_names(a.names, b.names)
  same_rows(a.listed, b.listed)
  same_rows(a.defined, b.defined)
}

pub type Checkpoint { name_count: Size, interface_count: Size, class_count: Size }

pub inline fn Methods.checkpoint(self) -> Checkpoint {
  Checkpoint {
    name_count: @names.size(),
    interface_count: @listed.size(),
    class_count: @defined.size(),
  }
}

// Records a load's methods. Then call `keep` or `undo`.
pub inline fn Methods.add(
  edit self,
  interfaces: [InterfaceDeclaration],
  classes: [ClassDeclaration],
) {
  proved require @is_whole() and @names.is_settled()
  claim @is_whole() and @names.can_settle_at(@names.list().size)
  claim @starts_with(old self) and @has_all(old self, interfaces, classes)

  for at, declared in interfaces {
    invariant @is_whole() and @names.can_settle_at(@names.list().size)
    invariant @starts_with(old self) and @has_all(old self, interfaces[..at], [])

    add_row(edit @listed, edit @names, declared.methods.map(method => method.name))
    @has_default.push(declared.methods.map(method => method.has_default))
  }

  for at, declared in classes {
    invariant @is_whole() and @names.can_settle_at(@names.list().size)
    invariant @starts_with(old self) and @has_all(old self, interfaces, classes[..at])

    add_row(edit @defined, edit @names, declared.methods)
    @is_abstract.push(declared.is_abstract)
  }
}

inline fn add_row(edit rows: Rows, edit names: Names, spellings: [Text]) {
  spec before = (old rows).list()
  proved require rows.pending().is_empty() and names.can_settle_at(names.list().size)
  claim rows.pending().is_empty() and names.can_settle_at(names.list().size)
  claim (old names).list().is_prefix_of(names.list()) and before.is_prefix_of(rows.list())
  claim rows.list().size == before.size + 1
    and is_ids_of(names.list(), rows.list()[before.size], spellings)

  for spelling in spellings { rows.push(names.intern(spelling)) }

  rows.end_row()
}

pub inline fn Methods.keep(edit self) { @names.keep() }

pub fn Methods.undo(edit self, to: Checkpoint, earlier: ProofOnly<Methods>) {
  proved require to == earlier.checkpoint() and earlier.is_whole() and @starts_with(earlier)
  claim @is_whole() and @names.is_settled() and @has_the_same_as(earlier)

  @names.truncate(to.name_count)
  @listed.truncate(to.interface_count)
  cut_back(edit @has_default, to.interface_count)
  @defined.truncate(to.class_count)
  cut_back(edit @is_abstract, to.class_count)
}
