// Keeps the methods that each declaration names.
import ./declarations { ClassDeclaration, InterfaceDeclaration }
import ./index { Id }
import ./names { Names }
import ./rows { Rows }

// Each name is spelled once, and the rows have its id.
pub data Methods {
  names: Names = Names.new(),
  // A row for each interface, which is empty if it only has a count.
  listed: Rows = Rows.new(),
  has_default: List<List<Bool>> = [],
  // A row for each class.
  defined: Rows = Rows.new(),
  is_abstract: List<Bool> = [],
}

pub type Checkpoint { name_count: Size, interface_count: Size, class_count: Size }

pub inline fn Methods.checkpoint(self) -> Checkpoint {
  Checkpoint {
    name_count: @names.size(),
    interface_count: @listed.size(),
    class_count: @defined.size(),
  }
}

// Records a load's methods. Then call `keep` or `undo`.
pub inline fn Methods.add(
  edit self,
  interfaces: [InterfaceDeclaration],
  classes: [ClassDeclaration],
) {
  for declared in interfaces {
    for method in declared.methods { @listed.push(@names.intern(method.name)) }
    @listed.end_row()
    @has_default.push(declared.methods.map(method => method.has_default))
  }

  for declared in classes {
    for name in declared.methods { @defined.push(@names.intern(name)) }
    @defined.end_row()
    @is_abstract.push(declared.is_abstract)
  }
}

pub inline fn Methods.keep(edit self) { @names.keep() }

pub fn Methods.undo(edit self, to: Checkpoint) {
  @names.truncate(to.name_count)
  @listed.truncate(to.interface_count)
  @has_default.truncate(to.interface_count)
  @defined.truncate(to.class_count)
  @is_abstract.truncate(to.class_count)
}
