// Works out which interfaces each class has, and in what order.
import ./batch { Batch }
import ./index { Id }
import ./rows { Rows }

// A layout lists a class's interfaces in the order that their methods have in its method table.
// Classes with the same layout share it, and so share a table. A layout's id is its position.
pub type Hierarchy {
  pub readonly layouts: Set<List<Id>> = Set(),
  pub readonly layout_of_class: List<Id> = [],
  // Scratch space with a flag for each interface. All are false between calls.
  is_listed: List<Bool> = [],
}

type NewClass { parents: [Id], interfaces: [Id] }

pub fn Hierarchy.new() -> Hierarchy { Hierarchy {} }

pub fn Hierarchy.add(edit self, batch: Batch, interface_parents: Rows) {
  claim @layout_of_class.size >= old @layout_of_class.size
  claim every class, layout in old @layout_of_class { @layout_of_class[class] == layout }

  @is_listed.grow_to(interface_parents.size(), false)

  first = @layout_of_class.size
  @layout_of_class.grow_by(batch.parents.size(), 0)
  for turn in 0..batch.parents.size() {
    at = if batch.order.is_empty() { turn } else { Int(batch.order[turn]) }
    class = NewClass { parents: batch.parents.at(at), interfaces: batch.interfaces.at(at) }
    @layout_of_class[first + at] = @layout_for(class, interface_parents)
  }
}

fn Hierarchy.layout_for(edit self, class: NewClass, interface_parents: Rows) -> Id {
  if class.parents is [parent] and class.interfaces.is_empty() { return @layout_of_class[parent] }

  layout = @all_interfaces(class, interface_parents)
  if @layouts.position(layout) is some(shared) { return Id(shared) }
  @layouts.put(layout)
  Id(@layouts.size - 1)
}

// Lists what a class inherits, then what it declares, and then all that those extend, each once.
// The first parent's interfaces come first, so that they keep their positions.
fn Hierarchy.all_interfaces(edit self, class: NewClass, interface_parents: Rows) -> List<Id> {
  var layout = List<Id>()
  for parent in class.parents {
    add_unlisted(edit layout, edit @is_listed, @layouts.key_at(@layout_of_class[parent]))
  }

  // An inherited interface came with all that it extends.
  var next = layout.size
  add_unlisted(edit layout, edit @is_listed, class.interfaces)
  while next < layout.size {
    add_unlisted(edit layout, edit @is_listed, interface_parents.at(layout[next]))
    next += 1
  }

  for id in layout { @is_listed[id] = false }
  layout
}

fn add_unlisted(edit layout: List<Id>, edit is_listed: [Bool], ids: [Id]) {
  for id in ids {
    if not replace(edit is_listed[id], true) { layout.push(id) }
  }
}
