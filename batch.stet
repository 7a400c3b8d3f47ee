// One load's scratch space, which carries its classes from the checks to the hierarchy.
import ./declarations { ClassDeclaration }
import ./growth { most_scratch_kept }
import ./loaded { Loaded }
import ./names { are_ids_of }
import ./order
import ./rows { Rows, once_each }

// The classes of a load that has passed the checks.
pub data Batch {
  parents: Rows = Rows.new(),
  interfaces: Rows = Rows.new(),
  // Positions in the batch, with parents first. It's empty if they were declared that way.
  order: List<u32> = [],
}

pub spec fn Batch.is_empty(self) -> Bool { identical(self, Batch {}) }

// Whether it stands for these classes, which are the last that were loaded.
pub spec fn Batch.is_for(self, loaded: Loaded, classes: [ClassDeclaration]) -> Bool {
  are_ids_of(
    loaded.classes.list(),
    @parents.list(),
    classes.map(declared => once_each(declared.extends)),
  )
    and are_ids_of(
      loaded.interfaces.list(),
      @interfaces.list(),
      classes.map(declared => declared.implements),
    )
    and order.is_order_for(@parents.list(), loaded.classes.list().size - classes.size, @order)
}

// Empties the batch for the next load. It keeps its memory, unless that's unusually large.
pub fn Batch.clear(edit self) {
  claim @is_empty()

  if @parents.size() > most_scratch_kept { self = Batch {} }
  @parents.truncate(0)
  @interfaces.truncate(0)
  @order.clear()
}
