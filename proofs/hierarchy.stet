// What holds while a load's classes are being laid out.
part of hierarchy

// Whether the scratch space is clear, and every layout is closed.
spec fn Hierarchy.is_ready(self, interface_parents: [List<Id>]) -> Bool {
  @listed.is_empty()
    and @is_listed.size <= interface_parents.size
    and (every flag in @is_listed { not flag })
    and every layout in @layouts.list() { is_closed(layout, interface_parents) }
}

spec fn are_flagged(listed: [Id], is_listed: [Bool]) -> Bool {
  are_distinct(listed)
    and (every id in listed { id < is_listed.size and is_listed[id] })
    and every id, flag in is_listed {
      not flag or any each in listed { each == id }
    }
}

// Whether the class at this position in the batch has its layout, and so do its parents.
spec fn Hierarchy.has_laid_out(
  self,
  first: Int,
  at: Int,
  batch: Batch,
  interface_parents: [List<Id>],
) -> Bool {
  0 <= at < min(batch.parents.list().size, batch.interfaces.list().size)
    and 0 <= first + at < @layout_of_class.size
    and @layout_of_class[first + at] < @layouts.list().size
    and is_layout_for(
      @layout_of(first + at),
      @layouts_of(batch.parents.list()[at]),
      batch.interfaces.list()[at],
      interface_parents,
    )
}

// The batch's positions, in the order that they're laid out.
spec fn turns_of(batch: Batch) -> List<Int> {
  opaque

  if batch.order.is_empty() {
    range_list(0, batch.parents.list().size)
  } else {
    batch.order.map(at => Int(at))
  }
}

proof fn turns_have_parents_first(batch: Batch, first: Int) {
  spec turns = turns_of(batch)
  spec lists = batch.parents.list()

  require order.is_order_for(lists, first, batch.order)

  claim turns.size == lists.size and are_distinct(turns)
  claim every turn, at in turns {
    0 <= at < lists.size
      and at == if batch.order.is_empty() { turn } else { Int(batch.order[turn]) }
  }

  claim every at in 0..lists.size { turns.has(at) }
  claim every turn, at in turns {
    every id in lists[at] {
      id < first or any earlier in 0..turn { first + turns[earlier] == id }
    }
  }

  if batch.order.is_empty() {
    prove every turn, at in turns {
      every id in lists[at] { id < first or turns[id - first] == id - first }
    }
  }
}

// An interface's parents never change, so more interfaces leave the layouts closed.
pub proof fn stays_whole(hierarchy: Hierarchy, before: [List<Id>], after: [List<Id>]) {
  require hierarchy.is_whole(before), before.is_prefix_of(after)
  claim hierarchy.is_whole(after)
}
