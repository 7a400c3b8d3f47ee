// The steps of `Registry.load`, and how a load is then kept or undone.
//
// Each part of a registry is changed in place, and its load ends with either `keep` or `undo`. The
// registry's claims don't hold in between, so a step takes the parts that it needs, and not `self`.
part of itables

// How far each part had got before a load.
type Checkpoint {
  loaded: loaded.Checkpoint,
  hierarchy: hierarchy.Checkpoint,
  numbering: numbering.Checkpoint,
  class_count: Size,
  layout_count: Size,
}

inline fn Registry.checkpoint(self) -> Checkpoint {
  Checkpoint {
    loaded: @loaded.checkpoint(),
    hierarchy: @hierarchy.checkpoint(),
    numbering: @numbering.checkpoint(),
    class_count: @loaded.classes.size(),
    layout_count: @table_of_layout.size,
  }
}

// Gives each new class its layout. That's the batch's last use, so it's cleared even on a failure.
inline fn lay_out(
  edit hierarchy: Hierarchy,
  edit batch: Batch,
  loaded: Loaded,
  slot_limit: Size?,
  earlier: ProofOnly<Registry>,
) fails NoRoom {
  proved require identical(hierarchy, earlier.hierarchy) and loaded.starts_with(earlier.loaded)
  proved require batch.interfaces.list().size == batch.parents.list().size
  proved require order.is_order_for(
    batch.parents.list(),
    hierarchy.layout_of_class.size,
    batch.order,
  )

  proof stays_whole(
    hierarchy,
    earlier.loaded.interface_parents.list(),
    loaded.interface_parents.list(),
  )
  hierarchy.add(batch, loaded.interface_parents, slot_limit) catch no_room {
    batch.clear()
    fail no_room
  }

  batch.clear()
}

// Numbers the new interfaces to suit the layouts that have no table yet.
inline fn choose_numbers(
  edit numbering: Numbering,
  count: Size,
  hierarchy: Hierarchy,
  table_of_layout: [Table],
) {
  numbering.add(count, hierarchy.layouts, table_of_layout.size, ids => {
    table_of_layout.get(try hierarchy.find_layout(ids))?.mask
  })
}

// Finds room for each new layout's table.
fn reserve_tables(
  edit tables: Tables,
  edit table_of_layout: List<Table>,
  edit numbering: Numbering,
  hierarchy: Hierarchy,
  class_count: Size,
) fails NoRoom {
  spec kept = old table_of_layout
  proved require table_of_layout.size <= hierarchy.layouts.list().size
  claim kept.is_prefix_of(table_of_layout)
  claim numbering.numbers == old numbering.numbers and numbering.starts_with(old numbering)
  claim if (old numbering).has_no_users() { numbering.has_no_users() }
  claim tables.keeps(old tables) and tables.slot_limit == old tables.slot_limit
  claim tables.slots == old tables.slots
  claim every earlier: Tables {
    if (old tables).can_go_back_to(earlier) { tables.can_go_back_to(earlier) }
  }

  claim if succeeds {
    table_of_layout.size == hierarchy.layouts.list().size
      and are_reserved(tables, table_of_layout, kept.size, old tables)
  } else {
    tables.slot_limit is not none
  }

  first = table_of_layout.size
  for id in first..hierarchy.layouts.size() {
    // Each table gets slots that were free, so it's apart from all those before it.
    invariant are_reserved(tables, table_of_layout, first, old tables) and tables.keeps(old tables)

    mask = numbering.mask_for(id - first, hierarchy.layouts.at(id))
    table = tables.reserve(mask) else {
      class = hierarchy.layout_of_class.last_items(class_count).find(Id(id))
      fail NoRoom { class: class else panic("a new layout has a new class") }
    }

    table_of_layout.push(table)
  }
}

fn refusal_for_size(class: ClassDeclaration, slot_limit: Size?) -> Refusal {
  limit = slot_limit else panic("only a limit leaves no room")
  Refusal { kind: :class, name: class.name, reason: :too_large(limit) }
}

// Puts every part back as it was. The order matters for memory: what was allocated first is freed
// last, and that's `loaded`. In other orders, the allocator was seen to hold on to 20 MB more after
// a huge load, which test/refusals.sh doesn't allow.
inline fn undo_load(
  edit loaded: Loaded,
  edit hierarchy: Hierarchy,
  edit numbering: Numbering,
  edit table_of_layout: List<Table>,
  edit tables: Tables,
  to: Checkpoint,
  earlier: ProofOnly<Registry>,
) {
  proved require to == earlier.checkpoint() and loaded.starts_with(earlier.loaded)
  proved require hierarchy.starts_with(earlier.hierarchy)
    and numbering.starts_with(earlier.numbering)
  proved require earlier.table_of_layout.is_prefix_of(table_of_layout)
    and tables.can_go_back_to(earlier.tables)
  claim loaded == earlier.loaded
    and hierarchy == earlier.hierarchy
    and numbering == earlier.numbering
  claim table_of_layout == earlier.table_of_layout and tables == earlier.tables

  hierarchy.undo(to.hierarchy, proof_only(earlier.hierarchy))
  numbering.undo(to.numbering, proof_only(earlier.numbering))
  cut_back(edit table_of_layout, to.layout_count)
  tables.undo(proof_only(earlier.tables))
  loaded.undo(to.loaded, proof_only(earlier.loaded))
}

// Ends a load that can no longer be refused, and writes its tables to the array.
inline fn keep_load(
  edit loaded: Loaded,
  edit hierarchy: Hierarchy,
  edit numbering: Numbering,
  table_of_layout: [Table],
  edit tables: Tables,
  since: Checkpoint,
  earlier: ProofOnly<Registry>,
) {
  proved require loaded.can_settle() and loaded.starts_with(earlier.loaded)
  proved require hierarchy.starts_with(earlier.hierarchy)
    and numbering.starts_with(earlier.numbering)
  proved require since.layout_count <= table_of_layout.size == hierarchy.layouts.list().size
  proved require tables.slots == earlier.tables.slots and tables.keeps(earlier.tables)
  proved require are_reserved(tables, table_of_layout, since.layout_count, earlier.tables)

  loaded.keep()
  hierarchy.keep()
  numbering.keep()
  tables.keep()
  fill_tables(
    edit tables,
    table_of_layout,
    since.layout_count,
    hierarchy.layouts,
    numbering.numbers,
    loaded.method_counts,
    proof_only(earlier.tables),
  )
  proof tables_are_kept(
    earlier,
    tables,
    hierarchy.layouts.list(),
    numbering.numbers,
    loaded.method_counts,
  )
}

// Fills the tables of the layouts from `first` on.
fn fill_tables(
  edit tables: Tables,
  table_of_layout: [Table],
  first: Size,
  layouts: Rows,
  numbers: [Number],
  method_counts: [u32],
  earlier: ProofOnly<Tables>,
) {
  proved require first <= table_of_layout.size == layouts.list().size
  proved require tables.slots == earlier.slots and tables.keeps(earlier)
  proved require are_reserved(tables, table_of_layout, first, earlier)
  claim tables.keeps(earlier) and tables.slot_limit == old tables.slot_limit
  claim tables.is_on_trial() == (old tables).is_on_trial()
  claim every id in first..table_of_layout.size {
    tables.holds(table_of_layout[id], layouts.list()[id], numbers, method_counts)
  }

  for id in first..table_of_layout.size {
    invariant every later in id..table_of_layout.size { tables.is_vacant(table_of_layout[later]) }

    spec before = tables
    tables.fill(table_of_layout[id], layouts.at(id), numbers, method_counts)
    prove every done in first..id {
      tables.holds(table_of_layout[done], layouts.list()[done], numbers, method_counts)
    } by {
      is_left_alone(
        before,
        tables,
        table_of_layout[id],
        table_of_layout[done],
        layouts.list()[done],
        numbers,
        method_counts,
      )
    }
  }
}
