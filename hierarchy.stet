// Works out which interfaces each class has, and in what order.

part proofs/hierarchy

import ./batch { Batch }
import ./growth { cut_back }
import ./index { Id, Index, are_distinct, finish, mix, salts, same_index }
import ./order
import ./rows { Rows, same_rows }

// A layout lists a class's interfaces in the order that their methods have in its method table.
// Classes with the same layout share it, and so share a table. A layout's id is its position.
pub type Hierarchy {
  pub readonly layouts: Rows = Rows.new(),
  pub readonly layout_of_class: List<Id> = [],
  index: Index<List<Id>> = Index.new(),
  // Scratch space for one layout, and a flag for each interface that's in it. Between calls, the
  // list is empty and the flags are false.
  listed: List<Id> = [],
  is_listed: List<Bool> = [],
}
  claim @index.is_for(@layouts.keys()) and @layouts.pending().is_empty()
  claim every id, layout in @layouts.list() { @index.hashes[id] == hash_of(layout) }

pub spec fn Hierarchy.layout_of(self, class: Int) -> List<Id> {
  layout = @layout_of_class.get(class) else return []
  @layouts.list().get(layout) else []
}

// What holds between loads, given each interface's parents.
pub spec fn Hierarchy.is_whole(self, interface_parents: [List<Id>]) -> Bool {
  @is_ready(interface_parents)
    and every layout in @layout_of_class { layout < @layouts.list().size }
}

// Whether a layout lists each interface once, and has all that each of them extends.
pub spec fn is_closed(layout: [Id], interface_parents: [List<Id>]) -> Bool {
  are_distinct(layout) and every id in layout {
    id < interface_parents.size and every parent in interface_parents[id] { layout.has(parent) }
  }
}

// Whether a layout has all that a class inherits or declares, and has a reason for anything else.
pub spec fn is_layout_for(
  layout: [Id],
  inherited: [List<Id>],
  declared: [Id],
  interface_parents: [List<Id>],
) -> Bool {
  opaque

  (inherited.is_empty() or inherited[0].is_prefix_of(layout))
    and (every ids in inherited {
      every id in ids { layout.has(id) }
    })
    and (every id in declared { layout.has(id) })
    and every at, id in layout {
      (any ids in inherited { ids.has(id) }) or declared.has(id) or any earlier in 0..at {
        layout[earlier] < interface_parents.size and interface_parents[layout[earlier]].has(id)
      }
    }
}

pub spec fn Hierarchy.layouts_of(self, classes: [Id]) -> List<List<Id>> {
  classes.map(class => @layout_of(class))
}

pub spec fn Hierarchy.is_settled(self) -> Bool { @index.is_settled() }

pub spec fn Hierarchy.can_settle(self) -> Bool {
  any fewer in 0..=@layouts.list().size { @index.is_sized_for(fewer) }
}

// Whether it has all that it had earlier, and its scratch space is clear.
pub spec fn Hierarchy.starts_with(self, earlier: Hierarchy) -> Bool {
  earlier.layouts.list().is_prefix_of(@layouts.list())
    and earlier.layout_of_class.is_prefix_of(@layout_of_class)
    and earlier.is_listed.is_prefix_of(@is_listed)
    and earlier.listed == @listed
}

pub fn Hierarchy.new() -> Hierarchy {
  claim result.is_whole([])
    and result.is_settled()
    and result.layouts.list().is_empty()
    and result.layout_of_class.is_empty()

  Hierarchy {}
}

pub inline fn Hierarchy.layout(self, class: Id) -> [Id] { @layouts.at(@layout_of_class[class]) }

// Whether one class's layout begins with all of another's.
pub inline fn Hierarchy.begins_as(self, class: Id, other: Id) -> Bool {
  claim result == @layout_of(other).is_prefix_of(@layout_of(class))

  @layout_of_class[class] == @layout_of_class[other] or @layout(class).starts_with(@layout(other))
}

// Returns the layout that has just these interfaces, in this order.
pub fn Hierarchy.find_layout(self, ids: [Id]) -> Id? {
  claim if result is some(layout) { @layouts.list().get(layout) == ids }

  @index.find(hash_of(ids), () => ids, id => @layouts.at(id) == ids, proof_only(@layouts.keys()))
}

pub type Checkpoint { layout_count: Size, class_count: Size, flag_count: Size }

pub inline fn Hierarchy.checkpoint(self) -> Checkpoint {
  Checkpoint {
    layout_count: @layouts.size(),
    class_count: @layout_of_class.size,
    flag_count: @is_listed.size,
  }
}

pub inline fn Hierarchy.keep(edit self) {
  claim if (old self).can_settle() { @is_settled() }
  claim identical(self, Hierarchy { ..old self, index: @index })

  @resize_index()
}

// Gives the index the size that suits the layouts.
inline fn Hierarchy.resize_index(edit self) {
  claim if (old self).can_settle() { @is_settled() }
  claim identical(self, Hierarchy { ..old self, index: @index })

  @index.settle(id => @layouts.at(id), proof_only(@layouts.keys()))
}

pub fn Hierarchy.undo(edit self, to: Checkpoint, earlier: ProofOnly<Hierarchy>) {
  proved require to == earlier.checkpoint() and earlier.is_settled() and @starts_with(earlier)
  claim self == earlier and @is_settled() by { same_rows(@layouts, earlier.layouts) }

  @index.truncate(to.layout_count, id => @layouts.at(id), proof_only(@layouts.keys()))
  @layouts.truncate(to.layout_count)
  cut_back(edit @layout_of_class, to.class_count)
  cut_back(edit @is_listed, to.flag_count)
  @listed.shrink_to_fit()
}

// The tables would pass the limit on slots, once they include that of the load's class at this
// position.
pub data NoRoom { class: Size }

// Lays out a load's classes. Then call `keep` or `undo`, or just `undo` if it fails.
pub fn Hierarchy.add(edit self, batch: Batch, interface_parents: Rows, slot_limit: Size? = none)
    fails NoRoom {
  spec first_class = old @layout_of_class.size
  spec extended = interface_parents.list()
  proved require @is_whole(extended) and batch.interfaces.list().size == batch.parents.list().size
  proved require order.is_order_for(batch.parents.list(), first_class, batch.order)
  claim @starts_with(old self)
  claim if fails { slot_limit is not none }
  claim if succeeds {
    @is_whole(extended)
      and @layout_of_class.size == old @layout_of_class.size + batch.parents.list().size
  }

  claim if succeeds and (old self).is_settled() { @can_settle() }
  claim if succeeds {
    every at, parents in batch.parents.list() {
      is_layout_for(
        @layout_of(first_class + at),
        @layouts_of(parents),
        batch.interfaces.list()[at],
        extended,
      )
    }
  }

  while @is_listed.size < interface_parents.size() {
    invariant @is_ready(extended)

    @is_listed.push(false)
  }

  (first, old_layouts) = (@layout_of_class.size, @layouts.size())
  for at in 0..batch.parents.size() {
    invariant @layout_of_class.size == first + at
      and (old @layout_of_class).is_prefix_of(@layout_of_class)

    @layout_of_class.push(0)

    // The layouts of older parents are often out of the cache, so they're all asked for at once.
    for parent in batch.parents.at(at) {
      if parent < first { @layouts.at(@layout_of_class[parent]).prefetch(0) }
    }
  }

  spec turns = turns_of(batch)
  proof turns_have_parents_first(batch, first)
  for turn in 0..batch.parents.size() {
    invariant @layout_of_class.size == first + turns.size
      and (old @layout_of_class).is_prefix_of(@layout_of_class)
    invariant @is_ready(extended)
      and @is_listed.size == extended.size
      and (old @layouts.list()).is_prefix_of(@layouts.list())
    invariant every done in 0..turn { @has_laid_out(first, turns[done], batch, extended) }
    invariant if (old self).is_settled() { @can_settle() }

    spec before = self
    at = if batch.order.is_empty() { turn } else { Int(batch.order[turn]) }
    layout = @layout_for(batch.parents.at(at), batch.interfaces.at(at), interface_parents)
    @layout_of_class[first + at] = layout

    // Each id in a layout needs a slot of its own. Stopping here keeps the layouts, and all that's
    // worked out from them, in proportion to the limit.
    if slot_limit is some(limit) and @layouts.id_count() > limit { fail NoRoom { class: at } }

    // Growing the index, or undoing that, takes time for every layout. So a load that adds only a
    // few leaves it until it's kept.
    if @layouts.size() - old_layouts > old_layouts / 16 { @resize_index() }

    prove @layouts_of(batch.parents.list()[at]) == before.layouts_of(batch.parents.list()[at])
    prove every done in 0..turn { @has_laid_out(first, turns[done], batch, extended) } by {
      parents = batch.parents.list()[turns[done]]
      prove @layouts_of(parents) == before.layouts_of(parents)
      prove @layout_of(first + turns[done]) == before.layout_of(first + turns[done])
    }
  }

  prove every at in 0..turns.size { @has_laid_out(first, at, batch, extended) }
  prove every class in first..@layout_of_class.size {
    @layout_of_class[class] < @layouts.list().size
  } by {
    prove @has_laid_out(first, class - first, batch, extended)
  }
}

// Lists what a class inherits, then what it declares, and then all that those extend, each once.
// The first parent's interfaces come first, so that they keep their positions.
fn Hierarchy.layout_for(edit self, parents: [Id], declared: [Id], interface_parents: Rows) -> Id {
  spec extended = interface_parents.list()
  spec inherited = (old self).layouts_of(parents)
  proved require @is_ready(extended) and @is_listed.size == extended.size
  proved require every parent in parents {
    parent < @layout_of_class.size and @layout_of_class[parent] < @layouts.list().size
  }

  claim @is_ready(extended) and @is_listed.size == extended.size
  claim (old @layouts.list()).is_prefix_of(@layouts.list())
    and @layout_of_class == old @layout_of_class
  claim @index.group_count() == (old @index).group_count()
  claim result < @layouts.list().size
    and is_layout_for(@layouts.list()[result], inherited, declared, extended)

  if parents is [parent] and declared.is_empty() { return @layout_of_class[parent] }

  for at, parent in parents {
    invariant if at == 0 { @listed.is_empty() } else { inherited[0].is_prefix_of(@listed) }
    invariant every done in 0..at {
      every id in inherited[done] { @listed.has(id) }
    }

    invariant every id in @listed {
      any done in 0..at { inherited[done].has(id) }
    }

    prove inherited[at] == @layouts.list()[@layout_of_class[parent]]
    add_unlisted(edit @listed, edit @is_listed, @layouts.at(@layout_of_class[parent]))
  }

  // An inherited interface came with all that it extends.
  spec from_parents = @listed
  prove is_closed(from_parents, extended)
  var next = @listed.size
  add_unlisted(edit @listed, edit @is_listed, declared)
  while next < @listed.size {
    // Everything before `next` has had its parents listed.
    invariant every done in 0..next {
      every id in extended[@listed[done]] { @listed.has(id) }
    }

    invariant every id in declared { @listed.has(id) }

    invariant every at in from_parents.size..@listed.size {
      declared.has(@listed[at])
        or any earlier in 0..at { extended[@listed[earlier]].has(@listed[at]) }
    }

    add_unlisted(edit @listed, edit @is_listed, interface_parents.at(@listed[next]))
    next += 1
  }

  prove is_closed(@listed, extended)
  for at, id in @listed {
    invariant every each, flag in @is_listed {
      not flag or any later in at..@listed.size { @listed[later] == each }
    }

    @is_listed[id] = false
  }

  layout = @share_listed()
  @listed.clear()
  layout
}

inline fn add_unlisted(edit listed: List<Id>, edit is_listed: [Bool], ids: [Id]) {
  proved require are_flagged(listed, is_listed)
  claim are_flagged(listed, is_listed) and (old listed).is_prefix_of(listed)
  claim every id in ids { listed.has(id) }
  claim every at in old listed.size..listed.size { ids.has(listed[at]) }
  claim if old listed.is_empty() and are_distinct(ids) { listed == ids }

  for id in ids {
    if not replace(edit is_listed[id], true) { listed.push(id) }
  }
}

// Each id is mixed with its place, and not with the hash so far, which it would have to wait for.
inline fn hash_of(layout: [Id]) -> u32 {
  var hash: u64 = 0
  for at, id in layout { hash = hash +% mix(u64(id) ^ salts[0], u64(at) ^ salts[1]) }
  finish(hash)
}

// Returns the layout that has just the listed interfaces, and adds it if it's new.
fn Hierarchy.share_listed(edit self) -> Id {
  claim result < @layouts.list().size and @layouts.list()[result] == @listed
  claim @layouts.list() == old @layouts.list() or @layouts.list() == old @layouts.list() + [@listed]
  claim @listed == old @listed
    and @is_listed == old @is_listed
    and @layout_of_class == old @layout_of_class
    and @index.group_count() == (old @index).group_count()

  hash = hash_of(@listed)
  found =
    @index.find(hash, () => @listed, id => @layouts.at(id) == @listed, proof_only(@layouts.keys()))
  if found is some(shared) { return shared }

  @layouts.add_row(@listed)
  @index.add(hash, () => @listed, proof_only(@layouts.keys()))
  Id(@layouts.size() - 1)
}
