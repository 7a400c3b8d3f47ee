// Works out which interfaces each class has, and in what order.
import ./batch { Batch }
import ./index { Id, Index, finish, mix, salts }
import ./rows { Rows }

// A layout lists a class's interfaces in the order that their methods have in its method table.
// Classes with the same layout share it, and so share a table. A layout's id is its position.
pub type Hierarchy {
  pub readonly layouts: Rows = Rows.new(),
  pub readonly layout_of_class: List<Id> = [],
  index: Index<List<Id>> = Index.new(),
  // Scratch space for one layout, and a flag for each interface that's in it. Between calls, the
  // list is empty and the flags are false.
  listed: List<Id> = [],
  is_listed: List<Bool> = [],
}
  claim @index.is_for(@layouts.keys()) and @layouts.pending().is_empty()
  claim every id, layout in @layouts.list() { @index.hashes[id] == hash_of(layout) }

pub fn Hierarchy.new() -> Hierarchy { Hierarchy {} }

pub fn Hierarchy.add(edit self, batch: Batch, interface_parents: Rows) {
  claim @layout_of_class.size == old @layout_of_class.size + batch.parents.list().size
  claim (old @layouts.list()).is_prefix_of(@layouts.list())
  claim every class, layout in old @layout_of_class { @layout_of_class[class] == layout }

  while @is_listed.size < interface_parents.size() { @is_listed.push(false) }
  first = @layout_of_class.size
  for at in 0..batch.parents.size() {
    @layout_of_class.push(0)

    // The layouts of older parents are often out of the cache, so they're all asked for at once.
    for parent in batch.parents.at(at) {
      if parent < first { @layouts.at(@layout_of_class[parent]).prefetch(0) }
    }
  }

  for turn in 0..batch.parents.size() {
    at = if batch.order.is_empty() { turn } else { Int(batch.order[turn]) }
    layout = @layout_for(batch.parents.at(at), batch.interfaces.at(at), interface_parents)
    @layout_of_class[first + at] = layout
  }
}

// Lists what a class inherits, then what it declares, and then all that those extend, each once.
// The first parent's interfaces come first, so that they keep their positions.
fn Hierarchy.layout_for(edit self, parents: [Id], declared: [Id], interface_parents: Rows) -> Id {
  if parents is [parent] and declared.is_empty() { return @layout_of_class[parent] }

  for parent in parents {
    add_unlisted(edit @listed, edit @is_listed, @layouts.at(@layout_of_class[parent]))
  }

  // An inherited interface came with all that it extends.
  var next = @listed.size
  add_unlisted(edit @listed, edit @is_listed, declared)
  while next < @listed.size {
    add_unlisted(edit @listed, edit @is_listed, interface_parents.at(@listed[next]))
    next += 1
  }

  for id in @listed { @is_listed[id] = false }
  layout = @share_listed()
  @listed.clear()
  layout
}

inline fn add_unlisted(edit listed: List<Id>, edit is_listed: [Bool], ids: [Id]) {
  for id in ids {
    if not replace(edit is_listed[id], true) { listed.push(id) }
  }
}

// Each id is mixed with its place, and not with the hash so far, which it would have to wait for.
inline fn hash_of(layout: [Id]) -> u32 {
  var hash: u64 = 0
  for at, id in layout { hash = hash +% mix(u64(id) ^ salts[0], u64(at) ^ salts[1]) }
  finish(hash)
}

// Returns the layout that has just the listed interfaces, and adds it if it's new.
fn Hierarchy.share_listed(edit self) -> Id {
  hash = hash_of(@listed)
  found =
    @index.find(hash, () => @listed, id => @layouts.at(id) == @listed, proof_only(@layouts.keys()))
  if found is some(shared) { return shared }

  @layouts.add_row(@listed)
  @index.add(hash, () => @listed, proof_only(@layouts.keys()))
  @index.settle(id => @layouts.at(id), proof_only(@layouts.keys()))
  Id(@layouts.size() - 1)
}
