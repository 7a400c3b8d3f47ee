// Why checking ids is as good as checking names.
part of checks

// Names are distinct, so an id comes up again just where its name does.
proof fn same_once_each(names: [Text], ids: [Id], wanted: [Text]) {
  require are_distinct(names), is_ids_of(names, ids, wanted)
  claim is_ids_of(names, once_each(ids), once_each(wanted))

  if ids.size > 0 {
    same_once_each(names, ids[..ids.size - 1], wanted[..ids.size - 1])
  }
}

proof fn same_cycles(all: [Text], rows: [List<Id>], names: [Text], extends: [List<Text>]) {
  spec first = all.size - names.size

  require first >= 0, all[first..] == names, are_distinct(all)
  require rows.size == names.size, are_ids_of(all, rows, extends.map(list => once_each(list)))

  claim order.has_cycle(rows, first) == is_circular(names, extends)

  // Names are distinct, so ids and names give the same edges.
  prove every child in 0..rows.size, parent in 0..rows.size {
    order.extends(rows, first, child, parent) == extends[child].has(names[parent])
  }
}
