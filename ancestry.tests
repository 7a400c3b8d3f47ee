fn rows_of(lists: [List<Id>]) -> Rows {
  var rows = Rows.new()
  for ids in lists { rows.add_row(ids) }
  rows
}

test "a lineage has each ancestor once, nearest first" {
  parents = rows_of([[], [3], [1, 4], [0], [0, 0], [2]])
  expect lineage(parents, 2).keys() == [2, 1, 4, 3, 0]
  expect lineage(parents, 0).keys() == [0]
}
