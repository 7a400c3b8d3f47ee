test "the first of each id is kept, in a short row or a long one" (
  earlier: List<u8>,
  ids: List<u8>,
) {
  row: List<Id> = ids.repeat(each(1, 2, few_ids + 1)).map(id => Id(id))
  var rows = Rows.new()
  rows.add_row(earlier.map(id => Id(id)))
  rows.add_row(row)
  rows.keep_once_each_in_last()
  expect rows.size() == 2 and rows.at(0) == earlier.map(id => Id(id))
  expect rows.at(1) == Set.of(row).keys() and rows.id_count() == earlier.size + rows.at(1).size
}
