// Lists of ids, kept end to end so that adding one doesn't allocate.
import ./growth { capacity_for, cut_back }
import ./index { Id, Keys, are_distinct }

// A row runs from its bound to the next one. Ids after the last bound are in no row yet.
pub type Rows { ids: List<Id> = [], bounds: List<Size> = [0] }
  claim @bounds.size > 0 and @bounds[0] == 0
  claim every j, bound in @bounds {
    bound <= @ids.size and every i in 0..j { @bounds[i] <= bound }
  }

pub spec fn Rows.list(self) -> List<List<Id>> {
  opaque

  claim result.size == @bounds.size - 1
  claim every row in result { row.size <= @ids.size }

  range_list(0, @bounds.size - 1).map(row => @ids[@bounds[row]..@bounds[row + 1]])
}

pub spec fn Rows.keys(self) -> Keys<List<Id>> { Keys { all: @list() } }

// The ids that are in no row yet.
pub spec fn Rows.pending(self) -> [Id] { @ids[@bounds[@bounds.size - 1]..] }

pub spec fn are_below(rows: [[Id]], end: Int) -> Bool {
  every ids in rows {
    every id in ids { id < end }
  }
}

pub fn Rows.new() -> Rows {
  claim result.list().is_empty() and result.pending().is_empty()

  Rows {}
}

pub inline fn Rows.size(self) -> Size {
  claim result == @list().size

  @bounds.size - 1
}

// How many ids there are in all.
pub inline fn Rows.id_count(self) -> Size { @ids.size }

pub inline fn Rows.at(self, row: Int) -> [Id] {
  claim 0 <= row < @list().size and result == @list()[row]

  @ids[@bounds[row]..@bounds[row + 1]]
}

pub inline fn Rows.push(edit self, id: Id) {
  claim @list() == (old self).list() and @pending() == (old self).pending() + [id]

  @ids.push(id)
}

// Makes a row of the ids that were pushed since the last one.
pub inline fn Rows.end_row(edit self) {
  claim @list() == (old self).list() + [(old self).pending()] and @pending().is_empty()

  @bounds.push(@ids.size)
}

pub inline fn Rows.add_row(edit self, ids: [Id]) {
  claim @list() == (old self).list() + [(old self).pending() + ids] and @pending().is_empty()

  @ids.reserve(capacity_for(@ids.size + ids.size) - @ids.size)
  @ids.extend(ids)
  @end_row()
}

// Leaves just the first of each id in the last row.
pub inline fn Rows.keep_once_each_in_last(edit self) {
  spec before = (old self).list()
  proved require before.size > 0 and @pending().is_empty()
  claim @list() == before.with_item_at(before.size - 1, once_each(before[before.size - 1]))
  claim @pending().is_empty()

  keep_once_each(edit @ids, @bounds[@bounds.size - 2])
  @bounds[@bounds.size - 1] = @ids.size
}

pub inline fn Rows.truncate(edit self, count: Size) {
  claim count <= (old self).list().size
  claim @list() == (old self).list()[..count] and @pending().is_empty()

  cut_back(edit @ids, @bounds[count])
  cut_back(edit @bounds, count + 1)
}

// The first of each item, in order.
pub spec fn once_each<T: Exact + Equal>(items: [T]) -> [T] {
  claim are_distinct(result) and result.first() == items.first()
  claim (every item in result { items.has(item) }) and every item in items { result.has(item) }

  last = items.last() else return []
  earlier = once_each(items[..items.size - 1])
  if earlier.has(last) { earlier } else { earlier + [last] }
}

// Searching this many ids is quicker than making a Set of them.
const few_ids = 32

// Leaves just the first of each id, among those from `first` on.
pub inline fn keep_once_each(edit ids: List<Id>, first: Size) {
  proved require first <= ids.size
  claim ids == (old ids)[..first] + once_each((old ids)[first..])

  count = ids.size - first
  if count < 2 { return }

  var end = first, seen = Set<Id>()
  for at in first..ids.size {
    invariant first <= end <= at and ids.size == old ids.size
    invariant ids[..first] == (old ids)[..first] and ids[at..] == (old ids)[at..]
    invariant ids[first..end] == once_each((old ids)[first..at])
    invariant count <= few_ids or every each: Id { seen.has(each) == ids[first..end].has(each) }

    id = ids[at]
    is_new = if count <= few_ids { not ids[first..end].has(id) } else { seen.add(id) }
    if is_new {
      ids[end] = id
      end += 1
    }
  }

  cut_back(edit ids, end)
}

pub proof fn same_rows(a: Rows, b: Rows) {
  require a.list() == b.list(), a.pending().is_empty(), b.pending().is_empty()
  claim identical(a, b)

  same_first_rows(a, b, a.list().size)
}

proof fn same_first_rows(a: Rows, b: Rows, count: Int) {
  require a.list() == b.list(), 0 <= count <= a.list().size
  claim a.bounds[..count + 1] == b.bounds[..count + 1]
  claim a.ids[..a.bounds[count]] == b.ids[..b.bounds[count]]

  if count > 0 {
    same_first_rows(a, b, count - 1)
    prove a.list()[count - 1] == b.list()[count - 1]
  }
}
