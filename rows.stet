// Lists of ids, kept end to end so that adding one doesn't allocate.
import ./growth { capacity_for }
import ./index { Id }

// A row runs from its bound to the next one. Ids after the last bound are in no row yet.
pub type Rows { ids: List<Id> = [], bounds: List<Size> = [0] }

pub fn Rows.new() -> Rows { Rows {} }

pub inline fn Rows.size(self) -> Size { @bounds.size - 1 }

pub inline fn Rows.at(self, row: Int) -> [Id] { @ids[@bounds[row]..@bounds[row + 1]] }

pub inline fn Rows.push(edit self, id: Id) { @ids.push(id) }

// Makes a row of the ids that were pushed since the last one.
pub inline fn Rows.end_row(edit self) { @bounds.push(@ids.size) }

pub inline fn Rows.add_row(edit self, ids: [Id]) {
  @ids.reserve(capacity_for(@ids.size + ids.size) - @ids.size)
  @ids.extend(ids)
  @end_row()
}

pub inline fn Rows.truncate(edit self, count: Size) {
  @ids.truncate(@bounds[count])
  @bounds.truncate(count + 1)
}
