// A set of ids that's quickest when they come in rising order, as those of an unchanged script do.
import ./index { Id }

pub type Seen { rising: List<Id> = [], others: Set<Id> = Set() }
  claim every j, id in @rising {
    every i in 0..j { @rising[i] < id }
  }
  claim every id in @others { @rising.last() is some(highest) and id < highest }

pub fn Seen.new() -> Seen {
  claim every id: Id { not result.has(id) }

  Seen {}
}

pub spec fn Seen.has(self, id: Id) -> Bool { @rising.has(id) or @others.has(id) }

// Returns false if the id is here already.
pub inline fn Seen.add(edit self, id: Id) -> Bool {
  claim result == not (old self).has(id)
  claim every other: Id { @has(other) == (other == id or (old self).has(other)) }

  if @rising.last() is some(highest) and id <= highest {
    return @rising[@rising.partition_point(each => each < id)] != id and @others.add(id)
  }

  @rising.push(id)
  true
}
