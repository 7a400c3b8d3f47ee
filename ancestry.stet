// Searches what a class or an interface inherits from. `parents` has a row for each of its kind.
import ./index { Id }
import ./rows { Rows }

// Returns a declaration and all of its ancestors, nearest first.
pub fn lineage(parents: Rows, start: Id) -> Set<Id> {
  var found = Set.of([start]), next = 0
  while next < found.size {
    found.extend(parents.at(found.key_at(next)))
    next += 1
  }

  found
}
