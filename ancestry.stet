// Searches what a class or an interface inherits from. `parents` has a row for each of its kind.
import ./index { Id }
import ./order
import ./rows { Rows }

// Returns a declaration and all of its ancestors, nearest first.
pub fn lineage(parents: Rows, start: Id) -> Set<Id> {
  var found = Set.of([start]), next = 0
  while next < found.size {
    found.extend(parents.at(found.key_at(next)))
    next += 1
  }

  found
}

// The method at `index` in its owner's list, which has the name at `wanted_at` among those wanted.
pub data Listing { wanted_at: u32, owner: Id, index: u32 }

// Names are followed this many at a time, as the bits of a word.
const group_size = 64

// Finds where the members of a family list the wanted names. One that lists a name hides it in all
// of its ancestors, and those are left out. The family has to have each member's parents.
pub fn unhidden(parents: Rows, lists: Rows, family: Set<Id>, wanted: Set<Id>) -> List<Listing> {
  // Until the end, an owner is known by its position in the family.
  groups = grouped_listings(lists, family, wanted)
  links = parents_within(parents, family)
  parent_lists = List.filled_by(links.size(), member => links.at(member))
  turns = order.parents_first(parent_lists, 0) catch _ { panic("what's loaded isn't circular") }
  var found = List<Listing>()
  for group in groups {
    hidden = hidden_names(parent_lists, turns, group)
    for listing in group {
      if (hidden[listing.owner] & bit_of(listing)) == 0 {
        found.push(Listing { ..listing, owner: family.key_at(listing.owner) })
      }
    }
  }

  found
}

fn parents_within(parents: Rows, family: Set<Id>) -> Rows {
  var links = Rows.new()
  for member in 0..family.size {
    for parent in parents.at(family.key_at(member)) {
      links.push(Id(family.position(parent) else panic("a family has each member's parents")))
    }

    links.end_row()
  }

  links
}

fn grouped_listings(lists: Rows, family: Set<Id>, wanted: Set<Id>) -> List<List<Listing>> {
  var groups = List.filled(wanted.size.ceil_div(group_size), List<Listing>())
  for member in 0..family.size {
    for index, name in lists.at(family.key_at(member)) {
      at = wanted.position(name) else continue
      groups[at / group_size].push(Listing {
        wanted_at: u32(at),
        owner: Id(member),
        index: u32(index),
      })
    }
  }

  groups
}

inline fn bit_of(listing: Listing) -> u64 { u64(1) << (listing.wanted_at % group_size) }

// For each member, the bits of the names that one of its descendants lists. `turns` has parents
// first, so going backward finishes a member before it passes its names on.
fn hidden_names(parent_lists: [[Id]], turns: [u32], group: [Listing]) -> List<u64> {
  var listed = List.filled(turns.size, u64(0)), hidden = List.filled(turns.size, u64(0))
  for listing in group { listed[listing.owner] |= bit_of(listing) }
  for member in reverse turns {
    names = listed[member] | hidden[member]
    for parent in parent_lists[member] { hidden[parent] |= names }
  }

  hidden
}
