// Searches what a class or an interface inherits from. `parents` has a row for each of its kind.

part proofs/ancestry

import ./index { Id, are_distinct }
import ./order
import ./rows { Rows }

pub spec fn has_parent(parents: [[Id]], child: Id, parent: Id) -> Bool {
  child < parents.size and parents[child].has(parent)
}

// Declarations of which each extends the next.
pub spec data Line { ids: List<Id> }

pub spec fn is_line(parents: [[Id]], line: Line, from: Id, to: Id) -> Bool {
  ids = line.ids
  ids.size > 1
    and ids[0] == from
    and ids[ids.size - 1] == to
    and every step in 1..ids.size { has_parent(parents, ids[step - 1], ids[step]) }
}

// Whether one declaration extends another, directly or not.
pub spec fn descends(parents: [[Id]], from: Id, to: Id) -> Bool {
  opaque

  any line: Line { is_line(parents, line, from, to) }
}

// Whether one of these declarations is the other one, or descends from it.
pub spec fn leads_to(parents: [[Id]], starts: [Id], to: Id) -> Bool {
  any start in starts { start == to or descends(parents, start, to) }
}

// Returns a declaration and all of its ancestors, nearest first.
pub fn lineage(parents: Rows, start: Id) -> Set<Id> {
  claim result.size > 0 and result.keys()[0] == start
  claim every id: Id {
    result.has(id) == (id == start or descends(parents.list(), start, id))
  }

  lineages(parents, [start])
}

// The same for several declarations at once.
pub fn lineages(parents: Rows, starts: [Id]) -> Set<Id> {
  spec all = parents.list()
  claim starts.is_empty() or (result.size > 0 and result.keys()[0] == starts[0])
  claim every id: Id { result.has(id) == leads_to(all, starts, id) }

  var found = Set.of(starts), next = 0
  while next < found.size {
    invariant every start in starts { found.has(start) }
    invariant every id in found { leads_to(all, starts, id) }
    invariant every child in found.keys()[..next], parent: Id {
      if has_parent(all, child, parent) { found.has(parent) }
    }

    proof leads_to_parents(all, starts, found.keys()[next])
    found.extend(parents.at(found.key_at(next)))
    next += 1
  }

  prove every start in starts, id: Id { not descends(all, start, id) or found.has(id) } by {
    by_descent(all, start, each => found.has(each))
  }

  found
}

// The method at `index` in its owner's list, which has the name at `wanted_at` among those wanted.
pub data Listing { wanted_at: u32, owner: Id, index: u32 }

pub spec fn has_at(lists: [[Id]], owner: Id, index: Int, name: Id) -> Bool {
  owner < lists.size and 0 <= index < lists[owner].size and lists[owner][index] == name
}

pub spec fn lists_name(lists: [[Id]], owner: Id, name: Id) -> Bool {
  any index: u32 { has_at(lists, owner, index, name) }
}

// Names are followed this many at a time, as the bits of a word.
const group_size = 64

// Finds where the members of a family list the wanted names. One that lists a name hides it in all
// of its ancestors, and those are left out. The family has to have each member's parents.
pub fn unhidden(parents: Rows, lists: Rows, family: Set<Id>, wanted: Set<Id>) -> List<Listing> {
  claim are_distinct(result)
  claim every listing: Listing {
    result.has(listing) == is_unhidden(parents.list(), lists.list(), family, wanted.keys(), listing)
  }

  // Until the end, an owner is known by its position in the family.
  groups = grouped_listings(lists, family, wanted)
  links = parents_within(parents, family)
  parent_lists = List.filled_by(links.size(), member => links.at(member))
  found = without_hidden(parent_lists, groups)
  proof hides_the_same(parents.list(), lists.list(), family, wanted.keys(), parent_lists, groups)
  renamed(found, family)
}

pub spec fn is_unhidden(
  parents: [[Id]],
  lists: [[Id]],
  family: Set<Id>,
  wanted: [Id],
  listing: Listing,
) -> Bool {
  listing.wanted_at < wanted.size
    and family.has(listing.owner)
    and has_at(lists, listing.owner, listing.index, wanted[listing.wanted_at])
    and not any other in family {
      lists_name(lists, other, wanted[listing.wanted_at])
        and descends(parents, other, listing.owner)
    }
}

fn renamed(found: [Listing], family: Set<Id>) -> List<Listing> {
  claim if are_distinct(found) { are_distinct(result) }
  claim every listing: Listing {
    result.has(listing) == any member, id in family.keys() {
      id == listing.owner and found.has(Listing { ..listing, owner: Id.wrap(member) })
    }
  }

  found.map(listing => Listing { ..listing, owner: family.key_at(listing.owner) })
}

fn parents_within(parents: Rows, family: Set<Id>) -> Rows {
  claim are_links(parents.list(), family.keys(), result.list(), family.size)

  var links = Rows.new()
  for member in 0..family.size {
    invariant links.pending().is_empty()

    spec before = links.list()
    ids = parents.at(family.key_at(member))
    for at, parent in ids {
      invariant links.list() == before and are_positions(family.keys(), links.pending(), ids[..at])

      links.push(Id(family.position(parent) else panic("a family has each member's parents")))
    }

    links.end_row()
  }

  links
}

fn grouped_listings(lists: Rows, family: Set<Id>, wanted: Set<Id>) -> List<List<Listing>> {
  spec all = lists.list()
  spec members = family.keys()
  spec names = wanted.keys()
  claim are_grouped(result)
  claim every listing: Listing {
    is_among(result, listing) == is_real(all, members, names, listing)
  }

  var groups = List.filled(wanted.size.ceil_div(group_size), List<Listing>())
  for member in 0..family.size {
    invariant are_grouped(groups)
    invariant every listing: Listing {
      is_among(groups, listing)
        == (is_real(all, members, names, listing) and listing.owner < member)
    }

    for index, name in lists.at(family.key_at(member)) {
      invariant every listing: Listing {
        is_among(groups, listing)
          == (is_real(all, members, names, listing)
            and (listing.owner < member or (listing.owner == member and listing.index < index)))
      }

      at = wanted.position(name) else continue
      add_to_group(edit groups, Listing {
        wanted_at: u32(at),
        owner: Id(member),
        index: u32(index),
      })
    }
  }

  groups
}

inline fn add_to_group(edit groups: [List<Listing>], listing: Listing) {
  proved require are_grouped(groups) and not is_among(groups, listing)
  claim are_grouped(groups)
  claim every each: Listing {
    is_among(groups, each) == (is_among(old groups, each) or each == listing)
  }

  groups[listing.wanted_at / group_size].push(listing)
}

fn without_hidden(parent_lists: [[Id]], groups: [List<Listing>]) -> List<Listing> {
  proved require parent_lists.size <= 1 << 32 and are_grouped(groups)
  proved require every ids in parent_lists {
    every id in ids { id < parent_lists.size }
  }

  claim are_distinct(result)
  claim every listing: Listing {
    result.has(listing) == survives(parent_lists, groups, listing)
  }

  turns = order.parents_first(parent_lists, 0) catch _ { panic("what's loaded isn't circular") }
  var found = List<Listing>()
  for nth, group in groups {
    hidden = hidden_names(parent_lists, turns, group)
    for at, listing in group {
      invariant every each: Listing {
        found.has(each)
          == (survives(parent_lists, groups, each)
            and (each.wanted_at / group_size < nth or group[..at].has(each)))
      }

      prove has_bit(hidden[listing.owner], listing.wanted_at % group_size)
        != survives(parent_lists, groups, listing)
      if not has_name(hidden[listing.owner], listing) { found.push(listing) }
    }
  }

  found
}

inline fn has_name(names: u64, listing: Listing) -> Bool {
  claim result == has_bit(names, listing.wanted_at % group_size)

  ((names >> (listing.wanted_at % group_size)) & 1) == 1
}

// For each member, the bits of the names that it lists.
inline fn listed_names(member_count: Size, group: [Listing]) -> List<u64> {
  claim result.size == member_count and every listing in group { listing.owner < member_count }
  claim every member, names in result, bit in 0..group_size {
    has_bit(names, bit) == any listing in group {
      listing.owner == member and listing.wanted_at % group_size == bit
    }
  }

  var listed = List.filled(member_count, u64(0))
  for listing in group {
    listed[listing.owner] |= u64(1) << (listing.wanted_at % group_size)
  }

  listed
}

// For each member, the bits of the names that one of its descendants lists. `turns` has parents
// first, so going backward finishes a member before it passes its names on.
fn hidden_names(parent_lists: [[Id]], turns: [u32], group: [Listing]) -> List<u64> {
  proved require order.has_parents_first(parent_lists, 0, turns)
  claim result.size == parent_lists.size and every listing in group { listing.owner < result.size }
  claim every bit in 0..group_size, member: Id {
    if member < result.size {
      has_bit(result[member], bit) == is_hidden_bit(parent_lists, group, member, bit)
    }
  }

  listed = listed_names(turns.size, group)
  var hidden = List.filled(turns.size, u64(0))
  for turn, member in reverse turns {
    // A bit is only ever set for a name that a descendant lists.
    invariant are_hidden(parent_lists, group, hidden)
    invariant every later in turn..turns.size {
      has_passed_on(parent_lists, listed, hidden, turns[later])
    }

    spec before = hidden
    pass_on(edit hidden, parent_lists[member], listed[member] | hidden[member])
    proof still_hidden(parent_lists, group, listed, before, hidden, member)
  }

  proof all_are_hidden(parent_lists, group, listed, hidden)
  hidden
}

inline fn pass_on(edit hidden: [u64], parents: [Id], names: u64) {
  claim is_passed_on(old hidden, hidden, parents, names)

  for at, parent in parents {
    invariant is_passed_on(old hidden, hidden, parents[..at], names)

    hidden[parent] |= names
  }
}
