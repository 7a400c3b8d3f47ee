// Facts about descent, and why following names as bits finds just those that are hidden.
part of ancestry

// What passes from child to parent holds of every ancestor.
pub proof fn by_descent(parents: [[Id]], from: Id, holds: fn(Id) -> Bool) {
  require every child: Id, parent: Id {
    if has_parent(parents, child, parent) and (child == from or holds(child)) { holds(parent) }
  }

  claim every to: Id {
    if descends(parents, from, to) { holds(to) }
  }

  prove every to: Id, line: Line {
    if is_line(parents, line, from, to) { holds(to) }
  } by {
    prove every step in 1..line.ids.size { holds(line.ids[step]) }
  }
}

pub proof fn reaches_parents(parents: [[Id]], from: Id, child: Id) {
  claim every parent: Id {
    if has_parent(parents, child, parent) and (child == from or descends(parents, from, child)) {
      descends(parents, from, parent)
    }
  } by {
    if child == from {
      prove is_line(parents, Line { ids: [from, parent] }, from, parent)
    } else {
      prove every line: Line {
        if is_line(parents, line, from, child) { descends(parents, from, parent) }
      } by {
        prove is_line(parents, Line { ids: line.ids + [parent] }, from, parent)
      }
    }
  }
}

pub proof fn leads_to_parents(parents: [[Id]], starts: [Id], child: Id) {
  require leads_to(parents, starts, child)
  claim every parent: Id {
    if has_parent(parents, child, parent) { leads_to(parents, starts, parent) }
  }

  if starts.first_where(start => start == child or descends(parents, start, child)) is some(start) {
    reaches_parents(parents, start, child)
  }
}

spec fn are_positions(members: [Id], positions: [Id], ids: [Id]) -> Bool {
  positions.size == ids.size
    and every at, position in positions { position < members.size and members[position] == ids[at] }
}

// Whether these are the parents of the first members, as positions among the members.
spec fn are_links(parents: [[Id]], members: [Id], links: [[Id]], count: Int) -> Bool {
  links.size == count <= members.size and every member, row in links {
    members[member] < parents.size and are_positions(members, row, parents[members[member]])
  }
}

proof fn descends_the_same(parents: [[Id]], members: [Id], links: [[Id]], from: Id) {
  require are_links(parents, members, links, members.size),
    are_distinct(members),
    from < members.size
  claim every to: Id {
    if to < members.size {
      descends(links, from, to) == descends(parents, members[from], members[to])
    }
  }

  prove every child: Id, parent: Id {
    if has_parent(links, child, parent)
        and (child == from or descends(parents, members[from], members[child])) {
      parent < members.size and descends(parents, members[from], members[parent])
    }
  } by {
    reaches_parents(parents, members[from], members[child])
  }

  by_descent(
    links,
    from,
    to => max(from, to) < members.size and descends(parents, members[from], members[to]),
  )

  prove every child: Id, parent: Id {
    if has_parent(links, child, parent) and (child == from or descends(links, from, child)) {
      descends(links, from, parent)
    }
  } by {
    reaches_parents(links, from, child)
  }

  by_descent(parents, members[from], id => any to: Id {
    to < members.size and members[to] == id and descends(links, from, to)
  })
}

spec fn are_grouped(groups: [List<Listing>]) -> Bool {
  every nth, group in groups {
    are_distinct(group) and every listing in group { listing.wanted_at / group_size == nth }
  }
}

spec fn is_among(groups: [List<Listing>], listing: Listing) -> Bool {
  listing.wanted_at / group_size < groups.size
    and groups[listing.wanted_at / group_size].has(listing)
}

// Whether the member at the owner's position has that name at that index.
spec fn is_real(lists: [[Id]], members: [Id], wanted: [Id], listing: Listing) -> Bool {
  listing.owner < members.size
    and listing.wanted_at < wanted.size
    and has_at(lists, members[listing.owner], listing.index, wanted[listing.wanted_at])
}

spec fn survives(links: [[Id]], groups: [List<Listing>], listing: Listing) -> Bool {
  is_among(groups, listing) and not any other: Listing {
    is_among(groups, other)
      and other.wanted_at == listing.wanted_at
      and descends(links, other.owner, listing.owner)
  }
}

proof fn hides_the_same(
  parents: [[Id]],
  lists: [[Id]],
  family: Set<Id>,
  wanted: [Id],
  links: [[Id]],
  groups: [List<Listing>],
) {
  spec members = family.keys()

  require are_links(parents, members, links, members.size), members.size <= 1 << 32

  require every listing: Listing {
    is_among(groups, listing) == is_real(lists, members, wanted, listing)
  }

  claim every listing: Listing {
    survives(links, groups, listing)
      == (listing.owner < members.size and is_unhidden(parents, lists, family, wanted, Listing {
        ..listing,
        owner: members[listing.owner],
      }))
  }

  prove every from: Id, to: Id {
    if from < members.size and to < members.size {
      descends(links, from, to) == descends(parents, members[from], members[to])
    }
  } by {
    descends_the_same(parents, members, links, from)
  }

  prove every other in family, listing: Listing {
    if survives(links, groups, listing) and lists_name(lists, other, wanted[listing.wanted_at]) {
      not descends(parents, other, members[listing.owner])
    }
  } by {
    member = Id(family.position(other) else 0)
    prove every index: u32 {
      has_at(lists, other, index, wanted[listing.wanted_at])
        == is_among(groups, Listing { ..listing, owner: member, index })
    }
  }
}

spec fn is_hidden_bit(links: [[Id]], group: [Listing], member: Id, bit: Int) -> Bool {
  any listing in group {
    listing.wanted_at % group_size == bit and descends(links, listing.owner, member)
  }
}

spec fn are_hidden(links: [[Id]], group: [Listing], hidden: [u64]) -> Bool {
  every bit in 0..group_size, member: Id {
    if member < hidden.size and has_bit(hidden[member], bit) {
      is_hidden_bit(links, group, member, bit)
    }
  }
}

spec fn are_listed(group: [Listing], listed: [u64]) -> Bool {
  every member, names in listed, bit in 0..group_size {
    has_bit(names, bit) == any listing in group {
      listing.owner == member and listing.wanted_at % group_size == bit
    }
  }
}

spec fn is_passed_on(before: [u64], after: [u64], parents: [Id], names: u64) -> Bool {
  before.size == after.size
    and (every parent in parents { parent < after.size })
    and every bit in 0..group_size, member: Id {
      if member < after.size {
        has_bit(after[member], bit)
          == (has_bit(before[member], bit) or (parents.has(member) and has_bit(names, bit)))
      }
    }
}

spec fn has_passed_on(links: [[Id]], listed: [u64], hidden: [u64], child: Id) -> Bool {
  child < min(listed.size, hidden.size) and every bit in 0..group_size, parent: Id {
    if has_parent(links, child, parent)
        and (has_bit(listed[child], bit) or has_bit(hidden[child], bit)) {
      parent < hidden.size and has_bit(hidden[parent], bit)
    }
  }
}

proof fn still_hidden(
  links: [[Id]],
  group: [Listing],
  listed: [u64],
  before: [u64],
  after: [u64],
  child: Id,
) {
  require child < links.size, links.size == listed.size == before.size
  require are_listed(group, listed), are_hidden(links, group, before)
  require is_passed_on(before, after, links[child], listed[child] | before[child])
  claim are_hidden(links, group, after)

  prove every listing in group, parent: Id {
    if has_parent(links, child, parent)
        and (child == listing.owner or descends(links, listing.owner, child)) {
      descends(links, listing.owner, parent)
    }
  } by {
    reaches_parents(links, listing.owner, child)
  }
}

proof fn all_are_hidden(links: [[Id]], group: [Listing], listed: [u64], hidden: [u64]) {
  require links.size == listed.size == hidden.size, are_listed(group, listed)
  require every child: Id {
    if child < links.size { has_passed_on(links, listed, hidden, child) }
  }

  claim every listing in group, member: Id {
    if descends(links, listing.owner, member) {
      member < hidden.size and has_bit(hidden[member], listing.wanted_at % group_size)
    }
  } by {
    bit = Int(listing.wanted_at % group_size)
    prove listing.owner >= listed.size or has_bit(listed[listing.owner], bit)

    by_descent(links, listing.owner, id => id < hidden.size and has_bit(hidden[id], bit))
  }
}
