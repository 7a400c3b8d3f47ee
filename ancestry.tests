import random

fn rows_of(lists: [List<Id>]) -> Rows {
  var rows = Rows.new()
  for ids in lists { rows.add_row(ids) }
  rows
}

test "a lineage has each ancestor once, nearest first" {
  parents = rows_of([[], [3], [1, 4], [0], [0, 0], [2]])
  expect lineage(parents, 2).keys() == [2, 1, 4, 3, 0]
  expect lineage(parents, 0).keys() == [0]
}

test "the lineages of several declarations have each of them and each ancestor once" {
  parents = rows_of([[], [3], [1, 4], [0], [0, 0], [2]])
  expect lineages(parents, [4, 1, 4]).keys() == [4, 1, 0, 3]
  expect lineages(parents, []).is_empty()
}

test "a name is hidden by any descendant, even if another route leads around that one" {
  parents = rows_of([[], [0], [1], [0, 2]])
  lists = rows_of([[7, 8], [9, 7], [], [5]])
  expect unhidden(parents, lists, lineage(parents, 3), Set.of([8, 7, 6]))
    == [Listing { wanted_at: 0, owner: 0, index: 1 }, Listing { wanted_at: 1, owner: 1, index: 1 }]
}

test "many names at once are found as they are one by one" (seed: u32) {
  var rng = random.new(seed), parents = Rows.new(), lists = Rows.new()
  for id in 0..12 {
    parents.add_row(List.filled_by(min(id, rng.below(4)), _ => Id(rng.below(id))))
    lists.add_row(Set.of(List.filled_by(rng.below(100), _ => Id(rng.below(200)))).keys())
  }

  family = lineage(parents, 11)
  wanted = Set.of(List.filled_by(rng.below(400), _ => Id(rng.below(200))))
  var expected = Set<Listing>()
  for at, name in wanted.keys() {
    owners = family.filter(id => lists.at(id).has(name))
    for owner in owners {
      if owners.any(other => other != owner and lineage(parents, other).has(owner)) { continue }
      index = lists.at(owner).find(name) else panic("it's listed")
      expected.add(Listing { wanted_at: u32(at), owner, index: u32(index) })
    }
  }

  found = unhidden(parents, lists, family, wanted)
  expect found.size == expected.size and Set.of(found) == expected
}
