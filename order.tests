import graph

// Ids 0 and 1 are from an earlier load. With so few others, many of the graphs have a cycle.
type Parents = List<u8> where it.size <= 2

test "the order or the cycle is the one that the graph library finds" (picks: List<Parents>) {
  lists = picks.map(parents => parents.map(pick => Id(Int(pick) % (picks.size + 2))))
  parent_lists = List.filled_by(lists.size, at => lists[at][..])
  inherits = graph.Graph.of(lists, (edit edges, ids) => {
    for id in ids {
      if id >= 2 { edges.add(id - 2) }
    }
  })

  expected = inherits.reverse_toposort() catch cycle {
    expect parents_first(parent_lists, 2) fails Cycle { positions: cycle.nodes }
    return
  }

  expect parents_first(parent_lists, 2) == expected
}
