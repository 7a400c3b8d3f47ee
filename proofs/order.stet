// What the search knows as it goes, and why an order rules out a cycle.
part of order

spec fn is_searching(
  parent_lists: [[Id]],
  first: Int,
  marks: [Mark],
  order: [u32],
  path: [Visit],
) -> Bool {
  marks.size == parent_lists.size
    and order.size == marks.count(mark => mark == :done)
    and are_distinct(order)
    and (every at in order { at < marks.size and marks[at] == :done })
    and (every at, mark in marks {
      if mark == :done {
        any each in order { each == at }
      }
    })
    and (every turn, at in order {
      every id in parent_lists[at] {
        id < first or any earlier in 0..turn { first + order[earlier] == id }
      }
    })
    and (every visit in path {
      visit.at < marks.size
        and marks[visit.at] == :on_path
        and every nth, id in parent_lists[visit.at] {
          nth >= visit.next or id < first or (marks.get(id - first) else :unseen) != :unseen
        }
    })
    and (every at, mark in marks {
      if mark == :on_path {
        any visit in path { visit.at == at }
      }
    })
    and (every j in 0..path.size {
      every i in 0..j { path[i].at != path[j].at }
    })
    and every at in 1..path.size { extends(parent_lists, first, path[at - 1].at, path[at].at) }
}

// How many parents the end of the path has yet to look at.
spec fn parents_left(parent_lists: [[Id]], path: [Visit]) -> Int {
  visit = path.last() else return 0
  ids = parent_lists.get(visit.at) else return 0
  ids.size - visit.next
}

spec fn turn_of(order: [u32], at: u32) -> Int { order.find(at) else order.size }

proof fn order_rules_out_cycle(parent_lists: [[Id]], first: Int, order: [u32], path: [u32]) {
  require has_parents_first(parent_lists, first, order)
  claim not is_cycle(parent_lists, first, path)

  if is_cycle(parent_lists, first, path) {
    // Each step goes to an earlier turn, so a path can't come back to where it began.
    prove every child: u32, parent: u32 {
      if extends(parent_lists, first, child, parent) {
        turn_of(order, parent) < turn_of(order, child)
      }
    }

    prove every at in 0..path.size { turn_of(order, path[at]) <= turn_of(order, path[0]) }
  }
}

// If nothing names itself or a later declaration, there's no need to search.
proof fn looking_back_rules_out_cycle(parent_lists: [[Id]], first: Int, path: [u32]) {
  require looks_back(parent_lists, first)
  claim not is_cycle(parent_lists, first, path)

  if is_cycle(parent_lists, first, path) {
    prove every at in 0..path.size { path[at] <= path[0] }
  }
}

pub proof fn order_means_no_cycle(parent_lists: [[Id]], first: Int, order: [u32]) {
  claim if is_order_for(parent_lists, first, order) { not has_cycle(parent_lists, first) }

  if is_order_for(parent_lists, first, order) {
    prove every path: List<u32> { not is_cycle(parent_lists, first, path) } by {
      if order.is_empty() {
        looking_back_rules_out_cycle(parent_lists, first, path)
      } else {
        order_rules_out_cycle(parent_lists, first, order, path)
      }
    }
  }
}
