// Puts the declarations of one load in an order that has parents first, or finds a cycle.
//
// A declaration is known here by its position in the load, and a parent by its id. The load's ids
// start at `first`. What was loaded before can't extend anything new, so it can't be on a cycle.

part proofs/order

import ./index { Id, are_distinct }

// Each of these positions extends the next, and the last extends the first.
pub data Cycle { positions: List<u32> }

// Whether one declaration names another as its parent.
pub spec fn extends(parent_lists: [[Id]], first: Int, child: Int, parent: Int) -> Bool {
  0 <= child < parent_lists.size
    and 0 <= parent < parent_lists.size
    and any id in parent_lists[child] { id == first + parent }
}

pub spec fn is_cycle(parent_lists: [[Id]], first: Int, path: [u32]) -> Bool {
  path.size > 0
    and (every at in 1..path.size { extends(parent_lists, first, path[at - 1], path[at]) })
    and extends(parent_lists, first, path[path.size - 1], path[0])
}

pub spec fn has_cycle(parent_lists: [[Id]], first: Int) -> Bool {
  any path: List<u32> { is_cycle(parent_lists, first, path) }
}

// Whether each parent was declared earlier than its child.
pub spec fn looks_back(parent_lists: [[Id]], first: Int) -> Bool {
  every at, ids in parent_lists {
    every id in ids { id < first + at }
  }
}

// An empty order stands for the order of declaration.
pub spec fn is_order_for(parent_lists: [[Id]], first: Int, order: [u32]) -> Bool {
  if order.is_empty() {
    looks_back(parent_lists, first)
  } else {
    has_parents_first(parent_lists, first, order)
  }
}

// Whether an order has each position once, and after its parents.
pub spec fn has_parents_first(parent_lists: [[Id]], first: Int, order: [u32]) -> Bool {
  order.size == parent_lists.size
    and are_distinct(order)
    and (every at in order { at < parent_lists.size })
    and (every at in 0..parent_lists.size {
      any each in order { each == at }
    })
    and every turn, at in order {
      every id in parent_lists[at] {
        id < first or any earlier in 0..turn { first + order[earlier] == id }
      }
    }
}

type Mark = unseen | on_path | done

// A declaration on the search's path, and how many of its parents have been looked at.
type Visit { at: u32, next: Size }

// This is a depth-first search with its own stack, so a deep hierarchy can't overflow the real one.
pub fn parents_first(parent_lists: [[Id]], first: Size) -> List<u32> fails Cycle {
  proved require parent_lists.size <= 1 << 32
  proved require every ids in parent_lists {
    every id in ids { id < first + parent_lists.size }
  }

  claim never panics
  claim terminates
  claim if succeeds { has_parents_first(parent_lists, first, result) }
  claim if fails cycle { is_cycle(parent_lists, first, cycle.positions) }

  var marks = List.filled(parent_lists.size, Mark.unseen), order = List<u32>(), path = List<Visit>()
  order.reserve(marks.size)
  for root in 0..parent_lists.size {
    invariant path.is_empty() and is_searching(parent_lists, first, marks, order, path)

    if marks[root] == :done { continue }
    marks[root] = :on_path
    path.push(Visit { at: u32(root), next: 0 })
    while path.last() is some(visit) {
      decreases (marks.count(mark => mark == :unseen), path.size, parents_left(parent_lists, path))
      invariant is_searching(parent_lists, first, marks, order, path)
      invariant marks[root] != :unseen and every at in 0..root { marks[at] == :done }

      Visit { at, next } = visit
      if parent_lists[at].get(next) is some(id) {
        path[path.size - 1].next += 1
        if id >= first and marks[id - first] == :unseen {
          marks[id - first] = :on_path
          path.push(Visit { at: u32(id - first), next: 0 })
        }

        continue
      }

      // Each parent is done by now, unless it led here.
      for nth, id in parent_lists[at] {
        invariant every earlier in parent_lists[at][..nth] {
          earlier < first or marks.get(earlier - first) == :done
        }

        if id >= first and marks[id - first] != :done {
          from = path.find_where(each => first + each.at == id) else panic("it's on the path")
          fail Cycle { positions: path[from..].map(each => each.at) }
        }
      }

      marks[at] = :done
      order.push(at)
      _ = path.pop()
    }
  }

  order
}
