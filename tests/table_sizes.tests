// Checks that tables stay small on the made-up programs. test/chains.stet has longer chains.
import random
import /bench/chains
import /bench/shapes { Shape }
import /bench/workloads { Module }

// With interfaces numbered in the order of their declarations, this takes 2.14 slots an entry.
test "a typical program's tables are small, and packed closely" {
  modules = workloads.typical(100)
  for loads in [modules, [workloads.joined(modules)]] {
    total = workloads.sizes(workloads.load(loads), modules)
    expect total.slots * 100 <= total.entries * 175
    expect total.array * 100 <= total.slots * 110
  }
}

// Scattered masks have many shapes, which leave more gaps unused.
test "tables for unrelated interfaces are small too" {
  modules = workloads.scattered(2000, 5000, 8)
  total = workloads.sizes(workloads.load(modules), modules)
  expect total.slots <= total.entries * 2 and total.array * 100 <= total.slots * 130
}

// The slots that these modules' tables take, when they load in these pieces.
fn slots(loads: [Module]) -> Int { workloads.sizes(workloads.load(loads), loads).slots }

// An interface that loads without any class just gets the lowest free number.
fn interfaces_first(module: Module) -> List<Module> {
  [Module { ..module, classes: [] }, Module { ..module, interfaces: [] }]
}

test "classes that mix bundles of interfaces get small tables" {
  shape = Shape { classes: 1000, bundles: 50, bundle_size: 32, picks: 2 }
  program = workloads.joined(shape.modules())
  expect slots([program]) <= slots(interfaces_first(program))
}

test "choosing numbers never takes more room than handing them out in order" (seed: u32) {
  var rng = random.new(seed)
  shape = Shape {
    classes: rng.below(100),
    inherited: rng.below(8),
    own: rng.below(3),
    bundles: rng.between(1, 20),
    bundle_size: rng.between(1, 20),
    picks: rng.below(5),
  }

  // An earlier program may leave gaps among the free numbers.
  earlier = workloads.typical(rng.below(4))
  program = workloads.joined(shape.modules())
  expect slots(earlier + [program]) <= slots(earlier + interfaces_first(program))
}

// The slots that a chain's tables take if each is as small as its count of interfaces allows.
fn fewest_slots(length: Size, added: Size) -> Int {
  List.filled_by(length, depth => 1 << ((depth + 1) * added - 1).bit_width()).sum()
}

test "chains get the smallest tables, however many depths load at once" {
  loads = chains.in_groups(chains.side_by_side(16, 32, added: 8), 16 * each(1..8))
  expect slots(loads) == 16 * fewest_slots(32, 8)
}
