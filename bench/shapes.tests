import random

// The slots that these modules' tables take, when they load in these pieces.
fn slots(loads: [Module]) -> Int { workloads.sizes(workloads.load(loads), loads).slots }

// An interface that loads without any class just gets the lowest free number.
fn interfaces_first(module: Module) -> List<Module> {
  [Module { ..module, classes: [] }, Module { ..module, interfaces: [] }]
}

test "classes that mix bundles of interfaces get small tables" {
  shape = Shape { classes: 1000, bundles: 50, bundle_size: 32, picks: 2 }
  program = workloads.joined(shape.modules())
  expect slots([program]) <= slots(interfaces_first(program))
}

test "choosing numbers never takes more room than handing them out in order" (seed: u32) {
  var rng = random.new(seed)
  shape = Shape {
    classes: rng.below(100),
    inherited: rng.below(8),
    own: rng.below(3),
    bundles: rng.between(1, 20),
    bundle_size: rng.between(1, 20),
    picks: rng.below(5),
  }

  // An earlier program may leave gaps among the free numbers.
  earlier = workloads.typical(rng.below(4))
  program = workloads.joined(shape.modules())
  expect slots(earlier + [program]) <= slots(earlier + interfaces_first(program))
}
