// The slots that these modules' tables take, when they load in these pieces.
fn slots(loads: [Module]) -> Int { workloads.sizes(workloads.load(loads), loads).slots }

// An interface that loads without any class just gets the lowest free number.
fn interfaces_first(module: Module) -> List<Module> {
  [Module { ..module, classes: [] }, Module { ..module, interfaces: [] }]
}

test "classes that mix bundles of interfaces get small tables" {
  shape = Shape { classes: 1000, bundles: 50, bundle_size: 32, picks: 2 }
  program = workloads.joined(shape.modules())
  expect slots([program]) <= slots(interfaces_first(program))
}
