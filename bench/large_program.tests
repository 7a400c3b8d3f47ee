test "the large program has the shape that it's meant to" {
  all = loads(40)
  program = workloads.joined(all)
  expect program.classes.size == 2000 and program.interfaces.size == 400
  expect all.count(load => load.classes.size == 1) == 1000
  expect 45 <= program.classes.sum(class => class.name.size) / 2000 <= 55

  registry = workloads.load(all)
  counts = program.classes.map(declared => {
    registry.blocks(registry.class(declared.name) else panic("it's loaded")).size
  })

  expect counts.count(count => count < 10) >= 1700
  expect counts.count(count => 20 <= count <= 40) == 20
}
