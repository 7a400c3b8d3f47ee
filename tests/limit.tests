// Tries limits at the very edge, on programs with wide tables and large loads.
import itables { Refusal, Registry }
import random
import /bench/shapes { Shape }
import /bench/workloads { Module }

// Loads these in order, under a limit that's exactly the final length, and one that's a slot less.
fn try_at_the_edge(modules: [Module]) {
  length = workloads.load(modules).slots().size
  var unlimited = Registry.new(), exact = Registry.new(length), short = Registry.new(length - 1)
  for module in modules {
    unlimited.load(module.interfaces, module.classes)
    exact.load(module.interfaces, module.classes)
    expect exact.slots() == unlimited.slots()
    if unlimited.slots().size == length {
      before = copy short
      expect short.load(module.interfaces, module.classes) fails Refusal {
        reason: :too_large(_),
        ..,
      }

      expect short == before
      return
    }

    short.load(module.interfaces, module.classes)
  }
}

test "the benchmarks' programs fit in just their own length" {
  try_at_the_edge(workloads.typical(30))
  try_at_the_edge([workloads.joined(workloads.typical(120))])
  try_at_the_edge(workloads.singly(workloads.scattered(2000, 100, each(8, 32))))
}

test "drawn programs fit in just their own length" (seed: u32) {
  var rng = random.new(seed)
  modules = Shape {
    classes: rng.below(20),
    inherited: rng.below(100),
    own: rng.below(10),
    bundles: rng.between(1, 40),
    bundle_size: rng.between(1, 10),
    picks: rng.below(5),
  }.modules()

  split = rng.below(modules.size)
  try_at_the_edge(modules[..split] + [workloads.joined(modules[split..])])
}
