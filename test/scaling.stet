// Checks that the time to load a program grows in step with the program and its tables.
import random
import /bench/shapes { Shape }
import /bench/workloads { Module }

const growth = 32

// Quadratic time makes a program up to `growth` times as slow for its size. Cache misses alone make
// it about three times as slow.
const most_slowdown = 8.0

// Gives each class more interfaces.
fn wider(shape: Shape) -> Shape {
  Shape {
    ..shape,
    inherited: shape.inherited * growth,
    own: shape.own * growth,
    bundle_size: shape.bundle_size * growth,
  }
}

// Adds classes, and gives them a larger library to pick from.
fn longer(shape: Shape) -> Shape {
  Shape { ..shape, classes: shape.classes * growth, bundles: shape.bundles * growth }
}

// The microseconds that loading takes for each declaration and each slot.
fn pace(modules: [Module]) -> F64 {
  start = Clock.monotonic()
  registry = workloads.load(modules)
  elapsed = Clock.monotonic() - start
  declarations = modules.sum(module => module.interfaces.size + module.classes.size)
  F64(elapsed.micros()) / F64(declarations + workloads.sizes(registry, modules).slots)
}

fn keeps_pace(shape: Shape, grown: fn(Shape) -> Shape, is_one_load: Bool) -> Bool {
  var small = shape.modules(), large = grown(shape).modules()
  if is_one_load {
    (small, large) = ([workloads.joined(small)], [workloads.joined(large)])
  }

  // A busy machine can slow any one run down, so a program gets three tries.
  for _ in 0..3 {
    slowdown = pace(large) / pace(small)
    Console.print("{slowdown.to_fixed(1)} times as slow for its size: {grown(shape)}")
    if slowdown <= most_slowdown { return true }
  }

  false
}

// A few classes with large tables, which are fairly full.
fn draw_wide(edit rng: random.Rng) -> Shape {
  size = rng.between(800, 1024)
  own = rng.below(size / 2)
  picks = rng.below(2)
  bundle_size = rng.between(1, 64)
  inherited = size - own - picks * bundle_size
  Shape { classes: rng.between(8, 16), inherited, own, bundles: 8, bundle_size, picks }
}

// Many classes with small tables.
fn draw_long(edit rng: random.Rng) -> Shape {
  bundle_size = rng.between(1, 2)
  Shape {
    classes: 400,
    inherited: rng.below(4),
    own: rng.below(3),
    bundles: 20_000 / bundle_size,
    bundle_size,
    picks: rng.between(1, 40 / bundle_size),
  }
}

fn main() -> u8 {
  var verdicts: List<Bool> = [
    // The base fills three quarters of a table, and every child wants the rest.
    keeps_pace(Shape { classes: 12, inherited: 768, own: 256 }, wider, is_one_load: false),
    // Nearly every table has a mask of its own, which stretches over much of the array.
    keeps_pace(Shape { classes: 600, bundles: 30_000, picks: 32 }, longer, is_one_load: false),
  ]

  var rng = random.new(1)
  for round in 0..4 {
    verdicts.push(keeps_pace(draw_wide(edit rng), wider, is_one_load: round % 2 == 0))
    verdicts.push(keeps_pace(draw_long(edit rng), longer, is_one_load: round % 2 == 0))
  }

  if verdicts.has(false) { 1 } else { 0 }
}
