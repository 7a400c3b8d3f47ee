// Checks the size of the array for chains of classes that load together with their interfaces.
import itables { ClassDeclaration, Registry }
import random
import /bench/chains { in_groups, link, side_by_side }
import /bench/shapes { Shape }
import /bench/workloads { Module }

fn fits(title: Str, loads: [Module], most_slots: Int) -> Bool {
  slots = workloads.load(loads).slots().size
  Console.print("{title}: {slots} slots, where {most_slots} are allowed")
  slots <= most_slots
}

fn is_accepted(title: Str, loads: [Module], slot_limit: Size) -> Bool {
  var registry = Registry.new(slot_limit)
  for load in loads {
    registry.load(load.interfaces, load.classes) catch refusal {
      Console.print("{title}: {refusal}")
      return false
    }
  }

  true
}

// The chains take turns, in order or at random, and each turn loads a run of one chain's classes.
fn taking_turns(edit rng: random.Rng, count: Size, length: Size, added: Size) -> List<Module> {
  run = if rng.chance(0.5) { 1 } else { rng.between(2, 20) }
  var turns = List.filled_by(count * length.ceil_div(run), at => at % count)
  if rng.chance(0.2) { rng.shuffle(edit turns) }

  var depths = List.filled(count, 0)
  turns.map(chain => {
    first = depths[chain]
    depths[chain] = min(first + run, length)
    workloads.joined(List.filled_by(depths[chain] - first, at => link(chain, first + at, added)))
  })
}

// Has the first class of each chain extend this one.
fn under(base: ClassDeclaration, take loads: List<Module>) -> List<Module> {
  for edit load in loads {
    for edit class in load.classes {
      if class.extends.is_empty() { class.extends.push(base.name) }
    }
  }

  loads
}

// Interfaces that load first just get the lowest free numbers, so choosing shouldn't do much worse.
fn is_near_interfaces_first(title: Str, earlier: [Module], loads: [Module]) -> Bool {
  all = workloads.joined(loads)
  apart = [Module { ..all, classes: [] }, Module { ..all, interfaces: [] }]
  fits(title, earlier + loads, workloads.load(earlier + apart).slots().size * 5 / 4)
}

fn drawn_chains_fit(seed: u32) -> Bool {
  var rng = random.new(seed)
  count = if rng.chance(0.7) { 2 << rng.below(9) } else { rng.between(2, 500) }
  added = if rng.chance(0.7) { 1 << rng.below(4) } else { rng.between(1, 12) }
  longest = (2_000_000 / count / added).isqrt()
  length = rng.between(longest / 2, longest)
  title = "draw {seed}, {count} chains of {length} that add {added}"
  match rng.below(3) {
    0 => is_near_interfaces_first(title, [], taking_turns(edit rng, count, length, added))
    1 => {
      loads = in_groups(side_by_side(count, length, added), count * rng.between(1, 6))
      is_near_interfaces_first("{title}, by depths", [], loads)
    }

    else => {
      earlier = workloads.typical(rng.between(1, 200))
      classes = earlier[earlier.size - 1].classes
      loads = under(classes[rng.below(classes.size)], side_by_side(count, length, added))
      is_near_interfaces_first("{title}, under an earlier class", earlier, loads)
    }
  }
}

fn main() -> u8 {
  singly = side_by_side(64, 512)
  var verdicts: List<Bool> = [
    fits("64 chains of 512", singly, 14_000_000),
    fits("the same, a depth at a time", in_groups(singly, 64), 14_000_000),
    is_accepted("the same, under a limit", singly, 20_000_000),
    is_accepted("the same, both ways", in_groups(singly, 64), 20_000_000),
    fits("128 chains of 256", side_by_side(128, 256), 7_000_000),
    fits("256 chains of 32 that add 8", side_by_side(256, 32, added: 8), 1_750_000),
    // These siblings use up every number that ends in four ones, so no chain can keep a low mask.
    is_near_interfaces_first(
      "128 chains of 256, after many siblings",
      Shape { classes: 20_000, inherited: 15, own: 1 }.modules(),
      side_by_side(128, 256),
    ),
  ]

  for seed in u32(0)..60 { verdicts.push(drawn_chains_fit(seed)) }
  if verdicts.has(false) { 1 } else { 0 }
}
