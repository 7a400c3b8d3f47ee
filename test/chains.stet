// Checks the size of the array for chains of classes that load together with their interfaces.
import itables { Registry }
import /bench/chains { in_groups, side_by_side }
import /bench/workloads { Module }

fn fits(title: Str, loads: [Module], most_slots: Int) -> Bool {
  slots = workloads.load(loads).slots().size
  Console.print("{title}: {slots} slots, where {most_slots} are allowed")
  slots <= most_slots
}

fn is_accepted(title: Str, loads: [Module], slot_limit: Size) -> Bool {
  var registry = Registry.new(slot_limit)
  for load in loads {
    registry.load(load.interfaces, load.classes) catch refusal {
      Console.print("{title}: {refusal}")
      return false
    }
  }

  true
}

fn main() -> u8 {
  singly = side_by_side(64, 512)
  verdicts = [
    fits("64 chains of 512", singly, 14_000_000),
    fits("the same, a depth at a time", in_groups(singly, 64), 14_000_000),
    is_accepted("the same, under a limit", singly, 20_000_000),
    is_accepted("the same, both ways", in_groups(singly, 64), 20_000_000),
    fits("128 chains of 256", side_by_side(128, 256), 7_000_000),
    fits("256 chains of 32 that add 8", side_by_side(256, 32, added: 8), 1_750_000),
  ]

  if verdicts.has(false) { 1 } else { 0 }
}
