// Checks that a load which means no more than another takes about as long, on drawn programs.
import itables { Registry }
import random
import unix
import /bench/families
import /bench/large_program
import /bench/workloads { Module }

const most_slowdown = 1.5

// Many of these loads are shorter than one wait for a busy processor, so this counts its own time.
fn micros_used() -> Int {
  :ok(user, system, _) = Process.resource_usage() else panic("the processor's time can be read")
  user + system
}

fn time_to_load(edit registry: Registry, loads: [Module]) -> F64 {
  start = micros_used()
  for load in loads { registry.load(load.interfaces, load.classes) }
  F64(micros_used() - start)
}

fn time_to_repeat(edit registry: Registry, loads: [Module]) -> F64 {
  start = micros_used()
  for load in loads {
    registry.load_allowing_repeats(load.interfaces, load.classes)
  }

  F64(micros_used() - start)
}

// A busy machine can slow any one run down, so a comparison gets several tries.
fn keeps_pace(title: Str, slowdown_of_a_try: fn() -> F64 fails itables.Refusal) -> Bool {
  for _ in 0..5 {
    slowdown = slowdown_of_a_try()
    Console.print("{slowdown.to_fixed(2)} times as long: {title}")
    if slowdown <= most_slowdown { return true }
  }

  false
}

fn repeats_keep_pace(title: Str, loads: [Module]) -> Bool {
  keeps_pace("repeating {title}", () => {
    var registry = Registry.new()
    first = time_to_load(edit registry, loads)
    time_to_repeat(edit registry, loads) / first
  })
}

// These have twice as many names to look up, so they're allowed twice the time.
fn doubles_keep_pace(title: Str, loads: [Module]) -> Bool {
  doubled = loads.map(load => workloads.named_twice(load))
  keeps_pace("naming everything twice in {title}", () => {
    var once = Registry.new(), twice = Registry.new()
    allowed = 2.0 * time_to_load(edit once, loads)
    max(time_to_load(edit twice, doubled), time_to_repeat(edit once, doubled)) / allowed
  })
}

fn main() -> u8 {
  var verdicts: List<Bool> = [
    repeats_keep_pace("a large program", large_program.loads(500)),
    repeats_keep_pace("a typical program", workloads.typical(500)),
  ]

  var rng = random.new(1)
  for round in 0..40 {
    family = families.draw(edit rng)
    loads = if round % 2 == 0 { [family.module()] } else { workloads.singly([family.module()]) }
    title = "{family} in {loads.size} loads"
    verdicts.push(repeats_keep_pace(title, loads))
    verdicts.push(doubles_keep_pace(title, loads))
  }

  Console.print("{verdicts.count(verdict => not verdict)} of {verdicts.size} took too long")
  if verdicts.has(false) { 1 } else { 0 }
}
