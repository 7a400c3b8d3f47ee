// Checks that the time to load a program grows in step with the program and its tables.
import itables { ClassDeclaration, InterfaceDeclaration }
import /bench/workloads { Module }

// A large program misses the cache more than a small one, which this has to allow for.
const most_slowdown = 5.0

fn names(from: Int, to: Int) -> List<Text> { List.filled_by(to - from, at => "I{from + at}") }

// A base class fills three quarters of its table, and each child wants the rest for new interfaces.
fn siblings(quarter: Size) -> List<Module> {
  List.filled_by(13, at => {
    own = if at == 0 {
      names(0, 3 * quarter)
    } else {
      names((at + 2) * quarter, (at + 3) * quarter)
    }

    extends: List<Text> = if at == 0 { [] } else { ["C0"] }
    Module {
      interfaces: own.map(name => InterfaceDeclaration { name }),
      classes: [ClassDeclaration { name: "C{at}", extends, implements: own }],
    }
  })
}

// The microseconds that a load takes for each declaration and each slot.
fn pace(modules: [Module]) -> F64 {
  start = Clock.monotonic()
  registry = workloads.load(modules)
  elapsed = Clock.monotonic() - start
  declarations = modules.sum(module => module.interfaces.size + module.classes.size)
  F64(elapsed.micros()) / F64(declarations + workloads.sizes(registry, modules).slots)
}

// A busy machine can slow any one run down, so a program gets three tries.
fn keeps_pace(title: Str, small: [Module], large: [Module]) -> Bool {
  for _ in 0..3 {
    slowdown = pace(large) / pace(small)
    Console.print("{title}: {slowdown.to_fixed(1)} times as slow for its size")
    if slowdown <= most_slowdown { return true }
  }

  false
}

fn main() -> u8 {
  verdicts = [
    keeps_pace("siblings", siblings(256), siblings(8192)),
    keeps_pace(
      "scattered",
      workloads.scattered(20_000, 2000, 32),
      workloads.scattered(1_000_000, 20_000, 32),
    ),
  ]

  if verdicts.has(false) { 1 } else { 0 }
}
