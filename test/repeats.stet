// Checks the time that it takes to load large programs again and again.
import itables { ClassDeclaration, InterfaceDeclaration, MethodDeclaration, Registry }
import random
import /bench/large_program
import /bench/workloads { Module, names }

const class_count = 100_000
const interface_count = 20_000
const repeats = 20
const most_time = 10s

// Each class extends an earlier one, and implements three interfaces that each name a method.
fn program(parent_of: fn(Int) -> Int, first_interface_of: fn(Int) -> Int) -> Module {
  Module {
    interfaces: List.filled_by(interface_count, id => InterfaceDeclaration {
      name: "I{id}",
      methods: [MethodDeclaration { name: "m{id}" }],
    }),
    classes: List.filled_by(class_count, id => {
      first = first_interface_of(id)
      ClassDeclaration {
        name: "C{id}",
        extends: if id == 0 { [] } else { ["C{parent_of(id)}"] },
        implements: names("I", 3, first),
        methods: names("m", 3, first),
      }
    }),
  }
}

// The first interface of each group extends the rest, and a class names three from one group.
fn in_groups(group_size: Size) -> Module {
  Module {
    interfaces: List.filled_by(interface_count, id => InterfaceDeclaration {
      name: "I{id}",
      extends: if id % group_size == 0 { names("I", group_size - 1, first: id + 1) } else { [] },
    }),
    classes: List.filled_by(class_count, id => {
      if id == 0 { return ClassDeclaration { name: "C0" } }
      first = id * group_size % interface_count
      ClassDeclaration { name: "C{id}", extends: ["C0"], implements: names("I", 3, first) }
    }),
  }
}

fn check(title: Str, load: Module) {
  start = Clock.monotonic()
  var registry = Registry.new()
  registry.load(load.interfaces, load.classes)
  first_time = Clock.monotonic() - start
  before = copy registry
  for _ in 0..repeats {
    registry.load_allowing_repeats(load.interfaces, load.classes)
  }

  elapsed = Clock.monotonic() - start
  Console.print("{title}: {first_time.ms()} ms, and {elapsed.ms()} ms with {repeats} repeats")
  if registry != before { panic("loading {title} again changed the registry") }
  if elapsed > most_time { panic("{title} took too long") }
}

fn main() {
  check("a typical program", workloads.joined(large_program.loads(2000)))

  var rng = random.new(1)
  check("a tree", program(id => rng.below(id), id => id % (interface_count - 2)))
  check("a chain", program(id => id - 1, id => id / 50))
  check("interfaces with 399 ancestors", in_groups(400))
}
