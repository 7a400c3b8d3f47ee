// Loads hierarchies that are far deeper or wider than a real program's, and checks their answers.
import itables { ClassDeclaration, InterfaceDeclaration, Refusal, Registry }
import /bench/workloads { names }

const many = 100_000

fn unrelated(from: Int, to: Int) -> List<InterfaceDeclaration> {
  names("I", to - from, first: from).map(name => InterfaceDeclaration { name, method_count: 1 })
}

// Each interface extends the next, and the last extends these.
fn chain(last_extends: List<Text>) -> List<InterfaceDeclaration> {
  List.filled_by(many, id => InterfaceDeclaration {
    name: "I{id}",
    extends: if id + 1 < many { ["I{id + 1}"] } else { last_extends },
  })
}

// Checks that of the interfaces below `count`, a class supports just those that it should.
fn check(registry: Registry, class_name: Str, count: Int, should_support: fn(Int) -> Bool) {
  class = registry.class(class_name) else panic("no class {class_name}")
  for id in 0..count {
    interface = registry.interface("I{id}") else panic("no interface I{id}")
    if registry.supports(class, interface) != should_support(id) {
      panic("wrong answer for {class_name} and I{id}")
    }
  }
}

fn deep_interfaces(edit registry: Registry) {
  registry.load(chain([]), [ClassDeclaration { name: "A", implements: ["I7"] }])
  check(registry, "A", many, id => id >= 7)
}

fn long_cycle(edit registry: Registry) {
  registry.load(chain(["I0"])) catch refusal {
    if refusal.reason is :circular(path) and path.size == many { return }
  }

  panic("the cycle wasn't reported")
}

fn deep_classes(edit registry: Registry) {
  registry.load(
    unrelated(0, 2000),
    List.filled_by(many, id => ClassDeclaration {
      name: "C{id}",
      extends: if id == 0 { [] } else { ["C{id - 1}"] },
      implements: ["I{id / 50}"],
    }),
  )

  check(registry, "C50000", 2000, id => id <= 1000)
}

// Both classes have the new interfaces, but want different numbers for them.
fn wide_rivals(edit registry: Registry) {
  registry.load(unrelated(0, many))
  new = names("I", 15_000, first: many)
  registry.load(unrelated(many, many + 15_000), [
    ClassDeclaration { name: "A", implements: names("I", 50_000) + new },
    ClassDeclaration { name: "B", implements: names("I", many - 50_000, first: 50_000) + new },
  ])

  check(registry, "A", many + 15_000, id => id < 50_000 or id >= many)
  check(registry, "B", many + 15_000, id => id >= 50_000)
}

// The parent's table has one vacant slot, and each child wants it for an interface of its own.
fn many_siblings(edit registry: Registry) {
  registry.load(unrelated(0, 15), [ClassDeclaration { name: "Base", implements: names("I", 15) }])
  for id in 15..many {
    child = ClassDeclaration { name: "C{id}", extends: ["Base"], implements: ["I{id}"] }
    registry.load(unrelated(id, id + 1), [child])
  }

  check(registry, "C777", many, id => id < 15 or id == 777)
}

fn run(title: Str, most_slots: Int, scenario: fn(edit Registry) fails Refusal) {
  start = Clock.monotonic()
  var registry = Registry.new()
  scenario(edit registry)
  slots = registry.slots().size
  Console.print("{title}: {slots} slots in {(Clock.monotonic() - start).ms()} ms")
  if slots > most_slots { panic("{title} should take at most {most_slots} slots") }
}

fn main() {
  run("deep interfaces", 1 << 17, deep_interfaces)
  run("long cycle", 0, long_cycle)
  run("deep classes", 3_000_000, deep_classes)
  run("wide rivals", 1 << 19, wide_rivals)
  run("many siblings", 33 * many, many_siblings)
}
