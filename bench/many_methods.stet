// Checks the time and memory of loads whose classes have far more positions than declarations.
import itables { Body, ClassDeclaration, InterfaceDeclaration, MethodDeclaration, Registry }
import unix
import ./chains
import ./workloads { Module, names }

const width = 5000
const class_count = 20_000
const last = class_count - 1
const most_time = 10s
const most_megabytes = 200

fn required(name: Str) -> MethodDeclaration { MethodDeclaration { name } }

// Root defines all of Wide's methods, and each other class defines one of them again.
fn wide(parents: fn(Int) -> List<Text>, is_root_abstract: Bool = false) -> Module {
  methods = names("m", width)
  root = ClassDeclaration {
    name: "Root",
    implements: ["Wide"],
    methods,
    is_abstract: is_root_abstract,
  }

  Module {
    interfaces: [
      InterfaceDeclaration { name: "Wide", methods: methods.map(name => required(name)) },
    ],
    classes: [root, ClassDeclaration { name: "Mixin" }]
      + List.filled_by(class_count, id => ClassDeclaration {
        name: "C{id}",
        extends: parents(id),
        methods: ["m{id % width}"],
      }),
  }
}

// Each interface of this chain requires a method, which no class defines.
fn chain_with_methods(length: Size) -> Module {
  var chain = chains.single(length)
  for id, edit interface in chain.interfaces { interface.methods.push(required("m{id}")) }
  chain
}

fn check_cost(title: Str, start: MonotonicTime) {
  elapsed = Clock.monotonic() - start
  :ok(_, _, peak) = Process.resource_usage() else panic("the peak memory can be read")
  Console.print("{title}: {elapsed.ms()} ms, and a peak of {peak / 1_000_000} MB so far")
  if elapsed > most_time or peak > most_megabytes * 1_000_000 { panic("{title} cost too much") }
}

fn class_body(name: Str, index: Int) -> Body { Body { kind: :class, name, index: u32(index) } }

fn root_or_own(position: Int) -> Body {
  if position == last % width { class_body("C{last}", 0) } else { class_body("Root", position) }
}

// Loads the module, and checks the last class's body at each position.
fn check_accepted(title: Str, load: Module, expected: fn(Int) -> Body) {
  start = Clock.monotonic()
  var registry = Registry.new(slot_limit: 1000)
  registry.load(load.interfaces, load.classes)
  positions = registry.named_positions(registry.class("C{last}") else panic("it's loaded"))
  if positions.size != width or positions.any(each => each.body != expected(each.position)) {
    panic("{title} has the wrong bodies")
  }

  check_cost(title, start)
}

fn check_too_large(title: Str, load: Module) {
  start = Clock.monotonic()
  var registry = Registry.new(slot_limit: 1_000_000)
  registry.load(load.interfaces, load.classes) catch refusal {
    if refusal.reason == :too_large(1_000_000) { return check_cost(title, start) }
  }

  panic("{title} should be refused as too large")
}

fn main() {
  check_accepted("siblings", wide(_ => ["Root"]), root_or_own)
  check_accepted(
    "a line of overrides",
    wide(id => [if id == 0 { "Root" } else { "C{id - 1}" }]),
    position => class_body("C{class_count - width + position}", 0),
  )

  // In these two, each class has all of its methods checked.
  check_accepted("an abstract parent", wide(_ => ["Root"], is_root_abstract: true), root_or_own)
  check_accepted("two parents", wide(_ => ["Mixin", "Root"]), root_or_own)

  check_too_large("a chain of 32,000", chain_with_methods(32_000))
}
