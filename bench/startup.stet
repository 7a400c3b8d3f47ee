// Times a runtime that starts a large program and then runs it, ten times over.
import itables { Class, Interface, Registry }
import random
import ./large_program
import ./workloads { Module }

const rounds = 10
const test_count = 50_000_000
const busy_classes = 2000

// The tests are drawn once and then repeated. These are far too many for a processor to learn.
const distinct_tests = 1_000_000

// A class's method table starts at `first_method`, in one list that all classes share.
data RuntimeClass { class: Class, first_method: u32 }
data Test { class: u32, interface: u32 }

type Runtime {
  registry: Registry = Registry.new(),
  classes: List<RuntimeClass> = [],
  interfaces: List<Interface> = [],
  methods: List<u8> = [],
}

fn Runtime.start(loads: [Module]) -> Runtime {
  var runtime = Runtime {}
  for load in loads {
    runtime.registry.load(load.interfaces, load.classes)
    for declared in load.interfaces {
      runtime.interfaces.push(runtime.registry.interface(declared.name) else panic("it's loaded"))
    }

    for declared in load.classes { runtime.link(declared.name) }
  }

  runtime
}

fn Runtime.link(edit self, name: Str) {
  class = @registry.class(name) else panic("{name} is loaded")
  @classes.push(RuntimeClass { class, first_method: u32(@methods.size) })
  for block in @registry.blocks(class) {
    @methods.grow_by(block.method_count, u8(block.interface_name.size))
  }
}

// Nine tests in ten are on a busy class, and half ask for one of the class's own interfaces.
fn Runtime.draw_tests(self, loads: [Module]) -> List<Test> {
  var rng = random.new(2), ids = Set<Text>()
  for load in loads { ids.extend(load.interfaces.map(declared => declared.name)) }
  own = @classes.map(each => @registry.blocks(each.class).map(block => {
    u32(ids.position(block.interface_name) else panic("a block's name is known"))
  }))

  busy = List.filled_by(busy_classes, _ => rng.below(@classes.size))
  List.filled_by(distinct_tests, _ => {
    class = if rng.chance(0.9) { busy[rng.below(busy.size)] } else { rng.below(@classes.size) }
    asked = if rng.chance(0.5) { class } else { busy[rng.below(busy.size)] }
    Test { class: u32(class), interface: rng.choice(own[asked]) else 0 }
  })
}

// Gives a failed test a default, so the caller has no branch.
fn Runtime.add_or_default(self, tests: [Test]) -> Int {
  var total = 0
  for _ in 0..test_count / tests.size {
    for each in tests {
      total += @registry.find(@classes[each.class].class, @interfaces[each.interface]) else 0
    }
  }

  total
}

// Has a branch, but one that a compiler could remove.
fn Runtime.add_positions(self, tests: [Test]) -> Int {
  var total = 0
  for _ in 0..test_count / tests.size {
    for each in tests {
      if @registry.find(@classes[each.class].class, @interfaces[each.interface]) is some(position) {
        total += position
      }
    }
  }

  total
}

// Fetches a method only if the test succeeds, which is a branch that can't be predicted.
fn Runtime.fetch_methods(self, tests: [Test]) -> Int {
  var total = 0
  for _ in 0..test_count / tests.size {
    for each in tests {
      receiver = @classes[each.class]
      if @registry.find(receiver.class, @interfaces[each.interface]) is some(position) {
        total += @methods[receiver.first_method + position]
      }
    }
  }

  total
}

// The times that each part took, in the order that the parts first ran.
type Times { parts: Map<Text, List<Duration>> = Map() }

fn Times.time<T, E>(edit self, part: Str, work: fn() -> T fails E) -> T fails E {
  began = Clock.monotonic()
  answer = work()
  @parts.get_or_insert(part, []).push(Clock.monotonic() - began)
  answer
}

fn draw_tests_and_show_sizes(loads: [Module]) -> List<Test> {
  runtime = Runtime.start(loads)
  sizes = workloads.sizes(runtime.registry, loads)
  Console.print("{sizes.entries} entries, {sizes.slots} slots, an array of {sizes.array}")
  runtime.draw_tests(loads)
}

fn main() {
  loads = large_program.loads(2000)
  tests = draw_tests_and_show_sizes(loads)
  var times = Times {}, total = 0
  for _ in 0..rounds {
    runtime = times.time("load, look up and list blocks", () => Runtime.start(loads))
    total += times.time("tests with `else 0`", () => runtime.add_or_default(tests))
    total += times.time("tests that add under an `if`", () => runtime.add_positions(tests))
    total += times.time("tests that fetch a method", () => runtime.fetch_methods(tests))
  }

  Console.print("Medians of {rounds} rounds, whose answers add up to {total}")
  for part, each in times.parts {
    median = each.sorted()[each.size / 2]
    Console.print("{part}: {(F64(median.micros()) / 1000.0).to_fixed(1)} ms")
  }
}
