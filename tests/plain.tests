// Compares the exact refusals and blocks with those of a plain registry, which has no tables.
import graph
import itables { Block, ClassDeclaration, InterfaceDeclaration, Kind, Reason, Refusal, Registry }
import random
import /bench/large_program
import /bench/workloads { Module }

type PlainRegistry {
  interfaces: Map<Text, InterfaceDeclaration> = Map(),
  classes: Map<Text, ClassDeclaration> = Map(),
}

// Returns the registry with these added, or fails with the first fault.
fn PlainRegistry.plus(take self, load: Module) -> PlainRegistry fails Refusal {
  var methods = @interfaces.values().sum(declared => Int(declared.method_count))
  for declared in load.interfaces {
    if @interfaces.has(declared.name) { refuse(:interface, declared.name, :duplicate) }
    methods += declared.method_count
    if methods > u32.max_value() { refuse(:interface, declared.name, :too_many_methods) }
    @interfaces[declared.name] = declared
  }

  for declared in load.classes {
    if @classes.has(declared.name) { refuse(:class, declared.name, :duplicate) }
    @classes[declared.name] = declared
  }

  for declared in load.interfaces {
    @know_interfaces(:interface, declared.name, declared.extends)
  }

  for declared in load.classes {
    for name in declared.extends {
      if not @classes.has(name) { refuse(:class, declared.name, :unknown_class(name)) }
    }

    @know_interfaces(:class, declared.name, declared.implements)
  }

  refuse_cycle(:interface, Map.of(load.interfaces, each => (each.name, each.extends)))
  refuse_cycle(:class, Map.of(load.classes, each => (each.name, each.extends)))
  self
}

fn refuse(kind: Kind, name: Text, reason: Reason) { fail Refusal { kind, name, reason } }

fn PlainRegistry.know_interfaces(self, kind: Kind, user: Text, names: [Text]) {
  for name in names {
    if not @interfaces.has(name) { refuse(kind, user, :unknown_interface(name)) }
  }
}

fn refuse_cycle(kind: Kind, parents: Map<Text, List<Text>>) {
  inherits = graph.Graph.of(parents.values(), (edit edges, names) => {
    for name in names {
      if parents.position(name) is some(at) { edges.add(at) }
    }
  })

  _ = inherits.reverse_toposort() catch cycle {
    path: List<Text> = cycle.nodes.map(at => copy parents.key_at(at))
    fail Refusal { kind, name: path[0], reason: :circular(path) }
  }
}

// What a class inherits, then what it declares, and then what those extend, nearest first.
fn PlainRegistry.layout(self, class: Str) -> List<Text> {
  var names = Set<Text>(), next = 0
  for parent in @classes[class].extends { names.extend(@layout(parent)) }
  names.extend(@classes[class].implements)
  while next < names.size {
    names.extend(@interfaces[names.key_at(next)].extends)
    next += 1
  }

  names.keys()
}

fn PlainRegistry.blocks(self, class: Str) -> List<Block> {
  var blocks = List<Block>(), position: u32 = 0
  for name in @layout(class) {
    method_count = @interfaces[name].method_count
    blocks.push(Block { interface_name: name, position, method_count })
    position += method_count
  }

  blocks
}

fn compare(loads: [Module]) {
  var plain = PlainRegistry {}, registry = Registry.new()
  for load in loads {
    plain = plain.plus(load) catch expected {
      before = copy registry
      registry.load(load.interfaces, load.classes) catch refusal {
        expect refusal == expected and registry == before
        continue
      }

      panic("this should have been refused: {expected}")
    }

    registry.load(load.interfaces, load.classes)
  }

  interfaces = plain.interfaces.map((name, _) => registry.interface(name) else panic("no {name}"))
  for name, _ in plain.classes {
    class = registry.class(name) else panic("no {name}")
    blocks = plain.blocks(name)
    expect registry.blocks(class) == blocks

    var positions = List<u32?>.filled(interfaces.size, none)
    for block in blocks {
      positions[plain.interfaces.position(block.interface_name) else panic("known")] =
        block.position
    }

    expect interfaces.map(interface => registry.find(class, interface)) == positions
  }
}

test "the benchmarks' programs get the plain version's answers" {
  compare(large_program.loads(6))
  compare([workloads.joined(large_program.loads(6))])
  compare(workloads.singly(workloads.typical(4)))
  compare(workloads.scattered(300, 40, each(8, 32, 100)))
}

// Names come in many lengths, and differ at their start, middle or end. One is empty.
fn odd_name(id: Int) -> Text {
  if id == 0 { return "" }
  "{"é.".repeat(id % 7 * 4)}{id}{"x".repeat(id % 5 * 9)}"
}

// Picks names below `end`. Now and then it picks one just past that.
fn odd_names(edit rng: random.Rng, most: Int, end: Int) -> List<Text> {
  if end == 0 { return [] }
  List.filled_by(rng.below(most + 1), _ => {
    odd_name(if rng.chance(0.02) { end + rng.below(3) } else { rng.below(end) })
  })
}

// Makes a load whose names follow on from those so far. About half of these have a fault or two.
fn odd_load(edit rng: random.Rng, plain: PlainRegistry) -> Module {
  first_interface = plain.interfaces.size
  var interfaces = List.filled_by(rng.below(12), at => InterfaceDeclaration {
    name: odd_name(if rng.chance(0.01) { 0 } else { first_interface + at }),
    method_count: if rng.chance(0.02) { 0x8000_0000 } else { u32(rng.below(3)) },
    extends: odd_names(edit rng, 2, first_interface + at),
  })

  var classes = List.filled_by(rng.below(8), at => ClassDeclaration {
    name: odd_name(if rng.chance(0.01) { 0 } else { plain.classes.size + at }),
    extends: odd_names(edit rng, 2, plain.classes.size + at),
    implements: odd_names(edit rng, 4, first_interface + interfaces.size),
  })

  if rng.chance(0.5) {
    rng.shuffle(edit interfaces)
    rng.shuffle(edit classes)
  }

  Module { interfaces, classes }
}

test "generated loads get the plain version's answers and refusals" (seed: u32) {
  var rng = random.new(seed), plain = PlainRegistry {}, loads = List<Module>()
  for _ in 0..12 {
    load = odd_load(edit rng, plain)
    loads.push(load)
    plain = plain.plus(load) catch _ { continue }
  }

  compare(loads)
}
