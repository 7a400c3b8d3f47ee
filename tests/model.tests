// Compares the package with a plain version, which keeps the declarations and searches them.
import itables { Class, ClassDeclaration, Interface, InterfaceDeclaration, Refusal, Registry }
import random
import /bench/workloads { Module }
import ./helpers { refusal_of }

// Everything that a name extends, directly or not.
fn ancestors(parents: Map<Text, List<Text>>, name: Text) -> List<Text> {
  var found = copy parents[name], next = 0
  while next < found.size {
    for parent in parents[found[next]] { found.push_unique(parent) }
    next += 1
  }

  found
}

fn Module.interface_parents(self) -> Map<Text, List<Text>> {
  Map.of(@interfaces, declared => (declared.name, declared.extends))
}

fn Module.class_parents(self) -> Map<Text, List<Text>> {
  Map.of(@classes, declared => (declared.name, declared.extends))
}

fn is_sound(parents: Map<Text, List<Text>>) -> Bool {
  parents.all((_, names) => names.all(name => parents.has(name)))
    and parents.all((name, _) => not ancestors(parents, name).has(name))
}

fn Module.is_acceptable(self) -> Bool {
  interfaces = @interface_parents()
  classes = @class_parents()
  interfaces.size == @interfaces.size
    and classes.size == @classes.size
    and is_sound(interfaces)
    and is_sound(classes)
    and @classes.all(class => class.implements.all(name => interfaces.has(name)))
}

// For each class, the interfaces that it declares or inherits.
fn Module.supported(self) -> List<Set<Text>> {
  interfaces = @interface_parents()
  classes = @class_parents()
  @classes.map(class => {
    lineage = ancestors(classes, class.name) + [class.name]
    declared = @classes.filter(each => lineage.has(each.name)).flat_map(each => each.implements)
    Set.of(declared + declared.flat_map(name => ancestors(interfaces, name)))
  })
}

// A runtime holds on to what it got when each declaration loaded.
type Runtime {
  slot_limit: Size?,
  registry: Registry,
  // This has no limit, and only gets the loads that the other accepts.
  unlimited: Registry = Registry.new(),
  // The plain version is just all that's been declared.
  declared: Module = Module {},
  classes: List<Class> = [],
  interfaces: List<Interface> = [],
}

fn Runtime.new(slot_limit: Size?) -> Runtime {
  Runtime { slot_limit, registry: Registry.new(slot_limit) }
}

fn Runtime.answers(self) -> List<List<u32?>> {
  @classes.map(class => @interfaces.map(interface => @registry.find(class, interface)))
}

fn Runtime.load_and_compare(edit self, load: Module) {
  registry_before = copy @registry
  answers_before = @answers()
  all = workloads.joined([@declared, load])
  if not all.is_acceptable() {
    expect @registry.load(load.interfaces, load.classes) fails Refusal { .. }
    expect refusal_of(edit @registry, load) == refusal_of(edit @unlimited, load)
    expect @registry == registry_before
    return
  }

  var grown = copy @unlimited
  grown.load(load.interfaces, load.classes)
  if @slot_limit is some(limit) and grown.slots().size > limit {
    refusal = refusal_of(edit @registry, load) else panic("the load is too large")
    expect refusal.reason == :too_large(limit) and refusal.kind == :class
    expect load.classes.any(class => class.name == refusal.name)
    expect @registry == registry_before
    return
  }

  @registry.load(load.interfaces, load.classes)
  @unlimited = grown
  expect @registry.slots() == @unlimited.slots()
  expect @answers() == answers_before
  @declared = all

  classes = all.classes.map(each => @registry.class(each.name) else panic("no class"))
  interfaces = all.interfaces.map(each => @registry.interface(each.name) else panic("no interface"))
  expect classes[..@classes.size] == @classes and interfaces[..@interfaces.size] == @interfaces
  expect Set.of(interfaces.map(interface => interface.number)).size == interfaces.size
  (@classes, @interfaces) = (classes, interfaces)
  for at, each in all.classes { expect @unlimited.class(each.name) == @classes[at] }
  for at, each in all.interfaces { expect @unlimited.interface(each.name) == @interfaces[at] }

  for at, supported in all.supported() { @compare_class(at, supported) }
}

// Builds the class's method table as a runtime would, and then looks for each method in it.
fn Runtime.compare_class(self, at: Int, supported: Set<Text>) {
  class = @classes[at]
  blocks = @registry.blocks(class)
  expect blocks.size == supported.size

  var owners = List<Text>()
  for block in blocks {
    expect block.position == owners.size and supported.has(block.interface_name)
    owners.grow_by(block.method_count, block.interface_name)
  }

  for index, declared in @declared.interfaces {
    expect @registry.supports(class, @interfaces[index]) == supported.has(declared.name)
    position = @registry.find(class, @interfaces[index]) else continue
    expect owners[position..position + declared.method_count].all(owner => owner == declared.name)
  }

  if @declared.classes[at].extends.first() is some(name) {
    inherited = @registry.blocks(@registry.class(name) else panic("no parent"))
    expect blocks[..inherited.size] == inherited
  }
}

// With so few names, loads often repeat one, miss one or go round in a circle.
type Name = a | b | c | d
type Names = List<Name> where it.size <= 2
type MethodCount = u32 where it <= 3
type Step = interface(Name, Names, MethodCount) | class(Name, Names, Names) | load

fn texts(names: [Name]) -> List<Text> { names.map(name => copy name.name) }

test "any loads are accepted or refused as the plain version says" (steps: List<Step>) {
  var runtime = Runtime.new(each(none, 0, 1, 3)), load = Module {}
  for step in steps + [Step.load] {
    match step {
      :interface(name, extends, method_count) => load.interfaces.push(InterfaceDeclaration {
        name: name.name,
        extends: texts(extends),
        method_count,
      })
      :class(name, extends, implements) => load.classes.push(ClassDeclaration {
        name: name.name,
        extends: texts(extends),
        implements: texts(implements),
      })
      :load => runtime.load_and_compare(replace(edit load, Module {}))
    }
  }
}

// Picks up to `most` of the first `count` names. About one pick in 150 is one of the next few,
// which may be unknown or close a circle.
fn pick(edit rng: random.Rng, prefix: Str, count: Int, most: Int) -> List<Text> {
  if count == 0 { return [] }
  List.filled_by(rng.below(most + 1), _ => {
    "{prefix}{if rng.below(150) == 0 { count + rng.below(3) } else { rng.below(count) }}"
  })
}

fn random_load(edit rng: random.Rng, declared: Module) -> Module {
  var load = Module {}
  interface_count = declared.interfaces.size + rng.below(16)
  for id in declared.interfaces.size..interface_count {
    extends = pick(edit rng, "I", id, 2)
    method_count = u32(rng.below(4))
    load.interfaces.push(InterfaceDeclaration { name: "I{id}", extends, method_count })
  }

  for id in declared.classes.size..declared.classes.size + rng.below(10) {
    extends = pick(edit rng, "C", id, 2)
    implements = pick(edit rng, "I", interface_count, 4)
    load.classes.push(ClassDeclaration { name: "C{id}", extends, implements })
  }

  rng.shuffle(edit load.interfaces)
  rng.shuffle(edit load.classes)
  load
}

test "a hierarchy that grows over many loads agrees with the plain version" (seed: u32) {
  var rng = random.new(seed), runtime = Runtime.new(none)
  for _ in 0..10 {
    runtime.load_and_compare(random_load(edit rng, runtime.declared))
  }
}

test "a limit refuses just the loads that pass it, and changes nothing else" (seed: u32) {
  var rng = random.new(seed), runtime = Runtime.new(rng.below(2 << rng.below(10)))
  for _ in 0..12 {
    runtime.load_and_compare(random_load(edit rng, runtime.declared))
  }
}
