// Compares the bodies, refusals and repeats with a plain version, which follows NOTES.md word for
// word.
import itables {
  Block, Body, ClassDeclaration, InterfaceDeclaration, MethodDeclaration, NamedPosition, Refusal,
  Registry,
}
import random
import /bench/workloads { Module }

type Plain {
  interfaces: Map<Text, InterfaceDeclaration> = Map(),
  classes: Map<Text, ClassDeclaration> = Map(),
}

fn Plain.descends(self, class: Str, other: Str) -> Bool {
  @classes[class].extends.any(parent => parent == other or @descends(parent, other))
}

fn Plain.extends(self, interface: Str, other: Str) -> Bool {
  @interfaces[interface].extends.any(parent => parent == other or @extends(parent, other))
}

fn Plain.supports(self, class: Str, interface: Str) -> Bool {
  @classes[class].implements.any(named => named == interface or @extends(named, interface))
    or @classes[class].extends.any(parent => @supports(parent, interface))
}

fn Plain.offset(self, interface: Str, method: Str) -> u32? {
  u32(try @interfaces[interface].methods.find_where(listed => listed.name == method))
}

// The class's interfaces that list a method, without those that another of them extends.
fn Plain.last_listers(self, class: Str, method: Str) -> List<Text> {
  all = @interfaces.keys()
    .filter(name => @offset(name, method) is not none and @supports(class, name))
  all.filter(name => not all.any(other => @extends(other, name)))
}

fn Plain.candidates(self, class: Str, method: Text) -> List<Body> {
  definers = @classes.keys().filter(name => {
    @classes[name].methods.has(method) and (name == class or @descends(class, name))
  })

  from_classes = definers
    .filter(name => not definers.any(other => @descends(other, name)))
    .map(name => {
      Body {
        kind: :class,
        name,
        index: u32(@classes[name].methods.find(method) else panic("it's defined")),
      }
    })

  if not from_classes.is_empty() { return from_classes }
  @last_listers(class, method).filter_map(name => {
    index = try @offset(name, method)
    if @interfaces[name].methods[index].has_default {
      Body { kind: :interface, name, index }
    } else {
      none
    }
  })
}

// The methods that are missing or ambiguous in a class.
fn Plain.faults(self, class: Str) -> List<Text> {
  supported = @interfaces.values().filter(declared => @supports(class, declared.name))
  listed = Set.of(supported.flat_map(declared => declared.methods.map(method => method.name)))
  listed.keys().filter(method => @candidates(class, method).size != 1)
}

fn Plain.is_true(self, refusal: Refusal) -> Bool {
  refusal.kind == :class and not @classes[refusal.name].is_abstract and match refusal.reason {
    :missing_method(method, interface) => @candidates(refusal.name, method).is_empty()
      and @last_listers(refusal.name, method).has(interface)
    :ambiguous_method(method, first, second) => {
      candidates = @candidates(refusal.name, method)
      @faults(refusal.name).has(method)
        and first != second
        and candidates.has(first)
        and candidates.has(second)
    }

    else => false
  }
}

const method_names: List<Text> = ["a", "b", "c", "d", "A"]

fn pick(edit rng: random.Rng, prefix: Str, count: Int, most: Int) -> List<Text> {
  List.filled_by(min(count, rng.below(most + 1)), _ => "{prefix}{rng.below(count)}")
}

fn draw_methods(edit rng: random.Rng) -> List<Text> {
  var names = method_names.filter(_ => rng.chance(0.25))
  rng.shuffle(edit names)
  names
}

// Adds a load to the plain version, and returns it. Classes and interfaces have the same names.
fn Plain.draw_load(edit self, edit rng: random.Rng) -> Module {
  var load = Module { interfaces: [], classes: [] }
  for id in @interfaces.size..@interfaces.size + rng.below(4) {
    methods =
      draw_methods(edit rng).map(name => MethodDeclaration { name, has_default: rng.chance(0.7) })
    method_count = if methods.is_empty() { u32(rng.below(3)) } else { 0 }
    declared = InterfaceDeclaration {
      name: "N{id}",
      extends: pick(edit rng, "N", id, 2),
      methods,
      method_count,
    }

    @interfaces[declared.name] = declared
    load.interfaces.push(declared)
  }

  for id in @classes.size..@classes.size + rng.below(5) {
    name: Text = "N{id}"
    @classes[name] = ClassDeclaration {
      name,
      extends: if id > 0 and rng.chance(0.5) {
        ["N{rng.below(id)}"]
      } else {
        pick(edit rng, "N", id, 3)
      },
      implements: pick(edit rng, "N", @interfaces.size, 2),
      methods: if rng.chance(0.5) { draw_methods(edit rng) } else { [] },
      is_abstract: rng.chance(0.35),
    }

    // Most faults are mended, so that most loads are accepted and the rest have just one or two.
    if not @classes[name].is_abstract {
      mended = @faults(name).filter(_ => rng.chance(0.75))
      @classes[name].methods.extend(mended)
    }

    load.classes.push(@classes[name])
  }

  rng.shuffle(edit load.interfaces)
  rng.shuffle(edit load.classes)
  load
}

fn with_only_counts(load: Module) -> Module {
  Module {
    interfaces: load.interfaces.map(declared => InterfaceDeclaration {
      ..declared,
      method_count: u32(declared.method_count + declared.methods.size),
      methods: [],
    }),
    classes: load.classes.map(declared => ClassDeclaration { ..declared, methods: [] }),
  }
}

fn refusal_of(edit registry: Registry, load: Module) -> Refusal? {
  registry.load(load.interfaces, load.classes) catch refusal { return refusal }
  none
}

// `counted` has had the same loads, but with counts in place of names.
fn Plain.compare_class(self, registry: Registry, counted: Registry, name: Str) {
  class = registry.class(name) else panic("no {name}")
  expect counted.class(name) == class and registry.blocks(class) == counted.blocks(class)
  expect registry.named_positions(class) == counted.blocks(class).flat_map(block => {
    listed = @interfaces[block.interface_name].methods
    List.filled_by(listed.size, offset => NamedPosition {
      position: u32(block.position + offset),
      interface_name: block.interface_name,
      method_name: listed[offset].name,
      body: if @candidates(name, listed[offset].name) is [only] { only } else { none },
    })
  })
}

fn Plain.compare_method(self, registry: Registry, interface: Text, method: Str) {
  listers = if @offset(interface, method) is not none {
    [interface].list()
  } else {
    @interfaces.keys()
      .filter(name => @extends(interface, name) and @offset(name, method) is not none)
  }

  if registry.method(interface, method) is some(found) {
    expect listers.any(
      name => registry.interface(name) == found.interface and @offset(name, method) == found.offset
    )
  } else {
    expect listers.is_empty()
  }
}

test "drawn loads get the plain version's bodies and refusals" (seed: u32) {
  var rng = random.new(seed), plain = Plain {}
  slot_limit: Size? = if rng.chance(0.7) { none } else { rng.below(60) }
  var registry = Registry.new(slot_limit), counted = Registry.new(slot_limit)
  for _ in 0..16 {
    var grown = copy plain, grown_counted = copy counted
    load = grown.draw_load(edit rng)
    before = copy registry
    too_large = refusal_of(edit grown_counted, with_only_counts(load))
    if refusal_of(edit registry, load) is some(refusal) {
      expect if too_large is not none { too_large == refusal } else { grown.is_true(refusal) }
      expect load.classes.any(class => class.name == refusal.name) and registry == before
      continue
    }

    expect too_large is none
    expect load.classes.all(class => class.is_abstract or grown.faults(class.name).is_empty())
    (plain, counted) = (grown, grown_counted)
    expect registry.slots() == counted.slots()
  }

  for name, _ in plain.classes { plain.compare_class(registry, counted, name) }
  for name, _ in plain.interfaces {
    expect registry.interface(name) == counted.interface(name)
    for method in method_names { plain.compare_method(registry, name, method) }
  }
}

// With equal registries, nothing that's loaded or asked later can cost more either.
test "naming parents and interfaces twice leaves the same registry as naming them once" (
  seed: u32,
) {
  var rng = random.new(seed), plain = Plain {}, once = Registry.new(), twice = Registry.new()
  for _ in 0..8 {
    var grown = copy plain
    load = grown.draw_load(edit rng)
    refusal = refusal_of(edit once, load)
    expect refusal_of(edit twice, workloads.named_twice(load)) == refusal and twice == once
    if refusal is none { plain = grown }
  }
}

// The first part in which a repeat differs from what's loaded, or none if it agrees.
fn Plain.interface_difference(self, again: InterfaceDeclaration) -> Text? {
  first = @interfaces[again.name]
  has_same_parents = again.extends.all(name => @interfaces.has(name))
    and @interfaces.all((other, _) => {
      @extends(again.name, other)
        == again.extends.any(name => name == other or @extends(name, other))
    })

  if not has_same_parents { return "parents" }
  if again.methods != first.methods or again.method_count != first.method_count { return "methods" }
  none
}

fn Plain.class_difference(self, registry: Registry, again: ClassDeclaration) -> Text? {
  has_same_parents = again.extends.all(name => @classes.has(name)) and @classes.all((other, _) => {
    @descends(again.name, other)
      == again.extends.any(name => name == other or @descends(name, other))
  })

  if not has_same_parents { return "parents" }

  has_same_interfaces = again.implements.all(name => @interfaces.has(name))
    and @interfaces.all((other, _) => {
      @supports(again.name, other)
        == (again.implements.any(name => name == other or @extends(name, other))
          or again.extends.any(name => @supports(name, other)))
    })
    and again.extends.first_items(1).all(parent => {
      inherited = blocks_of(registry, parent)
      blocks_of(registry, again.name).first_items(inherited.size) == inherited
    })

  if not has_same_interfaces { return "interfaces" }
  if again.methods != @classes[again.name].methods { return "methods" }
  if not again.is_abstract and not @faults(again.name).is_empty() { return "methods" }
  none
}

// What a load could truly be told about a repeat, which it declares this many times.
fn complaint(kind: Str, name: Str, count: Int, difference: Text?) -> Text? {
  if count > 1 { return "{kind} {name} is declared twice" }
  "{kind} {name} differs from the one that's loaded, in its {try difference}"
}

fn Plain.complaints(self, registry: Registry, again: Module) -> List<Text> {
  again.interfaces.filter_map(declared => {
    count = again.interfaces.count(other => other.name == declared.name)
    complaint("interface", declared.name, count, @interface_difference(declared))
  })
    + again.classes.filter_map(declared => {
      count = again.classes.count(other => other.name == declared.name)
      complaint("class", declared.name, count, @class_difference(registry, declared))
    })
}

fn blocks_of(registry: Registry, name: Str) -> List<Block> {
  registry.blocks(registry.class(name) else panic("no {name}"))
}

// Reorders these, drops one, or adds one of the first `count` names or the next.
fn alter(edit rng: random.Rng, edit names: List<Text>, count: Int) {
  rng.shuffle(edit names)
  if rng.chance(0.3) { _ = names.pop() }
  if rng.chance(0.5) { names.push("N{rng.below(count + 1)}") }
}

// Declares some of what's loaded again, and now and then twice or with a change.
fn Plain.draw_repeats(self, edit rng: random.Rng) -> Module {
  var again = Module {
    interfaces: @interfaces.values().filter(_ => rng.chance(0.4)),
    classes: @classes.values().filter(_ => rng.chance(0.4)),
  }

  again.interfaces.extend(again.interfaces.filter(_ => rng.chance(0.02)))
  again.classes.extend(again.classes.filter(_ => rng.chance(0.02)))
  for edit declared in again.interfaces {
    match rng.below(40) {
      0..=2 => alter(edit rng, edit declared.extends, @interfaces.size)
      3 => rng.shuffle(edit declared.methods)
      4 if declared.methods.is_empty() => declared.method_count = u32(rng.below(3))
      4 => declared.methods[0].has_default = rng.chance(0.5)
      5 => {
        alter(edit rng, edit declared.extends, @interfaces.size)
        _ = declared.methods.pop()
      }

      else => {}
    }
  }

  for edit declared in again.classes {
    match rng.below(40) {
      0..=2 => alter(edit rng, edit declared.extends, @classes.size)
      3..=5 => alter(edit rng, edit declared.implements, @interfaces.size)
      6 => declared.methods = draw_methods(edit rng)
      7..=8 => declared.is_abstract = not declared.is_abstract
      9 => {
        alter(edit rng, edit declared.implements, @interfaces.size)
        declared.methods = draw_methods(edit rng)
      }

      else => {}
    }
  }

  again
}

// Puts each of `more` at a random place, and leaves the others in their order.
fn mixed<T: Copy + Owned>(edit rng: random.Rng, take items: List<T>, more: [T]) -> List<T> {
  for item in more { items.insert(rng.below(items.size + 1), item) }
  items
}

fn refusal_with_repeats(edit registry: Registry, load: Module) -> Refusal? {
  registry.load_allowing_repeats(load.interfaces, load.classes) catch refusal { return refusal }
  none
}

test "drawn repeats are passed over if they agree, and refused if they don't" (seed: u32) {
  var rng = random.new(seed), plain = Plain {}
  var registry = Registry.new(if rng.chance(0.7) { none } else { rng.below(60) })
  for _ in 0..16 {
    var grown = copy plain, without_repeats = copy registry
    new = grown.draw_load(edit rng)
    again = plain.draw_repeats(edit rng)
    load = Module {
      interfaces: mixed(edit rng, new.interfaces, again.interfaces),
      classes: mixed(edit rng, new.classes, again.classes),
    }

    complaints = plain.complaints(registry, again)
    refusal = refusal_with_repeats(edit registry, load)
    if not complaints.is_empty() {
      expect refusal is some(told) and complaints.has("{told}")
      expect registry == without_repeats
      continue
    }

    expect refusal == refusal_of(edit without_repeats, new) and registry == without_repeats
    if refusal is not none { continue }
    expect refusal_with_repeats(edit registry, load) is none and registry == without_repeats

    // Whatever was accepted, the answers have to be right for the latest declarations.
    plain = grown
    for declared in again.interfaces { plain.interfaces[declared.name] = declared }
    for declared in again.classes { plain.classes[declared.name] = declared }
  }

  for name, declared in plain.classes {
    plain.compare_class(registry, registry, name)
    expect declared.is_abstract or plain.faults(name).is_empty()
    expect Set.of(blocks_of(registry, name).map(block => block.interface_name))
      == Set.of(plain.interfaces.keys().filter(interface => plain.supports(name, interface)))
  }
}
