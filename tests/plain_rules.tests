// A plain version of the rules on methods, which follows NOTES.md word for word, and loads that are
// drawn for it. plain_bodies.tests, plain_repeats.tests and named_twice.tests share these.
import itables {
  Body, ClassDeclaration, InterfaceDeclaration, MethodDeclaration, NamedPosition, Registry,
}
import random
import /bench/workloads { Module }

pub data Plain {
  interfaces: Map<Text, InterfaceDeclaration> = Map(),
  classes: Map<Text, ClassDeclaration> = Map(),
}

pub fn Plain.descends(self, class: Str, other: Str) -> Bool {
  @classes[class].extends.any(parent => parent == other or @descends(parent, other))
}

pub fn Plain.extends(self, interface: Str, other: Str) -> Bool {
  @interfaces[interface].extends.any(parent => parent == other or @extends(parent, other))
}

pub fn Plain.supports(self, class: Str, interface: Str) -> Bool {
  @classes[class].implements.any(named => named == interface or @extends(named, interface))
    or @classes[class].extends.any(parent => @supports(parent, interface))
}

pub fn Plain.offset(self, interface: Str, method: Str) -> u32? {
  u32(try @interfaces[interface].methods.find_where(listed => listed.name == method))
}

// The class's interfaces that list a method, without those that another of them extends.
pub fn Plain.last_listers(self, class: Str, method: Str) -> List<Text> {
  all = @interfaces.keys()
    .filter(name => @offset(name, method) is not none and @supports(class, name))
  all.filter(name => not all.any(other => @extends(other, name)))
}

pub fn Plain.candidates(self, class: Str, method: Text) -> List<Body> {
  definers = @classes.keys().filter(name => {
    @classes[name].methods.has(method) and (name == class or @descends(class, name))
  })

  from_classes = definers
    .filter(name => not definers.any(other => @descends(other, name)))
    .map(name => {
      Body {
        kind: :class,
        name,
        index: u32(@classes[name].methods.find(method) else panic("it's defined")),
      }
    })

  if not from_classes.is_empty() { return from_classes }
  @last_listers(class, method).filter_map(name => {
    index = try @offset(name, method)
    if @interfaces[name].methods[index].has_default {
      Body { kind: :interface, name, index }
    } else {
      none
    }
  })
}

// The methods that are missing or ambiguous in a class.
pub fn Plain.faults(self, class: Str) -> List<Text> {
  supported = @interfaces.values().filter(declared => @supports(class, declared.name))
  listed = Set.of(supported.flat_map(declared => declared.methods.map(method => method.name)))
  listed.keys().filter(method => @candidates(class, method).size != 1)
}

pub const method_names: List<Text> = ["a", "b", "c", "d", "A"]

fn pick(edit rng: random.Rng, prefix: Str, count: Int, most: Int) -> List<Text> {
  List.filled_by(min(count, rng.below(most + 1)), _ => "{prefix}{rng.below(count)}")
}

pub fn draw_methods(edit rng: random.Rng) -> List<Text> {
  var names = method_names.filter(_ => rng.chance(0.25))
  rng.shuffle(edit names)
  names
}

// Adds a load to the plain version, and returns it. Classes and interfaces have the same names.
pub fn Plain.draw_load(edit self, edit rng: random.Rng) -> Module {
  var load = Module { interfaces: [], classes: [] }
  for id in @interfaces.size..@interfaces.size + rng.below(4) {
    methods =
      draw_methods(edit rng).map(name => MethodDeclaration { name, has_default: rng.chance(0.7) })
    method_count = if methods.is_empty() { u32(rng.below(3)) } else { 0 }
    declared = InterfaceDeclaration {
      name: "N{id}",
      extends: pick(edit rng, "N", id, 2),
      methods,
      method_count,
    }

    @interfaces[declared.name] = declared
    load.interfaces.push(declared)
  }

  for id in @classes.size..@classes.size + rng.below(5) {
    name: Text = "N{id}"
    @classes[name] = ClassDeclaration {
      name,
      extends: if id > 0 and rng.chance(0.5) {
        ["N{rng.below(id)}"]
      } else {
        pick(edit rng, "N", id, 3)
      },
      implements: pick(edit rng, "N", @interfaces.size, 2),
      methods: if rng.chance(0.5) { draw_methods(edit rng) } else { [] },
      is_abstract: rng.chance(0.35),
    }

    // Most faults are mended, so that most loads are accepted and the rest have just one or two.
    if not @classes[name].is_abstract {
      mended = @faults(name).filter(_ => rng.chance(0.75))
      @classes[name].methods.extend(mended)
    }

    load.classes.push(@classes[name])
  }

  rng.shuffle(edit load.interfaces)
  rng.shuffle(edit load.classes)
  load
}

// `counted` has had the same loads, but with counts in place of names.
pub fn Plain.compare_class(self, registry: Registry, counted: Registry, name: Str) {
  class = registry.class(name) else panic("no {name}")
  expect counted.class(name) == class and registry.blocks(class) == counted.blocks(class)
  expect registry.named_positions(class) == counted.blocks(class).flat_map(block => {
    listed = @interfaces[block.interface_name].methods
    List.filled_by(listed.size, offset => NamedPosition {
      position: u32(block.position + offset),
      interface_name: block.interface_name,
      method_name: listed[offset].name,
      body: if @candidates(name, listed[offset].name) is [only] { only } else { none },
    })
  })
}
