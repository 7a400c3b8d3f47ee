// Tries named methods on a small library of collections.
import itables {
  Body, ClassDeclaration, InterfaceDeclaration, Method, NamedPosition, MethodDeclaration, Refusal,
  Registry,
}

fn required(name: Str) -> MethodDeclaration { MethodDeclaration { name } }

fn with_default(name: Str) -> MethodDeclaration { MethodDeclaration { name, has_default: true } }

fn interface(
  name: Str,
  extends: List<Text>,
  methods: List<MethodDeclaration>,
) -> InterfaceDeclaration {
  InterfaceDeclaration { name, extends, methods }
}

fn class(
  name: Str,
  extends: List<Text> = [],
  implements: List<Text> = [],
  defines: List<Text> = [],
) -> ClassDeclaration {
  ClassDeclaration { name, extends, implements, methods: defines }
}

fn collections(slot_limit: Size? = none) -> Registry {
  var registry = Registry.new(slot_limit)
  registry.load(
    [
      interface("Sized", [], [required("size"), with_default("is_empty")]),
      interface("Sequence", ["Sized"], [required("get"), required("set")]),
    ],
    [class("List", implements: ["Sequence"], defines: ["size", "get", "set", "sort"])],
  )

  registry
}

test "names give the same numbers, tables and positions as counts" {
  named = collections()
  var counted = Registry.new()
  counted.load(
    [
      InterfaceDeclaration { name: "Sized", method_count: 2 },
      InterfaceDeclaration { name: "Sequence", method_count: 2, extends: ["Sized"] },
    ],
    [class("List", implements: ["Sequence"])],
  )

  list = named.class("List") else panic("no List")
  expect named.slots() == counted.slots() and counted.class("List") == list
  expect named.blocks(list) == counted.blocks(list)
  for name in ["Sized", "Sequence"] { expect named.interface(name) == counted.interface(name) }
}

fn method_at(registry: Registry, interface_name: Str, offset: u32) -> Method {
  Method { interface: registry.interface(interface_name) else panic("no {interface_name}"), offset }
}

test "a method is found in an interface, or in one that it extends" {
  registry = collections()
  expect registry.method("Sequence", "set") == method_at(registry, "Sequence", 1)
  expect registry.method("Sequence", "is_empty") == method_at(registry, "Sized", 1)
  expect registry.method("Sequence", "sort") is none and registry.method("Sized", "get") is none
  expect registry.method("Lost", "get") is none
}

test "a call tests the interface that lists the method, and not the one that was asked for" {
  var registry = Registry.new()
  registry.load(
    [
      interface("Sized", [], [required("size"), with_default("is_empty")]),
      interface("Sequence", ["Sized"], [required("get")]),
    ],
    [class("List", implements: ["Sequence"], defines: ["size", "get"])],
  )

  registry.load(classes: [class("Bag", implements: ["Sized"], defines: ["size"])])
  bag = registry.class("Bag") else panic("no Bag")
  size = registry.method("Sequence", "size") else panic("no size")
  expect size == method_at(registry, "Sized", 0) and registry.find(bag, size.interface) == 0
  expect not registry.supports(bag, registry.interface("Sequence") else panic("no Sequence"))
}

test "the nearest interface that lists a method is the one that's given" {
  var registry = collections()
  registry.load([
    interface("Strict", ["Sized"], [required("is_empty")]),
    interface("Both", ["Sequence", "Strict"], []),
    InterfaceDeclaration { name: "Counted", method_count: 3, extends: ["Both"] },
  ])

  for name in ["Strict", "Both", "Counted"] {
    expect registry.method(name, "is_empty") == method_at(registry, "Strict", 0)
  }

  registry.load([interface("Tied", ["Sized", "Strict"], [])])
  expect registry.method("Tied", "is_empty") == method_at(registry, "Sized", 1)
}

test "a load that's too large leaves none of its methods behind" {
  var registry = collections(slot_limit: 2)
  expect registry.load(
    [interface("Hashable", [], [with_default("hash"), required("size")])],
    [class("Key", implements: ["Hashable"], defines: ["size", "salt"])],
  ) fails Refusal { reason: :too_large(2), .. }

  expect registry == collections(slot_limit: 2)
}

fn positions(registry: Registry, class_name: Str) -> List<NamedPosition> {
  registry.named_positions(registry.class(class_name) else panic("no {class_name}"))
}

// Writes a body as "List 1", for the one at index 1 of List's list.
fn text_of(body: Body?) -> Text { body.map(each => "{each.name} {each.index}") else "none" }

fn all_bodies(registry: Registry, class_name: Str) -> List<Text> {
  positions(registry, class_name).map(each => text_of(each.body))
}

fn bodies_for(registry: Registry, class_name: Str, method_name: Str) -> List<Text> {
  positions(registry, class_name)
    .filter(each => each.method_name == method_name)
    .map(each => text_of(each.body))
}

test "each position has its interface, its method and its body" {
  rows = positions(collections(), "List").map(each => {
    (each.position, each.interface_name, each.method_name, each.body)
  })

  expect rows == [
    (0, "Sequence", "get", Body { kind: :class, name: "List", index: 1 }),
    (1, "Sequence", "set", Body { kind: :class, name: "List", index: 2 }),
    (2, "Sized", "size", Body { kind: :class, name: "List", index: 0 }),
    (3, "Sized", "is_empty", Body { kind: :interface, name: "Sized", index: 1 }),
  ]
}

// Adds the declarations that several tests share.
fn more_collections() -> Registry {
  var registry = collections()
  registry.load(
    [
      interface("Stream", ["Sized"], [with_default("is_empty")]),
      interface("Strict", ["Sized"], [required("is_empty")]),
      interface("Check", [], [required("is_empty")]),
      interface("Bag", [], [with_default("is_empty")]),
    ],
    [
      class("Stack", ["List"], defines: ["push", "get"]),
      class("Left", ["List"], defines: ["sort"]),
      class("Right", ["List"], defines: ["get", "sort"]),
    ],
  )

  registry
}

test "a later class overrides a method, and leaves its parent's positions alone" {
  registry = more_collections()
  expect all_bodies(registry, "Stack") == ["Stack 1", "List 2", "List 0", "Sized 1"]
  expect positions(registry, "List") == positions(collections(), "List")
}

test "a default gives way to one that extends it, but not to an unrelated requirement" {
  var registry = more_collections()
  registry.load(classes: [
    class("Pipe", implements: ["Sized", "Stream"], defines: ["size"]),
    class("Box", implements: ["Sized", "Check"], defines: ["size"]),
  ])

  expect bodies_for(registry, "Pipe", "is_empty") == ["Stream 0", "Stream 0"]
  expect bodies_for(registry, "Box", "is_empty") == ["Sized 1", "Sized 1"]
}

test "an ancestor's body comes before any default" {
  var registry = more_collections()
  registry.load(classes: [
    class("Base", defines: ["is_empty"]),
    class("Tube", ["Base"], ["Stream", "Bag"], ["size"]),
  ])

  expect bodies_for(registry, "Tube", "is_empty") == ["Base 0", "Base 0", "Base 0"]
}

test "an override in either parent wins over the body that both inherit" {
  var registry = more_collections()
  registry.load(classes: [class("Join", each(["Left", "Right"], ["Right", "Left"]))])
  expect all_bodies(registry, "Join") == ["Right 0", "List 2", "List 0", "Sized 1"]
}

test "an interface with only a count takes room, but its positions aren't listed" {
  var registry = collections()
  registry.load(
    [InterfaceDeclaration { name: "Old", method_count: 3 }],
    [class("Mixed", implements: ["Old", "Sized"], defines: ["size"])],
  )

  mixed = registry.class("Mixed") else panic("no Mixed")
  expect registry.find(mixed, registry.interface("Sized") else panic("no Sized")) == 3
  expect registry.named_positions(mixed).map(each => each.position) == [3, 4]
}

// Tries a load, and checks that a refusal changes nothing.
fn verdict(
  edit registry: Registry,
  classes: [ClassDeclaration],
  interfaces: [InterfaceDeclaration] = [],
) -> Text {
  before = copy registry
  registry.load(interfaces, classes) catch refusal {
    expect registry == before
    return "{refusal}"
  }

  "accepted"
}

test "an interface that requires a method again takes away its default" {
  var registry = more_collections()
  jar = class("Jar", implements: each(["Strict"], ["Sized", "Strict"]), defines: ["size"])
  expect verdict(edit registry, [jar]) == "class Jar is missing the method is_empty of Strict"
  expect verdict(edit registry, [class("Jar", ["List"], ["Strict"])])
    == "class Jar is missing the method is_empty of Strict"
}

test "two unrelated defaults are ambiguous" {
  var registry = more_collections()
  sack = class("Sack", implements: ["Sized", "Bag"], defines: ["size"])
  expect registry.load(classes: [sack]) fails Refusal {
    kind: :class,
    name: "Sack",
    reason: :ambiguous_method(
      "is_empty",
      Body { kind: :interface, name: "Sized", index: 1 },
      Body { kind: :interface, name: "Bag", index: 0 },
    ),
  }
}

test "overrides in two parents are ambiguous, unless the class has its own" {
  var registry = more_collections()
  expect verdict(edit registry, [class("Clash", ["Stack", "Right"])])
    == "class Clash could take the method get from Stack or Right"
  expect verdict(edit registry, [class("Clash", ["Stack", "Right"], defines: ["get"])])
    == "accepted"
  expect bodies_for(registry, "Clash", "get") == ["Clash 0"]
}

test "bodies that didn't matter in a parent are ambiguous once an interface lists them" {
  var registry = more_collections()
  registry.load(
    [interface("Sortable", [], [with_default("sort")])],
    [class("Join", ["Left", "Right"])],
  )
  expect verdict(edit registry, [class("Sorted", ["Join"], ["Sortable"])])
    == "class Sorted could take the method sort from Left or Right"
}

fn abstract(declared: ClassDeclaration) -> ClassDeclaration {
  ClassDeclaration { ..declared, is_abstract: true }
}

test "an abstract class has no body for an ambiguous method, and nor has its child" {
  var registry = more_collections()
  registry.load(classes: [abstract(class("Clash", ["Stack", "Right"]))])
  expect all_bodies(registry, "Clash") == ["none", "List 2", "List 0", "Sized 1"]
  expect verdict(edit registry, [class("Child", ["Clash"])])
    == "class Child could take the method get from Stack or Right"
}

test "a class has to define what its abstract parent left out, or the whole load is refused" {
  var registry = collections(each(none, 100))
  registry.load(classes: [abstract(class("Shape", implements: ["Sequence"], defines: ["get"]))])
  expect all_bodies(registry, "Shape") == ["Shape 0", "none", "none", "Sized 1"]

  var untried = copy registry
  hashable = interface("Hashable", [], [required("hash")])
  key = class("Key", implements: ["Hashable"], defines: ["hash"])
  expect verdict(edit registry, [key, class("Half", ["Shape"], defines: ["size"])], [hashable])
    == "class Half is missing the method set of Sequence"
  expect registry.interface("Hashable") is none
  expect registry.class("Key") is none and registry.class("Half") is none

  whole = class("Whole", ["Shape"], defines: ["set", "size"])
  registry.load([hashable], [whole, key])
  untried.load([hashable], [whole, key])
  expect registry == untried
  expect all_bodies(registry, "Whole") == ["Shape 0", "Whole 0", "Whole 1", "Sized 1"]
}

test "missing methods are judged last" {
  var full = collections(slot_limit: 2), unlimited = collections()
  stub = class("Stub", implements: ["Sequence"])
  expect verdict(edit full, [stub]) == "class Stub is missing the method get of Sequence"
  expect verdict(edit full, [class("Tiny", implements: ["Sized"])])
    == "class Tiny would take the tables past their slot limit of 2"
  expect verdict(edit unlimited, [stub, class("Hen", ["Egg"]), class("Egg", ["Hen"])])
    == "class Hen inherits from itself: Hen -> Egg -> Hen"
}
