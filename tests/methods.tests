// Tries named methods on a small library of collections.
import itables {
  ClassDeclaration, InterfaceDeclaration, Method, MethodDeclaration, Refusal, Registry,
}

fn required(name: Str) -> MethodDeclaration { MethodDeclaration { name } }

fn with_default(name: Str) -> MethodDeclaration { MethodDeclaration { name, has_default: true } }

fn interface(
  name: Str,
  extends: List<Text>,
  methods: List<MethodDeclaration>,
) -> InterfaceDeclaration {
  InterfaceDeclaration { name, extends, methods }
}

fn class(
  name: Str,
  extends: List<Text> = [],
  implements: List<Text> = [],
  defines: List<Text> = [],
) -> ClassDeclaration {
  ClassDeclaration { name, extends, implements, methods: defines }
}

fn collections(slot_limit: Size? = none) -> Registry {
  var registry = Registry.new(slot_limit)
  registry.load(
    [
      interface("Sized", [], [required("size"), with_default("is_empty")]),
      interface("Sequence", ["Sized"], [required("get"), required("set")]),
    ],
    [class("List", implements: ["Sequence"], defines: ["size", "get", "set", "sort"])],
  )

  registry
}

test "names give the same numbers, tables and positions as counts" {
  named = collections()
  var counted = Registry.new()
  counted.load(
    [
      InterfaceDeclaration { name: "Sized", method_count: 2 },
      InterfaceDeclaration { name: "Sequence", method_count: 2, extends: ["Sized"] },
    ],
    [class("List", implements: ["Sequence"])],
  )

  list = named.class("List") else panic("no List")
  expect named.slots() == counted.slots() and counted.class("List") == list
  expect named.blocks(list) == counted.blocks(list)
  for name in ["Sized", "Sequence"] { expect named.interface(name) == counted.interface(name) }
}

fn method_at(registry: Registry, interface_name: Str, offset: u32) -> Method {
  Method { interface: registry.interface(interface_name) else panic("no {interface_name}"), offset }
}

test "a method is found in an interface, or in one that it extends" {
  registry = collections()
  expect registry.method("Sequence", "set") == method_at(registry, "Sequence", 1)
  expect registry.method("Sequence", "is_empty") == method_at(registry, "Sized", 1)
  expect registry.method("Sequence", "sort") is none and registry.method("Sized", "get") is none
  expect registry.method("Lost", "get") is none
}

test "the nearest interface that lists a method is the one that's given" {
  var registry = collections()
  registry.load([
    interface("Strict", ["Sized"], [required("is_empty")]),
    interface("Both", ["Sequence", "Strict"], []),
    InterfaceDeclaration { name: "Counted", method_count: 3, extends: ["Both"] },
  ])

  for name in ["Strict", "Both", "Counted"] {
    expect registry.method(name, "is_empty") == method_at(registry, "Strict", 0)
  }
}

test "a load that's too large leaves none of its methods behind" {
  var registry = collections(slot_limit: 2)
  expect registry.load(
    [interface("Hashable", [], [with_default("hash"), required("size")])],
    [class("Key", implements: ["Hashable"], defines: ["size", "salt"])],
  ) fails Refusal { reason: :too_large(2), .. }

  expect registry == collections(slot_limit: 2)
}
