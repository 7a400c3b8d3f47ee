// Tries named methods on a small library of collections.
import itables { ClassDeclaration, InterfaceDeclaration, MethodDeclaration, Registry }

fn required(name: Str) -> MethodDeclaration { MethodDeclaration { name } }

fn with_default(name: Str) -> MethodDeclaration { MethodDeclaration { name, has_default: true } }

fn interface(
  name: Str,
  extends: List<Text>,
  methods: List<MethodDeclaration>,
) -> InterfaceDeclaration {
  InterfaceDeclaration { name, extends, methods }
}

fn class(
  name: Str,
  extends: List<Text> = [],
  implements: List<Text> = [],
  defines: List<Text> = [],
) -> ClassDeclaration {
  ClassDeclaration { name, extends, implements, methods: defines }
}

fn collections(slot_limit: Size? = none) -> Registry {
  var registry = Registry.new(slot_limit)
  registry.load(
    [
      interface("Sized", [], [required("size"), with_default("is_empty")]),
      interface("Sequence", ["Sized"], [required("get"), required("set")]),
    ],
    [class("List", implements: ["Sequence"], defines: ["size", "get", "set", "sort"])],
  )

  registry
}

test "names give the same numbers, tables and positions as counts" {
  named = collections()
  var counted = Registry.new()
  counted.load(
    [
      InterfaceDeclaration { name: "Sized", method_count: 2 },
      InterfaceDeclaration { name: "Sequence", method_count: 2, extends: ["Sized"] },
    ],
    [class("List", implements: ["Sequence"])],
  )

  list = named.class("List") else panic("no List")
  expect named.slots() == counted.slots() and counted.class("List") == list
  expect named.blocks(list) == counted.blocks(list)
  for name in ["Sized", "Sequence"] { expect named.interface(name) == counted.interface(name) }
}
