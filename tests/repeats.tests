// Loads a small script again, as it was and with changes.
import itables { ClassDeclaration, InterfaceDeclaration, MethodDeclaration, Refusal, Registry }

const size = MethodDeclaration { name: "size" }
const is_empty = MethodDeclaration { name: "is_empty", has_default: true }
const sized = InterfaceDeclaration { name: "Sized", methods: [size, is_empty] }

const sequence = InterfaceDeclaration {
  name: "Sequence",
  extends: ["Sized"],
  methods: [MethodDeclaration { name: "get" }],
}

const list = ClassDeclaration { name: "List", implements: ["Sequence"], methods: ["size", "get"] }

fn with_script(slot_limit: Size? = none) -> Registry {
  var registry = Registry.new(slot_limit)
  registry.load([sized, sequence], [list])
  registry
}

// Says what becomes of a load that allows repeats, and that either has nothing new or is refused.
fn verdict(
  registry: Registry,
  interfaces: [InterfaceDeclaration] = [],
  classes: [ClassDeclaration] = [],
) -> Text {
  var after = copy registry
  after.load_allowing_repeats(interfaces, classes) catch refusal {
    expect after == registry
    return "{refusal}"
  }

  expect after == registry
  "accepted"
}

test "a repeat's methods don't count again" {
  var registry = with_script()
  huge = InterfaceDeclaration { name: "Huge", method_count: 3_000_000_000 }
  registry.load_allowing_repeats([huge])
  expect registry.interface("Huge") is not none and verdict(registry, [huge]) == "accepted"
  expect verdict(registry, [huge, InterfaceDeclaration { ..huge, name: "Vast" }])
    == "interface Vast brings the total of methods above 4294967295"
}

test "a class with an interface's name isn't a repeat" {
  var registry = with_script()
  registry.load_allowing_repeats(classes: [ClassDeclaration { name: "Sized" }])
  expect registry.blocks(registry.class("Sized") else panic("no Sized")).is_empty()
  expect registry.interface("Sized") == with_script().interface("Sized")
}

test "an interface can't be declared twice within one load" {
  expect verdict(with_script(), [sized, sequence, sized]) == "interface Sized is declared twice"
}

test "an interface that comes back with other methods or ancestors is refused" {
  var registry = with_script()
  registry.load([InterfaceDeclaration { name: "Counted", method_count: 2 }])
  changed = each(
    InterfaceDeclaration { ..sized, methods: [size] },
    InterfaceDeclaration { ..sized, methods: [size, is_empty, MethodDeclaration { name: "get" }] },
    InterfaceDeclaration { ..sized, methods: [is_empty, size] },
    InterfaceDeclaration { ..sized, methods: [MethodDeclaration { name: "count" }, is_empty] },
    InterfaceDeclaration { ..sized, methods: [size, MethodDeclaration { name: "is_empty" }] },
    InterfaceDeclaration { name: "Sized", method_count: 2 },
    InterfaceDeclaration { ..sized, name: "Counted" },
    InterfaceDeclaration { name: "Counted", method_count: 3 },
    InterfaceDeclaration { ..sequence, extends: [] },
    InterfaceDeclaration { ..sequence, extends: ["Sized", "Counted"] },
    InterfaceDeclaration { ..sequence, extends: ["Sized", "New"] },
    InterfaceDeclaration { ..sequence, extends: ["Sized", "Lost"] },
    // These two are circular.
    InterfaceDeclaration { ..sized, extends: ["Sequence"] },
    InterfaceDeclaration { ..sequence, extends: ["Sized", "Sequence"] },
  )

  expect verdict(registry, [InterfaceDeclaration { name: "New" }, changed])
    == "interface {changed.name} is declared twice"
}

test "an interface may come back with its ancestors named another way" {
  var registry = with_script()
  registry.load([InterfaceDeclaration { name: "Deque", extends: ["Sequence", "Sized"] }])
  extends: List<Text> = each(["Sized", "Sequence"], ["Sequence"], ["Sequence", "Sequence"])
  expect verdict(registry, [InterfaceDeclaration { name: "Deque", extends }]) == "accepted"
}

test "a fault in a repeated interface's own list is refused for that" {
  expect verdict(with_script(), [InterfaceDeclaration { ..sized, method_count: 2 }])
    == "interface Sized has both a count of methods and their names"
  expect verdict(with_script(), [InterfaceDeclaration { ..sized, methods: [size, size] }])
    == "interface Sized lists the method size twice"
}
