// Loads a small script again, as it was and with changes. plain_repeats.tests has drawn changes.
import itables { ClassDeclaration, InterfaceDeclaration, MethodDeclaration, Refusal, Registry }

const size = MethodDeclaration { name: "size" }
const is_empty = MethodDeclaration { name: "is_empty", has_default: true }
const sized = InterfaceDeclaration { name: "Sized", methods: [size, is_empty] }

const sequence = InterfaceDeclaration {
  name: "Sequence",
  extends: ["Sized"],
  methods: [MethodDeclaration { name: "get" }],
}

const list = ClassDeclaration { name: "List", implements: ["Sequence"], methods: ["size", "get"] }
const stack = ClassDeclaration { name: "Stack", extends: ["List"], methods: ["push", "get"] }
const longer_list = ClassDeclaration { ..list, methods: ["size", "get", "grow"] }

fn with_script(slot_limit: Size? = none) -> Registry {
  var registry = Registry.new(slot_limit)
  registry.load([sized, sequence], [list])
  registry
}

// Says what becomes of a load that allows repeats, and that either has nothing new or is refused.
fn verdict(
  registry: Registry,
  interfaces: [InterfaceDeclaration] = [],
  classes: [ClassDeclaration] = [],
) -> Text {
  var after = copy registry
  after.load_allowing_repeats(interfaces, classes) catch refusal {
    expect after == registry
    return "{refusal}"
  }

  expect after == registry
  "accepted"
}

test "a script can be loaded again, but only if repeats are allowed" {
  var registry = with_script()
  registry.load_allowing_repeats([sized, sequence], [list])
  expect registry == with_script()
  expect registry.load([sized, sequence], [list]) fails Refusal {
    kind: :interface,
    name: "Sized",
    reason: :duplicate,
  }
}

test "a new class may extend a repeat, and loads as if that were left out" {
  var registry = with_script(), without_repeats = with_script()
  registry.load_allowing_repeats([sized, sequence], [list, stack])
  positions = registry.named_positions(registry.class("Stack") else panic("no Stack"))
  expect positions.map(each => (each.position, each.body?.name else "none", each.body?.index))
    == [(0, "Stack", 1), (1, "List", 0), (2, "Sized", 1)]

  without_repeats.load(classes: [stack])
  expect registry == without_repeats
}

test "a class can't be declared twice within one load, whether or not it's loaded" {
  expect verdict(with_script(), [], [list, list]) == "class List is declared twice"
  expect verdict(with_script(), [], [stack, stack]) == "class Stack is declared twice"
}

test "a new class that's missing a method is refused, along with the repeats" {
  stub = ClassDeclaration { name: "Stub", implements: ["Sequence"] }
  expect verdict(with_script(), [sized, sequence], [list, stub])
    == "class Stub is missing the method get of Sequence"
}

test "repeats take no slots" {
  full = with_script(slot_limit: 2)
  tiny = ClassDeclaration { name: "Tiny", implements: ["Sized"], methods: ["size"] }
  expect verdict(full, [sized, sequence], [list]) == "accepted"
  expect verdict(full, [sized, sequence], [list, tiny])
    == "class Tiny would take the tables past their slot limit of 2"
}

test "a repeat's methods don't count again" {
  var registry = with_script()
  huge = InterfaceDeclaration { name: "Huge", method_count: 3_000_000_000 }
  registry.load_allowing_repeats([huge])
  expect registry.interface("Huge") is not none and verdict(registry, [huge]) == "accepted"
  expect verdict(registry, [huge, InterfaceDeclaration { ..huge, name: "Vast" }])
    == "interface Vast brings the total of methods above 4294967295"
}

test "a class with an interface's name isn't a repeat" {
  var registry = with_script()
  registry.load_allowing_repeats(classes: [ClassDeclaration { name: "Sized" }])
  expect registry.blocks(registry.class("Sized") else panic("no Sized")).is_empty()
  expect registry.interface("Sized") == with_script().interface("Sized")
}

test "an interface can't be declared twice within one load" {
  expect verdict(with_script(), [sized, sequence, sized]) == "interface Sized is declared twice"
}

const plain = ClassDeclaration { name: "Plain" }
const key = ClassDeclaration { name: "Key", implements: ["Hashable"] }
const tuple = ClassDeclaration { name: "Tuple", extends: ["Stack", "Key", "Plain"] }
const sketch = ClassDeclaration { name: "Sketch", implements: ["Sized"], is_abstract: true }
const outline = ClassDeclaration { name: "Outline", implements: ["Sequence"], is_abstract: true }
const finished = ClassDeclaration { ..list, name: "Finished", is_abstract: true }

// A longer script, for the edits below.
const all_interfaces: List<InterfaceDeclaration> = [
  sized,
  sequence,
  InterfaceDeclaration { name: "Counted", method_count: 2 },
  InterfaceDeclaration { name: "Hashable", method_count: 1 },
]

const all_classes: List<ClassDeclaration> = [
  list,
  stack,
  plain,
  key,
  tuple,
  sketch,
  outline,
  finished,
]

fn with_longer_script() -> Registry {
  var registry = with_script()
  registry.load(all_interfaces[2..], all_classes[1..])
  registry
}

// Loads these edits beside a new interface, and then in their places in the whole script. They have
// to be told the same both times.
fn verdict_on_edits(
  interfaces: [InterfaceDeclaration] = [],
  classes: [ClassDeclaration] = [],
) -> Text {
  registry = with_longer_script()
  told = verdict(registry, [InterfaceDeclaration { name: "New" }] + interfaces, classes)
  expect told == verdict(
    registry,
    all_interfaces.map(first => interfaces.first_where(it => it.name == first.name) else first),
    all_classes.map(first => classes.first_where(it => it.name == first.name) else first),
  )

  told
}

test "an edited interface is refused for the first part that differs" {
  (changed, part) = each(
    (InterfaceDeclaration { ..sized, methods: [size] }, "methods"),
    (
      InterfaceDeclaration {
        ..sized,
        methods: [size, is_empty, MethodDeclaration { name: "get" }],
      },
      "methods",
    ),
    (InterfaceDeclaration { ..sized, methods: [is_empty, size] }, "methods"),
    (
      InterfaceDeclaration { ..sized, methods: [MethodDeclaration { name: "count" }, is_empty] },
      "methods",
    ),
    (
      InterfaceDeclaration { ..sized, methods: [size, MethodDeclaration { name: "is_empty" }] },
      "methods",
    ),
    (InterfaceDeclaration { name: "Sized", method_count: 2 }, "methods"),
    (InterfaceDeclaration { ..sized, name: "Counted" }, "methods"),
    (InterfaceDeclaration { name: "Counted", method_count: 3 }, "methods"),
    (InterfaceDeclaration { ..sequence, extends: [] }, "parents"),
    (InterfaceDeclaration { ..sequence, extends: ["Sized", "Counted"] }, "parents"),
    (InterfaceDeclaration { ..sequence, extends: ["Sized", "New"] }, "parents"),
    (InterfaceDeclaration { ..sequence, extends: ["Sized", "Lost"] }, "parents"),
    // These two are circular.
    (InterfaceDeclaration { ..sized, extends: ["Sequence"] }, "parents"),
    (InterfaceDeclaration { ..sequence, extends: ["Sized", "Sequence"] }, "parents"),
  )

  expect verdict_on_edits([changed])
    == "interface {changed.name} differs from the one that's loaded, in its {part}"
}

test "an interface may come back with its ancestors named another way" {
  var registry = with_script()
  registry.load([InterfaceDeclaration { name: "Deque", extends: ["Sequence", "Sized"] }])
  extends: List<Text> = each(["Sized", "Sequence"], ["Sequence"], ["Sequence", "Sequence"])
  expect verdict(registry, [InterfaceDeclaration { name: "Deque", extends }]) == "accepted"
}

test "a fault in a repeated interface's own list is refused for that" {
  expect verdict(with_script(), [InterfaceDeclaration { ..sized, method_count: 2 }])
    == "interface Sized has both a count of methods and their names"
  expect verdict(with_script(), [InterfaceDeclaration { ..sized, methods: [size, size] }])
    == "interface Sized lists the method size twice"
}

test "an edited class is refused for the first part that differs" {
  (changed, part) = each(
    (ClassDeclaration { ..list, implements: ["Sequence", "Hashable"] }, "interfaces"),
    (ClassDeclaration { ..list, implements: ["Sequence", "New"] }, "interfaces"),
    (ClassDeclaration { ..list, implements: ["Sequence", "Lost"] }, "interfaces"),
    (ClassDeclaration { ..list, implements: ["Sized"] }, "interfaces"),
    (ClassDeclaration { ..longer_list, implements: ["Sized"] }, "interfaces"),
    (ClassDeclaration { ..key, implements: ["Sized"] }, "interfaces"),
    (ClassDeclaration { ..stack, extends: [] }, "parents"),
    (ClassDeclaration { ..stack, extends: [], implements: ["Sequence"] }, "parents"),
    (ClassDeclaration { ..stack, extends: ["Finished"] }, "parents"),
    (ClassDeclaration { ..stack, extends: ["List", "Lost"] }, "parents"),
    (ClassDeclaration { ..list, methods: ["size"] }, "methods"),
    (ClassDeclaration { ..list, methods: ["get", "size"] }, "methods"),
    (ClassDeclaration { ..list, methods: ["size", "get", "is_empty"] }, "methods"),
    (longer_list, "methods"),
    // Its first parent's interfaces wouldn't have their positions.
    (ClassDeclaration { ..tuple, extends: ["Key", "Stack", "Plain"] }, "interfaces"),
    // These two have no body for size.
    (ClassDeclaration { ..outline, is_abstract: false }, "methods"),
    (ClassDeclaration { ..sketch, is_abstract: false }, "methods"),
    // These two are circular.
    (ClassDeclaration { ..list, extends: ["Stack"] }, "parents"),
    (ClassDeclaration { ..plain, extends: ["Plain"] }, "parents"),
  )

  expect verdict_on_edits(classes: [changed])
    == "class {changed.name} differs from the one that's loaded, in its {part}"
}

test "a class may come back with changes that leave its answers right" {
  changed = each(
    ClassDeclaration { ..list, implements: ["Sequence", "Sized"] },
    ClassDeclaration { ..list, implements: ["Sized", "Sequence", "Sized"] },
    ClassDeclaration { ..stack, implements: ["Sized"] },
    ClassDeclaration { ..tuple, extends: ["Stack", "Plain", "Key", "Key", "List"] },
    ClassDeclaration { ..list, is_abstract: true },
    ClassDeclaration { ..list, name: "Finished" },
    sketch,
  )

  expect verdict(with_longer_script(), [], [changed]) == "accepted"
}

test "a repeated class that lists a method twice is refused for that" {
  expect verdict(with_script(), [], [ClassDeclaration { ..list, methods: ["get", "get"] }])
    == "class List lists the method get twice"
}

test "an edit is called declared twice if it's there twice, or if repeats aren't allowed" {
  var registry = with_longer_script()
  twice = each([longer_list, list], [list, longer_list], [longer_list, longer_list])
  expect verdict(registry, [], twice) == "class List is declared twice"
  expect registry.load([], [longer_list]) fails Refusal {
    kind: :class,
    name: "List",
    reason: :duplicate,
  }
}

test "a runtime can tell an edit apart without reading the words" {
  var registry = with_script()
  expect registry.load_allowing_repeats([], [longer_list]) fails Refusal {
    kind: :class,
    name: "List",
    reason: :differs(:methods),
  }
}

const list_differs = "class List differs from the one that's loaded, in its methods"
const new_class = ClassDeclaration { name: "New" }

test "an edited interface is reported before an edited class" {
  expect verdict(with_script(), [InterfaceDeclaration { ..sequence, extends: [] }], [longer_list])
    == "interface Sequence differs from the one that's loaded, in its parents"
}

test "of an edit and a name that's declared twice, the earlier is reported" {
  script = with_script()
  j = InterfaceDeclaration { name: "J" }
  expect verdict(script, [], [new_class, new_class, longer_list]) == "class New is declared twice"
  expect verdict(script, [], [longer_list, new_class, new_class]) == list_differs
  expect verdict(script, [], [new_class, longer_list, new_class]) == list_differs
  expect verdict(script, [j, j], [longer_list]) == "interface J is declared twice"
  expect verdict(script, [], [longer_list, new_class, new_class, list])
    == "class List is declared twice"
  expect verdict(script, [], [list, new_class, new_class, longer_list])
    == "class New is declared twice"
}

test "of an edit and too many methods, the earlier is reported" {
  huge = InterfaceDeclaration { name: "Huge", method_count: u32.max_value() - 2 }
  edited = InterfaceDeclaration { ..sequence, extends: [] }
  too_many = "interface Huge brings the total of methods above 4294967295"
  expect verdict(with_script(), [huge, edited]) == too_many
  expect verdict(with_script(), [huge], [longer_list]) == too_many
  expect verdict(with_script(), [edited, huge])
    == "interface Sequence differs from the one that's loaded, in its parents"
}

test "a method that's listed twice is reported before an edit, wherever it is" {
  expect verdict(
    with_script(),
    [],
    [longer_list, ClassDeclaration { ..new_class, methods: ["f", "f"] }],
  ) == "class New lists the method f twice"
}

test "an edit is reported before an unknown name, a circle, the limit or a missing method" {
  full = with_script(slot_limit: 2)
  expect verdict(full, [InterfaceDeclaration { name: "J", extends: ["Lost"] }], [longer_list])
    == list_differs

  faulty = each(
    ClassDeclaration { name: "Hen", extends: ["Hen"] },
    ClassDeclaration { name: "Tiny", implements: ["Sized"], methods: ["size"] },
    ClassDeclaration { name: "Stub", implements: ["Sequence"] },
  )

  expect verdict(full, [], [faulty, longer_list]) == list_differs
}

test "an edited class isn't taken for the interface with its name" {
  var registry = with_script()
  registry.load(classes: [ClassDeclaration { name: "Sized" }])
  expect verdict(registry, [sized], [ClassDeclaration { name: "Sized", methods: ["f"] }])
    == "class Sized differs from the one that's loaded, in its methods"
}
