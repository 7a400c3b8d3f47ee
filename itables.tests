fn interface(name: Str, extends: List<Text> = [], method_count: u32 = 1) -> InterfaceDeclaration {
  InterfaceDeclaration { name, extends, method_count }
}

fn class(name: Str, extends: List<Text> = [], implements: List<Text> = []) -> ClassDeclaration {
  ClassDeclaration { name, extends, implements }
}

fn Registry.position(self, class_name: Str, interface_name: Str) -> u32? {
  found_class = @class(class_name) else panic("no class {class_name}")
  @find(found_class, @interface(interface_name) else panic("no interface {interface_name}"))
}

fn collections() -> Registry {
  var registry = Registry.new()
  registry.load(
    [interface("Sized"), interface("Sequence", ["Sized"], 3), interface("Hashable", [], 2)],
    [class("Object"), class("List", ["Object"], ["Sequence"])],
  )

  registry
}

test "a class supports what it declares or inherits, and nothing else" {
  var registry = collections()
  registry.load(classes: [class("Tuple", ["List"], ["Hashable"])])
  names = ["Sequence", "Sized", "Hashable"]
  expect names.map(name => registry.position("Object", name)) == [none, none, none]
  expect names.map(name => registry.position("List", name)) == [0, 3, none]
  expect names.map(name => registry.position("Tuple", name)) == [0, 3, 4]
}

test "an empty registry knows no names" {
  var registry = Registry.new()
  registry.load()
  expect registry.class("A") is none and registry.interface("") is none
}

test "a refused load changes nothing, so its names are still free" {
  var registry = collections()
  ring = [class("Good", [], ["New"]), class("A", ["B"]), class("B", ["A"])]
  expect registry.load([interface("New")], ring) fails Refusal { reason: :circular(_), .. }
  expect registry == collections()

  registry.load([interface("New")], ring[..1])
  expect registry.position("Good", "New") == 0
}

test "the last position that fits is found" {
  var registry = Registry.new()
  registry.load(
    [interface("Huge", [], u32.max_value()), interface("Marker", [], 0)],
    [class("A", [], ["Huge", "Marker"])],
  )

  expect registry.position("A", "Marker") == u32.max_value()
}

test "blocks lists a class's method table in order" {
  registry = collections()
  expect registry.blocks(registry.class("List") else panic("no List")) == [
    Block { interface_name: "Sequence", position: 0, method_count: 3 },
    Block { interface_name: "Sized", position: 3, method_count: 1 },
  ]
}

test "the test can be made on the flat array itself" {
  registry = collections()
  list = registry.class("List") else panic("no List")
  sized = registry.interface("Sized") else panic("no Sized")
  slot = registry.slots()[list.table.start + (sized.number & list.table.mask)]
  expect slot == Slot { number: sized.number, position: 3 } and list.table.slot_count() == 2
}

fn Registry.load_example(edit self) fails Refusal {
  @load(
    [interface("Sequence", ["Sized"], 2), interface("Sized")],
    [class("List", [], ["Sequence"])],
  )
}

fn too_large(name: Str, limit: Size) -> Refusal {
  Refusal { kind: :class, name, reason: :too_large(limit) }
}

fn Registry.refusal(
  edit self,
  interfaces: [InterfaceDeclaration],
  classes: [ClassDeclaration],
) -> Refusal? {
  @load(interfaces, classes) catch refusal { return refusal }
  none
}

test "interfaces need no slots, and all classes with no interfaces share one" {
  var registry = Registry.new(slot_limit: 0)
  registry.load([interface("I"), interface("J"), interface("K")])
  expect registry.refusal([], [class("A")]) == too_large("A", 0)

  registry = Registry.new(slot_limit: 1)
  registry.load(classes: [class("A")])
  registry.load(classes: [class("B")])
  expect registry.slots().size == 1
}

test "a load that's too large is refused with the limit, and its names are still free" {
  var registry = Registry.new(slot_limit: 1)
  expect registry.load_example() fails Refusal { kind: :class, name: "List", reason: :too_large(1) }
  expect "{too_large("List", 1)}" == "class List would take the tables past their slot limit of 1"
  expect registry.interface("Sized") is none and registry.interface("Sequence") is none
  expect registry.class("List") is none and registry == Registry.new(slot_limit: 1)

  registry.load([interface("Sequence", ["Sized"], 2), interface("Sized")])
}

test "a full array still takes a load that adds no slots" {
  var registry = Registry.new(slot_limit: 2)
  registry.load_example()
  expect registry.position("List", "Sized") == 2

  registry.load(
    [interface("Hashable")],
    [class("Stack", ["List"]), class("Vector", [], ["Sequence"])],
  )
  expect registry.slots().size == 2
  expect registry.refusal([], [class("Key", [], ["Hashable"])]) == too_large("Key", 2)
  expect registry.position("Stack", "Sized") == 2
}

test "a class with awkward interfaces is refused if its table doesn't fit" {
  var registry = Registry.new(slot_limit: 200_000)
  names: List<Text> = List.filled_by(65_537, id => "I{id}")
  registry.load(names.map(name => interface(name)))
  awkward = names.filter(name => (registry.interface(name)?.number else 3).count_ones() <= 1)
  expect awkward.size == 18

  registry.load(classes: [class("A", [], awkward)])
  expect registry.slots().size == 131_072
  registry.load(classes: [class("B", [], awkward)])
  expect registry.slots().size == 131_072
  expect registry.refusal([], [class("C", [], awkward.reversed())]) == too_large("C", 200_000)
  registry.load(classes: [class("C", [], copy awkward[..2])])
}

test "the limit counts the gaps in a table" {
  var registry = Registry.new(slot_limit: 16_384)
  registry.load(List.filled_by(16_385, id => interface("I{id}", [], 0)))
  expect registry.refusal([], [class("A", [], ["I0", "I16384"])]) == too_large("A", 16_384)
  registry.load(classes: [class("B", [], ["I0", "I16383"])])
  expect registry.slots().size == 2
}

test "any other fault comes before being too large" {
  var registry = Registry.new(slot_limit: 0)
  expect registry.load(classes: [class("Hen", ["Egg"]), class("Egg", ["Hen"])]) fails Refusal {
    reason: :circular(_),
    ..,
  }

  expect registry.load(classes: [class("A"), class("B", [], ["Lost"])]) fails Refusal {
    name: "B",
    reason: :unknown_interface("Lost"),
    ..,
  }
}
