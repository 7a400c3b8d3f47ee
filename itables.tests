fn interface(name: Str, extends: List<Text> = [], method_count: u32 = 1) -> InterfaceDeclaration {
  InterfaceDeclaration { name, extends, method_count }
}

fn class(name: Str, extends: List<Text> = [], implements: List<Text> = []) -> ClassDeclaration {
  ClassDeclaration { name, extends, implements }
}

fn Registry.position(self, class_name: Str, interface_name: Str) -> u32? {
  found_class = @class(class_name) else panic("no class {class_name}")
  @find(found_class, @interface(interface_name) else panic("no interface {interface_name}"))
}

fn collections() -> Registry {
  var registry = Registry.new()
  registry.load(
    [interface("Sized"), interface("Sequence", ["Sized"], 3), interface("Hashable", [], 2)],
    [class("Object"), class("List", ["Object"], ["Sequence"])],
  )

  registry
}

test "a class supports what it declares or inherits, and nothing else" {
  var registry = collections()
  registry.load(classes: [class("Tuple", ["List"], ["Hashable"])])
  names = ["Sequence", "Sized", "Hashable"]
  expect names.map(name => registry.position("Object", name)) == [none, none, none]
  expect names.map(name => registry.position("List", name)) == [0, 3, none]
  expect names.map(name => registry.position("Tuple", name)) == [0, 3, 4]
}

test "an empty registry knows no names" {
  var registry = Registry.new()
  registry.load()
  expect registry.class("A") is none and registry.interface("") is none
}

test "a refused load changes nothing, so its names are still free" {
  var registry = collections()
  ring = [class("Good", [], ["New"]), class("A", ["B"]), class("B", ["A"])]
  expect registry.load([interface("New")], ring) fails Refusal { reason: :circular(_), .. }
  expect registry == collections()

  registry.load([interface("New")], ring[..1])
  expect registry.position("Good", "New") == 0
}

test "the last position that fits is found" {
  var registry = Registry.new()
  registry.load(
    [interface("Huge", [], u32.max_value()), interface("Marker", [], 0)],
    [class("A", [], ["Huge", "Marker"])],
  )

  expect registry.position("A", "Marker") == u32.max_value()
}

test "blocks lists a class's method table in order" {
  registry = collections()
  expect registry.blocks(registry.class("List") else panic("no List")) == [
    Block { interface_name: "Sequence", position: 0, method_count: 3 },
    Block { interface_name: "Sized", position: 3, method_count: 1 },
  ]
}

test "the test can be made on the flat array itself" {
  registry = collections()
  list = registry.class("List") else panic("no List")
  sized = registry.interface("Sized") else panic("no Sized")
  slot = registry.slots()[list.table.start + (sized.number & list.table.mask)]
  expect slot == Slot { number: sized.number, position: 3 } and list.table.slot_count() == 2
}
