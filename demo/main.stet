// A toy runtime that uses the package to dispatch calls. Its methods are just their names.
import itables { Class, ClassDeclaration, InterfaceDeclaration, Registry }

data RuntimeClass { name: Text, class: Class, methods: List<Text> }

table method_names(interface_name: Str) -> List<Text> {
  "Printable" => ["print"]
  "Sized"     => ["size"]
  "Sequence"  => ["get", "set"]
  "Hashable"  => ["hash"]
  else        => []
}

fn interface(name: Str, extends: List<Text> = []) -> InterfaceDeclaration {
  InterfaceDeclaration { name, method_count: u32(method_names(name).size), extends }
}

// Once a class has loaded, the runtime fills its method table a block at a time.
fn link(registry: Registry, name: Str) -> RuntimeClass {
  class = registry.class(name) else panic("{name} has been loaded")
  methods = registry.blocks(class).flat_map(block => method_names(block.interface_name))
  mask = class.table.mask.to_radix(2)
  Console.print("{name}: start {class.table.start}, mask {mask}, methods {methods.join(" ")}")
  RuntimeClass { name, class, methods }
}

// A real runtime would look the interface up once, when it compiles the call.
fn call(registry: Registry, receiver: RuntimeClass, interface_name: Str, method: Int) {
  wanted = registry.interface(interface_name) else panic("{interface_name} has been loaded")
  if registry.find(receiver.class, wanted) is some(position) {
    Console.print("  as {interface_name}, it runs {receiver.methods[position + method]}")
  } else {
    Console.print("  it isn't {interface_name}")
  }
}

fn main() {
  var registry = Registry.new()
  registry.load(
    interfaces: [interface("Printable"), interface("Sequence", ["Sized"]), interface("Sized")],
    classes: [
      ClassDeclaration { name: "Object", implements: ["Printable"] },
      ClassDeclaration { name: "List", extends: ["Object"], implements: ["Sequence"] },
    ],
  )

  list = link(registry, "List")
  call(registry, list, "Sequence", 1)
  call(registry, list, "Sized", 0)

  // A second module loads. List's table stays as it was, and answers for the new interface too.
  registry.load(interfaces: [interface("Hashable")], classes: [
    ClassDeclaration { name: "Symbol", extends: ["Object"], implements: ["Hashable"] },
  ])

  call(registry, list, "Hashable", 0)
  symbol = link(registry, "Symbol")
  call(registry, symbol, "Hashable", 0)
  call(registry, symbol, "Sized", 0)

  registry.load(classes: [
    ClassDeclaration { name: "Hen", extends: ["Egg"] },
    ClassDeclaration { name: "Egg", extends: ["Hen"] },
  ]) catch refusal {
    Console.print("Refused: {refusal}")
  }
}
