// A toy runtime that uses the package to dispatch calls. A body is just its name, as in "List.get".
import itables { Class, ClassDeclaration, InterfaceDeclaration, MethodDeclaration, Registry }

data RuntimeClass { name: Text, class: Class, methods: List<Text> }

fn interface(
  name: Str,
  extends: List<Text> = [],
  required: List<Text> = [],
  defaults: List<Text> = [],
) -> InterfaceDeclaration {
  methods = required.map(method => MethodDeclaration { name: method })
    + defaults.map(method => MethodDeclaration { name: method, has_default: true })
  InterfaceDeclaration { name, extends, methods }
}

// Once a class has loaded, the runtime fills its method table. Every interface here names its
// methods, so no position is left out. A real runtime would find the code by the body's index.
fn link(registry: Registry, name: Str) -> RuntimeClass {
  class = registry.class(name) else panic("{name} has been loaded")
  methods: List<Text> = registry.named_positions(class).map(each => {
    body = each.body else panic("{name} isn't abstract")
    "{body.name}.{each.method_name}"
  })

  mask = class.table.mask.to_radix(2)
  Console.print("{name}: start {class.table.start}, mask {mask}, methods {methods.join(" ")}")
  RuntimeClass { name, class, methods }
}

// A real runtime would look the method up once, when it compiles the call.
fn call(registry: Registry, receiver: RuntimeClass, interface_name: Str, method_name: Str) {
  method =
    registry.method(interface_name, method_name) else panic("{interface_name} has {method_name}")
  if registry.find(receiver.class, method.interface) is some(position) {
    body = receiver.methods[position + method.offset]
    Console.print("  {interface_name}.{method_name} runs {body}")
  } else {
    Console.print("  it isn't {interface_name}")
  }
}

fn show_refusal(edit registry: Registry, classes: [ClassDeclaration]) {
  registry.load(classes: classes) catch refusal { Console.print("Refused: {refusal}") }
}

fn main() {
  var registry = Registry.new()
  registry.load(
    interfaces: [
      interface("Printable", required: ["print"]),
      interface("Sequence", ["Sized"], required: ["get", "set"]),
      interface("Sized", required: ["size"], defaults: ["is_empty"]),
    ],
    classes: [
      ClassDeclaration { name: "Object", implements: ["Printable"], methods: ["print"] },
      ClassDeclaration {
        name: "List",
        extends: ["Object"],
        implements: ["Sequence"],
        methods: ["size", "get", "set"],
      },
    ],
  )

  list = link(registry, "List")
  call(registry, list, "Sequence", "set")
  call(registry, list, "Sequence", "is_empty")

  // A second module loads. List's table stays as it was, and answers for the new interface too.
  registry.load(interfaces: [interface("Hashable", required: ["hash"])], classes: [
    ClassDeclaration {
      name: "Symbol",
      extends: ["Object"],
      implements: ["Hashable"],
      methods: ["hash", "print"],
    },
  ])

  call(registry, list, "Hashable", "hash")
  call(registry, list, "Printable", "print")
  symbol = link(registry, "Symbol")
  call(registry, symbol, "Printable", "print")
  call(registry, symbol, "Hashable", "hash")
  call(registry, symbol, "Sized", "size")

  show_refusal(edit registry, [
    ClassDeclaration { name: "Hen", extends: ["Egg"] },
    ClassDeclaration { name: "Egg", extends: ["Hen"] },
  ])

  show_refusal(edit registry, [ClassDeclaration { name: "Key", implements: ["Hashable"] }])
}
