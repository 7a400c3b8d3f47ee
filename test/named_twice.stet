// Checks the time to load a long chain of classes that each name their parent twice. pace.stet
// times drawn programs that do so.
import itables { Body, ClassDeclaration, InterfaceDeclaration, MethodDeclaration, Registry }

fn main() {
  classes = List.filled_by(100_000, id => {
    if id == 0 {
      return ClassDeclaration { name: "C0", implements: ["W"], methods: ["m"] }
    }

    ClassDeclaration { name: "C{id}", extends: ["C{id - 1}", "C{id - 1}"] }
  })

  start = Clock.monotonic()
  var registry = Registry.new()
  registry.load(
    [InterfaceDeclaration { name: "W", methods: [MethodDeclaration { name: "m" }] }],
    classes,
  )
  elapsed = Clock.monotonic() - start
  Console.print("a parent that's named twice: {elapsed.ms()} ms")
  if elapsed > 1s { panic("naming a parent twice took too long") }

  positions = registry.named_positions(registry.class("C99999") else panic("it's loaded"))
  body = Body { kind: :class, name: "C0", index: 0 }
  if not (positions is [only] and only.position == 0 and only.body == body) {
    panic("naming a parent twice gave the wrong body")
  }
}
