// Checks that a huge refused load gives its memory back, and that small refusals stay cheap.
import io
import itables { ClassDeclaration, InterfaceDeclaration, Registry }
import ./workloads { Module, bare_classes, bare_interfaces, names }

const huge = 2_000_000
const slot_limit = 1000
const most_megabytes = 40

const orphan = ClassDeclaration { name: "Orphan", extends: ["Lost"] }

// This gives names of about 27 bytes.
const prefix = "com.example.module.N"

fn interfaces(count: Size) -> List<InterfaceDeclaration> { bare_interfaces(names(prefix, count)) }

fn classes(count: Size) -> List<ClassDeclaration> { bare_classes(names(prefix, count)) }

// The memory that the program holds now, or none if this system doesn't say.
fn megabytes_held() -> Int? {
  status = io.read("/proc/self/status") catch _ { return none }
  line = try (try status.utf8()).lines().first_where(line => line.starts_with("VmRSS:"))
  (try (try line.words().get(1)).to_int()) / 1000
}

fn refuse(edit registry: Registry, take load: Module, words: Str) {
  registry.load(load.interfaces, load.classes) catch refusal {
    if "{refusal}".contains(words) { return }
  }

  panic("this load should be refused with the words {words}")
}

// Runs some refusals, and checks what the program holds while their registry is still in use.
fn gives_memory_back(title: Str, refusals: fn(edit Registry)) -> Bool {
  var registry = Registry.new(slot_limit)
  before = megabytes_held() else return true
  refusals(edit registry)
  kept = (megabytes_held() else panic("it could be read before")) - before
  Console.print("{title}: {kept} MB more")
  kept <= most_megabytes and registry == Registry.new(slot_limit)
}

fn small_refusals_are_cheap() -> Bool {
  var registry = Registry.new()
  registry.load(interfaces(20_000), classes(100_000))
  start = Clock.monotonic()
  for _ in 0..100_000 {
    registry.load(classes: [orphan]) catch _ { continue }
    panic("the orphan should be refused")
  }

  elapsed = Clock.monotonic() - start
  Console.print("100,000 small refusals: {elapsed.ms()} ms")
  elapsed <= 1s
}

fn main() -> u8 {
  verdicts = [
    gives_memory_back("an unknown parent", (edit registry) => {
      refuse(edit registry, Module { interfaces: interfaces(huge), classes: [orphan] }, "unknown")
      refuse(edit registry, Module { interfaces: [], classes: classes(huge) + [orphan] }, "unknown")
    }),
    gives_memory_back("too large", (edit registry) => {
      wide = ClassDeclaration { name: "Wide", implements: names(prefix, slot_limit + 1) }
      refuse(edit registry, Module { interfaces: interfaces(huge), classes: [wide] }, "limit")
    }),
    small_refusals_are_cheap(),
  ]

  if verdicts.has(false) { 1 } else { 0 }
}
