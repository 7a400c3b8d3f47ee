// Checks that a registry keeps none of a huge load's memory, whatever made it huge and wherever it
// was refused. This counts the bytes in use, and not those that the allocator holds on to.
import itables { ClassDeclaration, InterfaceDeclaration, MethodDeclaration, Registry }
import runtime
import tasks
import /bench/chains
import /bench/workloads { Module, bare_classes, bare_interfaces, names }

const count = 500_000
const most_bytes = 400_000

// Each of these makes a load huge in another way.
type Bulk = interfaces | classes | long_names | parents | implemented | methods | layouts | entries

fn Bulk.load(self) -> Module {
  many = names("N", count)
  match self {
    :interfaces => Module { interfaces: bare_interfaces(many), classes: [] }
    :classes => Module { interfaces: [], classes: bare_classes(many) }
    :long_names => Module {
      interfaces: [InterfaceDeclaration { name: "i".repeat(20 * count) }],
      classes: [ClassDeclaration { name: "c".repeat(20 * count) }],
    }
    :parents => Module {
      interfaces: bare_interfaces(many) + [InterfaceDeclaration { name: "All", extends: many }],
      classes: bare_classes(many) + [ClassDeclaration { name: "All", extends: many }],
    }
    :implemented => Module {
      interfaces: bare_interfaces(many),
      classes: [ClassDeclaration { name: "All", implements: many }],
    }
    :methods => {
      methods = many.map(name => MethodDeclaration { name })
      Module {
        interfaces: [InterfaceDeclaration { name: "All", methods }],
        classes: [ClassDeclaration { name: "All", methods: many }],
      }
    }

    :layouts => Module {
      interfaces: bare_interfaces(many),
      classes: many.map(name => ClassDeclaration { name, implements: [name] }),
    }
    :entries => chains.single(3000)
  }
}

// Each of these stops a load at another step, and has these words in its refusal.
table Fault | words: Str | slot_limit: Size? {
  duplicate | "twice"    | none
  unknown   | "unknown"  | none
  circular  | "itself"   | none
  too_large | "limit"    | 1000
  missing   | "missing"  | none
}

fn Fault.spoil(self, take load: Module) -> Module {
  last = ClassDeclaration { name: "Last" }
  match self {
    :duplicate => load.classes.extend([last, last])
    :unknown => load.classes.push(ClassDeclaration { ..last, extends: ["Lost"] })
    :circular => load.classes.push(ClassDeclaration { ..last, extends: ["Last"] })
    :too_large => {
      wide = names("Wide", 1001)
      load.interfaces.extend(bare_interfaces(wide))
      load.classes.push(ClassDeclaration { ..last, implements: wide })
    }

    :missing => {
      methods: List<MethodDeclaration> = [MethodDeclaration { name: "m" }]
      load.interfaces.push(InterfaceDeclaration { name: "Needy", methods })
      load.classes.push(ClassDeclaration { ..last, implements: ["Needy"] })
    }
  }

  load
}

fn refuse(edit registry: Registry, bulk: Bulk, fault: Fault) {
  load = fault.spoil(bulk.load())
  registry.load(load.interfaces, load.classes) catch refusal {
    if "{refusal}".contains(fault.words) { return }
  }

  panic("this load should be refused as {fault}")
}

// The count is a sample, which is taken about every 10 ms.
fn bytes_in_use() -> Int {
  _ = tasks.sleep(20ms)
  runtime.read(:memory) else panic("a native program counts its memory")
}

// A registry's memory is what the program loses when it's dropped.
fn bytes_in(take registry: Registry) -> Int {
  with_it = bytes_in_use()
  _ = take registry
  with_it - bytes_in_use()
}

// A sample is now and then off by a few megabytes, so a load gets five tries.
fn leaves_little(bulk: Bulk, fault: Fault) -> Bool {
  for _ in 0..5 {
    var registry = Registry.new(fault.slot_limit)
    refuse(edit registry, bulk, fault)
    bytes = bytes_in(registry)
    Console.print("{bulk}, {fault}: {bytes / 1000} KB")
    if bytes <= most_bytes { return true }
  }

  false
}

fn main() -> u8 {
  faults = Bulk.all.sum(bulk => Fault.all.count(fault => not leaves_little(bulk, fault)))
  Console.print("{faults} refusals left too much memory")
  if faults > 0 { 1 } else { 0 }
}
