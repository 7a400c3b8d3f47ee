// Made-up programs to load. A declaration only names earlier ones, so they can load in any pieces.
import itables { ClassDeclaration, InterfaceDeclaration, Registry }
import random

// The declarations of one load.
pub data Module {
  interfaces: List<InterfaceDeclaration> = [],
  classes: List<ClassDeclaration> = [],
}

// Makes names such as I0, I1 and I2.
pub fn names(prefix: Str, count: Size, first: Int = 0) -> List<Text> {
  List.filled_by(count, at => "{prefix}{first + at}")
}

// These two declare nothing but a name.
pub fn bare_interfaces(all: [Text]) -> List<InterfaceDeclaration> {
  all.map(name => InterfaceDeclaration { name })
}

pub fn bare_classes(all: [Text]) -> List<ClassDeclaration> {
  all.map(name => ClassDeclaration { name })
}

const interfaces_per_module = 10
const classes_per_module = 50

// Like a real program, this has a few interfaces that are used everywhere, and many that are only
// used in their own module.
pub fn typical(module_count: Size) -> List<Module> {
  var rng = random.new(1)
  List.filled_by(module_count, module => {
    first_interface = module * interfaces_per_module
    interfaces = List.filled_by(interfaces_per_module, at => InterfaceDeclaration {
      name: "I{first_interface + at}",
      method_count: u32(rng.below(5)),
      extends: pick(edit rng, "I", rng.below(2), first_interface, first_interface + at),
    })

    first_class = module * classes_per_module
    end = first_interface + interfaces_per_module
    classes = List.filled_by(classes_per_module, at => ClassDeclaration {
      name: "C{first_class + at}",
      extends: pick(edit rng, "C", min(rng.below(4), 1), first_class, first_class + at),
      implements: pick(edit rng, "I", rng.below(3), first_interface, end),
    })

    Module { interfaces, classes }
  })
}

// Picks names below `end`. Half are from this module, which starts at `first`, and the rest are
// likelier the older they are.
fn pick(edit rng: random.Rng, prefix: Str, count: Size, first: Int, end: Int) -> List<Text> {
  if end == 0 { return [] }
  List.filled_by(count, _ => {
    id = if first < end and rng.chance(0.5) {
      rng.between(first, end - 1)
    } else {
      rng.below(min(end, 2 << rng.below(end.bit_width())))
    }

    "{prefix}{id}"
  })
}

// No numbering can help here, since each class has unrelated interfaces that were loaded earlier.
pub fn scattered(interface_count: Size, class_count: Size, per_class: Size) -> List<Module> {
  var rng = random.new(1)
  interfaces = List.filled_by(interface_count, id => InterfaceDeclaration { name: "I{id}" })
  classes = List.filled_by(class_count, id => ClassDeclaration {
    name: "C{id}",
    implements: List.filled_by(per_class, _ => "I{rng.below(interface_count)}"),
  })

  [Module { interfaces, classes: [] }, Module { interfaces: [], classes }]
}

pub fn joined(modules: [Module]) -> Module {
  Module {
    interfaces: modules.flat_map(module => module.interfaces),
    classes: modules.flat_map(module => module.classes),
  }
}

// Gives each declaration a load of its own.
pub fn singly(modules: [Module]) -> List<Module> {
  modules.flat_map(module => {
    module.interfaces.map(interface => Module { interfaces: [interface], classes: [] })
      + module.classes.map(class => Module { interfaces: [], classes: [class] })
  })
}

// Has each declaration name its parents and interfaces, and then name them all again.
pub fn named_twice(take module: Module) -> Module {
  for edit interface in module.interfaces { interface.extends += interface.extends.reversed() }
  for edit class in module.classes {
    class.extends += class.extends.reversed()
    class.implements += class.implements.reversed()
  }

  module
}

pub fn load(modules: [Module]) -> Registry {
  var registry = Registry.new()
  for module in modules { registry.load(module.interfaces, module.classes) }
  registry
}

// Totals over the tables, where one that's shared counts once.
pub data Sizes { entries: Int = 0, slots: Int = 0, array: Int }

pub fn sizes(registry: Registry, modules: [Module]) -> Sizes {
  var total = Sizes { array: registry.slots().size }, starts = Set<u32>()
  for module in modules {
    for declared in module.classes {
      class = registry.class(declared.name) else panic("{declared.name} was loaded")
      if not starts.add(class.table.start) { continue }
      total.entries += registry.blocks(class).size
      total.slots += class.table.slot_count()
    }
  }

  total
}
