// Made-up programs of many shapes and sizes, for tests that draw them.
import itables { ClassDeclaration, InterfaceDeclaration }
import random
import ./workloads { Module, bare_interfaces, names }

// Each class gets its interfaces from three places: a base class, a library and its own module.
pub data Shape {
  classes: Size,
  inherited: Size = 0,
  own: Size = 0,
  // The library has bundles of interfaces, and a class picks some of them at random.
  bundles: Size = 0,
  bundle_size: Size = 1,
  picks: Size = 0,
}

// The first module has the library and the base class, and then each class has a module.
pub fn Shape.modules(self) -> List<Module> {
  var rng = random.new(1)
  inherited = names("Base.", @inherited)
  first = Module {
    interfaces: bare_interfaces(inherited) + List.filled_by(@bundles, at => @bundle(at)).join([]),
    classes: [ClassDeclaration { name: "Base", implements: inherited }],
  }

  [first] + List.filled_by(@classes, at => {
    own = names("Own{at}.", @own)
    picked: List<Text> = List.filled_by(@picks, _ => "Bundle{rng.below(@bundles)}")
    Module {
      interfaces: bare_interfaces(own),
      classes: [
        ClassDeclaration { name: "Class{at}", extends: ["Base"], implements: picked + own },
      ],
    }
  })
}

// A bundle is one interface that extends the rest.
fn Shape.bundle(self, at: Int) -> List<InterfaceDeclaration> {
  parts = names("Bundle{at}.", @bundle_size - 1)
  bare_interfaces(parts) + [InterfaceDeclaration { name: "Bundle{at}", extends: parts }]
}
