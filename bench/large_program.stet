// A made-up large program, in the pieces that a runtime would load it in.
//
// Every other package loads as a module. The rest load on demand, a class at a time, along with the
// interfaces that it's the first to need.
import itables { ClassDeclaration, InterfaceDeclaration }
import random
import ./workloads { Module }

const interfaces_per_package = 10
const classes_per_package = 50

// The first few interfaces are used everywhere.
const everywhere = 12

const vendors: List<Text> = ["com.example", "org.openfield", "net.harbor", "io.lantern"]
const areas: List<Text> = ["storage", "network.http", "billing", "ui.widgets", "search", "auth"]
const nouns: List<Text> = ["Request", "Session", "Buffer", "Account", "Index", "Stream", "Policy"]
const class_roles: List<Text> = ["Handler", "Factory", "Builder", "Cache", "Controller"]
const interface_roles: List<Text> = ["Listener", "Provider", "Source", "Visitor"]

fn dotted_name(package: Int, roles: [Text], id: Int) -> Text {
  folder = "{vendors[package % vendors.size]}.{areas[package % areas.size]}.component{package}"
  "{folder}.{nouns[id % nouns.size]}{roles[id % roles.size]}{id % 1000}"
}

fn class_name(id: Int) -> Text { dotted_name(id / classes_per_package, class_roles, id) }

fn interface_name(id: Int) -> Text {
  dotted_name(id / interfaces_per_package, interface_roles, id)
}

type Builder {
  rng: random.Rng,
  // For each interface, itself and all that it extends. For each class, all that it supports.
  interface_lines: List<Set<Int>> = [],
  supported: List<Set<Int>> = [],
  // The interfaces that are declared but not loaded yet.
  waiting: Map<Int, InterfaceDeclaration> = Map(),
}

fn Builder.declare_interface(edit self, id: Int) {
  first = id - id % interfaces_per_package
  var line = Set.of([id]), extends = List<Text>()
  if id > first and @rng.chance(0.3) {
    parent = if @rng.chance(0.8) { @rng.between(first, id - 1) } else { @common_interface(id) }
    line.add_all(@interface_lines[parent])
    extends.push(interface_name(parent))
  }

  @interface_lines.push(line)
  method_count = u32(@rng.between(1, 5))
  @waiting[id] = InterfaceDeclaration { name: interface_name(id), method_count, extends }
}

fn Builder.common_interface(edit self, end: Int) -> Int { @rng.below(min(everywhere, end)) }

// Picks one of the interfaces of the last few packages.
fn Builder.near_interface(edit self, packages: Int) -> Int {
  end = @interface_lines.size
  @rng.between(max(end - packages * interfaces_per_package, 0), end - 1)
}

fn Builder.any_interface(edit self) -> Int {
  match @rng.below(10) {
    0..=2 => @common_interface(@interface_lines.size)
    3 => @near_interface(6)
    else => @near_interface(1)
  }
}

// Picks a parent that leaves room for more interfaces, usually from the class's own package.
fn Builder.parent(edit self, id: Int) -> Int? {
  if id == 0 or @rng.chance(0.1) { return none }
  reach = if @rng.chance(0.8) { id % classes_per_package + 1 } else { id }
  for _ in 0..8 {
    parent = id - 1 - @rng.below(min(reach, id))
    if @supported[parent].size < 7 { return parent }
  }

  0
}

fn Builder.declare_class(edit self, id: Int) -> ClassDeclaration {
  var supported = Set<Int>(), extends = List<Text>(), declared = List<Int>()
  if @parent(id) is some(parent) {
    supported.add_all(@supported[parent])
    extends.push(class_name(parent))
  }

  // Each interface has at least one class in its own package.
  if id % 5 == 4 { declared.push(id / 5) }
  wanted = @rng.below(4)
  while declared.size < wanted { declared.push_unique(@any_interface()) }
  for interface in declared { supported.add_all(@interface_lines[interface]) }

  if id % 100 == 77 {
    total = min(@rng.between(20, 38), @interface_lines.size)
    while supported.size < total {
      interface = if @rng.chance(0.5) { @any_interface() } else { @near_interface(6) }
      if not supported.has(interface) { declared.push(interface) }
      supported.add_all(@interface_lines[interface])
    }
  }

  @supported.push(supported)
  ClassDeclaration { name: class_name(id), extends, implements: declared.map(interface_name) }
}

// Takes those of these interfaces that haven't been loaded.
fn Builder.first_needed(edit self, ids: [Int]) -> List<InterfaceDeclaration> {
  ids.filter_map(id => @waiting.swap_remove(id))
}

pub fn loads(package_count: Size) -> List<Module> {
  var builder = Builder { rng: random.new(1) }, all = List<Module>()
  for package in 0..package_count {
    own = List.filled_by(interfaces_per_package, at => package * interfaces_per_package + at)
    for id in own { builder.declare_interface(id) }

    first = package * classes_per_package
    classes = List.filled_by(classes_per_package, at => builder.declare_class(first + at))
    if package % 2 == 0 {
      all.push(Module { interfaces: builder.first_needed(own), classes })
    } else {
      for at, class in classes {
        interfaces = builder.first_needed(builder.supported[first + at].keys())
        all.push(Module { interfaces, classes: [class] })
      }
    }
  }

  all
}
