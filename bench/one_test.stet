// Makes one test of each kind, so that test/machine_code.sh can look at what they compile to.
import itables { Class, Interface, Registry }
import ./workloads

fn one_find(registry: Registry, class: Class, interface: Interface) -> u32? {
  registry.find(class, interface)
}

fn one_supports(registry: Registry, class: Class, interface: Interface) -> Bool {
  registry.supports(class, interface)
}

fn main() {
  [module] = workloads.typical(1) else panic("there's one module")
  registry = workloads.load([module])
  class = registry.class(module.classes[0].name) else panic("it's loaded")
  first = registry.interface(module.interfaces[0].name) else panic("it's loaded")
  second = registry.interface(module.interfaces[1].name) else panic("it's loaded")
  Console.print("{one_find(registry, class, first) else 0} {one_supports(registry, class, second)}")
}
