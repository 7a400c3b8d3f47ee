// Rules about several calls. Those about one call are on that function, in itables.stet.
import ./itables { Registry, blocks_are_apart }

// The claims on `load` use `position_of` and the lists of names, which are what a caller sees.
pub proof fn calls_give_position_of(registry: Registry, class_name: Text, interface_name: Text) {
  claim (registry.class(class_name) is not none) == registry.class_names().has(class_name)
  claim (registry.interface(interface_name) is not none)
    == registry.interface_names().has(interface_name)
  claim if registry.class(class_name) is some(class)
      and registry.interface(interface_name) is some(interface) {
    registry.find(class, interface) == registry.position_of(class_name, interface_name)
  }
}

pub proof fn no_number_is_shared(registry: Registry, a: Text, b: Text) {
  claim if registry.interface(a) is some(first) and registry.interface(b) is some(second) {
    (first.number == second.number) == (a == b)
  }
}

// A position never leads to another interface's methods.
pub proof fn methods_never_overlap(registry: Registry, class_name: Text, a: Text, b: Text) {
  claim if a != b
      and registry.position_of(class_name, a) is some(first)
      and registry.position_of(class_name, b) is some(second) {
    first + registry.method_count_of(a) <= second or second + registry.method_count_of(b) <= first
  }

  blocks_are_apart(registry, class_name, a, b)
}
