// Compares the bodies, and the refusals for a missing or ambiguous one, with the plain version's.
import itables { ClassDeclaration, InterfaceDeclaration, Refusal, Registry }
import random
import /bench/workloads { Module }
import ./helpers { refusal_of }
import ./plain_rules { Plain, method_names }

fn Plain.is_true(self, refusal: Refusal) -> Bool {
  refusal.kind == :class and not @classes[refusal.name].is_abstract and match refusal.reason {
    :missing_method(method, interface) => @candidates(refusal.name, method).is_empty()
      and @last_listers(refusal.name, method).has(interface)
    :ambiguous_method(method, first, second) => {
      candidates = @candidates(refusal.name, method)
      @faults(refusal.name).has(method)
        and first != second
        and candidates.has(first)
        and candidates.has(second)
    }

    else => false
  }
}

fn with_only_counts(load: Module) -> Module {
  Module {
    interfaces: load.interfaces.map(declared => InterfaceDeclaration {
      ..declared,
      method_count: u32(declared.method_count + declared.methods.size),
      methods: [],
    }),
    classes: load.classes.map(declared => ClassDeclaration { ..declared, methods: [] }),
  }
}

fn Plain.compare_method(self, registry: Registry, interface: Text, method: Str) {
  listers = if @offset(interface, method) is not none {
    [interface].list()
  } else {
    @interfaces.keys()
      .filter(name => @extends(interface, name) and @offset(name, method) is not none)
  }

  if registry.method(interface, method) is some(found) {
    expect listers.any(
      name => registry.interface(name) == found.interface and @offset(name, method) == found.offset
    )
  } else {
    expect listers.is_empty()
  }
}

test "drawn loads get the plain version's bodies and refusals" (seed: u32) {
  var rng = random.new(seed), plain = Plain {}
  slot_limit: Size? = if rng.chance(0.7) { none } else { rng.below(60) }
  var registry = Registry.new(slot_limit), counted = Registry.new(slot_limit)
  for _ in 0..16 {
    var grown = copy plain, grown_counted = copy counted
    load = grown.draw_load(edit rng)
    before = copy registry
    too_large = refusal_of(edit grown_counted, with_only_counts(load))
    if refusal_of(edit registry, load) is some(refusal) {
      expect if too_large is not none { too_large == refusal } else { grown.is_true(refusal) }
      expect load.classes.any(class => class.name == refusal.name) and registry == before
      continue
    }

    expect too_large is none
    expect load.classes.all(class => class.is_abstract or grown.faults(class.name).is_empty())
    (plain, counted) = (grown, grown_counted)
    expect registry.slots() == counted.slots()
  }

  for name, _ in plain.classes { plain.compare_class(registry, counted, name) }
  for name, _ in plain.interfaces {
    expect registry.interface(name) == counted.interface(name)
    for method in method_names { plain.compare_method(registry, name, method) }
  }
}
