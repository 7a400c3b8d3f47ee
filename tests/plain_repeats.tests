// Draws repeats, unchanged and edited, and compares what they're told with the plain version.
import itables { Block, ClassDeclaration, InterfaceDeclaration, Refusal, Registry }
import random
import /bench/workloads { Module }
import ./helpers { refusal_of }
import ./plain_rules { Plain, draw_methods }

// The first part in which a repeat differs from what's loaded, or none if it agrees.
fn Plain.interface_difference(self, again: InterfaceDeclaration) -> Text? {
  first = @interfaces[again.name]
  has_same_parents = again.extends.all(name => @interfaces.has(name))
    and @interfaces.all((other, _) => {
      @extends(again.name, other)
        == again.extends.any(name => name == other or @extends(name, other))
    })

  if not has_same_parents { return "parents" }
  if again.methods != first.methods or again.method_count != first.method_count { return "methods" }
  none
}

fn Plain.class_difference(self, registry: Registry, again: ClassDeclaration) -> Text? {
  has_same_parents = again.extends.all(name => @classes.has(name)) and @classes.all((other, _) => {
    @descends(again.name, other)
      == again.extends.any(name => name == other or @descends(name, other))
  })

  if not has_same_parents { return "parents" }

  has_same_interfaces = again.implements.all(name => @interfaces.has(name))
    and @interfaces.all((other, _) => {
      @supports(again.name, other)
        == (again.implements.any(name => name == other or @extends(name, other))
          or again.extends.any(name => @supports(name, other)))
    })
    and again.extends.first_items(1).all(parent => {
      inherited = blocks_of(registry, parent)
      blocks_of(registry, again.name).first_items(inherited.size) == inherited
    })

  if not has_same_interfaces { return "interfaces" }
  if again.methods != @classes[again.name].methods { return "methods" }
  if not again.is_abstract and not @faults(again.name).is_empty() { return "methods" }
  none
}

// What a load could truly be told about a repeat, which it declares this many times.
fn complaint(kind: Str, name: Str, count: Int, difference: Text?) -> Text? {
  if count > 1 { return "{kind} {name} is declared twice" }
  "{kind} {name} differs from the one that's loaded, in its {try difference}"
}

fn Plain.complaints(self, registry: Registry, again: Module) -> List<Text> {
  again.interfaces.filter_map(declared => {
    count = again.interfaces.count(other => other.name == declared.name)
    complaint("interface", declared.name, count, @interface_difference(declared))
  })
    + again.classes.filter_map(declared => {
      count = again.classes.count(other => other.name == declared.name)
      complaint("class", declared.name, count, @class_difference(registry, declared))
    })
}

fn blocks_of(registry: Registry, name: Str) -> List<Block> {
  registry.blocks(registry.class(name) else panic("no {name}"))
}

// Reorders these, drops one, or adds one of the first `count` names or the next.
fn alter(edit rng: random.Rng, edit names: List<Text>, count: Int) {
  rng.shuffle(edit names)
  if rng.chance(0.3) { _ = names.pop() }
  if rng.chance(0.5) { names.push("N{rng.below(count + 1)}") }
}

// Declares some of what's loaded again, and now and then twice or with a change.
fn Plain.draw_repeats(self, edit rng: random.Rng) -> Module {
  var again = Module {
    interfaces: @interfaces.values().filter(_ => rng.chance(0.4)),
    classes: @classes.values().filter(_ => rng.chance(0.4)),
  }

  again.interfaces.extend(again.interfaces.filter(_ => rng.chance(0.02)))
  again.classes.extend(again.classes.filter(_ => rng.chance(0.02)))
  for edit declared in again.interfaces {
    match rng.below(40) {
      0..=2 => alter(edit rng, edit declared.extends, @interfaces.size)
      3 => rng.shuffle(edit declared.methods)
      4 if declared.methods.is_empty() => declared.method_count = u32(rng.below(3))
      4 => declared.methods[0].has_default = rng.chance(0.5)
      5 => {
        alter(edit rng, edit declared.extends, @interfaces.size)
        _ = declared.methods.pop()
      }

      else => {}
    }
  }

  for edit declared in again.classes {
    match rng.below(40) {
      0..=2 => alter(edit rng, edit declared.extends, @classes.size)
      3..=5 => alter(edit rng, edit declared.implements, @interfaces.size)
      6 => declared.methods = draw_methods(edit rng)
      7..=8 => declared.is_abstract = not declared.is_abstract
      9 => {
        alter(edit rng, edit declared.implements, @interfaces.size)
        declared.methods = draw_methods(edit rng)
      }

      else => {}
    }
  }

  again
}

// Puts each of `more` at a random place, and leaves the others in their order.
fn mixed<T: Copy + Owned>(edit rng: random.Rng, take items: List<T>, more: [T]) -> List<T> {
  for item in more { items.insert(rng.below(items.size + 1), item) }
  items
}

fn refusal_with_repeats(edit registry: Registry, load: Module) -> Refusal? {
  registry.load_allowing_repeats(load.interfaces, load.classes) catch refusal { return refusal }
  none
}

test "drawn repeats are passed over if they agree, and refused if they don't" (seed: u32) {
  var rng = random.new(seed), plain = Plain {}
  var registry = Registry.new(if rng.chance(0.7) { none } else { rng.below(60) })
  for _ in 0..16 {
    var grown = copy plain, without_repeats = copy registry
    new = grown.draw_load(edit rng)
    again = plain.draw_repeats(edit rng)
    load = Module {
      interfaces: mixed(edit rng, new.interfaces, again.interfaces),
      classes: mixed(edit rng, new.classes, again.classes),
    }

    complaints = plain.complaints(registry, again)
    refusal = refusal_with_repeats(edit registry, load)
    if not complaints.is_empty() {
      expect refusal is some(told) and complaints.has("{told}")
      expect registry == without_repeats
      continue
    }

    expect refusal == refusal_of(edit without_repeats, new) and registry == without_repeats
    if refusal is not none { continue }
    expect refusal_with_repeats(edit registry, load) is none and registry == without_repeats

    // Whatever was accepted, the answers have to be right for the latest declarations.
    plain = grown
    for declared in again.interfaces { plain.interfaces[declared.name] = declared }
    for declared in again.classes { plain.classes[declared.name] = declared }
  }

  for name, declared in plain.classes {
    plain.compare_class(registry, registry, name)
    expect declared.is_abstract or plain.faults(name).is_empty()
    expect Set.of(blocks_of(registry, name).map(block => block.interface_name))
      == Set.of(plain.interfaces.keys().filter(interface => plain.supports(name, interface)))
  }
}
