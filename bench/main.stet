// Times loading and testing, and shows how large the tables get.
import itables { Class, Interface, Registry }
import random
import extra/timing
import ./workloads { Module }

fn report_load(title: Str, modules: [Module]) {
  start = Clock.monotonic()
  registry = workloads.load(modules)
  elapsed = Clock.monotonic() - start
  sizes = workloads.sizes(registry, modules)
  per_entry = (F64(sizes.slots) / F64(sizes.entries)).to_fixed(2)
  Console.print(
    "{title}: {elapsed.ms()} ms, {sizes.entries} entries, {sizes.slots} slots ({per_entry} each),"
      + " an array of {sizes.array}"
  )
}

// The plain way to test is to search a list of the class's interfaces.
data Listed { interface: Interface, position: u32 }
data Query { class: Class, list: u32, interface: Interface }

fn listed(registry: Registry, class: Class) -> List<Listed> {
  registry.blocks(class).map(block => Listed {
    interface: registry.interface(block.interface_name) else panic("a block's name is known"),
    position: block.position,
  })
}

// Each timed call makes 1000 tests on random classes, and about half of the tests succeed.
fn report_tests(title: Str, modules: [Module]) {
  registry = workloads.load(modules)
  names = workloads.joined(modules).classes.map(declared => declared.name)
  classes = names.map(name => registry.class(name) else panic("{name} was loaded"))
  lists = classes.map(class => listed(registry, class))
  in_use = lists.flat_map(list => list.map(entry => entry.interface))

  var rng = random.new(1)
  rounds = timing.inputs(List.filled_by(1000, _ => List.filled_by(1000, _ => {
    at = rng.below(classes.size)
    own = if rng.chance(0.5) { rng.choice(lists[at])?.interface } else { none }
    interface = own else in_use[rng.below(in_use.size)]
    Query { class: classes[at], list: u32(at), interface }
  })))

  report = timing.run((edit bench) => {
    bench.time("list", rounds, queries => queries.sum(query => {
      Int(lists[query.list].first_where(it => it.interface == query.interface)?.position else 0)
    }))

    bench.time("table", rounds, queries => queries.sum(query => {
      Int(registry.find(query.class, query.interface) else 0)
    }))
  })

  Console.print("\n1000 tests, {title}\n{report.comparison_text("list")}")
}

fn main() {
  typical = workloads.typical(2000)
  Console.print("100,000 classes and 20,000 interfaces")
  report_load("typical, in one load", [workloads.joined(typical)])
  report_load("typical, a module at a time", typical)
  report_load("typical, one at a time", workloads.singly(typical))
  report_load("8 unrelated interfaces each", workloads.scattered(20_000, 100_000, 8))
  report_load("32 unrelated interfaces each", workloads.scattered(20_000, 100_000, 32))

  report_tests("1,000 typical classes", typical[..20])
  report_tests("100,000 typical classes", typical)
}
