// Checks that a limit on slots also limits the memory that a load takes, even if it's refused.
import itables { ClassDeclaration, InterfaceDeclaration, Reason, Registry }
import unix
import /bench/chains
import /bench/workloads { Module }

const slot_limit = 1_000_000
const most_megabytes = 100

fn check_refused(edit registry: Registry, title: Str, load: Module, reason: Reason) {
  start = Clock.monotonic()
  for _ in 0..20 {
    registry.load(load.interfaces, load.classes) catch refusal {
      if refusal.reason == reason { continue }
    }

    panic("{title} should be refused as {reason}")
  }

  each_try = (Clock.monotonic() - start) / 20
  :ok(_, _, peak) = Process.resource_usage() else panic("the peak memory can be read")
  Console.print("{title}: {each_try.ms()} ms a try, and a peak of {peak / 1_000_000} MB so far")
  if each_try > 3s or peak > most_megabytes * 1_000_000 { panic("{title} cost too much") }
}

fn load_example(edit registry: Registry) {
  registry.load(
    [
      InterfaceDeclaration { name: "Sequence", method_count: 2, extends: ["Sized"] },
      InterfaceDeclaration { name: "Sized", method_count: 1 },
    ],
    [ClassDeclaration { name: "List", implements: ["Sequence"] }],
  )
}

fn main() {
  var registry = Registry.new(slot_limit), long = chains.single(32_000)
  check_refused(edit registry, "a chain of 32,000", long, :too_large(slot_limit))

  long.classes.push(ClassDeclaration { name: "Last", implements: ["Lost"] })
  check_refused(edit registry, "the same with an unknown name", long, :unknown_interface("Lost"))

  // This is the costliest chain. It has just under a million entries, so it's numbered in full
  // before its tables turn out not to fit.
  check_refused(edit registry, "a chain of 1,413", chains.single(1413), :too_large(slot_limit))

  var fresh = Registry.new()
  load_example(edit registry)
  load_example(edit fresh)
  if registry.slots() != fresh.slots()
      or ["Sequence", "Sized"].any(name => registry.interface(name) != fresh.interface(name)) {
    panic("the refusals left a trace")
  }
}
