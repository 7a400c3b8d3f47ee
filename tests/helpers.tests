// What several of these files need.
import itables { Refusal, Registry }
import /bench/workloads { Module }

// Tries a load, and returns its refusal if it gets one.
pub fn refusal_of(edit registry: Registry, load: Module) -> Refusal? {
  registry.load(load.interfaces, load.classes) catch refusal { return refusal }
  none
}
