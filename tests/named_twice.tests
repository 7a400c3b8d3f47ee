// Names parents and interfaces twice in one declaration. test/named_twice.stet times that.
import itables { Registry }
import random
import /bench/workloads
import ./helpers { refusal_of }
import ./plain_rules { Plain }

// With equal registries, nothing that's loaded or asked later can cost more either.
test "naming parents and interfaces twice leaves the same registry as naming them once" (
  seed: u32,
) {
  var rng = random.new(seed), plain = Plain {}, once = Registry.new(), twice = Registry.new()
  for _ in 0..8 {
    var grown = copy plain
    load = grown.draw_load(edit rng)
    refusal = refusal_of(edit once, load)
    expect refusal_of(edit twice, workloads.named_twice(load)) == refusal and twice == once
    if refusal is none { plain = grown }
  }
}
