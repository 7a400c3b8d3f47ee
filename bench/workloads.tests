// With interfaces numbered in the order of their declarations, this takes 2.14 slots an entry.
test "a typical program's tables are small, and packed closely" {
  modules = typical(100)
  for loads in [modules, [joined(modules)]] {
    total = sizes(load(loads), modules)
    expect total.slots * 100 <= total.entries * 175
    expect total.array * 100 <= total.slots * 110
  }
}

// Scattered masks have many shapes, which leave more gaps unused.
test "tables for unrelated interfaces are small too" {
  modules = scattered(2000, 5000, 8)
  total = sizes(load(modules), modules)
  expect total.slots <= total.entries * 2 and total.array * 100 <= total.slots * 130
}
