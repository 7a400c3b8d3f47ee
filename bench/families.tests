test "a family's classes have the interfaces that they're meant to" {
  family = Family {
    descent: each(Descent.all),
    inherited: 2,
    named: 1,
    group_size: 5,
    is_group_a_chain: each(false, true),
    has_method: true,
  }

  registry = workloads.load([family.module()])
  blocks = registry.blocks(registry.class("C1") else panic("it's loaded"))
  expect blocks.size == 1 + 2 + 5 + if family.descent == :tree_and_mixin { 2 } else { 0 }
}
