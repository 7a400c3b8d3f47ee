test capacity_for {
  0          => 1
  4          => 4
  5          => 16
  0x100_0000 => 0x100_0000
  0x100_0001 => 0x100_0001
}

test is_worth_freeing {
  4096, 0              => false
  4097, 0              => true
  1_700_000, 1_600_000 => false
  1_700_001, 1_600_000 => true
}
