test capacity_for {
  0          => 1
  4          => 4
  5          => 16
  0x100_0000 => 0x100_0000
  0x100_0001 => 0x100_0001
}
