// The slots that a chain's tables take if each is as small as its count of interfaces allows.
fn fewest_slots(length: Size, added: Size) -> Int {
  List.filled_by(length, depth => 1 << ((depth + 1) * added - 1).bit_width()).sum()
}

test "chains get the smallest tables, however many depths load at once" {
  loads = in_groups(side_by_side(16, 32, added: 8), 16 * each(1..8))
  expect workloads.sizes(workloads.load(loads), loads).slots == 16 * fewest_slots(32, 8)
}
