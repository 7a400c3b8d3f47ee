test "the lowest free numbers are found, whatever was used or freed" (
  used: u8,
  freed: List<u8>,
  count: u8,
) {
  var pool = Pool.new()
  for number in u32(0)..4 * u32(used) { pool.use(number) }
  for number in freed { pool.free(3 * u32(number)) }

  free = List.filled_by(2000, number => u32(number)).filter(number => {
    number >= 4 * u32(used) or freed.any(each => 3 * u32(each) == number)
  })

  expect pool.lowest(count) == free[..count] and pool.lowest_free == free[0]
}

test "a slot's only free number is found, if the slot has few" (bits: u8, wanted: u8, latest: u8) {
  // Of the 256 numbers, at most 64 share a slot.
  mask = u32(bits) | 0b1_0010
  var pool = Pool.new()
  pool.grow_for(128)
  for number in u32(0)..256 {
    if number != latest { pool.use(number) }
  }

  pool.use(latest)
  expect pool.free_for_slot(wanted & mask, mask) is none
  pool.free(wanted)
  expect pool.free_for_slot(wanted & mask, mask) == u32(wanted)
}
