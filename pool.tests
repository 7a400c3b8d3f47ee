test "the lowest free numbers are found, whatever was used or freed" (
  used: u8,
  freed: List<u8>,
  count: u8,
) {
  var pool = Pool.new()
  for number in u32(0)..4 * u32(used) { pool.use(number) }
  for number in freed { pool.free(3 * u32(number)) }

  free = List.filled_by(2000, number => u32(number)).filter(number => {
    number >= 4 * u32(used) or freed.any(each => 3 * u32(each) == number)
  })

  expect pool.lowest(count) == free[..count] and pool.lowest_free == free[0]
}
