test "a list's blocks always have room for its next item, and add up to little more than the last" {
  most = each(1, 7, 63, 64, 65, 511, 512, 513, 4097, 40_000)
  var block = 0, total = 0
  for size in 0..most {
    wanted = size + room_to_reserve(size, most)
    expect size < wanted <= most
    if wanted > block {
      block = wanted
      total += block
    }
  }

  expect 7 * total < 8 * most
}

// A limit can be far more than the machine has.
expect room_to_reserve(0, Int.max_value()) < 64
