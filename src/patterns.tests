const pattern: u64 = 0x0807_0605_0403_0201

// Every size up to a little over three rows, and some that end around a later row's edge.
const sizes: List<Int> = List.filled_by(200, at => at + 1) + [319, 320, 321, 383, 384, 385, 641]

test "a pattern repeats through just its block, and just a change there is noticed" {
  set_time_limit(120s)
  size = each(sizes)
  start = 3
  var bytes = List.filled_by(start + size + row_size, at => u8(100 + at % 100))
  var expected = copy bytes
  for at in 0..size { expected[start + at] = u8(at % 8 + 1) }

  fill(edit bytes, start, size, pattern)
  expect bytes == expected
  expect matches(bytes, start, size, pattern)
  for at in 0..bytes.size {
    bytes[at] ^= 0x80
    expect matches(bytes, start, size, pattern) == not (start <= at < start + size)
    bytes[at] ^= 0x80
  }
}
