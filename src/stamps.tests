fn stamp(size: Int, call_number: Int) -> List<u8> {
  var bytes = List.filled(size, u8(0))
  write(edit bytes, 0, size, call_number)
  bytes
}

test "a stamp covers just its block, and the lowest change there is found" {
  size = each(1..=33)
  start = 3
  before = List.filled(start + size + 9, u8(0))
  var bytes = copy before
  write(edit bytes, start, size, 7)
  expect bytes == before[..start] + stamp(40, 7)[..size] + before[start + size..]
  expect find_change(bytes, start, size, 7) is none

  // Each change is left there, so the next one is the lowest of several.
  for at in reverse start..bytes.size {
    bytes[at] ^= 1
    expect find_change(bytes, start, size, 7)
      == if at < start + size { some(at - start) } else { none }
  }
}

test "no word comes twice, at any offset of any of several calls" (first_call: u32) {
  var words = Set<u64>()
  for call_number in Int(first_call)..Int(first_call) + 4 {
    bytes = stamp(1007, call_number)
    for at in 0..1000 { words.add(bytes.load_le64(at)) }
  }

  expect words.size == 4000
}

test "every byte but zero turns up, so no bit is always set or clear" {
  values = Set.of(stamp(8000, 1))
  expect values.size == 255 and not values.has(0)
}
