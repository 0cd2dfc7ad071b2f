// A range can lie in one word, in one row, or have a whole row in its middle.
const limit = 2 * row_span + 100

type Member = Int where 0 <= it < limit
data Change { one_end: Member, other_end: Member, is_member: Bool }

test "it agrees with a plain list of flags" (changes: List<Change>, a: Member, b: Member) {
  var set = AddressSet.new(limit), flags = List.filled(limit, false)
  for change in changes {
    start = min(change.one_end, change.other_end)
    end = max(change.one_end, change.other_end) + 1
    set.assign(start, end, change.is_member)
    flags[start..end].fill(change.is_member)
    expect set.has_any(min(a, b), max(a, b) + 1) == flags[min(a, b)..max(a, b) + 1].has(true)
  }

  expect List.filled_by(limit, address => set.has(address)) == flags
}

test "a lone address is found by just the ranges that hold it" {
  lone = each(0, 63, 64, 100, 127, 128, 255)
  var set = AddressSet.new(256)
  set.assign(lone, lone + 1, true)
  for start in 0..256 {
    for end in start + 1..=256 { expect set.has_any(start, end) == (start <= lone < end) }
  }
}

test "a range that ends near the edge of a row has just its own addresses" {
  start = each(0, 1, 63, 64, 65)
  end = start / 64 * 64 + row_span * each(1, 2) + each(-1, 0, 1)
  var set = AddressSet.new(limit)
  set.assign(start, end, true)
  expect (every address in 0..limit { set.has(address) == (start <= address < end) })

  set.assign(0, limit, true)
  set.assign(start, end, false)
  expect not set.has_any(start, end) and set.has_any(start, end + 1)
  expect start == 0 or set.has_any(start - 1, end)
  for lone in [row_span - 2, end - 1] {
    set.assign(lone, lone + 1, true)
    expect set.has_any(start, end)
    set.assign(lone, lone + 1, false)
  }
}

test "a lone address is found by just the short ranges that hold it" {
  lone = each(0, 7, 8, 63, 64, limit - 1)
  var set = AddressSet.new(limit)
  set.assign(lone, lone + 1, true)
  for count in 1..=8 {
    for start in 0..=limit - count {
      expect set.has_any_short(start, count) == (start <= lone < start + count)
    }
  }
}
