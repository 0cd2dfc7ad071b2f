// Four words, so that a range can lie in one word, in two, or have whole words in its middle.
const limit = 256

type Member = Int where 0 <= it < limit
data Change { one_end: Member, other_end: Member, is_member: Bool }

test "it agrees with a plain list of flags" (changes: List<Change>, a: Member, b: Member) {
  var set = AddressSet.new(limit), flags = List.filled(limit, false)
  for change in changes {
    start = min(change.one_end, change.other_end)
    end = max(change.one_end, change.other_end) + 1
    set.assign(start, end, change.is_member)
    flags[start..end].fill(change.is_member)
    expect set.has_any(min(a, b), max(a, b) + 1) == flags[min(a, b)..max(a, b) + 1].has(true)
  }

  expect List.filled_by(limit, address => set.has(address)) == flags
}

test "a lone address is found by just the ranges that hold it" {
  lone = each(0, 63, 64, 100, 127, 128, 255)
  var set = AddressSet.new(limit)
  set.assign(lone, lone + 1, true)
  for start in 0..limit {
    for end in start + 1..=limit { expect set.has_any(start, end) == (start <= lone < end) }
  }
}

test "a lone address is found by just the short ranges that hold it" {
  lone = each(0, 7, 8, 63, 64, 255)
  var set = AddressSet.new(limit)
  set.assign(lone, lone + 1, true)
  for count in 1..=8 {
    for start in 0..=limit - count {
      expect set.has_any_short(start, count) == (start <= lone < start + count)
    }
  }
}
