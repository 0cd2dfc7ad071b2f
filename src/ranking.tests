import random

type Spacing = Int where 1 <= it <= 300

test "it agrees with sorting" (spacing: Spacing, first: u8, gaps: List<u8>, seed: Int) {
  var starts = List<Start>(), address = Int(first)
  for slot, gap in gaps {
    starts.push(Start { address: u32(address), slot: u32(slot) })
    address += spacing + gap
  }

  var rng = random.new(seed)
  rng.shuffle(edit starts)
  expect in_order(starts, u32(address), u32(spacing))
    == starts.sorted_by(start => start.address).map(start => start.slot)
}

test "blocks that touch each other and fill the region are all told apart" {
  size = each(u32(1), 31, 32, 33, 63)
  starts = List.filled_by(200, slot => Start { address: u32(199 - slot) * size, slot: u32(slot) })
  expect in_order(starts, 200 * size, size) == List.filled_by(200, at => u32(199 - at))
}
