// Puts blocks in the order of their addresses, without sorting them.
//
// Blocks don't overlap, so if the region is cut into cells that are no larger than the smallest
// block, each starts in a cell of its own. Its place is the number of such cells before its own.

pub data Start { address: u32 = 0, slot: u32 = 0 }

// Returns the slots in order. The addresses are below limit, and at least spacing apart.
pub simd fn in_order(starts: [Start], limit: u32, spacing: u32) -> List<u32> {
  require spacing > 0

  shift = spacing.bit_width() - 1
  var cells = List.filled(Int(limit >> shift) / 64 + 1, u64(0))
  for start in starts {
    cell = Int(start.address >> shift)
    cells[cell / 64] |= u64(1) << (cell % 64)
  }

  var earlier = List.filled(cells.size, u32(0)), count = 0
  for at, word in cells {
    earlier[at] = u32(count)
    count += word.count_ones()
  }

  if count != starts.size { panic("two blocks start in one cell") }

  var slots = List.filled(count, u32(0))
  for start in starts {
    cell = Int(start.address >> shift)
    lower_cells = cells[cell / 64] & ~(u64.max_value() <<% (cell % 64))
    slots[Int(earlier[cell / 64]) + lower_cells.count_ones()] = start.slot
  }

  slots
}
