// Puts blocks in the order of their addresses, without sorting them.
//
// Blocks don't overlap, so if the region is cut into cells that are no larger than the smallest
// block, each starts in a cell of its own. Its place is the number of such cells before its own.

pub data Start { address: u32 = 0, slot: u32 = 0 }

// Whether the addresses are below limit, and at least spacing apart.
pub spec fn are_spaced(starts: [Start], limit: Int, spacing: Int) -> Bool {
  every i, start in starts {
    start.address < limit and every j, other in starts {
      i == j or start.address + spacing <= other.address or other.address + spacing <= start.address
    }
  }
}

// The number of blocks that start below an address.
pub spec fn rank(starts: [Start], address: Int) -> Int {
  claim 0 <= result <= starts.size

  starts.count(start => start.address < address)
}

// Returns the slots in the order of their addresses.
pub simd fn in_order(starts: [Start], limit: u32, spacing: u32) -> List<u32> {
  require spacing > 0
  proved require are_spaced(starts, limit, spacing)
  claim never panics
  claim result.size == starts.size
  claim every start in starts { result.get(rank(starts, start.address)) == start.slot }

  shift = spacing.bit_width() - 1
  proof spaced_starts_have_own_cells(starts, limit, spacing, shift)
  var cells = List.filled(Int(limit >> shift) / 64 + 1, u64(0))
  for done, start in starts {
    // The counts below rest on this.
    invariant marks(cells, starts[..done], shift)

    cell = Int(start.address >> shift)
    cells[cell / 64] |= u64(1) << (cell % 64)
  }

  var earlier = List.filled(cells.size, u32(0)), count = 0
  for at, word in cells {
    invariant count == cells_below(starts, shift, 64 * at)
    invariant every i in 0..at { earlier[i] == cells_below(starts, shift, 64 * i) }

    proof word_counts_cells(cells, starts, shift, at, 64)
    earlier[at] = u32(count)
    count += word.count_ones()
  }

  if count != starts.size { panic("two blocks start in one cell") }

  proof ranks_are_places(starts, limit, spacing)
  var slots = List.filled(count, u32(0))
  for done, start in starts {
    invariant every i in 0..done { slots.get(rank(starts, starts[i].address)) == starts[i].slot }

    cell = Int(start.address >> shift)
    lower_cells = cells[cell / 64] & ~(u64.max_value() <<% (cell % 64))
    proof word_counts_cells(cells, starts, shift, cell / 64, cell % 64)
    proof cells_give_rank(starts, shift, done)
    slots[Int(earlier[cell / 64]) + lower_cells.count_ones()] = start.slot
  }

  slots
}

// The rest is for proofs.

// Each block has a place of its own, and each place has a block.
pub proof fn ranks_are_places(starts: [Start], limit: Int, spacing: Int) {
  require spacing > 0, are_spaced(starts, limit, spacing)
  claim every start in starts { rank(starts, start.address) < starts.size }

  claim every start in starts {
    every other in starts {
      if start.address < other.address { rank(starts, start.address) < rank(starts, other.address) }
    }
  }

  claim every place in 0..starts.size {
    any start in starts { rank(starts, start.address) == place }
  } by {
    pigeonhole_in_range(starts, start => rank(starts, start.address), 0, starts.size)
  }
}

spec fn cell_of(start: Start, shift: Int) -> Int {
  require 0 <= shift < 32

  Int(start.address >> shift)
}

spec fn have_own_cells(starts: [Start], shift: Int) -> Bool {
  require 0 <= shift < 32

  every i, start in starts {
    every j, other in starts { i == j or cell_of(start, shift) != cell_of(other, shift) }
  }
}

spec fn cells_below(starts: [Start], shift: Int, cell: Int) -> Int {
  require 0 <= shift < 32

  starts.count(start => cell_of(start, shift) < cell)
}

// Whether the bits that are set are just those of the cells where blocks start.
spec fn marks(cells: [u64], starts: [Start], shift: Int) -> Bool {
  require 0 <= shift < 32

  every cell in 0..64 * cells.size {
    has_bit(cells[cell / 64], cell % 64) == any start in starts { cell_of(start, shift) == cell }
  }
}

spec fn low_bits(word: u64, count: Int) -> u64 {
  require 0 <= count <= 64

  if count == 64 { word } else { word & ~(u64.max_value() <<% count) }
}

proof fn spaced_starts_have_own_cells(starts: [Start], limit: u32, spacing: u32, shift: Int) {
  require spacing > 0, shift == spacing.bit_width() - 1, are_spaced(starts, limit, spacing)
  claim have_own_cells(starts, shift)
  claim every start in starts { cell_of(start, shift) <= limit >> shift }
  claim starts.size <= limit

  pigeonhole_in_range(starts, start => start.address, 0, limit)
}

proof fn one_more_bit(word: u64, bit: Int) {
  require 0 <= bit < 64
  claim low_bits(word, bit + 1).count_ones()
    == low_bits(word, bit).count_ones() + Int(has_bit(word, bit))
}

proof fn word_counts_cells(cells: [u64], starts: [Start], shift: Int, at: Int, count: Int) {
  require 0 <= shift < 32, 0 <= at < cells.size, 0 <= count <= 64
  require have_own_cells(starts, shift), marks(cells, starts, shift)
  decreases count
  claim cells_below(starts, shift, 64 * at + count)
    == cells_below(starts, shift, 64 * at) + low_bits(cells[at], count).count_ones()

  if count > 0 {
    word_counts_cells(cells, starts, shift, at, count - 1)
    one_more_bit(cells[at], count - 1)
  }
}

proof fn cells_give_rank(starts: [Start], shift: Int, at: Int) {
  require 0 <= shift < 32, 0 <= at < starts.size, have_own_cells(starts, shift)
  claim cells_below(starts, shift, cell_of(starts[at], shift)) == rank(starts, starts[at].address)

  prove every start in starts {
    (cell_of(start, shift) < cell_of(starts[at], shift)) == (start.address < starts[at].address)
  }
}
