// An allocator that rounds each block up to a size class, and keeps a list of the free blocks in
// each. It never splits or merges. The byte before a block is its class.

import allocgrade { Region, Submission }

// Each doubling of size has 2 ^ fineness classes.
pub fn submission(fineness: Int) -> Submission {
  Submission { set_up, allocate: allocate(_, _, _, fineness), free }
}

// The region begins with the first address that hasn't been handed out, and then the lists' heads.
const heads = 8
const first_block = heads + 8 * 128

fn set_up(edit region: Region) { region.store64(0, first_block) }

fn allocate(edit region: Region, size: Int, alignment: Int, fineness: Int) -> Int? {
  shift = max(max(size, alignment).bit_width() - 1 - fineness, 3)
  steps = ((max(size, alignment) - 1) >> shift) + 1
  class = ((shift - 3) << fineness) + steps

  // A block that isn't aligned for this request is left for a later one.
  var link = heads + 8 * class
  loop {
    block = Int(region.load64(link))
    if block == 0 { break }
    if (block & (alignment - 1)) == 0 {
      region.store64(link, region.load64(block))
      return block
    }

    link = block
  }

  address = (Int(region.load64(0)) + 8).round_up(alignment)
  end = address + (steps << shift)
  if end > region.size { return none }
  region.store64(0, u64(end))
  region.store8(address - 1, u8(class))
  address
}

fn free(edit region: Region, address: Int) {
  head = heads + 8 * Int(region.load8(address - 1))
  region.store64(address, region.load64(head))
  region.store64(head, u64(address))
}
