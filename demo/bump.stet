// The simplest allocator that passes. It hands out the region from left to right, and never reuses
// any of it.

import allocgrade { Region, Submission }

pub fn submission() -> Submission { Submission { set_up, allocate, free } }

// The word at address 0 holds the first address that hasn't been handed out.
fn set_up(edit region: Region) { region.store32(0, 4) }

pub fn allocate(edit region: Region, size: Int, alignment: Int) -> Int? {
  address = Int(region.load32(0)).round_up(alignment)
  if address + size > region.size { return none }
  region.store32(0, u32(address + size))
  address
}

fn free(edit _region: Region, _address: Int) {}
