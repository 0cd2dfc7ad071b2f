// A first-fit allocator that walks every chunk from the start of the region.
//
// A chunk begins and ends with a tag, which is its size, plus 1 if it's in use.

import allocgrade { Region, Submission }

// What's left of a chunk is split off if it's at least smallest_chunk bytes.
pub fn submission(smallest_chunk: Int) -> Submission {
  Submission { set_up, allocate: allocate(_, _, _, smallest_chunk), free }
}

const first_chunk = 4

fn set_up(edit region: Region) {
  // A tag that says "in use" at each end keeps merging inside the region.
  end = region.size / 8 * 8 - 4
  region.store32(0, 1)
  region.store32(end, 1)
  tag(edit region, first_chunk, end - first_chunk, false)
}

fn allocate(edit region: Region, size: Int, alignment: Int, smallest_chunk: Int) -> Int? {
  needed = (size + 8).round_up(8)
  var chunk = first_chunk
  loop {
    header = Int(region.load32(chunk))
    if header == 1 { return none }
    if (header & 1) == 0 and header >= needed {
      gap = (chunk + 4).round_up(alignment) - 4 - chunk
      left = header - gap - needed
      if left >= 0 {
        if gap > 0 { tag(edit region, chunk, gap, false) }
        taken = if left >= smallest_chunk { needed } else { needed + left }
        tag(edit region, chunk + gap, taken, true)
        if left >= smallest_chunk { tag(edit region, chunk + gap + needed, left, false) }
        return chunk + gap + 4
      }
    }

    chunk += header & ~1
  }
}

fn free(edit region: Region, address: Int) {
  var start = address - 4
  var end = start + Int(region.load32(start)) - 1
  higher = Int(region.load32(end))
  if (higher & 1) == 0 { end += higher }
  lower = Int(region.load32(start - 4))
  if (lower & 1) == 0 { start -= lower }
  tag(edit region, start, end - start, false)
}

fn tag(edit region: Region, chunk: Int, size: Int, is_used: Bool) {
  region.store32(chunk, u32(size + Int(is_used)))
  region.store32(chunk + size - 4, u32(size + Int(is_used)))
}
