// An allocator with every technique: it splits and merges chunks, and lists the free ones by size.
// Its resize grows and shrinks blocks in place, and its check compares every chunk's tags.
//
// A chunk begins and ends with a tag, which is its size, plus 1 if it's in use. Between the tags
// is either a block, or the addresses of the next and the previous chunk in its list.

import allocgrade { Region, Submission }

pub fn submission() -> Submission { Submission { set_up, allocate, free, check_heap } }

// The same allocator, for a course that grades resizing.
pub fn with_resize() -> Submission { Submission { ..submission(), resize } }

// The region begins with a bit for each list that isn't empty, and then the lists' heads.
const occupied_lists = 0
const heads = 8
const first_chunk = heads + 64 * 4 + 4

const next_offset = 4
const previous_offset = 8
const smallest_chunk = 16
const no_chunk = 0

// A list can be long and full of chunks that are just too small, so a search gives up on it early.
const max_tries = 4

fn heap_end(region: Region) -> Int { region.size / 8 * 8 - 4 }

fn set_up(edit region: Region) {
  // A tag that says "in use" at each end keeps merging inside the region.
  end = heap_end(region)
  store(edit region, first_chunk - 4, 1)
  store(edit region, end, 1)
  add_free_chunk(edit region, first_chunk, end - first_chunk)
}

pub fn allocate(edit region: Region, size: Int, alignment: Int) -> Int? {
  needed = (size + 8).round_up(8)

  // Blocks are at multiples of 8 anyway. For more than that, leave room for a chunk in front.
  slack = if alignment > 8 { alignment + smallest_chunk } else { 0 }
  var chunk = try find_chunk(edit region, needed + slack)
  var room = load(edit region, chunk)
  unlist(edit region, chunk, room)

  if (chunk + 4) % alignment != 0 {
    gap = (chunk + 4 + smallest_chunk).round_up(alignment) - 4 - chunk
    add_free_chunk(edit region, chunk, gap)
    chunk += gap
    room -= gap
  }

  use_chunk(edit region, chunk, room, needed)
  chunk + 4
}

// Marks a chunk as in use, and gives back what isn't needed, if that's enough for another.
inline fn use_chunk(edit region: Region, chunk: Int, room: Int, needed: Int) {
  taken = if room - needed >= smallest_chunk { needed } else { room }
  if taken < room { add_free_chunk(edit region, chunk + taken, room - taken) }
  store(edit region, chunk, taken + 1)
  store(edit region, chunk + taken - 4, taken + 1)
}

fn free(edit region: Region, address: Int) {
  var start = address - 4
  var end = start + load(edit region, start) - 1

  higher = load(edit region, end)
  if higher % 2 == 0 {
    unlist(edit region, end, higher)
    end += higher
  }

  lower = load(edit region, start - 4)
  if lower % 2 == 0 {
    start -= lower
    unlist(edit region, start, lower)
  }

  add_free_chunk(edit region, start, end - start)
}

// A block stays where it is if it fits in its own chunk, together with a free higher neighbor.
fn resize(edit region: Region, address: Int, old_size: Int, new_size: Int, alignment: Int) -> Int? {
  chunk = address - 4
  own = load(edit region, chunk) - 1
  higher = load(edit region, chunk + own)
  spare = if higher % 2 == 0 { higher } else { 0 }
  needed = (new_size + 8).round_up(8)
  if needed > own + spare {
    return move_block(edit region, address, old_size, new_size, alignment)
  }

  if spare > 0 { unlist(edit region, chunk + own, spare) }
  use_chunk(edit region, chunk, own + spare, needed)
  address
}

// The old block is freed last, since freeing writes to it and a refusal has to leave it as it was.
pub fn move_block(
  edit region: Region,
  address: Int,
  old_size: Int,
  new_size: Int,
  alignment: Int,
) -> Int? {
  moved = try allocate(edit region, new_size, alignment)

  // A chunk has room for a whole number of words, so the last can reach past the block.
  for at in 0..min(old_size, new_size) by 8 {
    region.store64(moved + at, region.load64(address + at))
  }

  free(edit region, address)
  moved
}

// The chunks have to fill the heap exactly, and each one's two tags have to agree.
fn check_heap(edit region: Region) -> Bool {
  end = heap_end(region)
  var chunk = first_chunk
  while chunk < end {
    tag = load(edit region, chunk)
    size = tag & ~1
    if size < smallest_chunk or chunk + size > end { return false }
    if load(edit region, chunk + size - 4) != tag { return false }
    chunk += size
  }

  true
}

// Small chunks have a list for each size, and larger ones a list for each doubling.
fn list_for(size: Int) -> Int {
  if size < 256 { size / 8 } else { 23 + size.bit_width() }
}

fn find_chunk(edit region: Region, needed: Int) -> Int? {
  list = list_for(needed)
  var chunk = load(edit region, heads + 4 * list)
  for _ in 0..max_tries {
    if chunk == no_chunk { break }
    if load(edit region, chunk) >= needed { return chunk }
    chunk = load(edit region, chunk + next_offset)
  }

  // Any chunk in a later list is large enough.
  later = region.load64(occupied_lists) >> (list + 1)
  if later == 0 { return none }
  load(edit region, heads + 4 * (list + 1 + later.trailing_zeros()))
}

fn add_free_chunk(edit region: Region, chunk: Int, size: Int) {
  list = list_for(size)
  next = load(edit region, heads + 4 * list)
  store(edit region, chunk, size)
  store(edit region, chunk + size - 4, size)
  store(edit region, chunk + next_offset, next)
  store(edit region, chunk + previous_offset, no_chunk)
  store(edit region, heads + 4 * list, chunk)
  if next == no_chunk {
    flip_occupied(edit region, list)
  } else {
    store(edit region, next + previous_offset, chunk)
  }
}

fn unlist(edit region: Region, chunk: Int, size: Int) {
  list = list_for(size)
  next = load(edit region, chunk + next_offset)
  previous = load(edit region, chunk + previous_offset)
  store(
    edit region,
    if previous == no_chunk { heads + 4 * list } else { previous + next_offset },
    next,
  )
  if next != no_chunk { store(edit region, next + previous_offset, previous) }
  if next == no_chunk and previous == no_chunk { flip_occupied(edit region, list) }
}

fn flip_occupied(edit region: Region, list: Int) {
  region.store64(occupied_lists, region.load64(occupied_lists) ^ (u64(1) << list))
}

fn load(edit region: Region, address: Int) -> Int { region.load32(address) }
fn store(edit region: Region, address: Int, value: Int) { region.store32(address, u32(value)) }
