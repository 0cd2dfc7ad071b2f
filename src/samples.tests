// Allocators for the tests. They all keep their promises, and differ in where they put blocks and
// in which techniques they have.

import ../demo/bump as demo_bump
import ./region { Region }
import ./submission { Submission }

fn load(edit region: Region, address: Int) -> Int { region.load32(address) }
fn store(edit region: Region, address: Int, value: Int) { region.store32(address, u32(value)) }

fn skip_set_up(edit _region: Region) {}
fn skip_free(edit _region: Region, _address: Int) {}
fn refuse(edit _region: Region, _size: Int, _alignment: Int) -> Int? { none }

pub fn refuser() -> Submission {
  Submission { set_up: skip_set_up, allocate: refuse, free: skip_free }
}

// Gives an allocator a resize that allocates, copies and frees.
pub fn moving(inner: Submission) -> Submission {
  Submission { ..inner, resize: move_block(_, _, _, _, _, inner) }
}

fn move_block(
  edit region: Region,
  address: Int,
  old_size: Int,
  new_size: Int,
  alignment: Int,
  inner: Submission,
) -> Int? {
  moved = try inner.allocate(edit region, new_size, alignment)
  kept = min(old_size, new_size)
  for at in 0..kept - 7 by 8 { region.store64(moved + at, region.load64(address + at)) }
  for at in kept / 8 * 8..kept { region.store8(moved + at, region.load8(address + at)) }
  inner.free(edit region, address)
  moved
}

// README.md's allocator, which never reuses anything. Its top is the word at 0.
pub fn bump() -> Submission { demo_bump.submission() }

// Cells that touch each other, each of which holds one block. Cell k is at cell_size * (k + 1), and
// the byte at k is 1 if it's taken.
pub fn cells(count: Int, cell_size: Int = 1024) -> Submission {
  Submission {
    set_up: skip_set_up,
    allocate: take_cell(_, _, _, count, cell_size),
    free: free_cell(_, _, cell_size),
  }
}

fn take_cell(edit region: Region, size: Int, _alignment: Int, count: Int, cell_size: Int) -> Int? {
  if size > cell_size { return none }
  for cell in 0..count {
    if region.load8(cell) == 0 {
      region.store8(cell, 1)
      return cell_size * (cell + 1)
    }
  }

  none
}

fn free_cell(edit region: Region, address: Int, cell_size: Int) {
  region.store8(address / cell_size - 1, 0)
}

pub data Skills { splits: Bool = true, merges_lower: Bool = true, merges_higher: Bool = true }

// Choices of placement, which don't depend on which techniques an allocator has.
pub data Habits {
  // It passes over a free chunk unless that's this much larger than it needs, as an allocator does
  // if it leaves room for alignment, or only looks in the lists whose chunks all fit.
  spare_percent: Int = 0,

  // It leaves requests up to this size to slabs, and has none of those left.
  slab_limit: Int = 0,

  // It extends its heap by a multiple of this, so scraps can be left between its blocks.
  growth: Int = 8,
}

// Searches all chunks from the start. A chunk begins and ends with its size, plus 1 if it's in use,
// and the word before a block is its chunk's address. Beyond the last chunk, the region is zeros.
pub fn first_fit(skills: Skills = Skills {}, habits: Habits = Habits {}) -> Submission {
  Submission {
    set_up: skip_set_up,
    allocate: first_fit_allocate(_, _, _, skills, habits),
    free: first_fit_free(_, _, skills),
  }
}

fn tag(edit region: Region, chunk: Int, size: Int, is_used: Bool) {
  store(edit region, chunk, size + Int(is_used))
  store(edit region, chunk + size - 4, size + Int(is_used))
}

fn first_fit_allocate(
  edit region: Region,
  size: Int,
  alignment: Int,
  skills: Skills,
  habits: Habits,
) -> Int? {
  if size <= habits.slab_limit { return none }

  var chunk = 0
  loop {
    address = (chunk + 8).round_up(alignment)
    needed = (address + size + 4).round_up(8) - chunk
    if chunk + needed + 4 > region.size { return none }

    header = load(edit region, chunk)
    room = if header == 0 {
      min(needed.round_up(habits.growth), (region.size - 4) / 8 * 8 - chunk)
    } else {
      header & ~1
    }

    wanted = needed + needed * habits.spare_percent / 100
    if header == 0 or (header % 2 == 0 and room >= wanted) {
      taken = if skills.splits and room - needed >= 16 { needed } else { room }
      tag(edit region, chunk, taken, true)
      if taken < room { tag(edit region, chunk + taken, room - taken, false) }
      store(edit region, address - 4, chunk)
      return address
    }

    chunk += room
  }
}

fn first_fit_free(edit region: Region, address: Int, skills: Skills) {
  var start = load(edit region, address - 4)
  var end = start + load(edit region, start) - 1
  higher = load(edit region, end)
  if skills.merges_higher and higher % 2 == 0 { end += higher }
  if skills.merges_lower and start > 0 {
    lower = load(edit region, start - 4)
    if lower % 2 == 0 { start -= lower }
  }

  tag(edit region, start, end - start, false)
}

pub data Resizing { grows: Bool = true, shrinks: Bool = true, least_size: Int = 0 }

// A first-fit allocator that resizes blocks of at least least_size in place, and moves the others.
pub fn in_place(resizing: Resizing = Resizing {}) -> Submission {
  Submission { ..first_fit(), resize: first_fit_resize(_, _, _, _, _, resizing) }
}

fn first_fit_resize(
  edit region: Region,
  address: Int,
  old_size: Int,
  new_size: Int,
  alignment: Int,
  resizing: Resizing,
) -> Int? {
  chunk = load(edit region, address - 4)
  var room = load(edit region, chunk) - 1
  higher = load(edit region, chunk + room)
  if higher % 2 == 0 { room += higher }

  needed = (address + new_size + 4).round_up(8) - chunk
  is_able = if new_size > old_size { resizing.grows } else { resizing.shrinks }
  if not is_able or old_size < resizing.least_size or needed > room {
    return move_block(edit region, address, old_size, new_size, alignment, first_fit())
  }

  taken = if room - needed >= 16 { needed } else { room }
  tag(edit region, chunk, taken, true)
  if taken < room { tag(edit region, chunk + taken, room - taken, false) }
  address
}

// A first-fit allocator that serves requests of up to slab_limit bytes from slabs of eight equal
// blocks, which it takes from its own heap and keeps. Its first chunk has the head of a free list
// for each size. The word before a slab's block is the address of that head, plus 1.
pub fn with_slabs(slab_limit: Int, skills: Skills = Skills {}) -> Submission {
  heap = first_fit(skills)
  Submission {
    set_up: slabs_set_up(_, slab_limit, heap),
    allocate: slabs_allocate(_, _, _, slab_limit, heap),
    free: slabs_free(_, _, heap),
  }
}

const slab_blocks = 8
const size_step = 16

fn head_for(size: Int) -> Int { 8 + 4 * size.ceil_div(size_step) }

fn slabs_set_up(edit region: Region, slab_limit: Int, heap: Submission) {
  _ = heap.allocate(edit region, head_for(slab_limit), 8)
}

fn slabs_allocate(
  edit region: Region,
  size: Int,
  alignment: Int,
  slab_limit: Int,
  heap: Submission,
) -> Int? {
  if size > slab_limit or alignment > 8 { return heap.allocate(edit region, size, alignment) }

  head = head_for(size)
  if load(edit region, head) == 0 {
    spacing = 8 + size.round_up(size_step)
    slab = try heap.allocate(edit region, slab_blocks * spacing, 8)
    for at in reverse 0..slab_blocks {
      block = slab + at * spacing + 8
      store(edit region, block - 4, head + 1)
      slabs_free(edit region, block, heap)
    }
  }

  address = load(edit region, head)
  store(edit region, head, load(edit region, address))
  address
}

fn slabs_free(edit region: Region, address: Int, heap: Submission) {
  owner = load(edit region, address - 4)
  if owner % 2 == 0 {
    heap.free(edit region, address)
  } else {
    store(edit region, address, load(edit region, owner - 1))
    store(edit region, owner - 1, address)
  }
}

// Rounds each size up to a power of two, keeps a free list for each, and refuses any size over the
// limit. The lists' heads are its first block, and the word before a block is its list's head.
pub fn powers_of_two(limit: Int) -> Submission {
  Submission { set_up: powers_set_up, allocate: powers_allocate(_, _, _, limit), free: powers_free }
}

fn powers_set_up(edit region: Region) {
  bump().set_up(edit region)
  _ = bump().allocate(edit region, 4 * 32, 4)
}

fn powers_allocate(edit region: Region, size: Int, alignment: Int, limit: Int) -> Int? {
  if size > limit { return none }
  power = (max(size, 8) - 1).bit_width()
  head = 4 + 4 * power
  listed = load(edit region, head)
  if listed != 0 and listed % alignment == 0 {
    store(edit region, head, load(edit region, listed))
    return listed
  }

  offset = max(alignment, 8)
  address = (try bump().allocate(edit region, offset + (1 << power), offset)) + offset
  store(edit region, address - 4, head)
  address
}

fn powers_free(edit region: Region, address: Int) {
  head = load(edit region, address - 4)
  store(edit region, address, load(edit region, head))
  store(edit region, head, address)
}

// Starts each search at a place that the salt picks, so its blocks land anywhere. The region's last
// word counts its calls, and the bytes before that have the state of each granule.
pub fn scattered(salt: u32) -> Submission {
  Submission { set_up: skip_set_up, allocate: scatter(_, _, _, salt), free: gather }
}

const granule = 32
const vacant: u8 = 0
const first: u8 = 1
const later: u8 = 2

fn granule_count(region: Region) -> Int { (region.size - 8) / (granule + 1) }

fn scatter(edit region: Region, size: Int, alignment: Int, salt: u32) -> Int? {
  calls = region.load32(region.size - 4) + 1
  region.store32(region.size - 4, calls)
  count = granule_count(region)
  states = count * granule
  needed = size.ceil_div(granule)
  for from in [Int((calls ^ salt) *% 2_654_435_761) % count, 0] {
    var start = from
    for at in from..count {
      if region.load8(states + at) != vacant or start * granule % alignment != 0 {
        start = at + 1
      } else if at + 1 - start == needed {
        for taken in start..=at {
          region.store8(states + taken, if taken == start { first } else { later })
        }

        return start * granule
      }
    }
  }

  none
}

fn gather(edit region: Region, address: Int) {
  var state = granule_count(region) * granule + address / granule
  loop {
    region.store8(state, vacant)
    state += 1
    if region.load8(state) != later { return }
  }
}

// A buddy allocator for a region whose size is a power of two. It pads heavily, and merges only
// aligned pairs. A chunk begins with its size, plus 1 if it's in use.
pub fn buddy() -> Submission {
  Submission { set_up: buddy_set_up, allocate: buddy_allocate, free: buddy_free }
}

fn buddy_set_up(edit region: Region) { store(edit region, 0, region.size) }

fn buddy_allocate(edit region: Region, size: Int, alignment: Int) -> Int? {
  offset = max(alignment, 32)
  var chunk = 0
  while chunk < region.size {
    var room = load(edit region, chunk)
    if room % 2 == 0 and room >= offset + size {
      while room / 2 >= offset + size {
        room /= 2
        store(edit region, chunk + room, room)
      }

      store(edit region, chunk, room + 1)
      store(edit region, chunk + offset - 4, chunk)
      return chunk + offset
    }

    chunk += room & ~1
  }

  none
}

fn buddy_free(edit region: Region, address: Int) {
  var chunk = load(edit region, address - 4)
  var room = load(edit region, chunk) - 1
  while room < region.size and load(edit region, chunk ^ room) == room {
    chunk &= ~room
    room *= 2
  }

  store(edit region, chunk, room)
}

// What a buddy allocator's resize does with a block that has outgrown its chunk. Only a block of at
// least least_size is joined with its buddy.
pub data Outgrowing { joins_buddy: Bool, else_moves: Bool = false, least_size: Int = 0 }

// A buddy allocator that keeps some bytes for itself at the start, as for its lists' heads.
pub fn resizing_buddy(kept: Int, outgrowing: Outgrowing) -> Submission {
  Submission {
    ..buddy(),
    set_up: buddy_set_up_keeping(_, kept),
    resize: buddy_resize(_, _, _, _, _, outgrowing),
  }
}

fn buddy_set_up_keeping(edit region: Region, kept: Int) {
  buddy_set_up(edit region)
  if kept > 0 { _ = buddy_allocate(edit region, kept, 8) }
}

// Has a buddy allocator also keep the chunk of this size, a power of two, that holds an address.
pub fn keeping_chunk(inner: Submission, address: Int, size: Int) -> Submission {
  Submission { ..inner, set_up: buddy_keep_chunk(_, inner, address, size) }
}

fn buddy_keep_chunk(edit region: Region, inner: Submission, address: Int, size: Int) {
  inner.set_up(edit region)
  var chunk = 0
  while chunk + (load(edit region, chunk) & ~1) <= address {
    chunk += load(edit region, chunk) & ~1
  }

  var room = load(edit region, chunk)
  if room % 2 == 1 { return }
  while room > size {
    room /= 2
    store(edit region, chunk, room)
    store(edit region, chunk + room, room)
    if address >= chunk + room { chunk += room }
  }

  store(edit region, chunk, room + 1)
}

fn buddy_resize(
  edit region: Region,
  address: Int,
  old_size: Int,
  new_size: Int,
  alignment: Int,
  outgrowing: Outgrowing,
) -> Int? {
  chunk = load(edit region, address - 4)
  room = load(edit region, chunk) - 1
  if address + new_size <= chunk + room { return address }

  is_able = outgrowing.joins_buddy and old_size >= outgrowing.least_size
  fits_in_pair = address + new_size <= chunk + 2 * room and (chunk & room) == 0
  if is_able and fits_in_pair and load(edit region, chunk + room) == room {
    store(edit region, chunk, 2 * room + 1)
    return address
  }

  if not outgrowing.else_moves { return none }
  move_block(edit region, address, old_size, new_size, alignment, buddy())
}
