// Finds out which techniques an allocator has, from where it puts blocks.
//
// Every probe fills the region, gives up some of its blocks' space to make holes, and counts the
// blocks that then use each hole. The region is full so that an allocator that prefers fresh memory
// has to use the holes too, and isn't mistaken for one that can't.
//
// - For reuse, splitting and merging, it frees blocks, and asks for new ones that only the
//   technique can fit into the holes.
// - For shrinking in place, it shrinks blocks, and asks for new ones to fit into what they gave up.
// - Both probes for growing free a block's neighbors and resize it. They ask for no new blocks.

import ./blocks { Block }
import ./referee { Held, Referee, has_found_breach }
import ./submission { Request }

// Each hole is made from run_length neighbors, and counts as used once it has needed_blocks in it.
pub table Technique  | title: Str                         | run_length: Size | needed_blocks: Size {
  reuse              | "reuse"                            | 1                | 1
  splitting          | "splitting"                        | 1                | 2
  merging_lower      | "merging with the lower neighbor"  | 4                | 1
  merging_higher     | "merging with the higher neighbor" | 4                | 1
  growing_in_place   | "growing in place"                 | 1                | 1
  shrinking_in_place | "shrinking in place"               | 1                | 1
}

pub fn Technique.resizes(self) -> Bool uses nothing {
  self is :growing_in_place | :shrinking_in_place
}

// The size of the blocks that fill the region. The usual ones number at most about a thousand, so
// even a linear search is quick to probe.
pub table Scale | bytes_per_mib: Size {
  usual         | 1000
  larger        | 8000
}

fn Scale.block_size(self, region_size: Size) -> Size {
  @bytes_per_mib * region_size.ceil_div(1 << 20)
}

// For growing in place, the holes are the blocks that were asked to grow, or the pairs of them.
pub data Finding { technique: Technique, holes: Size, holes_used: Size }

// It's untested if the allocator served too few blocks to make a hole between them.
pub type Evidence = shown | missing | untested

// Half of the holes is enough, since an allocator may hold some freed blocks back on purpose.
pub fn Finding.evidence(self) -> Evidence uses nothing {
  if @holes == 0 { :untested } else if 2 * @holes_used >= @holes { :shown } else { :missing }
}

// A run of neighboring blocks that a probe gives up.
data Hole { run: [Held] }

fn Hole.start(self) -> Int { @run[0].block.address }
fn Hole.end(self) -> Int { @run[@run.size - 1].block.end() }

// The order in which a hole's blocks are freed. Going up, a block's free neighbor is always the
// lower one. Going down, it's the higher.
type Direction = upward | downward

// Needs a referee with no live blocks, and leaves it with none.
pub simd fn probe(technique: Technique, edit referee: Referee, scale: Scale = :usual) -> Finding {
  claim fails == has_found_breach()

  size = scale.block_size(referee.region_size())
  layout = fill(edit referee, size)
  holes = plan_holes(layout, technique.run_length)
  if holes.is_empty() { return conclude(technique, edit referee, []) }

  blocks_by_hole = match technique {
    :reuse => try_reuse(edit referee, layout, holes, [size, size * 3 / 4, size / 2, size / 4])
    :splitting => try_reuse(edit referee, layout, holes, [size / 4, size * 2 / 5])
    :merging_lower => try_merging(edit referee, layout, holes, :upward)
    :merging_higher => try_merging(edit referee, layout, holes, :downward)
    :growing_in_place => try_growing(edit referee, layout, holes)
    :shrinking_in_place => try_shrinking(edit referee, layout, holes, size)
  }

  conclude(technique, edit referee, blocks_by_hole)
}

// Another probe for growing in place. A buddy allocator can only grow every second block, and those
// may be just the ones that `probe` frees. So this asks two blocks of each six, which are an odd
// distance apart, and either will do.
pub simd fn probe_buddies(edit referee: Referee, scale: Scale) -> Finding {
  claim fails == has_found_breach()

  layout = fill(edit referee, scale.block_size(referee.region_size()))
  if layout.size < 6 { return conclude(:growing_in_place, edit referee, []) }

  size = merging_size(layout)
  var grown_by_pair = List<Int>()
  for pair in 0..layout.size / 6 {
    first = grows_into_neighbor(edit referee, layout, 6 * pair + 1, size)
    second = grows_into_neighbor(edit referee, layout, 6 * pair + 4, size)
    grown_by_pair.push(Int(first) + Int(second))
  }

  conclude(:growing_in_place, edit referee, grown_by_pair)
}

// Asks for blocks until one is refused, and returns them by address. They take the first slots.
simd fn fill(edit referee: Referee, size: Size) -> List<Held> {
  claim fails == has_found_breach()

  var slot = 0
  while referee.allocate(slot, Request { size, alignment: 8 }) is not none { slot += 1 }
  referee.layout()
}

// Picks runs of neighbors, and leaves a block on both sides of each.
fn plan_holes(layout: [Held], run_length: Size) -> List<Hole> {
  var holes = List<Hole>()
  for first in 1..layout.size - run_length by run_length + 1 {
    holes.push(Hole { run: layout[first..first + run_length] })
  }

  holes
}

// Ends a probe, given the number of blocks that count for each hole.
fn conclude(technique: Technique, edit referee: Referee, blocks_by_hole: [Int]) -> Finding {
  claim fails == has_found_breach()

  _ = referee.finish()
  holes_used = blocks_by_hole.count(blocks => blocks >= technique.needed_blocks)
  Finding { technique, holes: blocks_by_hole.size, holes_used }
}

// Each try_ function makes the holes, and returns the number of blocks that count for each.

// One size isn't enough, since an allocator may want more room than it takes, or keep its small
// blocks somewhere else.
fn try_reuse(edit referee: Referee, layout: [Held], holes: [Hole], sizes: [Size]) -> List<Int> {
  claim fails == has_found_breach()

  free_holes(edit referee, holes, :upward)
  count_by_hole(refill(edit referee, layout, sizes), holes)
}

fn try_merging(
  edit referee: Referee,
  layout: [Held],
  holes: [Hole],
  direction: Direction,
) -> List<Int> {
  claim fails == has_found_breach()

  free_holes(edit referee, holes, direction)
  served = refill(edit referee, layout, [merging_size(layout)])

  // If few blocks fit in each extension of a heap, many have a free scrap beside them.
  // Merging with that makes room too, but says nothing about the neighbor that's being probed.
  count_by_hole(served.filter(block => not fits_one_place(block, layout)), holes)
}

// Here the count is for each block between two holes, and is 1 if that stayed.
fn try_growing(edit referee: Referee, layout: [Held], holes: [Hole]) -> List<Int> {
  claim fails == has_found_breach()

  free_holes(edit referee, holes, :upward)
  size = merging_size(layout)
  var stayed = List<Int>()
  for at in 1..holes.size {
    stayed.push(Int(resize_in_place(edit referee, layout[2 * at], size) is not none))
  }

  stayed
}

// A block that moves leaves room too, so new blocks only count where the old one stayed.
fn try_shrinking(edit referee: Referee, layout: [Held], holes: [Hole], size: Size) -> List<Int> {
  claim fails == has_found_breach()

  var stayed = List<Bool>()
  for hole in holes {
    stayed.push(resize_in_place(edit referee, hole.run[0], size / 4) is not none)
  }

  landed = count_by_hole(refill(edit referee, layout, [size / 2]), holes)
  List.filled_by(holes.size, at => if stayed[at] { landed[at] } else { 0 })
}

simd fn free_holes(edit referee: Referee, holes: [Hole], direction: Direction) {
  claim fails == has_found_breach()

  for hole in holes {
    match direction {
      :upward => for held in hole.run { referee.free(held.slot) }
      :downward => for held in reverse hole.run { referee.free(held.slot) }
    }
  }
}

// Asks for each size until it's refused, in the slots after the layout's, and returns the blocks.
simd fn refill(edit referee: Referee, layout: [Held], sizes: [Size]) -> List<Block> {
  claim fails == has_found_breach()

  var served = List<Block>()
  for size in sizes {
    request = Request { size, alignment: 8 }
    while referee.allocate(layout.size + served.size, request) is some(block) { served.push(block) }
  }

  served
}

// A block counts for the lowest hole that it overlaps, if there is one.
fn count_by_hole(blocks: [Block], holes: [Hole]) -> List<Int> {
  var counts = List.filled(holes.size, 0)
  for block in blocks {
    nearest = holes.partition_point(hole => hole.end() <= block.address)
    if holes.get(nearest) is some(hole) and block.overlaps(hole.start(), hole.end()) {
      counts[nearest] += 1
    }
  }

  counts
}

// Frees a block's two neighbors, and resizes it. Staying isn't enough here, since one block of
// every pair might do that in its own padding.
fn grows_into_neighbor(edit referee: Referee, layout: [Held], at: Int, size: Size) -> Bool {
  claim fails == has_found_breach()

  (lower, held, higher) = (layout[at - 1], layout[at], layout[at + 1])
  referee.free(lower.slot)
  referee.free(higher.slot)
  resize_in_place(edit referee, held, size) is some(block)
    and (block.address < lower.block.end() or block.end() > higher.block.address)
}

// Resizes a block, and returns it if it stayed, which is to be served overlapping its old place.
fn resize_in_place(edit referee: Referee, held: Held, size: Size) -> Block? {
  claim fails == has_found_breach()

  block = try referee.resize(held.slot, Request { size, alignment: 8 })
  if block.overlaps(held.block.address, held.block.end()) { block } else { none }
}

// Whether a block needed no more than the place of one in the layout, with the gap on one side.
fn fits_one_place(block: Block, layout: [Held]) -> Bool {
  // That place is the first that ends after the block's start, or the one before it.
  nearest = layout.partition_point(held => held.block.end() <= block.address)
  for at in max(nearest - 1, 1)..min(nearest + 1, layout.size - 1) {
    is_between =
      layout[at - 1].block.end() <= block.address and block.end() <= layout[at + 1].block.address
    if is_between and block.size <= room_at(layout, at) { return true }
  }

  false
}

// The size of a block's place, with the larger of the gaps beside it.
fn room_at(layout: [Held], at: Int) -> Size {
  place = layout[at].block.address
  max(place - layout[at - 1].block.address, layout[at + 1].block.address - place)
}

// However much the allocator pads its blocks, this doesn't fit in the usual place of just one.
fn merging_size(layout: [Held]) -> Size {
  require layout.size >= 3

  // A heap that grows by two blocks at a time has a scrap beside nearly every place. A size that
  // fitted those would always be discounted, even if the allocator does merge.
  rooms = List.filled_by(layout.size - 2, at => room_at(layout, at + 1))
  max(usual_spacing(layout), rooms.sorted()[rooms.size / 8]) + 1
}

// The median distance from one block's start to the next's.
fn usual_spacing(layout: [Held]) -> Size {
  require layout.size >= 2

  spacings =
    List.filled_by(layout.size - 1, at => layout[at + 1].block.address - layout[at].block.address)
  spacings.sorted()[spacings.size / 2]
}
