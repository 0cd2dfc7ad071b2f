// Finds out which techniques an allocator has, from where it puts blocks.
//
// A probe fills the region, frees some blocks to make holes, and then makes requests that only the
// technique can fit into those holes. The region is full so that an allocator that prefers fresh
// memory has to use the holes too, and isn't mistaken for one that can't.

import ./blocks { Block }
import ./referee { Held, Referee, has_found_breach }
import ./submission { Request }

// Each hole is made from run_length neighbors, and counts as used once it has needed_blocks in it.
pub table Technique  | title: Str                         | run_length: Size | needed_blocks: Size {
  reuse              | "reuse"                            | 1                | 1
  splitting          | "splitting"                        | 1                | 2
  merging_lower      | "merging with the lower neighbor"  | 4                | 1
  merging_higher     | "merging with the higher neighbor" | 4                | 1
  growing_in_place   | "growing in place"                 | 1                | 1
  shrinking_in_place | "shrinking in place"               | 1                | 1
}

pub fn Technique.resizes(self) -> Bool uses nothing {
  self is :growing_in_place | :shrinking_in_place
}

// The size of the blocks that fill the region. The usual ones number at most about a thousand, so
// even a linear search is quick to probe.
pub table Scale | bytes_per_mib: Size {
  usual         | 1000
  larger        | 8000
}

fn Scale.block_size(self, region_size: Size) -> Size {
  @bytes_per_mib * region_size.ceil_div(1 << 20)
}

// For growing in place, the holes are the blocks that were asked to grow, or the pairs of them.
pub data Finding { technique: Technique, holes: Size, holes_used: Size }

// It's untested if the allocator served too few blocks to make a hole between them.
pub type Evidence = shown | missing | untested

// Half of the holes is enough, since an allocator may hold some freed blocks back on purpose.
pub fn Finding.evidence(self) -> Evidence uses nothing {
  if @holes == 0 { :untested } else if 2 * @holes_used >= @holes { :shown } else { :missing }
}

// The span of some neighboring blocks that were given up, and how many blocks have since landed in
// it. It can't count if its block was asked to shrink there and didn't.
data Hole { start: Int, end: Int, can_count: Bool, landed: Size = 0 }

// Needs a referee with no live blocks, and leaves it with none.
pub simd fn probe(technique: Technique, edit referee: Referee, scale: Scale = :usual) -> Finding {
  claim fails == has_found_breach()

  block_size = scale.block_size(referee.region_size())
  var slot = fill(edit referee, block_size)
  layout = referee.layout()
  var holes = make_holes(technique, edit referee, layout)
  if technique is :growing_in_place { return grow_between(holes.size, edit referee, layout) }

  // If few blocks fit in each extension of a heap, many have a free scrap beside them.
  // Merging with that makes room too, but says nothing about the neighbor that's being probed.
  discounts_scraps = technique is :merging_lower | :merging_higher

  if not holes.is_empty() {
    for size in refill_sizes(technique, block_size, layout) {
      while referee.allocate(slot, Request { size, alignment: 8 }) is some(block) {
        slot += 1
        if discounts_scraps and fits_one_place(block, layout) { continue }
        nearest = holes.partition_point(hole => hole.end <= block.address)
        if edit holes.get(nearest) is some(hole) and block.overlaps(hole.start, hole.end) {
          hole.landed += 1
        }
      }
    }
  }

  _ = referee.finish()
  holes_used = holes.count(hole => hole.can_count and hole.landed >= technique.needed_blocks)
  Finding { technique, holes: holes.size, holes_used }
}

// Asks for blocks until one is refused, and returns the first empty slot.
simd fn fill(edit referee: Referee, size: Size) -> Int {
  claim fails == has_found_breach()

  var slot = 0
  while referee.allocate(slot, Request { size, alignment: 8 }) is not none { slot += 1 }
  slot
}

// Ends the probe for growing in place, once every second block of the layout has been freed.
fn grow_between(hole_count: Size, edit referee: Referee, layout: [Held]) -> Finding {
  claim fails == has_found_breach()

  between = max(hole_count - 1, 0)
  var stayed = 0
  if between > 0 {
    size = merging_size(layout)
    for at in 1..=between {
      if stays(edit referee, layout[2 * at], size) { stayed += 1 }
    }
  }

  _ = referee.finish()
  Finding { technique: :growing_in_place, holes: between, holes_used: stayed }
}

// Another probe for growing in place. A buddy allocator can only grow every second block, and those
// may be just the ones that `probe` frees. So this asks two blocks of each six, which are an odd
// distance apart, and either will do.
pub simd fn probe_buddies(edit referee: Referee, scale: Scale) -> Finding {
  claim fails == has_found_breach()

  _ = fill(edit referee, scale.block_size(referee.region_size()))
  layout = referee.layout()
  pairs = layout.size / 6
  var grown = 0
  if pairs > 0 {
    size = merging_size(layout)
    for pair in 0..pairs {
      first = grows_into_neighbor(edit referee, layout, 6 * pair + 1, size)
      second = grows_into_neighbor(edit referee, layout, 6 * pair + 4, size)
      if first or second { grown += 1 }
    }
  }

  _ = referee.finish()
  Finding { technique: :growing_in_place, holes: pairs, holes_used: grown }
}

// Frees a block's two neighbors, and resizes it. Staying isn't enough here, since one block of
// every pair might do that in its own padding.
fn grows_into_neighbor(edit referee: Referee, layout: [Held], at: Int, size: Size) -> Bool {
  claim fails == has_found_breach()

  (lower, held, higher) = (layout[at - 1], layout[at], layout[at + 1])
  referee.free(lower.slot)
  referee.free(higher.slot)
  referee.resize(held.slot, Request { size, alignment: 8 }) is some(block)
    and block.overlaps(held.block.address, held.block.end())
    and (block.address < lower.block.end() or block.end() > higher.block.address)
}

// Resizes a block, and says whether that was served overlapping its old place.
fn stays(edit referee: Referee, held: Held, size: Size) -> Bool {
  claim fails == has_found_breach()

  referee.resize(held.slot, Request { size, alignment: 8 }) is some(block)
    and block.overlaps(held.block.address, held.block.end())
}

// Whether a block needed no more than the place of one in the layout, with the gap on one side.
fn fits_one_place(block: Block, layout: [Held]) -> Bool {
  // That place is the first that ends after the block's start, or the one before it.
  nearest = layout.partition_point(held => held.block.end() <= block.address)
  for at in max(nearest - 1, 1)..min(nearest + 1, layout.size - 1) {
    is_between =
      layout[at - 1].block.end() <= block.address and block.end() <= layout[at + 1].block.address
    if is_between and block.size <= room_at(layout, at) { return true }
  }

  false
}

// The size of a block's place, with the larger of the gaps beside it.
fn room_at(layout: [Held], at: Int) -> Size {
  place = layout[at].block.address
  max(place - layout[at - 1].block.address, layout[at + 1].block.address - place)
}

// Frees runs of neighbors, or shrinks them, and leaves a live block on both sides of each.
simd fn make_holes(technique: Technique, edit referee: Referee, layout: [Held]) -> List<Hole> {
  claim fails == has_found_breach()

  var holes = List<Hole>(), first = 1
  while first + technique.run_length < layout.size {
    run = layout[first..first + technique.run_length]

    var can_count = true
    match technique {
      :shrinking_in_place => can_count = stays(edit referee, run[0], run[0].block.size / 4)

      // Going down, a block's free neighbor is always the higher one. Going up, it's the lower.
      :merging_higher => for held in reverse run { referee.free(held.slot) }
      else => for held in run { referee.free(held.slot) }
    }

    holes.push(Hole { start: run[0].block.address, end: run[run.size - 1].block.end(), can_count })
    first += run.size + 1
  }

  holes
}

// Each of these is asked for until it's refused. One size isn't enough, since an allocator may want
// more room than it takes, or keep its small blocks somewhere else.
fn refill_sizes(technique: Technique, block_size: Size, layout: [Held]) -> List<Size> {
  match technique {
    :reuse => [block_size, block_size * 3 / 4, block_size / 2, block_size / 4]
    :splitting => [block_size / 4, block_size * 2 / 5]
    :merging_lower | :merging_higher => [merging_size(layout)]
    :growing_in_place => []
    :shrinking_in_place => [block_size / 2]
  }
}

// However much the allocator pads its blocks, this doesn't fit in the usual place of just one.
fn merging_size(layout: [Held]) -> Size {
  require layout.size >= 3

  // A heap that grows by two blocks at a time has a scrap beside nearly every place. A size that
  // fitted those would always be discounted, even if the allocator does merge.
  rooms = List.filled_by(layout.size - 2, at => room_at(layout, at + 1))
  max(usual_spacing(layout), rooms.sorted()[rooms.size / 8]) + 1
}

// The median distance from one block's start to the next's.
fn usual_spacing(layout: [Held]) -> Size {
  require layout.size >= 2

  spacings =
    List.filled_by(layout.size - 1, at => layout[at + 1].block.address - layout[at].block.address)
  spacings.sorted()[spacings.size / 2]
}
