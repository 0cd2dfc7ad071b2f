// Finds out which techniques an allocator has, from where it puts blocks.
//
// A probe fills the region, frees some blocks to make holes, and then makes requests that only the
// technique can fit into those holes. The region is full so that an allocator that prefers fresh
// memory has to use the holes too, and isn't mistaken for one that can't.

import ./blocks { Block }
import ./referee { Held, Referee, has_found_breach }
import ./submission { Request }

// Each hole is made from run_length neighbors, and counts as used once it has needed_blocks in it.
pub table Technique | title: Str                         | run_length: Size | needed_blocks: Size {
  reuse             | "reuse"                            | 1                | 1
  splitting         | "splitting"                        | 1                | 2
  merging_lower     | "merging with the lower neighbor"  | 4                | 1
  merging_higher    | "merging with the higher neighbor" | 4                | 1
}

// The size of the blocks that fill the region. The usual ones number at most about a thousand, so
// even a linear search is quick to probe.
pub table Scale | bytes_per_mib: Size {
  usual         | 1000
  larger        | 8000
}

pub data Finding { technique: Technique, holes: Size, holes_used: Size }

// It's untested if the allocator served too few blocks to make a hole between them.
pub type Evidence = shown | missing | untested

// Half of the holes is enough, since an allocator may hold some freed blocks back on purpose.
pub fn Finding.evidence(self) -> Evidence uses nothing {
  if @holes == 0 { :untested } else if 2 * @holes_used >= @holes { :shown } else { :missing }
}

// The span of some neighboring blocks that were freed, and how many blocks have since landed in it.
data Hole { start: Int, end: Int, landed: Size = 0 }

// Needs a referee with no live blocks, and leaves it with none.
pub simd fn probe(technique: Technique, edit referee: Referee, scale: Scale = :usual) -> Finding {
  claim fails == has_found_breach()

  block_size = scale.bytes_per_mib * referee.region_size().ceil_div(1 << 20)

  var slot = 0
  while referee.allocate(slot, Request { size: block_size, alignment: 8 }) is not none { slot += 1 }
  layout = referee.layout()
  var holes = make_holes(technique, edit referee, layout)

  // If few blocks fit in each extension of a heap, many have a free scrap beside them.
  // Merging with that makes room too, but says nothing about the neighbor that's being probed.
  discounts_scraps = technique is :merging_lower | :merging_higher

  if not holes.is_empty() {
    for size in refill_sizes(technique, block_size, layout) {
      while referee.allocate(slot, Request { size, alignment: 8 }) is some(block) {
        slot += 1
        if discounts_scraps and fits_one_place(block, layout) { continue }
        nearest = holes.partition_point(hole => hole.end <= block.address)
        if edit holes.get(nearest) is some(hole) and block.overlaps(hole.start, hole.end) {
          hole.landed += 1
        }
      }
    }
  }

  _ = referee.finish()
  holes_used = holes.count(hole => hole.landed >= technique.needed_blocks)
  Finding { technique, holes: holes.size, holes_used }
}

// Whether a block needed no more than the place of one in the layout, with the gap on one side.
fn fits_one_place(block: Block, layout: [Held]) -> Bool {
  // That place is the first that ends after the block's start, or the one before it.
  nearest = layout.partition_point(held => held.block.end() <= block.address)
  for at in max(nearest - 1, 1)..min(nearest + 1, layout.size - 1) {
    is_between =
      layout[at - 1].block.end() <= block.address and block.end() <= layout[at + 1].block.address
    if is_between and block.size <= room_at(layout, at) { return true }
  }

  false
}

// The size of a block's place, with the larger of the gaps beside it.
fn room_at(layout: [Held], at: Int) -> Size {
  place = layout[at].block.address
  max(place - layout[at - 1].block.address, layout[at + 1].block.address - place)
}

// Frees runs of neighbors, and leaves a live block on both sides of each.
simd fn make_holes(technique: Technique, edit referee: Referee, layout: [Held]) -> List<Hole> {
  claim fails == has_found_breach()

  var holes = List<Hole>(), first = 1
  while first + technique.run_length < layout.size {
    run = layout[first..first + technique.run_length]

    // Going down, a block's free neighbor is always the higher one. Going up, it's the lower.
    if technique is :merging_higher {
      for held in reverse run { referee.free(held.slot) }
    } else {
      for held in run { referee.free(held.slot) }
    }

    holes.push(Hole { start: run[0].block.address, end: run[run.size - 1].block.end() })
    first += run.size + 1
  }

  holes
}

// Each of these is asked for until it's refused. One size isn't enough, since an allocator may want
// more room than it takes, or keep its small blocks somewhere else.
fn refill_sizes(technique: Technique, block_size: Size, layout: [Held]) -> List<Size> {
  match technique {
    :reuse => [block_size, block_size * 3 / 4, block_size / 2, block_size / 4]
    :splitting => [block_size / 4, block_size * 2 / 5]
    :merging_lower | :merging_higher => [merging_size(layout)]
  }
}

// However much the allocator pads its blocks, this doesn't fit in the usual place of just one.
fn merging_size(layout: [Held]) -> Size {
  require layout.size >= 3

  // A heap that grows by two blocks at a time has a scrap beside nearly every place. A size that
  // fitted those would always be discounted, even if the allocator does merge.
  rooms = List.filled_by(layout.size - 2, at => room_at(layout, at + 1))
  max(usual_spacing(layout), rooms.sorted()[rooms.size / 8]) + 1
}

// The median distance from one block's start to the next's.
fn usual_spacing(layout: [Held]) -> Size {
  require layout.size >= 2

  spacings =
    List.filled_by(layout.size - 1, at => layout[at + 1].block.address - layout[at].block.address)
  spacings.sorted()[spacings.size / 2]
}
