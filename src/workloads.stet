// The request sequences that are scored. Each keeps about a quarter of the region live, so an
// allocator that reuses its memory has room to spare.

import random { Rng }
import ./referee { Referee, has_found_breach }
import ./score { Counts }
import ./submission { Request }

pub table Workload | title: Str       | resizes: Bool {
  small_blocks     | "small blocks"   | false
  mixed_blocks     | "mixed blocks"   | false
  shifting_sizes   | "shifting sizes" | false
  growing_blocks   | "growing blocks" | true
}

// Makes exactly this many requests, and frees every block that it gets.
pub fn run(workload: Workload, edit referee: Referee, seed: Int, requests: Size) -> Counts {
  claim fails == has_found_breach()

  var rng = random.stream(seed, Int(workload))
  size = referee.region_size()
  match workload {
    :small_blocks => churn(edit referee, edit rng, requests, size / 256, small_request)
    :mixed_blocks => churn(edit referee, edit rng, requests, size / 4096, mixed_request)
    :shifting_sizes => shift_sizes(edit referee, edit rng, requests, size / 1024)
    :growing_blocks => grow_blocks(edit referee, edit rng, requests, size / 2048)
  }

  referee.finish()
}

fn small_request(edit rng: Rng) -> Request { Request { size: rng.between(1, 128), alignment: 8 } }

// Each doubling of size, from 8 bytes to 4 KiB, is equally likely.
fn mixed_request(edit rng: Rng) -> Request {
  least = 1 << rng.between(3, 11)
  Request { size: least + rng.below(least), alignment: 1 << rng.between(0, 8) }
}

// Frees the block in a slot, and asks for another in its place.
data Step { slot: u32 = 0, size: u16 = 1, alignment: u16 = 1 }

// The steps don't depend on the allocator, so they're drawn a batch at a time, and each one's
// memory is fetched a few steps before it's needed.
const batch_size = 512
const lead = 6

// Keeps replacing a random block, so that some blocks are short-lived and others last.
fn churn(
  edit referee: Referee,
  edit rng: Rng,
  requests: Size,
  slots: Size,
  next_request: fn(edit Rng) -> Request,
) {
  claim fails == has_found_breach()

  referee.make_slots(slots)
  var batch = [Step {}; batch_size + 2 * lead]
  for done in 0..requests by batch_size {
    count = min(requests - done, batch_size)
    for edit step in batch[..count] {
      slot = rng.below(slots)
      request = next_request(edit rng)
      step = Step { slot: u32(slot), size: u16(request.size), alignment: u16(request.alignment) }
    }

    replace_blocks(edit referee, batch[..count + 2 * lead])
  }
}

// The last few steps are only there to be fetched for, so they can be any at all.
simd fn replace_blocks(edit referee: Referee, steps: [Step]) {
  claim fails == has_found_breach()

  for at in 0..steps.size - 2 * lead {
    referee.prefetch_slot(steps[at + 2 * lead].slot)
    referee.prefetch_block(steps[at + lead].slot)
    step = steps[at]
    referee.free(step.slot)
    _ = referee.allocate(step.slot, Request { size: step.size, alignment: step.alignment })
  }
}

// Each round fills the empty slots with blocks of a new size, and then frees half of the blocks by
// where the allocator put them. Freeing alternate blocks leaves holes that only reuse can fill, and
// freeing runs of neighbors leaves holes that larger blocks fit only after merging.
fn shift_sizes(edit referee: Referee, edit rng: Rng, requests: Size, slots: Size) {
  claim fails == has_found_breach()

  least_sizes: [u16; 4] = [32, 64, 128, 256]
  run_lengths = [1, 8, 3]

  referee.make_slots(slots)
  var requests_left = requests, round = 0
  while requests_left > 0 {
    empty = referee.empty_slots()
    refilled = empty.first_items(requests_left)
    refill(edit referee, edit rng, refilled, least_sizes[round % least_sizes.size])
    requests_left -= refilled.size

    run_length = run_lengths[round % run_lengths.size]
    free_alternate_runs(edit referee, run_length, offset: rng.below(2 * run_length))
    round += 1
  }
}

simd fn refill(edit referee: Referee, edit rng: Rng, slots: [u32], least_size: u16) {
  require least_size >= 2
  claim fails == has_found_breach()

  for slot in slots {
    _ = referee.allocate(slot, Request {
      size: Int(least_size) + rng.below(least_size / 2),
      alignment: 8,
    })
  }
}

fn free_alternate_runs(edit referee: Referee, run_length: Size, offset: Size) {
  require offset < 2 * run_length

  // The chosen slots are moved to the front, with no branch to be guessed.
  var slots = referee.slots_by_address(), chosen = 0, phase = offset
  for at in 0..slots.size {
    slots[chosen] = slots[at]
    chosen += Int(phase < run_length)
    phase = if phase + 1 == 2 * run_length { 0 } else { phase + 1 }
  }

  free_each(edit referee, slots[..chosen])
}

simd fn free_each(edit referee: Referee, slots: [u32]) {
  claim fails == has_found_breach()

  for at, slot in slots {
    if at + 2 * lead < slots.size {
      referee.prefetch_slot(slots[at + 2 * lead])
      referee.prefetch_block(slots[at + lead])
    }

    referee.free(slot)
  }
}

// Grows the block in a slot, or halves it if growth is 0. If the slot is empty, it asks for a
// block.
data GrowthStep { slot: u32 = 0, size: u8 = 16, alignment: u8 = 8, growth: u8 = 0 }

// Keeps resizing a random block, mostly upward, and starts it again once it has grown large. A step
// is drawn for both a full slot and an empty one, so that these can come in batches too.
fn grow_blocks(edit referee: Referee, edit rng: Rng, requests: Size, slots: Size) {
  claim fails == has_found_breach()

  referee.make_slots(slots)
  var alignments = List.filled(slots, u8(0)), batch = [GrowthStep {}; batch_size + 2 * lead]
  for done in 0..requests by batch_size {
    count = min(requests - done, batch_size)
    for edit step in batch[..count] {
      step = GrowthStep {
        slot: u32(rng.below(slots)),
        size: u8(rng.between(16, 128)),
        alignment: u8(8 << rng.below(4)),
        growth: if rng.below(4) < 3 { u8(rng.between(1, 192)) } else { 0 },
      }
    }

    resize_blocks(edit referee, edit alignments, batch[..count + 2 * lead])
  }
}

// As in replace_blocks, the last few steps are only there to be fetched for.
simd fn resize_blocks(edit referee: Referee, edit alignments: [u8], steps: [GrowthStep]) {
  claim fails == has_found_breach()

  for at in 0..steps.size - 2 * lead {
    referee.prefetch_slot(steps[at + 2 * lead].slot)
    referee.prefetch_block(steps[at + lead].slot)
    step = steps[at]
    if referee.size_in(step.slot) > 2048 { referee.free(step.slot) }
    if referee.is_empty(step.slot) {
      alignments[step.slot] = step.alignment
      _ = referee.allocate(step.slot, Request { size: step.size, alignment: step.alignment })
    } else {
      size = referee.size_in(step.slot)
      new_size = if step.growth > 0 { size + step.growth } else { max(size / 2, 16) }
      _ = referee.resize(step.slot, Request { size: new_size, alignment: alignments[step.slot] })
    }
  }
}
