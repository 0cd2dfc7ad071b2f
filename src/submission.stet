// What a student hands in, and the calls that the grader makes to it.

import ./blocks { Block }
import ./region { Region, Stopped }

// An allocator is three to five named functions. They can't reach files or the clock, or keep
// anything between calls except in the region, so all of their bookkeeping is seen and counted.
pub data Submission {
  // Called once on a new region, which holds zeros.
  set_up: fn(edit Region) fails Stopped,

  // Takes a size of at least 1 and an alignment that's a power of two. Returns the address of a
  // block, or none to refuse.
  allocate: fn(edit Region, Int, Int) -> Int? fails Stopped,

  // Takes the address of a live block, whose bytes are then the allocator's again.
  free: fn(edit Region, Int) fails Stopped,

  // Takes a live block's address, its old size, its new size and its original alignment. Returns
  // its address, moved or not, or none to refuse. Its bytes are the allocator's during the call.
  resize: fn(edit Region, Int, Int, Int, Int) -> Int? fails Stopped = refuse_resize,

  // Answers whether the heap is sound. With heap_checks, it's run after every call. Its accesses
  // cost no marks, and what it writes is undone.
  check_heap: fn(edit Region) -> Bool fails Stopped = assume_sound,
}

fn assume_sound(edit _region: Region) -> Bool { true }

fn refuse_resize(
  edit _region: Region,
  _address: Int,
  _old_size: Int,
  _new_size: Int,
  _alignment: Int,
) -> Int? {
  none
}

pub data Request { size: Size, alignment: Size } where size > 0 and alignment.is_power_of_two()

pub type Call = set_up | allocate(Request) | free(Block) | resize(Block, Request)

Call is Shown {
  fn text(self) -> Text {
    match self {
      :set_up => "set_up()"
      :allocate(request) => "allocate(size {request.size}, alignment {request.alignment})"
      :free(block) => "free({block.address})"
      :resize(block, request) => "resize({block.address}, size {block.size} to {request.size},"
        + " alignment {request.alignment})"
    }
  }
}
