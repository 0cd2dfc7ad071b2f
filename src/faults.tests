// An allocator for the tests that can make any kind of misstep, and then end its call in any way.

import ./region { MisstepKind, Region }
import ./samples
import ./submission { Submission }

// How a faulty call ends, once it has made its misstep, if it makes one. All but the first catch
// the misstep's failure.
pub type Ending =
  | passes_it_on
  | gives_up
  | panics
  | missteps_again_and_panics
  | runs_out_of_memory

  // This takes 64 MiB, so it really reaches any lower memory_limit.
  | hoards

pub data Fault { misstep: MisstepKind?, ending: Ending, is_in_check: Bool = false }

// It serves one block, at 8. The fault is in the next allocate, or else in the next check.
pub fn faulty(fault: Fault) -> Submission {
  Submission {
    ..samples.refuser(),
    allocate: allocate(_, _, _, fault),
    check_heap: check_heap(_, fault),
  }
}

fn allocate(edit region: Region, _size: Int, _alignment: Int, fault: Fault) -> Int? {
  if region.load8(0) == 0 {
    region.store8(0, 1)
    return 8
  }

  if not fault.is_in_check { commit(edit region, fault) }
  none
}

fn check_heap(edit region: Region, fault: Fault) -> Bool {
  is_block_filled = region.load8(8) != 0
  if is_block_filled and fault.is_in_check { commit(edit region, fault) }
  true
}

fn commit(edit region: Region, fault: Fault) {
  {
    match fault.misstep {
      none => {}
      some(:outside) => _ = region.load8(-1)
      some(:on_live_block) => region.store8(8, 0)
      some(:too_many_accesses) => loop { _ = region.load8(0) }
    }
  } catch stopped {
    if fault.ending is :passes_it_on { fail stopped }
  }

  match fault.ending {
    :passes_it_on | :gives_up => {}
    :panics => panic("this is meant to happen")
    :missteps_again_and_panics => {
      region.store8(if fault.misstep == :outside { 8 } else { -1 }, 0) catch _ {}
      panic("it made another misstep")
    }
    :runs_out_of_memory => out_of_memory()
    :hoards => _ = List.filled(64 << 20, u8(region.size % 3)).find(9)
  }
}
