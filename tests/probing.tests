// What a student is told of the probes: their advice, and the promises that only they reach.

import allocgrade { Options, Region, Submission, grade }
import sim
import ../src/samples
import ./helpers { Site, failure_at, feedback_with_place, place_line_for, probing }

test "each probe that had too few blocks says so" {
  feedback = "{grade(samples.cells(4), probing)}"
  expect feedback.starts_with("PASSED with 30 of 100.")
  expect feedback.lines()[8..] == [
    "It refused 1 request, which lowers the score.",
    "Missing technique: splitting. With the region full, 0 of 1 freed blocks were shared among smaller ones.",
    "It served too few blocks to be probed for merging with the lower neighbor.",
    "It served too few blocks to be probed for merging with the higher neighbor.",
    "It served too few blocks to be probed for growing in place.",
    "Missing technique: shrinking in place. With the region full, 0 of 1 blocks shrank where they were and gave up the rest.",
  ]
}

// With a high limit, only a second try reaches this mistake.
fn misaligns_over(edit memory: Region, size: Int, alignment: Int, limit: Int) -> Int? {
  if size > limit { 1 } else { samples.bump().allocate(edit memory, size, alignment) }
}

test "a promise that's broken in a second try fails the submission" {
  allocator = Submission { ..samples.bump(), allocate: misaligns_over(_, _, _, 5000) }
  expect "{grade(allocator)}" == """
    FAILED in the probe for reuse with larger blocks.
    Broken promise: Blocks are aligned as requested.
    Call 1, allocate(size 8000, alignment 8), returned 1, which isn't a multiple of the alignment.
    """
}

type Mistake = misaligns | panics | spoils_the_heap

fn panic_on_growth() -> never { panic("it can't join a buddy") }

// Of twelve cells, the second is only asked to grow in the probe for growing into a buddy.
fn grows_second_cell(
  edit memory: Region,
  address: Int,
  old_size: Int,
  new_size: Int,
  _alignment: Int,
  mistake: Mistake,
) -> Int? {
  if address != 2048 or new_size <= old_size { return none }
  match mistake {
    :misaligns => return 2049
    :panics => panic_on_growth()
    :spoils_the_heap => memory.store8(100, 1)
  }

  none
}

fn is_unspoiled(edit memory: Region) -> Bool { memory.load8(100) == 0 }

fn cells_with_mistake(mistake: Mistake) -> Submission {
  Submission { ..samples.cells(12), resize: grows_second_cell(_, _, _, _, _, mistake) }
}

const first_buddy = Site {
  trial: "the probe for growing into a buddy",
  subject: "Call 16, resize(2048, size 1000 to 1025, alignment 8)",
}

test "a misaligned block in the probe for buddies fails the submission" {
  expect "{grade(cells_with_mistake(:misaligns), probing)}" == failure_at(
    first_buddy,
    "Blocks are aligned as requested",
    "returned 2049, which isn't a multiple of the alignment",
  )
}

test "a panic in the probe for buddies is contained, and told where" {
  sim.allow_panics(3)
  expect feedback_with_place(cells_with_mistake(:panics), probing)
    == failure_at(first_buddy, "Every call returns", "panicked")
      + "\n"
      + place_line_for(() => panic_on_growth())
}

test "the calls of the probe for buddies are checked" {
  allocator = Submission { ..cells_with_mistake(:spoils_the_heap), check_heap: is_unspoiled }
  expect "{grade(allocator, Options { ..probing, heap_checks: true })}" == """
    FAILED in the probe for growing into a buddy.
    Broken promise: The heap check passes.
    The check after call 16, resize(2048, size 1000 to 1025, alignment 8), found a problem.
    """
}

// The third cell is resized just before the fifth, whose resize then writes to it.
fn damages_third_cell(
  edit memory: Region,
  address: Int,
  _old_size: Int,
  _new_size: Int,
  _alignment: Int,
  serves_third: Bool,
) -> Int? {
  if address == 5120 { memory.store8(3072, 0) }
  if address == 3072 and serves_third { address } else { none }
}

test "a block is from its resize if that was served, and otherwise from the call that it was" {
  (serves_third, block) = each((true, "3072..4097 from call 19"), (false, "3072..4072 from call 3"))
  allocator = Submission {
    ..samples.cells(12),
    resize: damages_third_cell(_, _, _, _, _, serves_third),
  }

  expect "{grade(allocator, probing)}" == """
    FAILED in the probe for growing in place.
    Broken promise: Live blocks are left alone.
    Call 20, resize(5120, size 1000 to 1025, alignment 8), wrote 1 byte at 3072, damaging the block at {block}.
    """
}
