// When a student's own heap check is run, how it's judged, and that it never changes the marks.
// The allocator is always the bump, whose top is the word at 0.

import allocgrade { Options, Region, Submission, grade }
import ../src/samples
import ./helpers { bump_with_check, checking, failure_at, fifth_check, loads_top }

fn answers_no(edit _memory: Region) -> Bool { false }
fn top_is_low(edit memory: Region) -> Bool { memory.load32(0) <= 5000 }
fn top_is_set(edit memory: Region) -> Bool { memory.load32(0) != 0 }

test "a check that answers no fails the submission" {
  expect "{grade(bump_with_check(answers_no), checking)}" == """
    FAILED in the workload of small blocks.
    Broken promise: The heap check passes.
    The check after call 0, set_up(), found a problem.
    """
}

test "with heap_checks off, or with no check, the grade is as it was" {
  plain = grade(samples.bump(), Options { requests: 1 })
  expect plain.score() == 55
  expect grade(bump_with_check(answers_no), Options { requests: 1 }) == plain
  expect grade(samples.bump(), checking) == plain
}

test "the first call after which a check answers no is named, in a probe too" {
  expect "{grade(bump_with_check(top_is_low), checking)}" == """
    FAILED in the probe for reuse.
    Broken promise: The heap check passes.
    The check after call 5, allocate(size 1000, alignment 8), found a problem.
    """
}

fn free_clears_top(edit memory: Region, _address: Int) { memory.store32(0, 0) }

fn resize_clears_top(
  edit memory: Region,
  _address: Int,
  _old: Int,
  _new: Int,
  _alignment: Int,
) -> Int? {
  memory.store32(0, 0)
  none
}

fn allocate_clears_top(edit memory: Region, _size: Int, _alignment: Int, answer: Int?) -> Int? {
  memory.store32(0, 0)
  answer
}

test "the frees that end a trial are checked" {
  expect "{grade(Submission { ..bump_with_check(top_is_set), free: free_clears_top }, checking)}"
    == """
      FAILED in the workload of small blocks.
      Broken promise: The heap check passes.
      The check after call 2, free(8), found a problem.
      """
}

test "a refused resize is checked" {
  allocator = Submission { ..bump_with_check(top_is_set), resize: resize_clears_top }
  expect "{grade(allocator, Options { ..checking, resizing: true })}" == """
    FAILED in the probe for growing in place.
    Broken promise: The heap check passes.
    The check after call 1573, resize(2008, size 1000 to 1001, alignment 8), found a problem.
    """
}

test "a refused allocate is checked" {
  allocator = Submission {
    ..bump_with_check(top_is_set),
    allocate: allocate_clears_top(_, _, _, none),
  }

  expect "{grade(allocator, checking)}".ends_with(
    "The check after call 1, allocate(size 96, alignment 8), found a problem."
  )
}

test "a call that breaks a promise fails for that, and isn't checked" {
  allocator = Submission {
    ..bump_with_check(top_is_set),
    allocate: allocate_clears_top(_, _, _, 9),
  }

  expect "{grade(allocator, checking)}" == """
    FAILED in the workload of small blocks.
    Broken promise: Blocks are aligned as requested.
    Call 1, allocate(size 96, alignment 8), returned 9, which isn't a multiple of the alignment.
    """
}

test "a check's loads change no count, and aren't taken for a search" {
  expect grade(bump_with_check(loads_top(_, 200)), checking)
    == grade(samples.bump(), Options { requests: 1 })
}

type Mishap = reads_outside | hides_a_read(Bool) | writes_to_the_new_block

fn goes_wrong(edit memory: Region, how: Mishap) -> Bool {
  top = memory.load32(0)
  if top <= 5000 { return true }
  match how {
    :reads_outside => _ = memory.load32(1_048_576)
    :hides_a_read(answer) => _ = memory.load32(1_048_576) catch _ { return answer }
    :writes_to_the_new_block => memory.store8(top - 1, 0)
  }

  true
}

test "a check that reads outside the region fails for that, whatever it then answers" {
  how = each(Mishap.reads_outside, :hides_a_read(true), :hides_a_read(false))
  expect "{grade(bump_with_check(goes_wrong(_, how)), checking)}" == failure_at(
    fifth_check,
    "Accesses stay inside the region",
    "read 4 bytes at 1048576, which isn't all inside the region",
  )
}

test "a check that writes to a live block fails for that" {
  allocator = bump_with_check(goes_wrong(_, :writes_to_the_new_block))
  expect "{grade(allocator, checking)}" == failure_at(
    fifth_check,
    "Live blocks are left alone",
    "wrote 1 byte at 5007, damaging the block at 4008..5008 from call 5",
  )
}

// This pair tries to have the check do the work for free, by leaving the next address at 4.

fn plans_ahead(edit memory: Region) -> Bool {
  memory.store32(4, memory.load32(4) + 8192)
  memory.store8(memory.size - 1, 1)
  true
}

fn follows_the_plan(edit memory: Region, _size: Int, _alignment: Int) -> Int? {
  address = Int(memory.load32(4))
  if 0 < address < memory.size - 8192 { address } else { none }
}

test "a check's stores neither earn marks nor cost them" {
  allocator = each(bump_with_check(plans_ahead), Submission {
    ..bump_with_check(plans_ahead),
    allocate: follows_the_plan,
  })

  expect grade(allocator, checking) == grade(allocator, Options { requests: 1 })
}
