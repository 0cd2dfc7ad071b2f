// The mistakes that students make in `allocate` and `free`. Each fails the submission.

import allocgrade { Breach, Failure, Region, Submission, grade }
import ../src/samples
import ./helpers { first_fit_with_allocate, first_fit_with_free, quick, violation_of }

fn one_byte_short(edit memory: Region, size: Int, alignment: Int) -> Int? {
  samples.bump().allocate(edit memory, size - 1, alignment)
}

test "a block that overlaps by one byte fails" {
  expect violation_of(Submission { ..samples.bump(), allocate: one_byte_short })
    is some(:overlap(_, _))
}

fn ignores_alignment(edit memory: Region, size: Int, _alignment: Int) -> Int? {
  samples.first_fit().allocate(edit memory, size, 8)
}

test "ignoring a large alignment fails" {
  expect grade(first_fit_with_allocate(ignores_alignment), quick) is :failed(Failure {
    trial: :workload(:mixed_blocks),
    breach: Breach { violation: :misaligned(_), .. },
    panic_place: none,
  })
}

// It puts back just what it read, and hides the failure.
fn rewrites_a_neighbor(edit memory: Region, address: Int) {
  if address >= 16 {
    memory.store8(address - 16, memory.load8(address - 16)) catch _ { return }
  }

  samples.first_fit().free(edit memory, address)
}

test "a write to a live block fails, even if it changes nothing and is hidden" {
  expect violation_of(first_fit_with_free(rewrites_a_neighbor)) is some(:damage(_, _))
  expect grade(first_fit_with_free(rewrites_a_neighbor), quick).score() == 0
}

fn overruns_when_full(edit memory: Region, size: Int, alignment: Int) -> Int? {
  samples.first_fit().allocate(edit memory, size, alignment) else (memory.size - 8)
}

test "a mistake that only shows in a full region fails too" {
  expect grade(first_fit_with_allocate(overruns_when_full), quick) is :failed(Failure {
    trial: :probe(:reuse),
    breach: Breach { violation: :block_outside(_), .. },
    panic_place: none,
  })
}

fn follows_the_contents(edit memory: Region, address: Int) {
  _ = memory.load32(memory.load32(address))
}

test "taking a block's contents for an address fails" {
  expect violation_of(first_fit_with_free(follows_the_contents)) is some(:access_outside(_))
}
