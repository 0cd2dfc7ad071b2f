// What `resizing` adds to a grade, and the promises that a resize has to keep.

import allocgrade { Breach, Failure, Region, Submission, grade }
import ../src/samples
import ./helpers { bump_with_resize, failure_at, first_growth, probing, quick, quick_resizing }

test "with resizing, it passes whether it moves blocks or has no resize" {
  allocator = each(samples.bump(), samples.first_fit(), samples.buddy(), samples.scattered(1))
  expect grade(each(allocator, samples.moving(allocator)), quick_resizing) is :passed(_)
}

test "resizing adds a fourth workload, and leaves the other three as they were" {
  allocator = samples.moving(samples.first_fit())
  :passed(three) = grade(allocator, quick) else panic("it's valid")
  :passed(four) = grade(allocator, quick_resizing) else panic("it's valid")
  expect four.runs[..3] == three.runs
  expect four.runs[3..].map(run => run.workload) == [:growing_blocks]
}

type Resize =
  | flips_and_refuses
  | flips_and_stays
  | flips_twice_and_refuses
  | jumps_without_copying
  | writes_to_a_neighbor

fn resize_by(
  edit memory: Region,
  address: Int,
  size: Int,
  _new_size: Int,
  _alignment: Int,
  how: Resize,
) -> Int? {
  last = address + size - 1
  match how {
    :flips_and_refuses | :flips_and_stays => memory.store8(last, ~memory.load8(last))
    :flips_twice_and_refuses => for _ in 0..2 { memory.store8(last, ~memory.load8(last)) }
    :jumps_without_copying => return address + 1000
    :writes_to_a_neighbor => memory.store8(address + 2000, 0)
  }

  if how is :flips_and_stays { address } else { none }
}

const keeps_contents = "A resized block keeps its contents"

test "a resize that breaks a promise is told which, and in which call" {
  (how, promise, outcome) = each(
    (Resize.flips_and_refuses, keeps_contents, "refused, and byte 999 of the block has changed"),
    (
      Resize.flips_and_stays,
      keeps_contents,
      "returned 2008, and byte 999 of the block has changed",
    ),
    (
      Resize.jumps_without_copying,
      "Live blocks never overlap",
      "returned 3008, which overlaps the block at 4008..5008 from call 5",
    ),
    (
      Resize.writes_to_a_neighbor,
      "Live blocks are left alone",
      "wrote 1 byte at 4008, damaging the block at 4008..5008 from call 5",
    ),
  )
  expect "{grade(bump_with_resize(resize_by(_, _, _, _, _, how)), probing)}"
    == failure_at(first_growth, promise, outcome)
}

test "a resize may write to its own block, if it puts back what it has to keep" {
  expect grade(bump_with_resize(resize_by(_, _, _, _, _, :flips_twice_and_refuses)), probing)
    is :passed(_)
}

type Order = lowest_first | highest_first

// It leaves a shrinking block alone, and slides a growing one a word at a time.
fn slides(
  edit memory: Region,
  address: Int,
  old_size: Int,
  new_size: Int,
  _alignment: Int,
  distance: Int,
  order: Order,
) -> Int? {
  if new_size <= old_size { return address }
  for done in 0..old_size by 8 {
    at = address + if order is :lowest_first { done } else { old_size - 8 - done }
    memory.store64(at + distance, memory.load64(at))
  }

  address + distance
}

test "a block may slide over its own old place" {
  (distance, order) = each((-8, Order.lowest_first), (8, Order.highest_first))
  expect grade(bump_with_resize(slides(_, _, _, _, _, distance, order)), probing) is :passed(_)
}

test "a slide that repeats one word throughout fails" {
  expect "{grade(bump_with_resize(slides(_, _, _, _, _, 8, :lowest_first)), probing)}"
    == failure_at(
      first_growth,
      keeps_contents,
      "returned 2016, and byte 8 of the block has changed",
    )
  expect "{grade(bump_with_resize(slides(_, _, _, _, _, -8, :highest_first)), probing)}"
    == failure_at(
      first_growth,
      keeps_contents,
      "returned 2000, and byte 0 of the block has changed",
    )
}

type Word = Int where 0 <= it < 125

fn swaps_words(
  edit memory: Region,
  address: Int,
  _old_size: Int,
  _new_size: Int,
  _alignment: Int,
  words: (Word, Word),
) -> Int? {
  first = memory.load64(address + 8 * words.0)
  memory.store64(address + 8 * words.0, memory.load64(address + 8 * words.1))
  memory.store64(address + 8 * words.1, first)
  address
}

test "swapping any two words fails, in the lower one" (a: Word, b: Word) {
  if a == b { return }
  expect grade(bump_with_resize(swaps_words(_, _, _, _, _, (a, b))), probing) is :failed(Failure {
    breach: Breach { call_number: 1573, violation: :changed_contents(_, at), .. },
    ..,
  }) and at / 8 == min(a, b)
}

// It frees first, so that its own tags can be written over the block before that's copied.
fn frees_first(
  edit memory: Region,
  address: Int,
  old_size: Int,
  new_size: Int,
  alignment: Int,
) -> Int? {
  inner = samples.first_fit()
  inner.free(edit memory, address)
  moved = try inner.allocate(edit memory, new_size, alignment)
  for at in 0..min(old_size, new_size) { memory.store8(moved + at, memory.load8(address + at)) }
  moved
}

test "the workload finds a resize that loses data too" {
  expect grade(Submission { ..samples.first_fit(), resize: frees_first }, quick_resizing)
    is :failed(Failure {
      trial: :workload(:growing_blocks),
      breach: Breach { violation: :changed_contents(_, _), .. },
      panic_place: none,
    })
}

test "grading again with resizing gives the same grade" {
  allocator = each(samples.in_place(), Submission { ..samples.first_fit(), resize: frees_first })
  expect grade(allocator, quick_resizing) == grade(allocator, quick_resizing)
}
