// Grades the largest region with the default requests and limits.

import allocgrade { Options, Region, Submission }
import ../demo/bump
import ../demo/free_lists

fn check_score(
  name: Str,
  submission: Submission,
  score: Int,
  resizing: Bool = false,
  heap_checks: Bool = false,
) {
  start = Clock.monotonic()
  grade = allocgrade.grade(submission, Options { region_size: 1 << 30, resizing, heap_checks })
  Console.print("{name} scored {grade.score()} in {Clock.monotonic() - start}")

  :passed(results) = grade else panic("a valid allocator failed")
  if results.runs.any(run => run.counts.requests != 51_200_000) { panic("the length is wrong") }
  if grade.score() != score { panic("the score is wrong") }
}

fn top_is_inside(edit region: Region) -> Bool { 4 <= Int(region.load32(0)) <= region.size }

fn main() {
  check_score("bump", bump.submission(), 7)
  checked = Submission { ..bump.submission(), check_heap: top_is_inside }
  check_score("bump with a heap check", checked, 7, heap_checks: true)
  check_score("free lists", free_lists.submission(), 73)
  check_score("free lists with resizing", free_lists.with_resize(), 74, resizing: true)
}
