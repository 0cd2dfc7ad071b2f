// Checks the scores in the largest region, with the default requests and limits.

import allocgrade { Options, Region, Submission }
import /demo/bump
import /demo/free_lists
import /tests/optimized/scores { check_score }

const largest = Options { region_size: 1 << 30 }
const requests = 51_200_000

fn top_is_inside(edit region: Region) -> Bool { 4 <= Int(region.load32(0)) <= region.size }

fn main() {
  check_score("bump", bump.submission(), largest, requests, score: 7)
  checked = Submission { ..bump.submission(), check_heap: top_is_inside }
  checking = Options { ..largest, heap_checks: true }
  check_score("bump with a heap check", checked, checking, requests, score: 7)

  check_score("free lists", free_lists.submission(), largest, requests, score: 73)
  resizing = Options { ..largest, resizing: true }
  check_score("free lists with resizing", free_lists.with_resize(), resizing, requests, score: 74)
}
