// Checks the scores in a large region, where the number of requests decides who ranks higher.

import allocgrade { Options, Submission }
import /demo/bump
import /demo/free_lists

// `requests` is the number that each workload should make.
pub fn check_score(name: Str, submission: Submission, options: Options, requests: Int, score: Int) {
  start = Clock.monotonic()
  grade = allocgrade.grade(submission, options)
  Console.print(
    "{name} scored {grade.score()} in {Clock.monotonic() - start}, and {score} is right"
  )

  :passed(results) = grade else panic("a valid allocator failed")
  if grade.score() != score { panic("the score is wrong") }
  if results.runs.any(run => run.counts.requests != requests) { panic("the length is wrong") }
}

pub fn check() {
  large = Options { region_size: 64 << 20 }
  check_score("bump", bump.submission(), large, requests: 3_200_000, score: 7)
  check_score("free lists", free_lists.submission(), large, requests: 3_200_000, score: 73)

  // A course's own number is used, even one that's too small to rank these two fairly.
  brief = Options { ..large, requests: 50_000 }
  check_score("bump", bump.submission(), brief, requests: 50_000, score: 81)
  check_score("free lists", free_lists.submission(), brief, requests: 50_000, score: 70)
}
