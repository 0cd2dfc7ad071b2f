// Checks that a request's cost doesn't grow with the length of the run. The counts of accesses are
// those that the plain code gave before it was tuned, so they also check the vector instructions.

import allocgrade { Options, Region, Submission }
import /demo/free_lists

// Each workload's accesses, with 100,000 requests and with 2,000,000. The last needs `resizing`.
const short_accesses = [2_120_783, 3_365_504, 3_265_132, 5_690_907]
const long_accesses = [41_305_740, 67_262_265, 65_308_024, 112_812_283]

fn time_to_grade(submission: Submission, options: Options, accesses: [Int]) -> Duration {
  requests = options.requests else panic("the expected counts are for a given number")
  start = Clock.monotonic()
  grade = allocgrade.grade(submission, options)
  time = Clock.monotonic() - start
  Console.print("{requests} requests on {options.region_size} bytes took {time}")

  :passed(results) = grade else panic("a valid allocator failed")
  if results.runs.any(run => run.counts.served != requests) { panic("it refused some") }
  if results.findings.any(found => found.evidence() is not :shown) {
    panic("a technique is missed")
  }

  counted = results.runs.map(run => Int(run.counts.accesses))
  if counted != accesses { panic("the accesses were counted differently") }
  time
}

fn check_stays_quick(submission: Submission, options: Options) {
  Console.print("With resizing {options.resizing}, and heap_checks {options.heap_checks}:")
  workloads = if options.resizing { 4 } else { 3 }
  short =
    time_to_grade(submission, Options { ..options, requests: 100_000 }, short_accesses[..workloads])
  long = time_to_grade(
    submission,
    Options { ..options, requests: 2_000_000 },
    long_accesses[..workloads],
  )

  // That's 20 times the work. The margin is for a busy machine, and a square would be 400.
  if long > short * 100 { panic("checking slows down as a run goes on") }
}

// It wipes the record of which free lists are in use, so the counts change unless that's undone.
fn scribbles(edit region: Region) -> Bool {
  region.store64(0, 0)
  true
}

pub fn check() {
  check_stays_quick(free_lists.with_resize(), Options {})
  check_stays_quick(free_lists.with_resize(), Options { resizing: true })
  scribbler = Submission { ..free_lists.submission(), check_heap: scribbles }
  check_stays_quick(scribbler, Options { heap_checks: true })

  // Even in the largest region, the grader's own memory mustn't eat into the submission's limit.
  largest = Options { region_size: 1 << 30, requests: 1_000_000, memory_limit: 1 << 20 }
  _ = time_to_grade(free_lists.with_resize(), largest, [31_664_686, 33_481_843, 33_500_019])
}
