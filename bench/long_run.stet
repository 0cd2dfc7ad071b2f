// Grades long runs and the largest region, and checks that a request's cost doesn't grow with the
// length of the run. The counts are those that the plain code gave before it was tuned, so this
// also checks the vector instructions, which tests only imitate.

import allocgrade { Breach, Failure, Options, Region, Submission }
import ../demo/bump
import ../demo/free_lists

fn time_to_grade(
  options: Options,
  accesses: List<Int>,
  submission: Submission = free_lists.with_resize(),
) -> Duration {
  requests = options.requests else panic("the expected counts are for a given number")
  start = Clock.monotonic()
  grade = allocgrade.grade(submission, options)
  time = Clock.monotonic() - start
  Console.print("{requests} requests on {options.region_size} bytes took {time}")

  :passed(results) = grade else panic("a valid allocator failed")
  if results.runs.any(run => run.counts.served != requests) { panic("it refused some") }
  if results.findings.any(found => found.evidence() is not :shown) {
    panic("a technique is missed")
  }

  counted = results.runs.map(run => Int(run.counts.accesses))
  if counted != accesses { panic("the accesses were counted differently") }
  time
}

// It counts its calls, and refuses every request until it panics.
fn panics_late(edit region: Region, _size: Int, _alignment: Int) -> Int? {
  calls = region.load32(0) + 1
  region.store32(0, calls)
  if calls == 3_000_000 { panic("this is meant to happen") }
  none
}

fn skip_set_up(edit _region: Region) {}

// The trial takes a tenth of this limit, and tracing it to find the call takes more than all of it.
fn check_late_panic() {
  late = Submission { ..free_lists.submission(), set_up: skip_set_up, allocate: panics_late }
  if allocgrade.grade(late, Options { requests: 3_000_000, time_limit: 600ms })
      is not :failed(Failure {
        breach: Breach { call_number: 3_000_000, violation: :panicked, .. },
        ..,
      }) {
    panic("a late panic wasn't found")
  }
}

fn check_score(submission: Submission, options: Options, requests: Int, score: Int) {
  grade = allocgrade.grade(submission, options)
  Console.print("{grade.score()} of 100, where {score} is right")

  :passed(results) = grade else panic("a valid allocator failed")
  if grade.score() != score { panic("the score is wrong") }
  if results.runs.any(run => run.counts.requests != requests) { panic("the length is wrong") }
}

fn check_large_region() {
  large = Options { region_size: 64 << 20 }
  check_score(bump.submission(), large, requests: 3_200_000, score: 7)
  check_score(free_lists.submission(), large, requests: 3_200_000, score: 73)

  // A course's own number is used, even one that's too small to rank these two fairly.
  brief = Options { ..large, requests: 50_000 }
  check_score(bump.submission(), brief, requests: 50_000, score: 81)
  check_score(free_lists.submission(), brief, requests: 50_000, score: 70)
}

// The stamps are compared by vector instructions here, so one wrong bit has to be found here too.
fn flips_a_bit(
  edit region: Region,
  address: Int,
  _old: Int,
  _new: Int,
  _alignment: Int,
  at: Int,
) -> Int? {
  region.store8(address + at, region.load8(address + at) ^ 1)
  address
}

fn check_resizing() {
  short = time_to_grade(Options { requests: 100_000, resizing: true }, [
    2_120_783, 3_365_504, 3_265_132, 5_690_907,
  ])
  long = time_to_grade(Options { requests: 2_000_000, resizing: true }, [
    41_305_740, 67_262_265, 65_308_024, 112_812_283,
  ])
  if long > short * 100 { panic("checking resizes slows down as a run goes on") }

  for at in 0..1000 by 37 {
    flipper = Submission { ..bump.submission(), resize: flips_a_bit(_, _, _, _, _, at) }
    :failed(failure) = allocgrade.grade(flipper, Options { requests: 1, resizing: true })
      else panic("a changed byte was missed")
    if failure.breach.violation != :changed_contents(2008, at) { panic("the wrong byte was named") }
  }
}

// It wipes the record of which free lists are in use, so the counts change unless that's undone.
fn scribbles(edit region: Region) -> Bool {
  region.store64(0, 0)
  true
}

fn check_heap_checks() {
  scribbler = Submission { ..free_lists.submission(), check_heap: scribbles }
  short = time_to_grade(
    Options { requests: 100_000, heap_checks: true },
    [2_120_783, 3_365_504, 3_265_132],
    scribbler,
  )
  long = time_to_grade(
    Options { requests: 2_000_000, heap_checks: true },
    [41_305_740, 67_262_265, 65_308_024],
    scribbler,
  )
  if long > short * 100 { panic("heap checks slow down as a run goes on") }
}

fn main() {
  check_late_panic()
  check_resizing()
  check_heap_checks()
  check_large_region()

  short = time_to_grade(Options { requests: 100_000 }, [2_120_783, 3_365_504, 3_265_132])
  long = time_to_grade(Options { requests: 2_000_000 }, [41_305_740, 67_262_265, 65_308_024])

  // That's 20 times the work. The margin is for a busy machine, and a square would be 400.
  if long > short * 100 { panic("checking slows down as a run goes on") }

  // The grader's own memory mustn't eat into the submission's limit.
  _ = time_to_grade(Options { region_size: 1 << 30, requests: 1_000_000, memory_limit: 1 << 20 }, [
    31_664_686, 33_481_843, 33_500_019,
  ])
}
