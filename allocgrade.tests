// Passing, scores and options. The tests of `grade` on each other subject are in tests/.

import sim
import ./src/samples
import ./tests/helpers { first_fit_with_allocate, quick }

test "a valid allocator passes, wherever it puts its blocks" {
  allocator = each(
    samples.refuser(),
    samples.bump(),
    samples.first_fit(),
    samples.buddy(),
    samples.scattered(1),
  )
  expect grade(allocator, quick) is :passed(_)
}

fn shifted(edit memory: Region, size: Int, alignment: Int, shift: Int) -> Int? {
  (try samples.first_fit().allocate(edit memory, size, alignment)) + shift
}

test "grading again gives the same grade" {
  allocator =
    each(samples.first_fit(), samples.scattered(1), first_fit_with_allocate(shifted(_, _, _, 1)))
  expect grade(allocator, quick) == grade(allocator, quick)
}

test "another seed gives other requests" {
  expect grade(samples.bump(), quick) != grade(samples.bump(), Options { ..quick, seed: 1 })
}

test "better allocators score higher, and refusing everything scores nothing" {
  long = Options { ..quick, requests: 3000 }
  expect grade(samples.refuser(), long).score() == 0
  expect 0 < grade(samples.bump(), long).score() < grade(samples.buddy(), long).score()
  expect grade(samples.buddy(), long).score() < grade(samples.first_fit(), long).score()
}

test "a region of an odd size and a negative seed are graded like any other" {
  options = Options { region_size: 65_537, requests: 1000, seed: -1 }
  graded = grade(samples.bump(), options)
  :passed(results) = graded else panic("it's valid")
  expect graded.score() == 26
  expect results.runs.map(run => Int(run.counts.marks().score())) == [52, 4, 23]
  expect "{graded}".lines().last_items(2) == [
    "It refused 1,444 requests, which lowers the score.",
    "Missing technique: reuse. With the region full, 0 of 32 freed blocks were used again.",
  ]
}

fn requests_made(options: Options) -> List<Int> {
  :passed(results) = grade(samples.refuser(), options) else panic("it's valid")
  results.runs.map(run => Int(run.counts.requests))
}

test "by default, each workload makes 50,000 requests for each MiB, rounded up" {
  (region_size, requests) = each((1 << 16, 50_000), (1 << 20, 50_000), ((1 << 20) + 1, 100_000))
  expect requests_made(Options { region_size }) == List.filled(3, requests)
}

test "a course's own number of requests is used as it is" {
  requests = each(1, 50_000)
  expect requests_made(Options { region_size: 2 << 20, requests }) == List.filled(3, requests)
}

fn hoards_memory(edit memory: Region) {
  hoard = List.filled(64 << 20, memory.load8(0))
  memory.store8(0, hoard[memory.load8(1)])
}

test "running out of memory gives no grade" {
  sim.allow_panics(5)
  expect grade(
    Submission { ..samples.bump(), set_up: hoards_memory },
    Options { ..quick, memory_limit: 1 << 20 },
  ) fails Ungraded { trial: :workload(:small_blocks), reason: :memory }
}
