import sim
import ./src/samples
import ./tests/helpers { first_fit_with_allocate, first_fit_with_free, quick, violation_of }

test "a valid allocator passes, wherever it puts its blocks" {
  allocator = each(
    samples.refuser(),
    samples.bump(),
    samples.first_fit(),
    samples.buddy(),
    samples.scattered(1),
  )
  expect grade(allocator, quick) is :passed(_)
}

test "grading again gives the same grade" {
  allocator =
    each(samples.first_fit(), samples.scattered(1), first_fit_with_allocate(shifted(_, _, _, 1)))
  expect grade(allocator, quick) == grade(allocator, quick)
}

test "another seed gives other requests" {
  expect grade(samples.bump(), quick) != grade(samples.bump(), Options { ..quick, seed: 1 })
}

test "better allocators score higher, and refusing everything scores nothing" {
  long = Options { ..quick, requests: 3000 }
  expect grade(samples.refuser(), long).score() == 0
  expect 0 < grade(samples.bump(), long).score() < grade(samples.buddy(), long).score()
  expect grade(samples.buddy(), long).score() < grade(samples.first_fit(), long).score()
}

test "a region of an odd size and a negative seed are graded like any other" {
  options = Options { region_size: 65_537, requests: 1000, seed: -1 }
  graded = grade(samples.bump(), options)
  :passed(results) = graded else panic("it's valid")
  expect graded.score() == 26
  expect results.runs.map(run => Int(run.counts.marks().score())) == [52, 4, 23]
  expect "{graded}".lines().last_items(2) == [
    "It refused 1,444 requests, which lowers the score.",
    "Missing technique: reuse. With the region full, 0 of 32 freed blocks were used again.",
  ]
}

fn requests_made(options: Options) -> List<Int> {
  :passed(results) = grade(samples.refuser(), options) else panic("it's valid")
  results.runs.map(run => Int(run.counts.requests))
}

test "by default, each workload makes 50,000 requests for each MiB, rounded up" {
  (region_size, requests) = each((1 << 16, 50_000), (1 << 20, 50_000), ((1 << 20) + 1, 100_000))
  expect requests_made(Options { region_size }) == List.filled(3, requests)
}

test "a course's own number of requests is used as it is" {
  requests = each(1, 50_000)
  expect requests_made(Options { region_size: 2 << 20, requests }) == List.filled(3, requests)
}

// Each of these is the first-fit allocator with one of the mistakes that students make.

fn shifted(edit memory: Region, size: Int, alignment: Int, shift: Int) -> Int? {
  (try samples.first_fit().allocate(edit memory, size, alignment)) + shift
}

fn ignores_alignment(edit memory: Region, size: Int, _alignment: Int) -> Int? {
  samples.first_fit().allocate(edit memory, size, 8)
}

fn one_byte_short(edit memory: Region, size: Int, alignment: Int) -> Int? {
  samples.bump().allocate(edit memory, size - 1, alignment)
}

fn overruns_when_full(edit memory: Region, size: Int, alignment: Int) -> Int? {
  samples.first_fit().allocate(edit memory, size, alignment) else (memory.size - 8)
}

// It puts back just what it read, and hides the failure.
fn rewrites_a_neighbor(edit memory: Region, address: Int) {
  if address >= 16 {
    memory.store8(address - 16, memory.load8(address - 16)) catch _ { return }
  }

  samples.first_fit().free(edit memory, address)
}

fn follows_the_contents(edit memory: Region, address: Int) {
  _ = memory.load32(memory.load32(address))
}

test "a block that overlaps by one byte fails" {
  expect violation_of(Submission { ..samples.bump(), allocate: one_byte_short })
    is some(:overlap(_, _))
}

test "ignoring a large alignment fails" {
  expect grade(first_fit_with_allocate(ignores_alignment), quick) is :failed(Failure {
    trial: :workload(:mixed_blocks),
    breach: Breach { violation: :misaligned(_), .. },
    panic_place: none,
  })
}

test "a write to a live block fails, even if it changes nothing and is hidden" {
  expect violation_of(first_fit_with_free(rewrites_a_neighbor)) is some(:damage(_, _))
  expect grade(first_fit_with_free(rewrites_a_neighbor), quick).score() == 0
}

test "a mistake that only shows in a full region fails too" {
  expect grade(first_fit_with_allocate(overruns_when_full), quick) is :failed(Failure {
    trial: :probe(:reuse),
    breach: Breach { violation: :block_outside(_), .. },
    panic_place: none,
  })
}

test "taking a block's contents for an address fails" {
  expect violation_of(first_fit_with_free(follows_the_contents)) is some(:access_outside(_))
}

fn hoards_memory(edit memory: Region) {
  hoard = List.filled(64 << 20, memory.load8(0))
  memory.store8(0, hoard[memory.load8(1)])
}

test "running out of memory gives no grade" {
  sim.allow_panics(5)
  expect grade(
    Submission { ..samples.bump(), set_up: hoards_memory },
    Options { ..quick, memory_limit: 1 << 20 },
  ) fails Ungraded { trial: :workload(:small_blocks), reason: :memory }
}

// Each of these is the bump allocator, with a mistake that only a second try reaches.

fn misaligns_over(edit memory: Region, size: Int, alignment: Int, limit: Int) -> Int? {
  if size > limit { 1 } else { samples.bump().allocate(edit memory, size, alignment) }
}

test "a promise that's broken in a second try fails the submission" {
  allocator = Submission { ..samples.bump(), allocate: misaligns_over(_, _, _, 5000) }
  expect "{grade(allocator)}" == """
    FAILED in the probe for reuse with larger blocks.
    Broken promise: Blocks are aligned as requested.
    Call 1, allocate(size 8000, alignment 8), returned 1, which isn't a multiple of the alignment.
    """
}
