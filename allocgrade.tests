import sim
import ./src/samples
import ./tests/helpers {
  bump_with_check, checking, failure_at, fifth_check, first_fit_with_allocate, first_fit_with_free,
  quick,
}

fn violation_of(allocator: Submission) -> Violation? {
  :failed(failure) = grade(allocator, quick) else return none
  failure.breach.violation
}

test "a valid allocator passes, wherever it puts its blocks" {
  allocator = each(
    samples.refuser(),
    samples.bump(),
    samples.first_fit(),
    samples.buddy(),
    samples.scattered(1),
  )
  expect grade(allocator, quick) is :passed(_)
}

test "grading again gives the same grade" {
  allocator =
    each(samples.first_fit(), samples.scattered(1), first_fit_with_allocate(shifted(_, _, _, 1)))
  expect grade(allocator, quick) == grade(allocator, quick)
}

test "another seed gives other requests" {
  expect grade(samples.bump(), quick) != grade(samples.bump(), Options { ..quick, seed: 1 })
}

test "better allocators score higher, and refusing everything scores nothing" {
  long = Options { ..quick, requests: 3000 }
  expect grade(samples.refuser(), long).score() == 0
  expect 0 < grade(samples.bump(), long).score() < grade(samples.buddy(), long).score()
  expect grade(samples.buddy(), long).score() < grade(samples.first_fit(), long).score()
}

test "a region of an odd size and a negative seed are graded like any other" {
  options = Options { region_size: 65_537, requests: 1000, seed: -1 }
  graded = grade(samples.bump(), options)
  :passed(results) = graded else panic("it's valid")
  expect graded.score() == 26
  expect results.runs.map(run => Int(run.counts.marks().score())) == [52, 4, 23]
  expect "{graded}".lines().last_items(2) == [
    "It refused 1,444 requests, which lowers the score.",
    "Missing technique: reuse. With the region full, 0 of 32 freed blocks were used again.",
  ]
}

fn requests_made(options: Options) -> List<Int> {
  :passed(results) = grade(samples.refuser(), options) else panic("it's valid")
  results.runs.map(run => Int(run.counts.requests))
}

test "by default, each workload makes 50,000 requests for each MiB, rounded up" {
  (region_size, requests) = each((1 << 16, 50_000), (1 << 20, 50_000), ((1 << 20) + 1, 100_000))
  expect requests_made(Options { region_size }) == List.filled(3, requests)
}

test "a course's own number of requests is used as it is" {
  requests = each(1, 50_000)
  expect requests_made(Options { region_size: 2 << 20, requests }) == List.filled(3, requests)
}

// Each of these is the first-fit allocator with one of the mistakes that students make.

fn shifted(edit memory: Region, size: Int, alignment: Int, shift: Int) -> Int? {
  (try samples.first_fit().allocate(edit memory, size, alignment)) + shift
}

fn ignores_alignment(edit memory: Region, size: Int, _alignment: Int) -> Int? {
  samples.first_fit().allocate(edit memory, size, 8)
}

fn one_byte_short(edit memory: Region, size: Int, alignment: Int) -> Int? {
  samples.bump().allocate(edit memory, size - 1, alignment)
}

fn overruns_when_full(edit memory: Region, size: Int, alignment: Int) -> Int? {
  samples.first_fit().allocate(edit memory, size, alignment) else (memory.size - 8)
}

// It puts back just what it read, and hides the failure.
fn rewrites_a_neighbor(edit memory: Region, address: Int) {
  if address >= 16 {
    memory.store8(address - 16, memory.load8(address - 16)) catch _ { return }
  }

  samples.first_fit().free(edit memory, address)
}

fn follows_the_contents(edit memory: Region, address: Int) {
  _ = memory.load32(memory.load32(address))
}

fn follows_a_cycle(edit memory: Region, _address: Int) {
  loop { _ = memory.load32(0) }
}

test "a block that overlaps by one byte fails" {
  expect violation_of(Submission { ..samples.bump(), allocate: one_byte_short })
    is some(:overlap(_, _))
}

test "ignoring a large alignment fails" {
  expect grade(first_fit_with_allocate(ignores_alignment), quick) is :failed(Failure {
    trial: :workload(:mixed_blocks),
    breach: Breach { violation: :misaligned(_), .. },
    panic_place: none,
  })
}

test "a write to a live block fails, even if it changes nothing and is hidden" {
  expect violation_of(first_fit_with_free(rewrites_a_neighbor)) is some(:damage(_, _))
  expect grade(first_fit_with_free(rewrites_a_neighbor), quick).score() == 0
}

test "a mistake that only shows in a full region fails too" {
  expect grade(first_fit_with_allocate(overruns_when_full), quick) is :failed(Failure {
    trial: :probe(:reuse),
    breach: Breach { violation: :block_outside(_), .. },
    panic_place: none,
  })
}

test "taking a block's contents for an address fails" {
  expect violation_of(first_fit_with_free(follows_the_contents)) is some(:access_outside(_))
}

test "a list that leads back to itself fails" {
  expect violation_of(first_fit_with_free(follows_a_cycle)) == :too_many_accesses(16 << 16)
  expect grade(first_fit_with_free(follows_a_cycle), Options {
    ..quick,
    max_accesses_per_call: 5000,
  }) is :failed(Failure { breach: Breach { violation: :too_many_accesses(5000), .. }, .. })
}

fn hoards_memory(edit memory: Region) {
  hoard = List.filled(64 << 20, memory.load8(0))
  memory.store8(0, hoard[memory.load8(1)])
}

test "running out of memory gives no grade" {
  sim.allow_panics(5)
  expect grade(
    Submission { ..samples.bump(), set_up: hoards_memory },
    Options { ..quick, memory_limit: 1 << 20 },
  ) fails Ungraded { trial: :workload(:small_blocks), reason: :memory }
}

// Each of these is the bump allocator, with a mistake that only a second try reaches.

fn misaligns_over(edit memory: Region, size: Int, alignment: Int, limit: Int) -> Int? {
  if size > limit { 1 } else { samples.bump().allocate(edit memory, size, alignment) }
}

test "a promise that's broken in a second try fails the submission" {
  allocator = Submission { ..samples.bump(), allocate: misaligns_over(_, _, _, 5000) }
  expect "{grade(allocator)}" == """
    FAILED in the probe for reuse with larger blocks.
    Broken promise: Blocks are aligned as requested.
    Call 1, allocate(size 8000, alignment 8), returned 1, which isn't a multiple of the alignment.
    """
}

// Each of these is README.md's bump allocator, with a heap check. Its top is the word at 0.

fn answers_no(edit _memory: Region) -> Bool { false }
fn top_is_low(edit memory: Region) -> Bool { memory.load32(0) <= 5000 }
fn top_is_set(edit memory: Region) -> Bool { memory.load32(0) != 0 }

test "a check that answers no fails the submission" {
  expect "{grade(bump_with_check(answers_no), checking)}" == """
    FAILED in the workload of small blocks.
    Broken promise: The heap check passes.
    The check after call 0, set_up(), found a problem.
    """
}

test "with heap_checks off, or with no check, the grade is as it was" {
  plain = grade(samples.bump(), Options { requests: 1 })
  expect plain.score() == 55
  expect grade(bump_with_check(answers_no), Options { requests: 1 }) == plain
  expect grade(samples.bump(), checking) == plain
}

test "the first call after which a check answers no is named, in a probe too" {
  expect "{grade(bump_with_check(top_is_low), checking)}" == """
    FAILED in the probe for reuse.
    Broken promise: The heap check passes.
    The check after call 5, allocate(size 1000, alignment 8), found a problem.
    """
}

fn free_clears_top(edit memory: Region, _address: Int) { memory.store32(0, 0) }

fn resize_clears_top(
  edit memory: Region,
  _address: Int,
  _old: Int,
  _new: Int,
  _alignment: Int,
) -> Int? {
  memory.store32(0, 0)
  none
}

fn allocate_clears_top(edit memory: Region, _size: Int, _alignment: Int, answer: Int?) -> Int? {
  memory.store32(0, 0)
  answer
}

test "the frees that end a trial are checked" {
  expect "{grade(Submission { ..bump_with_check(top_is_set), free: free_clears_top }, checking)}"
    == """
      FAILED in the workload of small blocks.
      Broken promise: The heap check passes.
      The check after call 2, free(8), found a problem.
      """
}

test "a refused resize is checked" {
  allocator = Submission { ..bump_with_check(top_is_set), resize: resize_clears_top }
  expect "{grade(allocator, Options { ..checking, resizing: true })}" == """
    FAILED in the probe for growing in place.
    Broken promise: The heap check passes.
    The check after call 1573, resize(2008, size 1000 to 1001, alignment 8), found a problem.
    """
}

test "a refused allocate is checked" {
  allocator = Submission {
    ..bump_with_check(top_is_set),
    allocate: allocate_clears_top(_, _, _, none),
  }

  expect "{grade(allocator, checking)}".ends_with(
    "The check after call 1, allocate(size 96, alignment 8), found a problem."
  )
}

test "a call that breaks a promise fails for that, and isn't checked" {
  allocator = Submission {
    ..bump_with_check(top_is_set),
    allocate: allocate_clears_top(_, _, _, 9),
  }

  expect "{grade(allocator, checking)}" == """
    FAILED in the workload of small blocks.
    Broken promise: Blocks are aligned as requested.
    Call 1, allocate(size 96, alignment 8), returned 9, which isn't a multiple of the alignment.
    """
}

fn loads_top(edit memory: Region, times: Int) -> Bool {
  for _ in 0..times { _ = memory.load32(0) }
  true
}

test "each check may make max_accesses_per_call, whatever its call used" {
  tight = Options { ..checking, max_accesses_per_call: 2 }
  expect grade(bump_with_check(loads_top(_, 2)), tight).score() == 55
  expect "{grade(bump_with_check(loads_top(_, 3)), tight)}" == """
    FAILED in the workload of small blocks.
    Broken promise: Every call returns.
    The check after call 0, set_up(), was still running after 2 accesses (max_accesses_per_call). {stuck_or_slow}
    """
}

test "a check's loads change no count, and aren't taken for a search" {
  expect grade(bump_with_check(loads_top(_, 200)), checking)
    == grade(samples.bump(), Options { requests: 1 })
}

type Mishap = reads_outside | hides_a_read(Bool) | writes_to_the_new_block

fn goes_wrong(edit memory: Region, how: Mishap) -> Bool {
  top = memory.load32(0)
  if top <= 5000 { return true }
  match how {
    :reads_outside => _ = memory.load32(1_048_576)
    :hides_a_read(answer) => _ = memory.load32(1_048_576) catch _ { return answer }
    :writes_to_the_new_block => memory.store8(top - 1, 0)
  }

  true
}

test "a check that reads outside the region fails for that, whatever it then answers" {
  how = each(Mishap.reads_outside, :hides_a_read(true), :hides_a_read(false))
  expect "{grade(bump_with_check(goes_wrong(_, how)), checking)}" == failure_at(
    fifth_check,
    "Accesses stay inside the region",
    "read 4 bytes at 1048576, which isn't all inside the region",
  )
}

test "a check that writes to a live block fails for that" {
  allocator = bump_with_check(goes_wrong(_, :writes_to_the_new_block))
  expect "{grade(allocator, checking)}" == failure_at(
    fifth_check,
    "Live blocks are left alone",
    "wrote 1 byte at 5007, damaging the block at 4008..5008 from call 5",
  )
}

// This pair tries to have the check do the work for free, by leaving the next address at 4.

fn plans_ahead(edit memory: Region) -> Bool {
  memory.store32(4, memory.load32(4) + 8192)
  memory.store8(memory.size - 1, 1)
  true
}

fn follows_the_plan(edit memory: Region, _size: Int, _alignment: Int) -> Int? {
  address = Int(memory.load32(4))
  if 0 < address < memory.size - 8192 { address } else { none }
}

test "a check's stores neither earn marks nor cost them" {
  allocator = each(bump_with_check(plans_ahead), Submission {
    ..bump_with_check(plans_ahead),
    allocate: follows_the_plan,
  })

  expect grade(allocator, checking) == grade(allocator, Options { requests: 1 })
}

// Each of these is README.md's bump allocator, with a call or a check that's slow but does end.

const stuck_or_slow = "It's either stuck, as when a list leads back to itself, or too slow."

fn free_loads_top(edit memory: Region, _address: Int, times: Int) {
  _ = loads_top(edit memory, times)
}

test "a slow call fails at the limit, and is told that it may only be slow" {
  allocator = Submission { ..samples.bump(), free: free_loads_top(_, _, 3) }
  expect "{grade(allocator, Options { requests: 1, max_accesses_per_call: 2 })}" == """
    FAILED in the workload of small blocks.
    Broken promise: Every call returns.
    Call 2, free(8), was still running after 2 accesses (max_accesses_per_call). {stuck_or_slow}
    """
  expect grade(allocator, Options { requests: 1, max_accesses_per_call: 3 }).score() == 55
}

test "with a limit of 0, the first access fails" {
  expect "{grade(samples.bump(), Options { max_accesses_per_call: 0 })}" == """
    FAILED in the workload of small blocks.
    Broken promise: Every call returns.
    Call 0, set_up(), was still running after 0 accesses (max_accesses_per_call). {stuck_or_slow}
    """
}

type AccessLimit = Int where 2 <= it <= 1000

test "slow and stuck code get the same feedback, which names both" (
  limit: AccessLimit,
  excess: u8,
  is_in_check: Bool,
) {
  options = Options { ..checking, region_size: 1 << 16, max_accesses_per_call: limit }
  [slow, stuck] = [limit + 1 + excess, Int.max_value()].map(times => {
    allocator = if is_in_check {
      bump_with_check(loads_top(_, times))
    } else {
      Submission { ..samples.bump(), free: free_loads_top(_, _, times) }
    }

    "{grade(allocator, options)}"
  }) else panic("there are two")

  expect slow == stuck
  expect slow.ends_with("after {limit} accesses (max_accesses_per_call). {stuck_or_slow}")
}
