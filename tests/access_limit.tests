// A call or a check fails at max_accesses_per_call, whether it's stuck or only slow.

import allocgrade { Breach, Failure, Options, Region, Submission, grade }
import ../src/samples
import ./helpers { bump_with_check, checking, first_fit_with_free, loads_top, quick, violation_of }

fn follows_a_cycle(edit memory: Region, _address: Int) {
  loop { _ = memory.load32(0) }
}

test "a list that leads back to itself fails" {
  expect violation_of(first_fit_with_free(follows_a_cycle)) == :too_many_accesses(16 << 16)
  expect grade(first_fit_with_free(follows_a_cycle), Options {
    ..quick,
    max_accesses_per_call: 5000,
  }) is :failed(Failure { breach: Breach { violation: :too_many_accesses(5000), .. }, .. })
}

const stuck_or_slow = "It's either stuck, as when a list leads back to itself, or too slow."

fn free_loads_top(edit memory: Region, _address: Int, times: Int) {
  _ = loads_top(edit memory, times)
}

test "a slow call fails at the limit, and is told that it may only be slow" {
  allocator = Submission { ..samples.bump(), free: free_loads_top(_, _, 3) }
  expect "{grade(allocator, Options { requests: 1, max_accesses_per_call: 2 })}" == """
    FAILED in the workload of small blocks.
    Broken promise: Every call returns.
    Call 2, free(8), was still running after 2 accesses (max_accesses_per_call). {stuck_or_slow}
    """
  expect grade(allocator, Options { requests: 1, max_accesses_per_call: 3 }).score() == 55
}

test "with a limit of 0, the first access fails" {
  expect "{grade(samples.bump(), Options { max_accesses_per_call: 0 })}" == """
    FAILED in the workload of small blocks.
    Broken promise: Every call returns.
    Call 0, set_up(), was still running after 0 accesses (max_accesses_per_call). {stuck_or_slow}
    """
}

test "each check may make max_accesses_per_call, whatever its call used" {
  tight = Options { ..checking, max_accesses_per_call: 2 }
  expect grade(bump_with_check(loads_top(_, 2)), tight).score() == 55
  expect "{grade(bump_with_check(loads_top(_, 3)), tight)}" == """
    FAILED in the workload of small blocks.
    Broken promise: Every call returns.
    The check after call 0, set_up(), was still running after 2 accesses (max_accesses_per_call). {stuck_or_slow}
    """
}

type AccessLimit = Int where 2 <= it <= 1000

test "slow and stuck code get the same feedback, which names both" (
  limit: AccessLimit,
  excess: u8,
  is_in_check: Bool,
) {
  options = Options { ..checking, region_size: 1 << 16, max_accesses_per_call: limit }
  [slow, stuck] = [limit + 1 + excess, Int.max_value()].map(times => {
    allocator = if is_in_check {
      bump_with_check(loads_top(_, times))
    } else {
      Submission { ..samples.bump(), free: free_loads_top(_, _, times) }
    }

    "{grade(allocator, options)}"
  }) else panic("there are two")

  expect slow == stuck
  expect slow.ends_with("after {limit} accesses (max_accesses_per_call). {stuck_or_slow}")
}
