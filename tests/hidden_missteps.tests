// A call that catches a misstep's failure, and then never returns, still fails for the misstep.

import allocgrade { Breach, Failure, MisstepKind, Options, Region, Submission, grade }
import sim
import ../src/faults { Ending, Fault, faulty }
import ../src/samples
import ./helpers {
  bump_with_check, bump_with_resize, checking, failure_at, feedback_with_place, fifth_check,
  first_growth, probing, quick,
}

fn failure_after(misstep: MisstepKind, ending: Ending) -> Failure {
  options = Options { ..quick, max_accesses_per_call: 100, memory_limit: 1 << 20 }
  :failed(failure) =
    grade(faulty(Fault { misstep, ending }), options) else panic("it made a misstep")
  failure
}

test "a misstep is still the first broken promise if its call never returns" {
  sim.allow_panics(8)
  kind = each(MisstepKind.all)
  plain = failure_after(kind, :gives_up)
  lost = failure_after(kind, each(Ending.panics, :hoards, :missteps_again_and_panics))
  expect lost == Failure { ..plain, breach: Breach { ..plain.breach, violation: :hidden(kind) } }
  expect lost.breach.violation.promise() == plain.breach.violation.promise()
}

const hidden_damage = "wrote to a live block, caught the refusal, and never returned."
  + " Pass the refusal on to see the details"

fn store_or_panic(edit memory: Region, address: Int) {
  memory.store8(address, 0) catch _ { panic("that was a misstep") }
}

fn resize_hides_damage(
  edit memory: Region,
  address: Int,
  _old: Int,
  _new: Int,
  _align: Int,
) -> Int? {
  store_or_panic(edit memory, address + 2000)
  none
}

test "a resize that writes to a live block fails for that, even if it never returns" {
  sim.allow_panics(8)
  expect "{grade(bump_with_resize(resize_hides_damage), probing)}"
    == failure_at(first_growth, "Live blocks are left alone", hidden_damage)
}

fn check_hides_damage(edit memory: Region) -> Bool {
  top = memory.load32(0)
  if top > 5000 { store_or_panic(edit memory, top - 1) }
  true
}

test "a check that writes to a live block fails for that, even if it never returns" {
  sim.allow_panics(8)
  expect "{grade(bump_with_check(check_hides_damage), checking)}"
    == failure_at(fifth_check, "Live blocks are left alone", hidden_damage)
}

fn strays_and_panics(edit memory: Region, address: Int) {
  store_or_panic(edit memory, address - 100)
}

test "a panic that hid a misstep has no place, since that isn't what's reported" {
  sim.allow_panics(8)
  allocator = Submission { ..samples.bump(), free: strays_and_panics }
  expect feedback_with_place(allocator, Options { requests: 1 }) == """
    FAILED in the workload of small blocks.
    Broken promise: Accesses stay inside the region.
    Call 2, free(8), read or wrote outside the region, caught the refusal, and never returned. Pass the refusal on to see the details.
    """
}
