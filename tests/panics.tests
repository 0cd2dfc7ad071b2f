// A panic fails its own submission and no other, and the feedback names its call and its place.

import allocgrade { Options, Region, Submission, grade }
import sim
import tasks { StopDetails }
import ../src/faults { Fault, faulty }
import ../src/samples
import ./helpers {
  bump_with_check, bump_with_resize, checking, failure_at, feedback_with_place, fifth_check,
  first_fit_with_free, first_growth, place_line_for, probing, quick, quick_resizing,
}

fn panics_at_once(edit _memory: Region) { panic("not written yet") }

// The region's last byte counts the frees, in hundreds.
fn overflows_later(edit memory: Region, address: Int) {
  memory.store8(memory.size - 1, memory.load8(memory.size - 1) + 100)
  samples.first_fit().free(edit memory, address)
}

fn fails_later(edit memory: Region, address: Int) {
  if memory.load8(memory.size - 1) == 200 { _ = memory.load8(-1) }
  overflows_later(edit memory, address)
}

test "a panic fails the submission" {
  sim.allow_panics(2)
  text = "{grade(Submission { ..samples.bump(), set_up: panics_at_once }, quick)}"
  expect text.ends_with("Broken promise: Every call returns.\nCall 0, set_up(), panicked.")
}

test "a panic names the same call as any other breach there would" {
  sim.allow_panics(2)
  :failed(panicked) = grade(first_fit_with_free(overflows_later), quick) else panic("it overflows")
  :failed(strayed) = grade(first_fit_with_free(fails_later), quick) else panic("it reads at -1")
  expect panicked.breach.violation is :panicked
  expect panicked.breach.call is :free(_) and panicked.breach.call == strayed.breach.call
  expect panicked.breach.call_number == strayed.breach.call_number
}

test "submissions that are graded at the same time don't affect each other" {
  sim.allow_panics(18)
  tiny = Options { ..quick, requests: 100 }
  allocators = [
    first_fit_with_free(overflows_later),
    samples.bump(),
    Submission { ..samples.bump(), set_up: panics_at_once },
    faulty(Fault { misstep: :on_live_block, ending: :panics }),
  ]
  alone = allocators.map(allocator => grade(allocator, tiny))
  simulate(only: [], () => {
    expect tasks.map(allocators, allocator => grade(allocator, tiny)) == alone
  })
}

fn panics_over(edit memory: Region, size: Int, alignment: Int, limit: Int) -> Int? {
  if size > limit { panic("it has no class for that size") }
  samples.bump().allocate(edit memory, size, alignment)
}

test "a panic in a second try is contained, and its call is found" {
  sim.allow_panics(2)
  allocator = Submission { ..samples.bump(), allocate: panics_over(_, _, _, 5000) }
  expect "{grade(allocator, quick)}" == """
    FAILED in the probe for reuse with larger blocks.
    Broken promise: Every call returns.
    Call 1, allocate(size 8000, alignment 8), panicked.
    """
}

test "a panic in a resize is contained, and its call is found" {
  sim.allow_panics(2)
  expect "{grade(bump_with_resize(resize_slips(_, _, _, _, _, :calls_panic)), probing)}"
    == failure_at(first_growth, "Every call returns", "panicked")
}

fn panics_if_high(top: Int) {
  if top > 5000 { panic("the top is too high") }
}

fn check_panics_if_high(edit memory: Region) -> Bool {
  panics_if_high(memory.load32(0))
  true
}

test "a check that panics is contained and found, and never run with heap_checks off" {
  sim.allow_panics(2)
  allocator = bump_with_check(check_panics_if_high)
  expect "{grade(allocator, checking)}" == failure_at(fifth_check, "Every call returns", "panicked")
  expect grade(allocator, Options { requests: 1 }).score() == 55
}

test "a call that panics isn't mistaken for the check before it" {
  sim.allow_panics(2)
  allocator = Submission {
    ..bump_with_check(check_panics_if_high),
    allocate: panics_over(_, _, _, 0),
  }

  expect "{grade(allocator, checking)}".ends_with(
    "\nCall 1, allocate(size 96, alignment 8), panicked."
  )
}

// The rest are about the panic's place.

type Slip = calls_panic | bad_index | overflow | bad_conversion | zero_divisor | unmet_require

// Each is on a line of its own. The size is at least 1 << 16.
fn make_slip(slip: Slip, size: Int) -> Int {
  match slip {
    :calls_panic => panic("not written yet")
    :bad_index => List.filled(2, 0)[size]
    :overflow => size * Int.max_value()
    :bad_conversion => u8(size)
    :zero_divisor => 1 / (size - quick.region_size)
    :unmet_require => size.round_up(quick.region_size - size)
  }
}

type Function = set_up | allocate | free | resize | check_heap

// A student hands in the bump allocator, with a slip in one function.
data Student { slip: Slip, function: Function }

fn Student.submission(self) -> Submission {
  match @function {
    :set_up => Submission { ..samples.bump(), set_up: set_up_slips(_, @slip) }
    :allocate => Submission { ..samples.bump(), allocate: allocate_slips(_, _, _, @slip) }
    :free => Submission { ..samples.bump(), free: free_slips(_, _, @slip) }
    :resize => Submission { ..samples.bump(), resize: resize_slips(_, _, _, _, _, @slip) }
    :check_heap => bump_with_check(check_slips(_, @slip))
  }
}

fn set_up_slips(edit memory: Region, slip: Slip) { _ = make_slip(slip, memory.size) }
fn free_slips(edit memory: Region, _address: Int, slip: Slip) { _ = make_slip(slip, memory.size) }
fn check_slips(edit memory: Region, slip: Slip) -> Bool { make_slip(slip, memory.size) == 0 }

fn allocate_slips(edit memory: Region, _size: Int, _alignment: Int, slip: Slip) -> Int? {
  make_slip(slip, memory.size)
}

fn resize_slips(
  edit memory: Region,
  _address: Int,
  _old: Int,
  _new: Int,
  _alignment: Int,
  slip: Slip,
) -> Int? {
  make_slip(slip, memory.size)
}

fn after_third_line(feedback: Str) -> List<Text> { feedback.lines()[3..].map(line => "{line}") }

type Class = List<Student> where it.size <= 40

test "everyone in a class is told where their own panic was, in turn or at the same time" (
  class: Class,
) {
  sim.allow_panics(5 * class.size)
  options = Options { ..quick_resizing, requests: 1, heap_checks: true }
  in_turn = class.map(student => feedback_with_place(student.submission(), options))
  for at, student in class {
    expect after_third_line(in_turn[at])
      == [place_line_for(() => { _ = make_slip(student.slip, quick.region_size) })]
  }

  expect tasks.map(class, student => feedback_with_place(student.submission(), options)) == in_turn
}

test "a check that panics in a probe is told where" {
  sim.allow_panics(3)
  expect feedback_with_place(bump_with_check(check_panics_if_high), checking)
    == failure_at(fifth_check, "Every call returns", "panicked")
      + "\n"
      + place_line_for(() => panics_if_high(5001))
}

fn stop_without_a_place() -> StopDetails? { StopDetails { kind: "Panic" } }

test "a panic whose place isn't known gets no fourth line" {
  sim.allow_panics(2)
  allocator = bump_with_check(check_panics_if_high)
  expect "{grade(allocator, checking, stop_without_a_place)}"
    == failure_at(fifth_check, "Every call returns", "panicked")
}
