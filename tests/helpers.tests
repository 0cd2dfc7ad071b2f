// What the tests of `grade` share.

import allocgrade { Options, Region, Stopped, Submission, Violation, grade }
import runtime
import tasks
import ../src/samples

pub const quick = Options { region_size: 1 << 16, requests: 600 }
pub const quick_resizing = Options { ..quick, resizing: true }

// With one request for each workload, a mistake is usually left for the probes to find.
pub const probing = Options { requests: 1, resizing: true }
pub const checking = Options { requests: 1, heap_checks: true }

// Each of these is a sample allocator with one function replaced.

pub fn first_fit_with_allocate(
  take allocate: fn(edit Region, Int, Int) -> Int? fails Stopped,
) -> Submission {
  Submission { ..samples.first_fit(), allocate }
}

pub fn first_fit_with_free(take free: fn(edit Region, Int) fails Stopped) -> Submission {
  Submission { ..samples.first_fit(), free }
}

pub fn bump_with_resize(
  take resize: fn(edit Region, Int, Int, Int, Int) -> Int? fails Stopped,
) -> Submission {
  Submission { ..samples.bump(), resize }
}

pub fn bump_with_check(take check_heap: fn(edit Region) -> Bool fails Stopped) -> Submission {
  Submission { ..samples.bump(), check_heap }
}

// A heap check that makes this many loads, and passes.
pub fn loads_top(edit memory: Region, times: Int) -> Bool {
  for _ in 0..times { _ = memory.load32(0) }
  true
}

pub fn violation_of(allocator: Submission) -> Violation? {
  :failed(failure) = grade(allocator, quick) else return none
  failure.breach.violation
}

// Where a promise was broken, in the feedback's words.
pub data Site { trial: Text, subject: Text }

// The bump allocator's first resize, under `probing`.
pub const first_growth = Site {
  trial: "the probe for growing in place",
  subject: "Call 1573, resize(2008, size 1000 to 1001, alignment 8)",
}

// The first check that finds the bump allocator's top above 5,000, under `checking`.
pub const fifth_check = Site {
  trial: "the probe for reuse",
  subject: "The check after call 5, allocate(size 1000, alignment 8)",
}

// The three lines that a failure there should get.
pub fn failure_at(site: Site, promise: Str, outcome: Str) -> Text {
  "FAILED in {site.trial}.\nBroken promise: {promise}.\n{site.subject}, {outcome}."
}

// Asks the runtime where some code panics, with no grader involved.
pub fn place_line_for(code: concurrent fn()) -> Text {
  tasks.isolated(f: code) catch _ {
    stop = runtime.last_stop() else panic("it has just stopped")
    return "It panicked at {stop.file}:{stop.line}."
  }

  panic("the code is meant to panic")
}

pub fn feedback_with_place(allocator: Submission, options: Options) -> Text {
  "{grade(allocator, options, runtime.last_stop)}"
}
