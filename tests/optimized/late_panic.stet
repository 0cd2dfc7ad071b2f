// Checks that a panic is still found after millions of calls.

import allocgrade { Breach, Failure, Options, Region, Submission }
import /demo/free_lists

// It counts its calls, and refuses every request until it panics.
fn panics_late(edit region: Region, _size: Int, _alignment: Int) -> Int? {
  calls = region.load32(0) + 1
  region.store32(0, calls)
  if calls == 3_000_000 { panic("this is meant to happen") }
  none
}

fn skip_set_up(edit _region: Region) {}

// The trial takes a tenth of this limit, and tracing it to find the call takes more than all of it.
pub fn check() {
  late = Submission { ..free_lists.submission(), set_up: skip_set_up, allocate: panics_late }
  if allocgrade.grade(late, Options { requests: 3_000_000, time_limit: 600ms })
      is not :failed(Failure {
        breach: Breach { call_number: 3_000_000, violation: :panicked, .. },
        ..,
      }) {
    panic("a late panic wasn't found")
  }
}
