// Checks that the grader outlives submissions that never return, which takes real limits on time
// and on the stack.

import allocgrade { Breach, Failure, Options, Region, Submission }
import runtime
import ../demo/bump

// An odd number stays odd, so this never ends, and it makes no accesses that could be counted.
fn spin(edit region: Region, address: Int) {
  var odd = u64(address) | 1
  while odd != 0 { odd = odd *% 3 }
  region.store64(8, odd)
}

// A bump allocator's last block ends where its next may begin.
fn damage_and_spin(edit region: Region, size: Int, alignment: Int) -> Int? {
  end = Int(region.load32(0))
  if end > 4 {
    region.store8(end - 1, 0) catch _ { spin(edit region, end) }
  }

  bump.allocate(edit region, size, alignment)
}

fn spinning_check(edit region: Region) -> Bool {
  spin(edit region, region.size)
  true
}

// allow(may-not-terminate): the script needs a recursion that never ends
fn descend(depth: Int) -> Int {
  if depth == 0 { 0 } else { descend(depth + 1) ^ descend(depth + 2) }
}

fn recurse(edit region: Region, address: Int) { _ = region.load8(descend(address)) }

fn check_cut_off(spinner: Submission, heap_checks: Bool = false) {
  options = Options { time_limit: 200ms, heap_checks }
  feedback = ("{allocgrade.grade(spinner, options)}") catch ungraded { "{ungraded}" }
  if feedback
      != "NOT GRADED: the workload of small blocks was cut off, because it reached the time_limit." {
    panic("an endless loop wasn't cut off")
  }
}

fn main() {
  check_cut_off(Submission { ..bump.submission(), free: spin })
  check_cut_off(Submission { ..bump.submission(), check_heap: spinning_check }, heap_checks: true)

  vandal = Submission { ..bump.submission(), allocate: damage_and_spin }
  if allocgrade.grade(vandal, Options { time_limit: 200ms }) is not :failed(Failure {
    breach: Breach { call_number: 2, violation: :hidden(:on_live_block), .. },
    ..,
  }) {
    panic("an endless loop hid the damage before it")
  }

  recurser = Submission { ..bump.submission(), free: recurse }
  :failed(failure) = allocgrade.grade(recurser, last_stop: runtime.last_stop)
    else panic("endless recursion didn't fail")
  if failure.breach is not Breach { call: :free(_), violation: :panicked, .. } {
    panic("endless recursion wasn't taken for a panic in free")
  }

  if failure.panic_place is not none { panic("the place where the stack ran out was given") }
}
