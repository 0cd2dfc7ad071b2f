// Checks that the grader outlives submissions that never return, which takes real limits on time
// and on the stack.

import allocgrade { Breach, Failure, Options, Region, Submission }
import ../demo/bump

// An odd number stays odd, so this never ends, and it makes no accesses that could be counted.
fn spin(edit region: Region, address: Int) {
  var odd = u64(address) | 1
  while odd != 0 { odd = odd *% 3 }
  region.store64(8, odd)
}

// allow(may-not-terminate): the script needs a recursion that never ends
fn descend(depth: Int) -> Int {
  if depth == 0 { 0 } else { descend(depth + 1) ^ descend(depth + 2) }
}

fn recurse(edit region: Region, address: Int) { _ = region.load8(descend(address)) }

fn main() {
  spinner = Submission { ..bump.submission(), free: spin }
  feedback = ("{allocgrade.grade(spinner, Options { time_limit: 200ms })}") catch ungraded {
    "{ungraded}"
  }

  if feedback
      != "NOT GRADED: the workload of small blocks was cut off, because it reached the time_limit." {
    panic("an endless loop wasn't cut off")
  }

  grade = allocgrade.grade(Submission { ..bump.submission(), free: recurse })
  if grade
      is not :failed(Failure { breach: Breach { call: :free(_), violation: :panicked, .. }, .. }) {
    panic("endless recursion didn't fail")
  }
}
