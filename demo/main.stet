// Grades four submissions, and prints each one's feedback.

import allocgrade { Options, Region, Submission }
import runtime
import ./bump
import ./free_lists

// This student clears a freed block, and takes every block to be at least 16 bytes long.
fn careless_free(edit region: Region, address: Int) {
  region.store64(address, 0)
  region.store64(address + 8, 0)
}

fn main() {
  report("Ada", free_lists.submission())
  report("Ben", bump.submission())
  report("Cy", Submission { ..bump.submission(), free: careless_free })
  report("Di", free_lists.with_resize(), Options { resizing: true })
}

fn report(student: Str, submission: Submission, options: Options = Options {}) {
  // A submission that's cut off mustn't keep the others from being graded.
  feedback = ("{allocgrade.grade(submission, options, runtime.last_stop)}") catch ungraded {
    "{ungraded}"
  }

  Console.print("{student}: {feedback}\n")
}
