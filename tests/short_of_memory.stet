// Checks what a course is told when memory runs out. The argument says whose limit is reached, and
// for `process`, test/short_of_memory.sh limits the process to 1 GiB.

import allocgrade { Options, Region, Submission }
import /demo/bump
import /demo/free_lists

fn hoards(edit region: Region, address: Int) {
  var hoard = List<Int>()
  while hoard.size != -address { hoard.push(address) }
  region.store8(0, u8.wrap(hoard.size))
}

fn check_cut_off(submission: Submission, options: Options) {
  feedback = ("{allocgrade.grade(submission, options)}") catch ungraded { "{ungraded}" }
  Console.print(feedback)
  expected = "NOT GRADED: the workload of small blocks was cut off, because it ran out of memory,"
    + " at either the memory_limit or the process's own limit."
  if feedback != expected { panic("a lack of memory was explained wrongly") }
}

fn main() {
  if Env.args().any(arg => arg == "process") {
    roomy = Options { region_size: 1 << 30, requests: 1000, memory_limit: 64 << 30 }
    check_cut_off(free_lists.submission(), roomy)
  } else {
    check_cut_off(Submission { ..bump.submission(), free: hoards }, Options {})
  }
}
