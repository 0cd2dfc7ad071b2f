// The tests that need an optimized build, for its speed or its vector instructions.
// test/optimized.sh builds and runs them.

import ./flipped_bits
import ./late_panic
import ./long_runs
import ./scores

fn main() {
  flipped_bits.check()
  late_panic.check()
  long_runs.check()
  scores.check()
}
