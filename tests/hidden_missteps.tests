// A call that catches a misstep's failure, and then never returns, still fails for the misstep.

import allocgrade { Breach, Failure, MisstepKind, Options, grade }
import sim
import ../src/faults { Ending, Fault, faulty }
import ./helpers { quick }

fn failure_after(misstep: MisstepKind, ending: Ending) -> Failure {
  options = Options { ..quick, max_accesses_per_call: 100, memory_limit: 1 << 20 }
  :failed(failure) =
    grade(faulty(Fault { misstep, ending }), options) else panic("it made a misstep")
  failure
}

test "a misstep is still the first broken promise if its call never returns" {
  sim.allow_panics(8)
  kind = each(MisstepKind.all)
  plain = failure_after(kind, :gives_up)
  lost = failure_after(kind, each(Ending.panics, :hoards, :missteps_again_and_panics))
  expect lost == Failure { ..plain, breach: Breach { ..plain.breach, violation: :hidden(kind) } }
  expect lost.breach.violation.promise() == plain.breach.violation.promise()
}
