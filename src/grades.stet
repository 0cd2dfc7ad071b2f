// How grading can end: with results, with a failure in some trial, or with no grade at all.

import tasks { StopDetails, StopReason }
import ./breach { Breach }
import ./probes { Finding, Scale, Technique }
import ./score { Counts, Percent }
import ./workloads { Workload }

// One workload, or one try of a probe. Each has a new region.
pub type Trial =
  | workload(Workload)
  | probe(Technique)
  | larger_probe(Technique)
  | buddy_probe(Scale)

Trial is Shown {
  fn text(self) -> Text {
    match self {
      :workload(workload) => "the workload of {workload.title}"
      :probe(technique) => "the probe for {technique.title}"
      :larger_probe(technique) => "the probe for {technique.title} with larger blocks"
      :buddy_probe(:usual) => "the probe for growing into a buddy"
      :buddy_probe(:larger) => "the probe for growing into a buddy with larger blocks"
    }
  }
}

// A line of source code.
pub data Place { file: Text, line: Int }

// The first promise that a submission broke, and where.
pub data Failure { trial: Trial, breach: Breach, panic_place: Place? = none }

// Adds a stop's file and line, if the breach is a panic and they're known.
pub fn Failure.with_panic_place(self, details: StopDetails?) -> Failure uses nothing {
  stop = details else return self

  // Where the stack runs out depends on the size of every frame, which any rebuild can change.
  if @breach.violation is not :panicked or stop.file.is_empty() or stop.kind == "Depth" {
    return self
  }

  Failure { ..self, panic_place: Place { file: stop.file, line: stop.line } }
}

// A trial was cut off, as by a limit on time or memory. That depends on the machine, so it's never
// turned into a grade.
pub data Ungraded { trial: Trial, reason: StopReason }

Ungraded is Shown {
  fn text(self) -> Text {
    cause = match @reason {
      :cpu => "it reached the time_limit"
      :memory => "it ran out of memory, at either the memory_limit or the process's own limit"
      :canceled | :shutdown | :panic => "{@reason}"
    }

    "NOT GRADED: {@trial} was cut off, because {cause}."
  }
}

pub data Run { workload: Workload, counts: Counts }

// What's known of a submission that kept every promise.
pub data Results { runs: List<Run>, findings: List<Finding> } where not runs.is_empty()

// The mean of the workloads' scores. The probes only give advice.
pub fn Results.score(self) -> Percent uses nothing {
  @runs.sum(run => Int(run.counts.marks().score())) / @runs.size
}
