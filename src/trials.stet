// Runs a submission through each workload and probe, with a new region for each.

import tasks
import ./breach { Breach }
import ./probes { Finding, Technique }
import ./referee { Referee }
import ./region { RegionSize }
import ./score { Counts, Percent }
import ./submission { Submission }
import ./tracing { Recorder, Trace }
import ./workloads { Workload }

pub type RequestCount = Size where it >= 1

pub data Options {
  region_size: RegionSize = 1 << 20,

  // The number of blocks that each workload asks for.
  requests: RequestCount = 50_000,
  seed: Int = 0,

  // A call that needs more is taken to be stuck. The default is 16 for each byte of the region.
  max_accesses_per_call: Size? = none,

  // The processor time for each trial, and the memory that it may use outside its region.
  time_limit: Duration = 60s,
  memory_limit: Size = 256 << 20,
}

pub type Trial = workload(Workload) | probe(Technique)

Trial is Shown {
  fn text(self) -> Text {
    match self {
      :workload(workload) => "the workload of {workload.title}"
      :probe(technique) => "the probe for {technique.title}"
    }
  }
}

// The first promise that a submission broke, and where.
pub data Failure { trial: Trial, breach: Breach }

// A trial was cut off, as by a limit on time or memory. That depends on the machine, so it's never
// turned into a grade.
pub data Ungraded { trial: Trial, reason: tasks.StopReason }

Ungraded is Shown {
  fn text(self) -> Text {
    cause = match @reason {
      :cpu => "it reached the time_limit"
      :memory => "it reached the memory_limit"
      :canceled | :shutdown | :panic => "{@reason}"
    }

    "NOT GRADED: {@trial} was cut off, because {cause}."
  }
}

pub data Run { workload: Workload, counts: Counts }

// What's known of a submission that kept every promise.
pub data Results { runs: List<Run>, findings: List<Finding> } where not runs.is_empty()

// The mean of the workloads' scores. The probes only give advice.
pub fn Results.score(self) -> Percent uses nothing {
  @runs.sum(run => Int(run.counts.marks().score())) / @runs.size
}

// Stops at the first broken promise, and fails with it.
pub fn run_all(submission: Submission, options: Options) -> Results {
  var trials = Workload.all.map(workload => Trial.workload(workload))
  trials.append(Technique.all.map(technique => Trial.probe(technique)))

  var runs = List<Run>(), findings = List<Finding>()
  for trial in trials {
    outcome = run_contained(trial, submission, options) catch Breach(breach) {
      fail Failure { trial, breach }
    }

    match outcome {
      :run(run) => runs.push(run)
      :finding(finding) => findings.push(finding)
    }
  }

  Results { runs, findings }
}

type Outcome = run(Run) | finding(Finding)

// Runs a trial so that the submission can't crash or hang the grader.
fn run_contained(trial: Trial, submission: Submission, options: Options) -> Outcome {
  // The region and the records of its blocks take less than twice the region's size.
  memory = 2 * options.region_size + options.memory_limit
  limits = tasks.Limits { cpu: :total(options.time_limit), memory }

  with Trace = Recorder {} {
    // A panic loses the referee. Tracing every call would be slow, so the call that panicked is
    // found by running the trial again, which goes the same way since a submission keeps no state.
    for is_traced in [false, true] {
      return tasks.isolated(
        limits,
        f: () => run_trial(trial, submission, options, is_traced),
      ) catch tasks.StopReport(report) {
        if report.reason is :panic { continue }
        fail Ungraded { trial, reason: report.reason }
      }
    }

    running = Trace.running() else panic("the grader itself panicked, and not the submission")
    fail Breach { call_number: running.call_number, call: running.call, violation: :panicked }
  }
}

fn run_trial(trial: Trial, submission: Submission, options: Options, is_traced: Bool) -> Outcome {
  max_accesses = options.max_accesses_per_call else (16 * options.region_size)
  var referee = Referee.start(submission, options.region_size, max_accesses, is_traced)
  match trial {
    :workload(workload) => {
      counts = workloads.run(workload, edit referee, options.seed, options.requests)
      :run(Run { workload, counts })
    }
    :probe(technique) => :finding(probes.probe(technique, edit referee))
  }
}
