// Runs a submission through each workload and probe, with a new region for each.

import ./breach { Breach }
import ./probes { Finding, Technique }
import ./referee { Referee }
import ./region { RegionSize }
import ./score { Counts, Percent }
import ./submission { Submission }
import ./workloads { Workload }

pub type RequestCount = Size where it >= 1

pub data Options {
  region_size: RegionSize = 1 << 20,

  // The number of blocks that each workload asks for.
  requests: RequestCount = 50_000,
  seed: Int = 0,

  // A call that needs more is taken to be stuck. The default is 16 for each byte of the region.
  max_accesses_per_call: Size? = none,
}

pub type Trial = workload(Workload) | probe(Technique)

Trial is Shown {
  fn text(self) -> Text {
    match self {
      :workload(workload) => "the workload of {workload.title}"
      :probe(technique) => "the probe for {technique.title}"
    }
  }
}

// The first promise that a submission broke, and where.
pub data Failure { trial: Trial, breach: Breach }

pub data Run { workload: Workload, counts: Counts }

// What's known of a submission that kept every promise.
pub data Results { runs: List<Run>, findings: List<Finding> } where not runs.is_empty()

// The mean of the workloads' scores. The probes only give advice.
pub fn Results.score(self) -> Percent uses nothing {
  @runs.sum(run => Int(run.counts.marks().score())) / @runs.size
}

// Stops at the first broken promise, and fails with it.
pub fn run_all(submission: Submission, options: Options) -> Results {
  runs = Workload.all.map(workload => {
    counts = run_trial(:workload(workload), submission, options, (edit referee) => {
      workloads.run(workload, edit referee, options.seed, options.requests)
    })

    Run { workload, counts }
  })

  findings = Technique.all.map(technique => {
    run_trial(
      :probe(technique),
      submission,
      options,
      (edit referee) => probes.probe(technique, edit referee),
    )
  })

  Results { runs, findings }
}

fn run_trial<R>(
  trial: Trial,
  submission: Submission,
  options: Options,
  drive: fn(edit Referee) -> R fails Breach,
) -> R {
  max_accesses = options.max_accesses_per_call else (16 * options.region_size)
  {
    var referee = Referee.start(submission, options.region_size, max_accesses)
    drive(edit referee)
  } catch breach {
    fail Failure { trial, breach }
  }
}
