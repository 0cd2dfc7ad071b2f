// Grades a student's allocator. It makes requests, checks every block and every access, and scores
// the space that was used and the bytes that were touched.

pub module

import tasks { StopDetails }
import ./src/blocks
import ./src/breach
import ./src/containment
import ./src/feedback
import ./src/grades
import ./src/options
import ./src/probes
import ./src/region
import ./src/score
import ./src/submission
import ./src/trials
import ./src/workloads

// What a student needs.
pub type Submission = submission.Submission
pub type Region = region.Region
pub type Stopped = region.Stopped

// What a course needs.
pub type Options = options.Options
pub type RegionSize = region.RegionSize
pub type RequestCount = options.RequestCount
pub type Grade = passed(Results) | failed(Failure)
pub type Ungraded = grades.Ungraded

// The details of a pass.
pub type Results = grades.Results
pub type Run = grades.Run
pub type Workload = workloads.Workload
pub type Counts = score.Counts
pub type Marks = score.Marks
pub type Percent = score.Percent
pub type Finding = probes.Finding
pub type Technique = probes.Technique
pub type Evidence = probes.Evidence

// The details of a failure.
pub type Failure = grades.Failure
pub type Trial = grades.Trial
pub type Scale = probes.Scale
pub type Place = grades.Place
pub type Breach = breach.Breach
pub type Violation = breach.Violation
pub type Call = submission.Call
pub type Request = submission.Request
pub type Block = blocks.Block
pub type Access = region.Access
pub type Width = region.Width
pub type MisstepKind = region.MisstepKind

// Stops at the first broken promise. It fails only if a trial is cut off, and gives no grade then.
//
// Pass `runtime.last_stop` as last_stop, so that a student who panics is told where. A package can
// only call that itself if it's trusted with all of the program's rights.
pub fn grade(
  allocator: Submission,
  options: Options = Options {},
  last_stop: nonblocking fn() -> StopDetails? = no_stop_details,
) -> Grade fails Ungraded uses tasks {
  // A submission that broke a promise in any trial never passes.
  claim if succeeds and result is :passed(_) { containment.run_trial never failed _ }

  // One whose trials all ran to their ends never fails.
  claim if succeeds and result is :failed(_) { containment.run_isolated failed _ }

  results = trials.run_all(allocator, options) catch grades.Failure(failure) {
    // If the breach is a panic, the last stop is that very panic. The runtime describes this task's
    // latest attempt, whatever other tasks are grading. A panic is reported straight after the one
    // replay that finds it, and the first failure ends the trials, so no attempt has come since.
    return :failed(failure.with_panic_place(last_stop()))
  }

  :passed(results)
}

// The default for last_stop. It's only public because a course that leaves that out passes this, so
// it has to be able to name it.
pub fn no_stop_details() -> StopDetails? uses nothing { none }

// From 0 to 100. A failed submission gets 0.
pub fn Grade.score(self) -> Int uses nothing {
  claim 0 <= result <= 100
  claim if self is :failed(_) { result == 0 }
  claim if self is :passed(results) {
    result == results.runs.sum(run => Int(run.counts.marks().score())) / results.runs.size
  }

  match self {
    :passed(results) => results.score()
    :failed(_) => 0
  }
}

// The feedback for the student.
Grade is Shown {
  fn text(self) -> Text {
    match self {
      :passed(results) => feedback.for_pass(results)
      :failed(failure) => feedback.for_failure(failure)
    }
  }
}
