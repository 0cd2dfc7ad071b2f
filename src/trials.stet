// Decides which trials a submission gets, and in what order.

import ./containment { run_contained }
import ./grades { Results, Run, Trial }
import ./options { Options }
import ./probes { Finding, Scale, Technique }
import ./submission { Submission }
import ./workloads { Workload }

// Stops at the first broken promise, and fails with it.
pub fn run_all(submission: Submission, options: Options) -> Results {
  var trials = Workload.all.map(workload => Trial.workload(workload))
  trials.append(Technique.all.map(technique => Trial.probe(technique)))
  trials.retain(trial => options.resizing or not trial.resizes())

  var runs = List<Run>(), findings = List<Finding>()
  for trial in trials {
    match run_contained(trial, submission, options) {
      :run(run) => runs.push(run)
      :finding(finding) => findings.push(retry_unless_shown(finding, submission, options))
    }
  }

  // Without reuse, the feedback says nothing of growing.
  reuses = findings.any(found => found.technique is :reuse and found.evidence() is :shown)
  if reuses and findings.find_where(found => found.technique is :growing_in_place) is some(at) {
    findings[at] = retry_for_buddies(findings[at], submission, options)
  }

  Results { runs, findings }
}

// An allocator may keep small blocks in slabs, and only use a technique on larger ones. So a probe
// that didn't show its technique gets a second try, which only counts if it does.
fn retry_unless_shown(first: Finding, submission: Submission, options: Options) -> Finding {
  // A technique that was shown is never lost, and a finding is only replaced by one that shows it.
  claim if succeeds and first.evidence() is :shown { result == first }
  claim if succeeds { result == first or result.evidence() is :shown }

  // There's one second try, just when it's needed, and a technique that it shows is never denied.
  claim run_contained.calls.size == Int(first.evidence() is not :shown)
  claim before run_contained(trial, _, _) { trial == :larger_probe(first.technique) }
  claim if succeeds and first.evidence() is not :shown {
    last run_contained returned :finding(second)
      and result == if second.evidence() is :shown { second } else { first }
  }

  if first.evidence() is :shown { return first }
  :finding(second) = run_contained(:larger_probe(first.technique), submission, options)
    else panic("a probe ends with a finding")
  if second.evidence() is :shown { second } else { first }
}

// Gives growing in place a try at each scale that suits a buddy allocator, until one shows it.
fn retry_for_buddies(earlier: Finding, submission: Submission, options: Options) -> Finding {
  // As with a second try, a technique that was shown is never lost, or tried again.
  claim if earlier.evidence() is :shown {
    succeeds and result == earlier and run_contained never called
  }

  claim if succeeds { result == earlier or result.evidence() is :shown }

  if earlier.evidence() is :shown { return earlier }
  for scale in Scale.all {
    :finding(found) = run_contained(:buddy_probe(scale), submission, options)
      else panic("a probe ends with a finding")
    if found.evidence() is :shown { return found }
  }

  earlier
}
