// Decides which trials a submission gets, and in what order.

import ./containment { run_contained }
import ./grades { Results, Run, Trial }
import ./options { Options }
import ./probes { Finding, Scale, Technique }
import ./submission { Submission }
import ./workloads { Workload }

// Every trial that a submission can get, in the order that they're run. A probe's second try comes
// straight after its first.
const trial_order: List<Trial> = Workload.all.map(workload => Trial.workload(workload))
  + Technique.all.flat_map(technique => [Trial.probe(technique), Trial.larger_probe(technique)])
  + Scale.all.map(scale => Trial.buddy_probe(scale))

// Stops at the first broken promise, and fails with it.
pub fn run_all(submission: Submission, options: Options) -> Results {
  // A finding is only ever replaced by another try at the same technique.
  claim before retry_unless_shown(earlier, retry, _, _) {
    retry == :larger_probe(earlier.technique)
      or retry is :buddy_probe(_) and earlier.technique is :growing_in_place
  }

  var runs = List<Run>(), findings = List<Finding>()
  for trial in trial_order {
    if not applies(trial, options, findings) { continue }

    if findings.find_where(earlier => is_retry(trial, earlier.technique)) is some(at) {
      findings[at] = retry_unless_shown(findings[at], trial, submission, options)
    } else {
      match run_contained(trial, submission, options) {
        :run(run) => runs.push(run)
        :finding(finding) => findings.push(finding)
      }
    }
  }

  Results { runs, findings }
}

// Whether a trial has any part in this grade, given the findings so far.
fn applies(trial: Trial, options: Options, findings: [Finding]) -> Bool {
  match trial {
    :workload(workload) => options.resizing or not workload.resizes
    :probe(technique) | :larger_probe(technique) => options.resizing or not technique.resizes()

    // Without reuse, the feedback says nothing of growing.
    :buddy_probe(_) => options.resizing
      and findings.any(found => found.technique is :reuse and found.evidence() is :shown)
  }
}

// Whether a trial is another try at this technique. An allocator may keep small blocks in slabs and
// only use a technique on larger ones, and a buddy allocator can only grow every second block.
fn is_retry(trial: Trial, technique: Technique) -> Bool {
  match trial {
    :workload(_) | :probe(_) => false
    :larger_probe(probed) => probed == technique
    :buddy_probe(_) => technique is :growing_in_place
  }
}

// A retry is only made if the technique hasn't been shown, and only counts if it shows it.
fn retry_unless_shown(
  earlier: Finding,
  retry: Trial,
  submission: Submission,
  options: Options,
) -> Finding {
  // A technique that was shown is never lost, and a finding is only replaced by one that shows it.
  claim if earlier.evidence() is :shown { succeeds and result == earlier }
  claim if succeeds { result == earlier or result.evidence() is :shown }

  // The retry is made once, just when it's needed, and a technique that it shows is never denied.
  claim run_contained.calls.size == Int(earlier.evidence() is not :shown)
  claim before run_contained(trial, _, _) { trial == retry }
  claim if succeeds and earlier.evidence() is not :shown {
    last run_contained returned :finding(later)
      and result == if later.evidence() is :shown { later } else { earlier }
  }

  if earlier.evidence() is :shown { return earlier }
  :finding(later) =
    run_contained(retry, submission, options) else panic("a probe ends with a finding")
  if later.evidence() is :shown { later } else { earlier }
}
