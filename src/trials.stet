// Runs a submission through each workload and probe, with a new region for each.

import tasks { StopReason, StopReport }
import ./breach { Breach, Violation }
import ./grades { Failure, Results, Run, Trial, Ungraded }
import ./options { Options }
import ./probes { Finding, Scale, Technique }
import ./referee { Referee, has_found_breach }
import ./region { MisstepKind, Replay }
import ./submission { Submission }
import ./tracing { Recorder, RunningCall, Trace }
import ./workloads { Workload }

// Stops at the first broken promise, and fails with it.
pub fn run_all(submission: Submission, options: Options) -> Results {
  var trials = Workload.all.map(workload => Trial.workload(workload))
  trials.append(Technique.all.map(technique => Trial.probe(technique)))
  trials.retain(trial => options.resizing or not trial.resizes())

  var runs = List<Run>(), findings = List<Finding>()
  for trial in trials {
    match run_contained(trial, submission, options) {
      :run(run) => runs.push(run)
      :finding(finding) => findings.push(retry_unless_shown(finding, submission, options))
    }
  }

  // Without reuse, the feedback says nothing of growing.
  reuses = findings.any(found => found.technique is :reuse and found.evidence() is :shown)
  if reuses and findings.find_where(found => found.technique is :growing_in_place) is some(at) {
    findings[at] = retry_for_buddies(findings[at], submission, options)
  }

  Results { runs, findings }
}

// An allocator may keep small blocks in slabs, and only use a technique on larger ones. So a probe
// that didn't show its technique gets a second try, which only counts if it does.
fn retry_unless_shown(first: Finding, submission: Submission, options: Options) -> Finding {
  // A technique that was shown is never lost, and a finding is only replaced by one that shows it.
  claim if succeeds and first.evidence() is :shown { result == first }
  claim if succeeds { result == first or result.evidence() is :shown }

  // There's one second try, just when it's needed, and a technique that it shows is never denied.
  claim run_contained.calls.size == Int(first.evidence() is not :shown)
  claim before run_contained(trial, _, _) { trial == :larger_probe(first.technique) }
  claim if succeeds and first.evidence() is not :shown {
    last run_contained returned :finding(second)
      and result == if second.evidence() is :shown { second } else { first }
  }

  if first.evidence() is :shown { return first }
  :finding(second) = run_contained(:larger_probe(first.technique), submission, options)
    else panic("a probe ends with a finding")
  if second.evidence() is :shown { second } else { first }
}

// Gives growing in place a try at each scale that suits a buddy allocator, until one shows it.
fn retry_for_buddies(earlier: Finding, submission: Submission, options: Options) -> Finding {
  // As with a second try, a technique that was shown is never lost, or tried again.
  claim if earlier.evidence() is :shown {
    succeeds and result == earlier and run_contained never called
  }

  claim if succeeds { result == earlier or result.evidence() is :shown }

  if earlier.evidence() is :shown { return earlier }
  for scale in Scale.all {
    :finding(found) = run_contained(:buddy_probe(scale), submission, options)
      else panic("a probe ends with a finding")
    if found.evidence() is :shown { return found }
  }

  earlier
}

type Outcome = run(Run) | finding(Finding)

// One run of a trial.
data Attempt { time_limit: Duration, replay: Replay? = none, first_traced_call: Int? = none }

// Runs a trial so that the submission can't crash or hang the grader.
fn run_contained(trial: Trial, submission: Submission, options: Options) -> Outcome {
  claim before settle(_, time_limit, _) { time_limit == options.time_per_trial() }

  with Trace = Recorder {} {
    settle(
      trial,
      options.time_per_trial(),
      attempt => run_isolated(trial, submission, options, attempt),
    ) catch Breach(breach) {
      fail Failure { trial, breach }
    }
  }
}

// Makes as many attempts as it takes to say how a trial ends.
fn settle(
  trial: Trial,
  time_limit: Duration,
  run: fn(Attempt) -> Outcome fails Breach | StopReport,
) -> Outcome {
  run(Attempt { time_limit }) catch StopReport(report) {
    explain_stop(trial, time_limit, report.reason, run)
  }
}

// A stop loses the referee. So the call that never returned, and any misstep that it made first,
// are found by replays, which go the same way since a submission keeps no state.
//
// At a misstep, a replay panics if that's of the suspected kind, and otherwise stops as if memory
// had run out. The first suspects nothing, so a panic there is the submission's own.
fn explain_stop(
  trial: Trial,
  time_limit: Duration,
  first_stop: StopReason,
  run: fn(Attempt) -> Outcome fails Breach | StopReport,
) -> never {
  if first_stop is :canceled | :shutdown { fail Ungraded { trial, reason: first_stop } }

  suspects: List<MisstepKind?> = [none] + MisstepKind.all.map(kind => some(kind))
  for suspect in suspects {
    // Tracing is too slow for the time limit, so it's left until a panic shows that the trial ends.
    replay = Replay { suspect }
    var stop = first_stop
    if stop is not :panic {
      stop = stop_of(Attempt { time_limit, replay }, run) else first_stop
    }

    if stop is :panic {
      traced = Attempt { time_limit: forever, replay, first_traced_call: 0 }
      stop = stop_of(traced, run) else first_stop
    }

    if stop is :memory { continue }
    if stop is not :panic { fail Ungraded { trial, reason: stop } }

    // For a plain panic, this replay has to be the last, since `grade` asks where that stopped.
    running = Trace.running() else panic("the grader itself panicked, and not the submission")
    if suspect is not none { confirm_hidden(trial, time_limit, first_stop, running, run) }

    violation: Violation = if suspect is some(kind) { :hidden(kind) } else { :panicked }
    fail Breach {
      call_number: running.call_number,
      call: running.call,
      violation,
      is_in_check: running.is_in_check,
    }
  }

  fail Ungraded { trial, reason: :memory }
}

// That a call hid a misstep also rests on stops that weren't panics, and those may have been the
// machine's doing. So they have to come again, in that very call or check, or there's no grade.
fn confirm_hidden(
  trial: Trial,
  time_limit: Duration,
  first_stop: StopReason,
  running: RunningCall,
  run: fn(Attempt) -> Outcome fails Breach | StopReport,
) {
  // The first stop may have come just before a call that does return. With time to spare, that
  // call fails here with its own breach.
  if first_stop is not :panic {
    patient = Attempt { time_limit: time_limit * 2, first_traced_call: running.call_number }
    stop = stop_of(patient, run) else first_stop
    if Trace.running() != running { fail Ungraded { trial, reason: stop } }
  }

  // If the first replay was really short of memory, the panic may be the submission's own.
  unsuspecting = Attempt {
    time_limit: forever,
    replay: Replay { suspect: none },
    first_traced_call: running.call_number,
  }

  if stop_of(unsuspecting, run) != :memory or Trace.running() != running {
    fail Ungraded { trial, reason: :memory }
  }
}

// Afterward, Trace has the call that was stopped, if that was traced.
fn stop_of(attempt: Attempt, run: fn(Attempt) -> Outcome fails Breach | StopReport) -> StopReason? {
  Trace.set_running(none)
  _ = run(attempt) catch StopReport(report) { return report.reason }
  none
}

fn run_isolated(
  trial: Trial,
  submission: Submission,
  options: Options,
  attempt: Attempt,
) -> Outcome {
  limits = tasks.Limits { cpu: :total(attempt.time_limit), memory: options.memory_per_trial() }
  tasks.isolated(limits, f: () => run_trial(trial, submission, options, attempt))
}

fn run_trial(trial: Trial, submission: Submission, options: Options, attempt: Attempt) -> Outcome {
  // No workload or probe hides a breach, or makes one up.
  claim fails == has_found_breach()

  // A workload is as long as the course says, or else long enough for its region.
  claim before workloads.run(_, _, _, requests) {
    if options.requests is some(given) {
      requests == given
    } else {
      requests % 50_000 == 0 and 0 <= requests / 50_000 * (1 << 20) - options.region_size < 1 << 20
    }
  }

  max_accesses = options.accesses_per_call()
  var referee = Referee.start(
    submission, options.region_size, max_accesses, attempt.replay, attempt.first_traced_call,
    options.heap_checks,
  )
  match trial {
    :workload(workload) => {
      counts = workloads.run(workload, edit referee, options.seed, options.requests_per_workload())
      :run(Run { workload, counts })
    }
    :probe(technique) => :finding(probes.probe(technique, edit referee))
    :larger_probe(technique) => :finding(probes.probe(technique, edit referee, :larger))
    :buddy_probe(scale) => :finding(probes.probe_buddies(edit referee, scale))
  }
}
