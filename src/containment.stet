// Runs one trial so that the submission can't crash or hang the grader. If the trial is stopped,
// replays find the call that never returned.

import tasks { StopReason, StopReport }
import ./breach { Breach, Violation }
import ./grades { Failure, Run, Trial, Ungraded }
import ./options { Options }
import ./probes { Finding }
import ./referee { Conditions, Referee, has_found_breach }
import ./region { MisstepKind, Replay }
import ./submission { Submission }
import ./tracing { Recorder, RunningCall, Trace }
import ./workloads

pub type Outcome = run(Run) | finding(Finding)

// One run of a trial.
data Attempt { time_limit: Duration, replay: Replay? = none, first_traced_call: Int? = none }

// Fails with a Failure if the submission broke a promise, or as Ungraded if it was cut off.
pub fn run_contained(trial: Trial, submission: Submission, options: Options) -> Outcome {
  claim before settle(_, time_limit, _) { time_limit == options.time_per_trial() }

  with Trace = Recorder {} {
    settle(
      trial,
      options.time_per_trial(),
      attempt => run_isolated(trial, submission, options, attempt),
    ) catch Breach(breach) {
      fail Failure { trial, breach }
    }
  }
}

// Makes as many attempts as it takes to say how a trial ends.
fn settle(
  trial: Trial,
  time_limit: Duration,
  run: fn(Attempt) -> Outcome fails Breach | StopReport,
) -> Outcome {
  run(Attempt { time_limit }) catch StopReport(report) {
    fail explain_stop(trial, time_limit, report.reason, run)
  }
}

// A stop loses the referee. So the call that never returned, and any misstep that it made first,
// are found by replays, which go the same way since a submission keeps no state.
//
// At a misstep, a replay panics if that's of the suspected kind, and otherwise stops as if memory
// had run out. The first suspects nothing, so a panic there is the submission's own.
fn explain_stop(
  trial: Trial,
  time_limit: Duration,
  first_stop: StopReason,
  run: fn(Attempt) -> Outcome fails Breach | StopReport,
) -> Breach {
  claim if succeeds and result.violation is :panicked {
    find_panic.calls.size == 1 and confirm_hidden never called
  }

  if first_stop is :canceled | :shutdown { fail Ungraded { trial, reason: first_stop } }

  if find_panic(trial, time_limit, first_stop, Replay { suspect: none }, run) is some(running) {
    return breach_in(running, :panicked)
  }

  for suspect in MisstepKind.all {
    running = find_panic(trial, time_limit, first_stop, Replay { suspect }, run) else continue
    confirm_hidden(trial, time_limit, first_stop, running, run)
    return breach_in(running, :hidden(suspect))
  }

  fail Ungraded { trial, reason: :memory }
}

// Returns the call in which a replay panics, or none if it stops for memory instead.
fn find_panic(
  trial: Trial,
  time_limit: Duration,
  first_stop: StopReason,
  replay: Replay,
  run: fn(Attempt) -> Outcome fails Breach | StopReport,
) -> RunningCall? {
  // Tracing is too slow for the time limit, so it's left until a panic shows that the trial ends.
  var stop = first_stop
  if stop is not :panic {
    stop = stop_of(Attempt { time_limit, replay }, run) else first_stop
  }

  if stop is :panic {
    traced = Attempt { time_limit: forever, replay, first_traced_call: 0 }
    stop = stop_of(traced, run) else first_stop
  }

  if stop is :memory { return none }
  if stop is not :panic { fail Ungraded { trial, reason: stop } }
  Trace.running() else panic("the grader itself panicked, and not the submission")
}

fn breach_in(running: RunningCall, violation: Violation) -> Breach {
  RunningCall { call_number, call, is_in_check } = running
  Breach { call_number, call, violation, is_in_check }
}

// That a call hid a misstep also rests on stops that weren't panics, and those may have been the
// machine's doing. So they have to come again, in that very call or check, or there's no grade.
fn confirm_hidden(
  trial: Trial,
  time_limit: Duration,
  first_stop: StopReason,
  running: RunningCall,
  run: fn(Attempt) -> Outcome fails Breach | StopReport,
) {
  // The first stop may have come just before a call that does return. With time to spare, that
  // call fails here with its own breach.
  if first_stop is not :panic {
    patient = Attempt { time_limit: time_limit * 2, first_traced_call: running.call_number }
    stop = stop_of(patient, run) else first_stop
    if Trace.running() != running { fail Ungraded { trial, reason: stop } }
  }

  // If the first replay was really short of memory, the panic may be the submission's own.
  unsuspecting = Attempt {
    time_limit: forever,
    replay: Replay { suspect: none },
    first_traced_call: running.call_number,
  }

  if stop_of(unsuspecting, run) != :memory or Trace.running() != running {
    fail Ungraded { trial, reason: :memory }
  }
}

// Afterward, Trace has the call that was stopped, if that was traced.
fn stop_of(attempt: Attempt, run: fn(Attempt) -> Outcome fails Breach | StopReport) -> StopReason? {
  Trace.set_running(none)
  _ = run(attempt) catch StopReport(report) { return report.reason }
  none
}

fn run_isolated(
  trial: Trial,
  submission: Submission,
  options: Options,
  attempt: Attempt,
) -> Outcome {
  limits = tasks.Limits { cpu: :total(attempt.time_limit), memory: options.memory_per_trial() }
  tasks.isolated(limits, f: () => run_trial(trial, submission, options, attempt))
}

fn run_trial(trial: Trial, submission: Submission, options: Options, attempt: Attempt) -> Outcome {
  // No workload or probe hides a breach, or makes one up.
  claim fails == has_found_breach()

  // A workload is as long as the course says, or else long enough for its region.
  claim before workloads.run(_, _, _, requests) {
    if options.requests is some(given) {
      requests == given
    } else {
      requests % 50_000 == 0 and 0 <= requests / 50_000 * (1 << 20) - options.region_size < 1 << 20
    }
  }

  var referee = Referee.start(submission, Conditions {
    region_size: options.region_size,
    max_accesses_per_call: options.accesses_per_call(),
    heap_checks: options.heap_checks,
    replay: attempt.replay,
    first_traced_call: attempt.first_traced_call,
  })

  match trial {
    :workload(workload) => {
      counts = workloads.run(workload, edit referee, options.seed, options.requests_per_workload())
      :run(Run { workload, counts })
    }
    :probe(technique) => :finding(probes.probe(technique, edit referee))
    :larger_probe(technique) => :finding(probes.probe(technique, edit referee, :larger))
    :buddy_probe(scale) => :finding(probes.probe_buddies(edit referee, scale))
  }
}
