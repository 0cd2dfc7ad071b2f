import runtime
import sim
import ./faults { Ending, Fault, faulty }
import ./submission { Request }

// The machine stops an attempt before it reaches the fault.
data Cut { limit: Limit, is_in_a_call: Bool = false }

type Limit = time | memory

type Verdict = passed | failed(Breach) | ungraded

// The first cut is for the first attempt, and so on.
fn verdict_on(fault: Fault, cuts: [Cut?]) -> Verdict {
  sim.allow_panics(16)
  trial = Trial.workload(:small_blocks)
  options = Options {
    region_size: 1 << 16,
    requests: 2,
    max_accesses_per_call: 10,
    memory_limit: 1 << 20,
    heap_checks: fault.is_in_check,
  }

  var attempts = 0
  with Trace = Recorder {} {
    _ = settle(trial, options.time_per_trial(), attempt => {
      attempts += 1
      if attempts <= cuts.size and cuts[attempts - 1] is some(cut) {
        if cut.is_in_a_call { Trace.set_running(call_before(fault)) }

        fail report_of(cut.limit)
      }

      run_isolated(trial, faulty(fault), options, attempt)
    }) catch e {
      return if e is Breach(breach) { :failed(breach) } else { :ungraded }
    }
  }

  :passed
}

// A check has the same number as the call before it, and mustn't be mistaken for that.
fn call_before(fault: Fault) -> RunningCall {
  if not fault.is_in_check { return RunningCall { call_number: 0, call: :set_up } }
  RunningCall { call_number: 1, call: :allocate(Request { size: 96, alignment: 8 }) }
}

fn report_of(limit: Limit) -> StopReport {
  StopReport {
    reason: if limit is :time { :cpu } else { :memory },
    had_side_effect: false,
    out_of_shared_memory: false,
    code: none,
    in_change: false,
    progress: 0,
  }
}

test "when a panic is reported, it's still the runtime's last stop" {
  fault = Fault { misstep: none, ending: :panics, is_in_check: each(false, true) }
  first_cut = each(none, some(Cut { limit: :time }), some(Cut { limit: :memory }))
  expect verdict_on(fault, [first_cut]) is :failed(Breach { violation: :panicked, .. })
  expect runtime.last_stop() is some(stop) and stop.message == "this is meant to happen"
}

test "a trial that's cut off just short of a misstep isn't said to have hidden it" {
  expect verdict_on(Fault { misstep: :outside, ending: :passes_it_on }, [Cut { limit: :time }])
    is :failed(Breach { violation: :access_outside(_), .. })
}

test "a replay that's short of memory doesn't turn a panic into a misstep" {
  expect verdict_on(Fault { misstep: none, ending: :panics }, [none, Cut { limit: :memory }])
    is :ungraded
}

test "cutting off any one or two attempts leaves the verdict as it was, or gives none" {
  set_time_limit(120s)
  misstep = each([none] + MisstepKind.all.map(kind => some(kind)))
  ending = each(Ending.passes_it_on, :panics, :runs_out_of_memory)
  fault = Fault { misstep, ending, is_in_check: each(false, true) }
  cut = Cut { limit: each(Limit.all), is_in_a_call: each(false, true) }
  last = each(0..8)
  first = each(0..=last)
  cuts = List.filled_by(8, at => if at == first or at == last { some(cut) } else { none })
  verdict = verdict_on(fault, cuts)
  expect verdict is :ungraded or verdict == verdict_on(fault, [])
}

test "no mix of cuts changes a verdict into another" (fault: Fault, cuts: List<Cut?>) {
  verdict = verdict_on(fault, cuts)
  expect verdict is :ungraded or verdict == verdict_on(fault, [])
}
