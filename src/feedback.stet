// Words a grade for the student.

import ./grades { Failure, Results, Run }
import ./probes { Finding, Technique }
import ./score { par_accesses }

pub fn for_failure(failure: Failure) -> Text {
  var lines: List<Text> = [
    "FAILED in {failure.trial}.",
    "Broken promise: {failure.breach.violation.promise()}.",
    "{failure.breach}.",
  ]

  if failure.panic_place is some(place) { lines.push("It panicked at {place.file}:{place.line}.") }
  lines.join("\n")
}

pub fn for_pass(results: Results) -> Text {
  var lines: List<Text> = ["PASSED with {results.score()} of 100.", ""]
  lines.push(row("workload", ["score", "served", "space", "bytes", "accesses"]))
  for run in results.runs {
    marks = run.counts.marks()
    cells = [marks.score(), marks.served, marks.space, marks.bytes_touched, marks.accesses]
    lines.push(row(run.workload.title, cells.map(mark => "{mark}")))
  }

  lines.push("")
  lines.append(advice(results))
  lines.join("\n")
}

fn row(title: Str, cells: [Text]) -> Text {
  title.pad_end(14) + cells.map(cell => cell.pad_start(10)).join("")
}

fn advice(results: Results) -> List<Text> {
  var lines = List<Text>()
  refused = results.runs.sum(run => run.counts.requests - run.counts.served)
  if refused > 0 {
    lines.push("It refused {refused.with_noun("request", "requests")}, which lowers the score.")
  }

  for finding in results.findings {
    if finding.evidence() is :shown { continue }
    lines.push(describe(finding))

    // The other techniques build on reuse, so there's nothing more to learn from them.
    if finding.technique is :reuse { break }
  }

  if results.runs.first_where(searches_slowly) is some(run) {
    lines.push(
      "Missing technique: fast search. On {run.workload.title}, it made"
        + " {run.counts.request_loads / run.counts.requests} loads for each request, where par is"
        + " {par_accesses} accesses. Keep the free blocks in lists, by size."
    )
  }

  if lines.is_empty() { lines.push("No technique is missing.") }
  lines
}

// Walking over blocks costs far more than five times par, and no tuning of free lists does. The
// mark for accesses is no guide, since stores, set_up and refusals lower it too.
fn searches_slowly(run: Run) -> Bool {
  // Copying takes many loads too, but isn't searching.
  if run.workload.resizes { return false }
  run.counts.served > 0 and run.counts.request_loads > 5 * par_accesses * run.counts.requests
}

fn describe(finding: Finding) -> Text {
  title = finding.technique.title
  if finding.evidence() is :untested { return "It served too few blocks to be probed for {title}." }

  tally = "{finding.holes_used} of {finding.holes}"
  "Missing technique: {title}. " + match finding.technique {
    :reuse => "With the region full, {tally} freed blocks were used again."
    :splitting => "With the region full, {tally} freed blocks were shared among smaller ones."
    :merging_lower => "Of runs of neighbors freed upward, {tally} then held a larger block."
    :merging_higher => "Of runs of neighbors freed downward, {tally} then held a larger block."
    :growing_in_place => "With both neighbors free, {tally} blocks grew where they were."
    :shrinking_in_place =>
      "With the region full, {tally} blocks shrank where they were and gave up the rest."
  }
}
