import allocgrade { Options }
import system { FakeLog, FakeStdout }

test "the demo shows a good pass, a poor pass and a failure" {
  set_time_limit(120s)
  var stdout = FakeStdout.new()
  with Console = edit stdout, Log = FakeLog.new() { main() }

  output = stdout.out.utf8_lossy()
  expect output.contains("Ada: PASSED with 72 of 100.")
    and output.contains("No technique is missing.")
  expect output.contains("Ben: PASSED with 7 of 100.")
    and output.contains("Missing technique: reuse.")
  expect output.contains("Cy: FAILED")
    and output.contains("Call 32, free(656), wrote 8 bytes at 664")
}

test "the bump allocator gets the feedback that README.md shows" {
  expect "{allocgrade.grade(bump.submission())}" == """
    PASSED with 7 of 100.

    workload           score    served     space     bytes  accesses
    small blocks          16        30        24       100       100
    mixed blocks           0         2        18        55        55
    shifting sizes         6        13        22       100       100

    It refused 125,307 requests, which lowers the score.
    Missing technique: reuse. With the region full, 0 of 523 freed blocks were used again.
    """
}

type ExtraBytes = Int where 0 <= it <= 70_000

test "free lists show every technique, with any seed and region size" (
  seed: Int,
  extra: ExtraBytes,
) {
  options = Options { region_size: (1 << 16) + extra, requests: 300, seed }
  :passed(results) = allocgrade.grade(free_lists.submission(), options) else panic("it's valid")
  expect results.findings.all(finding => finding.evidence() is :shown)
  expect results.runs.all(run => run.counts.served == 300)
}

// Up to 4 MiB, in steps small enough to fall between whole MiBs.
type ExtraSteps = Int where 0 <= it <= 63

test "left to the defaults, never reusing memory scores badly in a region of any size" (
  seed: Int,
  steps: ExtraSteps,
) {
  set_time_limit(120s)
  options = Options { region_size: (1 + steps) << 16, seed }
  :passed(results) = allocgrade.grade(bump.submission(), options) else panic("it's valid")
  expect results.runs.all(run => run.counts.requested_bytes > 2 * options.region_size)
  expect results.score() < 10
}
