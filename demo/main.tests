import allocgrade { Options, Results }
import system { FakeLog, FakeStdout }

test "the demo shows a good pass, a poor pass, a failure and a pass with resizing" {
  set_time_limit(120s)
  var stdout = FakeStdout.new()
  with Console = edit stdout, Log = FakeLog.new() { main() }

  output = stdout.out.utf8_lossy()
  expect output.contains("Ada: PASSED with 72 of 100.")
    and output.contains("No technique is missing.")
  expect output.contains("Ben: PASSED with 7 of 100.")
    and output.contains("Missing technique: reuse.")
  expect output.contains("Cy: FAILED")
    and output.contains("Call 32, free(656), wrote 8 bytes at 664")
  (_, last) = output.cut_text("Di: PASSED")
  expect last is some(text)
    and text.contains("growing blocks")
    and text.contains("No technique is missing.")
}

test "the bump allocator gets the feedback that README.md shows" {
  expect "{allocgrade.grade(bump.submission())}" == """
    PASSED with 7 of 100.

    workload           score    served     space     bytes  accesses
    small blocks          16        30        24       100       100
    mixed blocks           0         2        18        55        55
    shifting sizes         6        13        22       100       100

    It refused 125,307 requests, which lowers the score.
    Missing technique: reuse. With the region full, 0 of 523 freed blocks were used again.
    """
}

type ExtraBytes = Int where 0 <= it <= 70_000

test "free lists show every technique, with any seed and region size" (
  seed: Int,
  extra: ExtraBytes,
) {
  options = Options { region_size: (1 << 16) + extra, requests: 300, seed }
  :passed(results) = allocgrade.grade(free_lists.submission(), options) else panic("it's valid")
  expect results.findings.all(finding => finding.evidence() is :shown)
  expect results.runs.all(run => run.counts.served == 300)
}

// Up to 4 MiB, in steps small enough to fall between whole MiBs.
type ExtraSteps = Int where 0 <= it <= 63

test "left to the defaults, never reusing memory scores badly in a region of any size" (
  seed: Int,
  steps: ExtraSteps,
) {
  set_time_limit(120s)
  options = Options { region_size: (1 + steps) << 16, seed }
  :passed(results) = allocgrade.grade(bump.submission(), options) else panic("it's valid")
  expect results.runs.all(run => run.counts.requested_bytes > 2 * options.region_size)
  expect results.score() < 10
}

const resizing = Options { resizing: true }

// The lines that follow the table of marks.
fn advice_for(results: Results) -> List<Text> {
  text = "{allocgrade.Grade.passed(results)}"
  text.lines()[4 + results.runs.size..].map(line => "{line}")
}

const missing_both: List<Text> = [
  "Missing technique: growing in place. With both neighbors free, 0 of 518 blocks grew where they were.",
  "Missing technique: shrinking in place. With the region full, 0 of 519 blocks shrank where they were and gave up the rest.",
]

test "free lists with no resize refuse every one" {
  :passed(results) = allocgrade.grade(free_lists.submission(), resizing) else panic("it's valid")
  expect results.score() == 54
  expect results.runs.map(run => Int(run.counts.marks().score())) == [83, 69, 65, 0]
  expect advice_for(results)
    == ["It refused 49,488 requests, which lowers the score."] + missing_both
}

fn panics(edit _region: Region, _address: Int, _old: Int, _new: Int, _alignment: Int) -> Int? {
  panic("it's never called")
}

test "with resizing off, a resize is never called" {
  grade = allocgrade.grade(Submission { ..free_lists.submission(), resize: panics })
  expect grade.score() == 72 and grade == allocgrade.grade(free_lists.submission())
}

test "free lists that always move a block get half marks for copying, and lack both techniques" {
  set_time_limit(120s)
  mover = Submission { ..free_lists.submission(), resize: free_lists.move_block }
  :passed(results) = allocgrade.grade(mover, resizing) else panic("it's valid")
  expect advice_for(results) == missing_both
  marks = results.runs[3].counts.marks()
  expect (marks.bytes_touched, marks.accesses, marks.score()) == (50, 50, 66)
}

test "free lists that resize in place show both techniques, and score more" {
  set_time_limit(120s)
  :passed(results) = allocgrade.grade(free_lists.with_resize(), resizing) else panic("it's valid")
  expect advice_for(results) == ["No technique is missing."]
  expect results.findings[4..].map(found => (found.holes_used, found.holes))
    == [(518, 518), (519, 519)]
  expect results.runs[3].counts.marks().score() == 77
}

test "they show every technique and serve every request, with any seed and region size" (
  seed: Int,
  extra: ExtraBytes,
) {
  options = Options { ..resizing, region_size: (1 << 16) + extra, requests: 300, seed }
  :passed(results) = allocgrade.grade(free_lists.with_resize(), options) else panic("it's valid")
  expect advice_for(results) == ["No technique is missing."]
}

fn readme_resize(
  edit region: Region,
  address: Int,
  old_size: Int,
  new_size: Int,
  alignment: Int,
) -> Int? {
  if new_size <= old_size { return address }
  moved = try free_lists.allocate(edit region, new_size, alignment)
  for at in 0..old_size { region.store8(moved + at, region.load8(address + at)) }
  free_lists.submission().free(edit region, address)
  moved
}

test "the resize that README.md shows passes, and lacks both techniques" {
  submission = Submission { ..free_lists.submission(), resize: readme_resize }
  :passed(results) =
    allocgrade.grade(submission, Options { ..resizing, requests: 3000 }) else panic("it's valid")
  expect advice_for(results) == missing_both
}

const checking = Options { requests: 1000, heap_checks: true }

test "free lists pass their own check, with every count as it is without it" {
  set_time_limit(120s)
  grade = allocgrade.grade(free_lists.submission(), checking)
  :passed(results) = grade else panic("it's valid")
  expect results.score() == 67
  expect results.runs.map(run => Int(run.counts.marks().score())) == [70, 68, 63]
  expect advice_for(results) == ["No technique is missing."]
  expect grade == allocgrade.grade(free_lists.submission(), Options { requests: 1000 })
}

test "their check changes nothing with resizing either, with any seed and region size" (
  seed: Int,
  extra: ExtraBytes,
) {
  options = Options { ..resizing, region_size: (1 << 16) + extra, requests: 300, seed }
  expect allocgrade.grade(free_lists.with_resize(), Options { ..options, heap_checks: true })
    == allocgrade.grade(free_lists.with_resize(), options)
}

// It marks the closing tag as free for one size. That's only read when the next chunk is freed.
fn spoils_a_tag(edit region: Region, size: Int, alignment: Int) -> Int? {
  address = try free_lists.allocate(edit region, size, alignment)
  if size == 96 {
    room = region.load32(address - 4) - 1
    region.store32(address + room - 8, room)
  }

  address
}

test "their check names the call that spoiled a tag, and not a later one that met it" {
  spoiler = Submission { ..free_lists.submission(), allocate: spoils_a_tag }
  expect allocgrade.grade(spoiler) is :failed(late) and late.breach.call_number > 100
  expect "{allocgrade.grade(spoiler, checking)}".ends_with(
    "The check after call 1, allocate(size 96, alignment 8), found a problem."
  )
}

fn readme_check(edit region: Region) -> Bool {
  top = Int(region.load32(0))
  4 <= top <= region.size
}

fn loses_the_top(edit region: Region, _address: Int) { region.store32(0, 0) }

test "the check that README.md shows passes, and gives the feedback there when the top is lost" {
  checked = Submission { ..bump.submission(), check_heap: readme_check }
  options = Options { heap_checks: true }
  expect allocgrade.grade(checked, options).score() == 7
  expect "{allocgrade.grade(Submission { ..checked, free: loses_the_top }, options)}".ends_with(
    "The check after call 32, free(656), found a problem."
  )
}
