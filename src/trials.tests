import ./grades { Failure }
import ./region { Region }
import ./samples { Habits, Outgrowing, Resizing, Skills }

fn results_of(submission: Submission) -> Results {
  run_all(submission, Options { region_size: 1 << 16, requests: 1 })
}

fn tallies(submission: Submission) -> List<(Int, Int)> {
  results_of(submission).findings.map(finding => (Int(finding.holes_used), Int(finding.holes)))
}

// The usual blocks make 31 or 12 holes, and the larger ones 3 or 1.
test "a second try's finding is kept just when it alone shows the technique" {
  expect tallies(samples.first_fit()) == [(31, 31), (31, 31), (12, 12), (12, 12)]
  expect tallies(samples.with_slabs(512, Skills { merges_lower: false }))
    == [(31, 31), (3, 3), (0, 12), (12, 12)]
}

test "a technique that was untested gets a second try too" {
  only_large = samples.first_fit(habits: Habits { slab_limit: 1000 })
  expect tallies(only_large) == [(3, 3), (3, 3), (1, 1), (1, 1)]
}

test "growing and shrinking in place get a second try too" {
  only_large = samples.in_place(Resizing { least_size: 4000 })
  results = run_all(only_large, Options { region_size: 1 << 16, requests: 1, resizing: true })
  expect results.findings[4..] == [
    Finding { technique: :growing_in_place, holes: 2, holes_used: 2 },
    Finding { technique: :shrinking_in_place, holes: 3, holes_used: 3 },
  ]
}

// It's the inner allocator, but returns a misaligned address for each of these sizes.
fn misaligning(inner: Submission, sizes: [Int; 2]) -> Submission {
  Submission { ..inner, allocate: misaligns(_, _, _, inner, sizes) }
}

fn misaligns(
  edit region: Region,
  size: Int,
  alignment: Int,
  inner: Submission,
  sizes: [Int; 2],
) -> Int? {
  if sizes.has(size) { 1 } else { inner.allocate(edit region, size, alignment) }
}

test "a probe that shows its technique isn't made again" {
  expect results_of(misaligning(samples.first_fit(), [8000, 8000])) succeeds
}

// Only the first try for splitting asks for 400 bytes, and only its second for 3,200.
test "a second try comes straight after its first, before the next probe" {
  expect results_of(misaligning(samples.bump(), [400, 8000])) fails Failure {
    trial: :larger_probe(:reuse),
    ..,
  }

  expect results_of(misaligning(samples.bump(), [400, 3200])) fails Failure {
    trial: :probe(:splitting),
    ..,
  }
}

// It misaligns a block that it joins with its buddy, and perhaps one that shrinks.
fn misaligns_in_place(
  edit region: Region,
  address: Int,
  old_size: Int,
  new_size: Int,
  alignment: Int,
  inner: Submission,
  even_shrinking: Bool,
) -> Int? {
  stayed = try inner.resize(edit region, address, old_size, new_size, alignment)
  stayed + Int(new_size > old_size or even_shrinking)
}

test "the tries for buddies come last, and a promise that's broken there fails the submission" {
  (least_size, even_shrinking, trial) = each(
    (0, true, Trial.probe(:shrinking_in_place)),
    (0, false, Trial.buddy_probe(:usual)),
    (4000, false, Trial.buddy_probe(:larger)),
  )

  inner = samples.resizing_buddy(200, Outgrowing { joins_buddy: true, least_size })
  submission = Submission {
    ..inner,
    resize: misaligns_in_place(_, _, _, _, _, inner, even_shrinking),
  }

  options = Options { region_size: 1 << 16, requests: 1, resizing: true }
  _ = run_all(submission, options) catch Failure(failure) {
    expect failure.trial == trial and failure.breach.violation is :misaligned(_)
    return
  }

  panic("a misaligned block was missed")
}

// A bump allocator's second block is only ever asked to grow in a try for buddies.
fn misaligns_second(edit _region: Region, address: Int, was: Int, size: Int, _align: Int) -> Int? {
  if address == 1008 and size > was { 1 } else { none }
}

test "without reuse, there's no try for buddies" {
  submission = Submission { ..samples.bump(), resize: misaligns_second }
  options = Options { region_size: 1 << 16, requests: 1, resizing: true }
  expect run_all(submission, options) succeeds
  expect run_contained(:buddy_probe(:usual), submission, options) fails Failure { .. }
}
