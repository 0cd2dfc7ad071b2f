// Grades a class of forty, one submission after another, and prints every grade with its counts.
// The times go to standard error. To grade just one group, name it, as in `tmp/bench walkers`.

import allocgrade { Options, Region, Results, Submission }
import ../demo/bump
import ../demo/free_lists
import ./first_fit
import ./size_classes

table Group | students: Int {
  lists     | 17
  large     | 3
  walkers   | 10
  poor      | 10
}

fn main() {
  names = Env.args()
  for group in Group.all {
    if not names.is_empty() and not names.any(name => name == group.name) { continue }
    start = Clock.monotonic()
    for student in 0..group.students {
      grade = allocgrade.grade(submission(group, student), options(group, student))
      Console.print("{group} {student}: {grade}")
      if grade is :passed(results) { print_counts(results) }
    }

    Log.line("{group}: {(Clock.monotonic() - start).ms()} ms")
  }
}

fn print_counts(results: Results) {
  for run in results.runs {
    counts = run.counts
    Console.print(
      "{counts.served} of {counts.requests} blocks, {counts.served_bytes} of {counts.requested_bytes} bytes,"
        + " {counts.peak_live_bytes} live in {counts.footprint}, {counts.accesses} accesses to {counts.bytes_touched}"
    )
  }

  Console.print("Holes used: {results.findings.map(found => (found.holes_used, found.holes))}")
}

fn options(group: Group, student: Int) -> Options {
  match group {
    :lists => Options { requests: 1_000_000, seed: student }
    :large => Options { requests: 1_000_000, seed: student, region_size: 64 << 20 }
    :walkers | :poor => Options {}
  }
}

fn submission(group: Group, student: Int) -> Submission {
  match group {
    :lists | :large => match student % 2 {
      0 => free_lists.submission()
      else => size_classes.submission(student / 2 % 3)
    }
    :walkers => first_fit.submission(8 + 8 * student)
    :poor => match student % 5 {
      0 | 1 => bump.submission()
      2 => Submission { ..free_lists.submission(), allocate: ignores_alignment }
      3 => Submission { ..free_lists.submission(), allocate: falls_short }
      else => Submission { ..bump.submission(), allocate: wraps_around }
    }
  }
}

fn ignores_alignment(edit region: Region, size: Int, _alignment: Int) -> Int? {
  free_lists.allocate(edit region, size, 8)
}

fn falls_short(edit region: Region, size: Int, alignment: Int) -> Int? {
  free_lists.allocate(edit region, min(size, 4000), alignment)
}

// When the region is full, it starts again from the beginning.
fn wraps_around(edit region: Region, size: Int, alignment: Int) -> Int? {
  if Int(region.load32(0)) + size + alignment > region.size { region.store32(0, 4) }
  bump.allocate(edit region, size, alignment)
}
