test "by default, each trial has 60 s for each 256 MiB, rounded up" {
  (region_size, time) =
    each((1 << 16, 60s), (256 << 20, 60s), ((256 << 20) + 1, 120s), (1 << 30, 240s))
  expect Options { region_size }.time_per_trial() == time
  expect Options { region_size, time_limit: 2s }.time_per_trial() == 2s
}

test "in any region, the default time is the fewest minutes that allow one for each 256 MiB" (
  region_size: RegionSize,
  resizing: Bool,
  requests: RequestCount?,
) {
  ms = Options { region_size, resizing, requests }.time_per_trial().ms()
  expect ms % 60_000 == 0
  expect 0 <= ms / 60_000 * (256 << 20) - region_size < 256 << 20
}

test "a course's own time limit is used as it is, even if it's the same as a default" (
  region_size: RegionSize,
  ms: u32,
) {
  for time_limit in [Duration.from_ms(ms), 60s, forever] {
    expect Options { region_size, time_limit }.time_per_trial() == time_limit
  }
}
