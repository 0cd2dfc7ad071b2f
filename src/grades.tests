test "a cut-off for memory names both limits, in any trial" (trial: Trial) {
  expect "{Ungraded { trial, reason: :memory }}"
    == "NOT GRADED: {trial} was cut off, because it ran out of memory, at either the memory_limit or the process's own limit."
}

test "a cut-off for time names the option that set its limit" {
  expect "{Ungraded { trial: :probe(:reuse), reason: :cpu }}"
    == "NOT GRADED: the probe for reuse was cut off, because it reached the time_limit."
}
