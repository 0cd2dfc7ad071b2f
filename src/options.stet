// What a course can choose, and what it gets if it doesn't.

import ./region { RegionSize }

pub type RequestCount = Size where it >= 1

// An option that's none has a default that grows with the region. Those are the methods below.
pub data Options {
  region_size: RegionSize = 1 << 20,

  // The number of requests that each workload makes.
  requests: RequestCount? = none,
  seed: Int = 0,

  // A call that needs more fails, stuck or just slow.
  max_accesses_per_call: Size? = none,

  // The processor time for each trial.
  time_limit: Duration? = none,

  // The memory that a trial may use outside its region.
  memory_limit: Size = 256 << 20,

  // Adds the trials that resize blocks. Without it, a submission's resize is never called.
  resizing: Bool = false,

  // Runs a submission's check_heap after every call, which is slow. Without it, that's never run.
  heap_checks: Bool = false,
}

// The default is 50,000 for each MiB, rounded up, since a workload that ends sooner can be served
// without reusing anything.
internal fn Options.requests_per_workload(self) -> RequestCount {
  @requests else (50_000 * @region_size.ceil_div(1 << 20))
}

// The default is 16 for each byte.
internal fn Options.accesses_per_call(self) -> Size {
  @max_accesses_per_call else (16 * @region_size)
}

// The default is 60 s for each 256 MiB, rounded up, to keep up with the default number of requests.
internal fn Options.time_per_trial(self) -> Duration {
  @time_limit else (60s * @region_size.ceil_div(256 << 20))
}

// The region and the records of its blocks take less than twice the region's size.
internal fn Options.memory_per_trial(self) -> Int { 2 * @region_size + @memory_limit }
