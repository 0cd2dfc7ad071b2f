// The running totals that a referee keeps for a run's counts.

// What an allocator has been asked for, and what came of it.
pub type Totals {
  pub readonly requests: Int = 0,
  pub readonly requested_bytes: Int = 0,
  pub readonly refusals: Int = 0,
  pub readonly refused_bytes: Int = 0,
  live_bytes: Int = 0,
  pub readonly peak_live_bytes: Int = 0,
  pub readonly kept_bytes: Int = 0,
}

pub fn Totals.new() -> Totals { Totals {} }

// A resized block replaces one of old_size. For a new block, that's 0.
pub inline fn Totals.count_served(edit self, size: Size, old_size: Size) {
  @count_request(size)
  @kept_bytes += min(old_size, size)
  @live_bytes += size - old_size
  @peak_live_bytes = max(@peak_live_bytes, @live_bytes)
}

pub inline fn Totals.count_refused(edit self, size: Size) {
  @count_request(size)
  @refusals += 1
  @refused_bytes += size
}

pub inline fn Totals.count_freed(edit self, size: Size) { @live_bytes -= size }

inline fn Totals.count_request(edit self, size: Size) {
  @requests += 1
  @requested_bytes += size
}

// Some accesses to the region, with the bytes that they touched and how many were loads.
pub data Usage { accesses: Int = 0, bytes: Int = 0, loads: Int = 0 }

pub fn Usage.minus(self, part: Usage) -> Usage {
  Usage {
    accesses: @accesses - part.accesses,
    bytes: @bytes - part.bytes,
    loads: @loads - part.loads,
  }
}
