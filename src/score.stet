// Turns a run's counts into marks, with whole numbers alone.

must not panic

// What an allocator was asked for in one run, and what it used.
pub data Counts {
  requests: Size = 0,
  requested_bytes: Size = 0,
  served: Size = 0,
  served_bytes: Size = 0,
  peak_live_bytes: Size = 0,

  // The size of the pages that ever held a block or were written to.
  footprint: Size = 0,
  accesses: Size = 0,
  bytes_touched: Size = 0,

  // The loads that were made after set_up. They're among the accesses, and are only used for
  // advice.
  request_loads: Size = 0,

  // The smaller of the old and new sizes, added up over the resizes that were served.
  kept_bytes: Size = 0,
}

// What a good allocator needs to allocate one block and free it. Using no more earns full marks.
pub const par_bytes = 80
pub const par_accesses = 20

pub type Percent = Int where 0 <= it <= 100

pub data Marks {
  // The share of the requests that were served, by number or by bytes, whichever is lower.
  served: Percent,

  // The most bytes that were live at once, as a share of the footprint.
  space: Percent,

  // Par, as a share of what was used.
  bytes_touched: Percent,
  accesses: Percent,
}

pub fn Counts.marks(self) -> Marks uses nothing {
  // Doing nothing uses no space and touches no bytes, but that's no achievement.
  if @served == 0 {
    return Marks { served: 0, space: 0, bytes_touched: 0, accesses: 0 }
  }

  // Copying reads and writes each kept byte. Par allows half of that, so staying in place pays.
  Marks {
    served: min(percent(@served, @requests), percent(@served_bytes, @requested_bytes)),
    space: percent(@peak_live_bytes, @footprint),
    bytes_touched: percent(par_bytes * @served + @kept_bytes, @bytes_touched),
    accesses: percent(par_accesses * @served + @kept_bytes / 8, @accesses),
  }
}

// Space is worth 60 points, and bytes touched and accesses 20 each. They're scaled by the share
// that was served, since refusing a request saves all three.
pub fn Marks.score(self) -> Percent uses nothing {
  (60 * @space + 20 * @bytes_touched + 20 * @accesses) * @served / 10_000
}

// Rounds down, so only the whole is 100.
fn percent(part: Int, whole: Size) -> Percent {
  require part >= 0
  claim (result == 100) == (part >= whole)
  claim if part < whole { result * whole <= 100 * part < (result + 1) * whole }

  if part >= whole { 100 } else { 100 * part / whole }
}

pub proof fn refusals_are_paid_for(counts: Counts) {
  spec score = counts.marks().score()

  claim score * counts.requests <= 100 * counts.served
  claim score * counts.requested_bytes <= 100 * counts.served_bytes
  claim if counts.served == 0 { score == 0 }
}

// Par grows by a byte for each kept byte, and by an access for each whole eight.
pub proof fn full_marks_need_par(counts: Counts) {
  require counts.served > 0
  claim (counts.marks().bytes_touched == 100)
    == (counts.bytes_touched <= 80 * counts.served + counts.kept_bytes)
  claim (counts.marks().accesses == 100)
    == (8 * counts.accesses <= 160 * counts.served + counts.kept_bytes)
}

pub proof fn waste_never_pays(lean: Counts, wasteful: Counts) {
  require wasteful.requests == lean.requests, wasteful.requested_bytes == lean.requested_bytes
  require wasteful.served == lean.served, wasteful.served_bytes == lean.served_bytes
  require wasteful.peak_live_bytes == lean.peak_live_bytes, wasteful.kept_bytes <= lean.kept_bytes
  require wasteful.footprint >= lean.footprint, wasteful.accesses >= lean.accesses
  require wasteful.bytes_touched >= lean.bytes_touched
  claim wasteful.marks().score() <= lean.marks().score()

  score_follows_marks(wasteful.marks(), lean.marks())
}

proof fn score_follows_marks(low: Marks, high: Marks) {
  require low.served == high.served, low.space <= high.space
  require low.bytes_touched <= high.bytes_touched, low.accesses <= high.accesses
  claim low.score() <= high.score()
}
