import ./blocks { Block }
import ./breach { Breach, Violation }
import ./options { Options }
import ./region { Access, Region }
import ./samples { Habits, Outgrowing, Skills }
import ./score { Counts }
import ./submission { Request, Submission }
import ./trials

const small = Options { region_size: 1 << 16, requests: 100 }

// The probes don't depend on the workloads, so these two make few requests.
const brief = Options { requests: 20 }
const resizing = Options { region_size: 1 << 16, requests: 1, resizing: true }

fn advice_for(submission: Submission, options: Options = small) -> List<Text> {
  advice(trials.run_all(submission, options))
}

fn mentions(lines: [Text], words: Str) -> Bool { lines.any(line => line.contains(words)) }

// It also expects that no technique went untested.
fn named_as_missing(lines: [Text]) -> List<Technique> {
  expect not mentions(lines, "too few blocks")
  Technique.all.filter(technique => {
    lines.any(line => line.starts_with("Missing technique: {technique.title}."))
  })
}

test "a pass shows each workload's marks" {
  counts = Counts {
    requests: 100,
    requested_bytes: 5000,
    served: 100,
    served_bytes: 5000,
    peak_live_bytes: 3072,
    footprint: 4096,
    accesses: 4000,
    bytes_touched: 10_000,
  }

  runs: List<Run> = [
    Run { workload: :small_blocks, counts },
    Run { workload: :shifting_sizes, counts: Counts { ..counts, footprint: 8192 } },
  ]

  expect for_pass(Results { runs, findings: [] }) == """
    PASSED with 59 of 100.

    workload           score    served     space     bytes  accesses
    small blocks          71       100        75        80        50
    shifting sizes        48       100        37        80        50

    No technique is missing.
    """
}

test "each missing technique is named" {
  lines = advice_for(samples.first_fit(Skills { splits: false, merges_lower: false }))
  expect lines.size == 2
  expect lines[0]
    == "Missing technique: splitting. With the region full, 0 of 31 freed blocks were shared among smaller ones."
  expect lines[1]
    == "Missing technique: merging with the lower neighbor. Of runs of neighbors freed upward, 0 of 12 then held a larger block."

  expect advice_for(samples.first_fit(Skills { merges_higher: false }))[0].starts_with(
    "Missing technique: merging with the higher neighbor. Of runs of neighbors freed downward, 0 of 12"
  )
}

test "an allocator with slabs isn't told to add techniques that it has" {
  slabs = samples.with_slabs(each(512, 1024, 2048))
  options = Options { ..brief, region_size: each(1 << 16, 1 << 20) }
  expect named_as_missing(advice_for(slabs, options)) == []
}

test "an allocator with slabs is told of just the technique that it lacks" {
  slabs = samples.with_slabs(1024, Skills { merges_lower: false })
  options = Options { ..brief, region_size: each(1 << 16, 1 << 20) }
  expect named_as_missing(advice_for(slabs, options)) == [:merging_lower]
}

// README.md gives this limit. Splitting is probed with blocks of at most 3,200 bytes.
type SlabLimit = Int where 0 <= it < 3200

type SmallRegion = Int where 1 << 16 <= it <= 1 << 18

test "the advice names just the techniques that are lacking, whatever is kept in slabs" (
  skills: Skills,
  slab_limit: SlabLimit,
  region_size: SmallRegion,
) {
  lacking = Technique.all.filter(technique => match technique {
    :reuse | :growing_in_place | :shrinking_in_place => false
    :splitting => not skills.splits
    :merging_lower => not skills.merges_lower
    :merging_higher => not skills.merges_higher
  })

  lines = advice_for(samples.with_slabs(slab_limit, skills), Options { ..brief, region_size })
  expect named_as_missing(lines) == lacking
}

test "a technique that only still larger blocks have is named as missing" {
  expect named_as_missing(advice_for(samples.with_slabs(3199), brief)) == []
  expect named_as_missing(advice_for(samples.with_slabs(3200), brief)) == [:splitting]
  expect named_as_missing(advice_for(samples.with_slabs(8000), brief))
    == [:splitting, :merging_lower, :merging_higher]
}

test "lists by size are told to split and merge, whether or not they serve larger blocks" {
  lists = samples.powers_of_two(limit: each(1000, 1 << 20))
  options = Options { ..brief, region_size: each(1 << 16, 1 << 20) }
  expect named_as_missing(advice_for(lists, options))
    == [:splitting, :merging_lower, :merging_higher]
}

// A freed block merges with the scrap above it, and a larger block then fits in its place.
test "scraps between the larger blocks aren't mistaken for merging" {
  habits = Habits { growth: each(16 << 10, 32 << 10) }
  one_way = samples.first_fit(Skills { merges_lower: false }, habits)
  options = Options { ..brief, region_size: each(1 << 16, 1 << 20) }
  expect named_as_missing(advice_for(one_way, options)) == [:merging_lower]
}

test "nor are scraps between the usual blocks" {
  options = Options { ..brief, region_size: each(1 << 16, 1 << 20) }
  missing = [Skills { merges_lower: false }, Skills { merges_higher: false }, Skills {}].map(
    skills => {
      named_as_missing(advice_for(samples.first_fit(skills, Habits { growth: 4 << 10 }), options))
    }
  )
  expect missing == [[:merging_lower], [:merging_higher], []]
}

test "a scrap beside every block doesn't hide the merging that's there" {
  one_way = samples.first_fit(Skills { merges_higher: false }, Habits { growth: 2 << 10 })
  options = Options { ..brief, region_size: each(1 << 16, 1 << 19, 1 << 20) }
  expect named_as_missing(advice_for(one_way, options)) == [:merging_higher]
}

test "without reuse, the techniques that build on it aren't mentioned" {
  expect advice_for(samples.bump()) == [
    "It refused 21 requests, which lowers the score.",
    "Missing technique: reuse. With the region full, 0 of 32 freed blocks were used again.",
  ]
}

test "growing and shrinking in place are named last, and not at all without reuse" {
  expect advice_for(samples.first_fit(Skills { merges_lower: false }), resizing)[1..] == [
    "Missing technique: growing in place. With both neighbors free, 0 of 30 blocks grew where they were.",
    "Missing technique: shrinking in place. With the region full, 0 of 31 blocks shrank where they were and gave up the rest.",
  ]
  expect advice_for(samples.bump(), resizing)
    == ["Missing technique: reuse. With the region full, 0 of 32 freed blocks were used again."]
}

test "a buddy allocator lacks growing in place just when it never joins a buddy" {
  set_time_limit(120s)
  (region_size, score) = each((1 << 16, 36), (1 << 20, 22), (16 << 20, 24))
  kept = each(0, 200, 4000)
  joins_buddy = each(true, false)
  results = trials.run_all(samples.resizing_buddy(kept, Outgrowing { joins_buddy }), Options {
    region_size,
    requests: 1000,
    resizing: true,
  })

  if joins_buddy and kept == 200 { expect results.score() == score }
  missing = named_as_missing(advice(results))
  expect missing.has(:growing_in_place) == not joins_buddy
  expect missing.has(:shrinking_in_place)
}

// A chunk that a buddy allocator keeps for itself, of 64 to 4,096 bytes.
data KeptChunk { percent_along: PercentAlong, power: KeptPower }

type PercentAlong = Int where 0 <= it < 100
type KeptPower = Int where 6 <= it <= 12
type KeptChunks = List<KeptChunk> where it.size <= 2
type RegionPower = Int where 16 <= it <= 18

test "whether a buddy allocator lacks growing in place doesn't depend on where its blocks fall" (
  kept: KeptChunks,
  region_power: RegionPower,
  joins_buddy: Bool,
  else_moves: Bool,
) {
  region_size = 1 << region_power
  var submission = samples.resizing_buddy(0, Outgrowing { joins_buddy, else_moves })
  for chunk in kept {
    address = region_size * chunk.percent_along / 100
    submission = samples.keeping_chunk(submission, address, 1 << chunk.power)
  }

  lines = advice_for(submission, Options { ..resizing, region_size })
  expect named_as_missing(lines).has(:growing_in_place) == not joins_buddy
}

test "it's enough that larger blocks grow into their buddies" {
  outgrowing = Outgrowing { joins_buddy: true, least_size: 4000 }
  options = Options { ..resizing, region_size: each(1 << 16, 1 << 20) }
  lines = advice_for(samples.resizing_buddy(each(0, 200), outgrowing), options)
  expect not named_as_missing(lines).has(:growing_in_place)
}

test "refusing everything isn't put down to a technique" {
  expect advice_for(samples.refuser()) == [
    "It refused 300 requests, which lowers the score.",
    "It served too few blocks to be probed for reuse.",
  ]
}

test "a search of every block is named" {
  lines = advice_for(samples.first_fit(), Options { ..small, requests: 1000 })
  [line] = lines else panic("one line of advice")
  expect line.starts_with("Missing technique: fast search. On small blocks, it made 1")
}

test "a bump allocator, which never searches, isn't told to search faster" {
  lines = advice_for(samples.bump(), Options { ..small, requests: 10_000 })
  expect not mentions(lines, "fast search")
}

// The work that an allocator does. Only its loads for a request could be a search.
data Effort {
  set_up_accesses: u16,
  allocate_loads: FewAccesses,
  free_loads: FewAccesses,
  stores: u8,
  serves_once: Bool,
}

type FewAccesses = Int where 0 <= it <= 120

fn busy_set_up(edit region: Region, effort: Effort) {
  for _ in 0..effort.set_up_accesses / 2 { region.store8(0, region.load8(0)) }
}

// After that work, it's a bump allocator, which takes one more load.
fn busy_allocate(edit region: Region, size: Int, alignment: Int, effort: Effort) -> Int? {
  for _ in 0..effort.allocate_loads { _ = region.load8(0) }
  for _ in 0..effort.stores { region.store8(4, 0) }
  used = Int(region.load32(0))
  address = (8 + used).round_up(alignment)
  if address + size > region.size or (effort.serves_once and used > 0) { return none }
  region.store32(0, u32(address + size))
  address
}

fn busy_free(edit region: Region, _address: Int, effort: Effort) {
  for _ in 0..effort.free_loads { _ = region.load8(0) }
  for _ in 0..effort.stores { region.store8(4, 0) }
}

test "fast search is named just when requests take many loads, whatever else is done" (
  effort: Effort,
) {
  submission = Submission {
    set_up: busy_set_up(_, effort),
    allocate: busy_allocate(_, _, _, effort),
    free: busy_free(_, _, effort),
  }

  requests = 10
  frees = if effort.serves_once { 1 } else { requests }
  loads = requests * (effort.allocate_loads + 1) + frees * effort.free_loads
  lines = advice_for(submission, Options { ..small, requests })
  expect mentions(lines, "fast search") == (loads > 100 * requests)
}

fn advice_on(counts: Counts) -> List<Text> {
  advice(Results { runs: [Run { workload: :small_blocks, counts }], findings: [] })
}

test "fast search is missing just when it takes more than five times par" {
  expect advice_on(Counts { requests: 100, served: 100, request_loads: 10_000 })
    == ["No technique is missing."]
  expect advice_on(Counts { requests: 100, served: 100, request_loads: 10_001 })[0]
    .contains("fast search")
}

test "the loads of growing blocks aren't taken for a search" {
  counts = Counts { requests: 100, served: 100, request_loads: 1_000_000 }
  expect advice(Results { runs: [Run { workload: :growing_blocks, counts }], findings: [] })
    == ["No technique is missing."]
}

test "even one refusal is mentioned" {
  expect advice_on(Counts { requests: 100, served: 99 })
    == ["It refused 1 request, which lowers the score."]
}

const block = Block { address: 64, size: 16, call_number: 2 }
const write = Access { is_write: true, address: 79, width: 1 }

fn explained(violation: Violation) -> Text {
  breach = Breach { call_number: 9, call: :allocate(Request { size: 24, alignment: 8 }), violation }
  for_failure(Failure { trial: :probe(:splitting), breach })
}

test "a failure names its trial, its promise and its call" {
  expect explained(:damage(write, block)) == """
    FAILED in the probe for splitting.
    Broken promise: Live blocks are left alone.
    Call 9, allocate(size 24, alignment 8), wrote 1 byte at 79, damaging the block at 64..80 from call 2.
    """
}

test "each violation has its own promise and details" {
  (violation, promise, details) = each(
    (Violation.block_outside(-8), "lie inside", "returned -8, where the block doesn't fit"),
    (Violation.misaligned(12), "are aligned", "returned 12, which isn't a multiple"),
    (Violation.overlap(56, block), "never overlap", "returned 56, which overlaps the block at 64"),
    (
      Violation.access_outside(Access { is_write: false, address: -4, width: 4 }),
      "stay inside",
      "read 4 bytes at -4",
    ),
    (
      Violation.too_many_accesses(500),
      "call returns",
      "after 500 accesses (max_accesses_per_call)",
    ),
    (Violation.hidden(:on_live_block), "left alone", "wrote to a live block, caught the refusal"),
    (Violation.hidden(:outside), "stay inside", "outside the region, caught the refusal"),
    (Violation.hidden(:too_many_accesses), "call returns", "made too many accesses"),
  )

  text = explained(violation)
  expect text.lines()[1].contains(promise) and text.lines()[2].contains(details)
}
