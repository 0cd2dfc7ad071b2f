import ./blocks { Block }
import ./breach { Breach }
import ./referee { Conditions }
import ./region { Region }
import ./samples { Habits, Outgrowing, Resizing, Skills }
import ./submission { Submission }

const lenient = Conditions { region_size: 1 << 16, max_accesses_per_call: 1 << 20 }

fn findings(
  submission: Submission,
  region_size: Int = 1 << 16,
  scale: Scale = :usual,
) -> List<Finding> {
  Technique.all.filter(technique => not technique.resizes()).map(technique => {
    var referee = Referee.start(submission, Conditions { ..lenient, region_size })
    probe(technique, edit referee, scale)
  })
}

fn evidence(submission: Submission) -> List<Evidence> {
  findings(submission).map(finding => finding.evidence())
}

fn shown_if(has_it: Bool) -> Evidence {
  if has_it { :shown } else { :missing }
}

fn evidence_of(skills: Skills) -> List<Evidence> {
  [:shown, shown_if(skills.splits), shown_if(skills.merges_lower), shown_if(skills.merges_higher)]
}

test "each technique is found missing just when it's switched off" {
  skills = Skills {
    splits: each(false, true),
    merges_lower: each(false, true),
    merges_higher: each(false, true),
  }

  expect evidence(samples.first_fit(skills)) == evidence_of(skills)
}

type SparePercent = Int where 0 <= it <= 100

// Much above this, two blocks wouldn't fit in a hole.
type SlabLimit = Int where 0 <= it <= 384

type Habit = wants_spare(SparePercent) | has_slabs(SlabLimit)

test "the findings follow an allocator's techniques, and not its choices of placement" (
  skills: Skills,
  habit: Habit,
) {
  habits = match habit {
    :wants_spare(spare_percent) => Habits { spare_percent }
    :has_slabs(slab_limit) => Habits { slab_limit }
  }

  expect evidence(samples.first_fit(skills, habits)) == evidence_of(skills)
}

fn shown_by_larger_blocks(submission: Submission, region_size: Int) -> List<Bool> {
  findings(submission, region_size, :larger).map(finding => finding.evidence() is :shown)
}

type SmallRegion = Int where 1 << 16 <= it <= 1 << 18

type GrowthKib = Int where 1 <= it <= 64

test "larger blocks never show a technique that's lacking, however the heap grows" (
  skills: Skills,
  growth_kib: GrowthKib,
  region_size: SmallRegion,
) {
  submission = samples.first_fit(skills, Habits { growth: growth_kib << 10 })
  for at, is_shown in shown_by_larger_blocks(submission, region_size) {
    expect not is_shown or evidence_of(skills)[at] is :shown
  }
}

// Without splitting, a block takes a whole extension, and the region needs six to make a hole.
test "the usual blocks show just the merging that's there, however the heap grows" (
  skills: Skills,
  growth_kib: GrowthKib,
) {
  submission = samples.first_fit(skills, Habits { growth: growth_kib << 10 })
  expect findings(submission, 1 << 19)[2..].map(finding => finding.evidence())
    == [shown_if(skills.merges_lower), shown_if(skills.merges_higher)]
}

// Whether a block is between the two neighbors of any place, and fits that place and one gap.
fn plainly_fits_one_place(block: Block, places: [Block]) -> Bool {
  any at in 1..places.size - 1 {
    places[at - 1].end() <= block.address
      and block.end() <= places[at + 1].address
      and (block.size <= places[at].address - places[at - 1].address
        or block.size <= places[at + 1].address - places[at].address)
  }
}

type Gap = Int where 0 <= it <= 4
type Gaps = List<Gap> where it.size <= 6

test "the search for a block's place agrees with trying every place" (gaps: Gaps) {
  places = List.filled_by(gaps.size, at => Block {
    address: 3 * at + gaps[..at + 1].sum(gap => Int(gap)),
    size: 3,
    call_number: 1,
  })

  layout = places.map(block => Held { slot: 0, block })
  for address in 0..45 {
    for size in 1..10 {
      block = Block { address, size, call_number: 2 }
      expect fits_one_place(block, layout) == plainly_fits_one_place(block, places)
    }
  }
}

// In the smallest region, random placement can leave room for too few of them to make a hole.
test "larger blocks show every technique that's there, wherever they're put" (
  salt: u32,
  spare_percent: SparePercent,
  growth_kib: GrowthKib,
) {
  for submission in [
    samples.buddy(),
    samples.scattered(salt),
    samples.first_fit(habits: Habits { spare_percent }),
    samples.first_fit(habits: Habits { growth: growth_kib << 10 }),
  ] {
    expect shown_by_larger_blocks(submission, 1 << 18) == [true, true, true, true]
  }
}

test "merging still shows when every larger block has a scrap beside it" {
  submission = samples.first_fit(habits: Habits { growth: each(1024, 4096) })
  expect shown_by_larger_blocks(submission, 1 << 18) == [true, true, true, true]
}

test "an allocator that won't take an exact fit still shows reuse" {
  expect evidence(samples.first_fit(habits: Habits { spare_percent: 1 }))[0] is :shown
}

test "an allocator that keeps small blocks in slabs still shows splitting" {
  expect evidence(samples.first_fit(habits: Habits { slab_limit: 256 }))[1] is :shown
}

test "a bump allocator uses no holes" {
  expect findings(samples.bump()).map(finding => (finding.holes, finding.holes_used))
    == [(32, 0), (32, 0), (12, 0), (12, 0)]
}

test "a buddy allocator has every technique, despite its padding" {
  expect evidence(samples.buddy()).all(found => found is :shown)
}

test "random placement hides no technique" (salt: u32) {
  expect evidence(samples.scattered(salt)).all(found => found is :shown)
}

fn padded(edit region: Region, size: Int, alignment: Int, inner: Submission) -> Int? {
  inner.allocate(edit region, size.round_up(3000), alignment)
}

test "padding isn't mistaken for merging" {
  inner = samples.first_fit(Skills { merges_lower: false, merges_higher: false })
  expect evidence(Submission { ..inner, allocate: padded(_, _, _, inner) })
    == [:shown, :missing, :missing, :missing]
}

// The probes' usual blocks fill these exactly.
fn tight_cells() -> Submission { samples.cells(40, cell_size: 1000) }

test "a block that fits exactly in one hole isn't mistaken for merging" {
  expect evidence(tight_cells()) == [:shown, :missing, :missing, :missing]
}

// No hole includes the first block, so only the frees at the probe's end reach this mistake.
fn strays_at_first_cell(edit region: Region, address: Int) {
  tight_cells().free(edit region, if address == 1000 { -1000 } else { address })
}

test "a probe ends by freeing every block, and checks those calls too" {
  submission = Submission { ..tight_cells(), free: strays_at_first_cell }
  var referee = Referee.start(submission, Conditions { ..lenient, max_accesses_per_call: 100 })
  expect probe(each(Technique.all), edit referee) fails Breach { violation: :access_outside(_), .. }
}

// It never reuses anything, but keeps the first page for small blocks.
fn bump_by_size(edit region: Region, size: Int, _alignment: Int) -> Int? {
  (counter, start, end) = if size < 1000 { (0, 8, 4096) } else { (4, 4096, region.size) }
  used = region.load32(counter)
  if start + used + size > end { return none }
  region.store32(counter, used + u32(size.round_up(8)))
  start + used
}

test "blocks that land outside the holes don't count" {
  expect findings(Submission { ..samples.refuser(), allocate: bump_by_size })
    .all(finding => finding.holes > 0 and finding.holes_used == 0)
}

test "the usual spacing ignores a few blocks that are close together or far apart" {
  layout = [0, 9000, 9010, 9110, 9210, 9310].map(address => Held {
    slot: 0,
    block: Block { address, size: 10, call_number: 1 },
  })

  expect usual_spacing(layout) == 100
}

test "nothing is said of an allocator that serves nothing" {
  expect evidence(samples.refuser()).all(found => found is :untested)
}

test "a larger region gets larger blocks, and no more of them" {
  expect findings(samples.bump(), 3 << 20)[0].holes == 523
}

test "half of the holes is enough" {
  expect Finding { technique: :reuse, holes: 10, holes_used: 5 }.evidence() is :shown
  expect Finding { technique: :reuse, holes: 11, holes_used: 5 }.evidence() is :missing
}

// The blocks that counted and those that could have, for growing and then for shrinking.
fn resizing_tallies(submission: Submission) -> List<(Int, Int)> {
  [Technique.growing_in_place, :shrinking_in_place].map(technique => {
    var referee = Referee.start(submission, lenient)
    finding = probe(technique, edit referee)
    expect referee.layout().is_empty()
    (Int(finding.holes_used), Int(finding.holes))
  })
}

test "growing and shrinking in place are each found just when they're switched on" {
  resizing = Resizing { grows: each(false, true), shrinks: each(false, true) }
  expect resizing_tallies(samples.in_place(resizing))
    == [(30 * Int(resizing.grows), 30), (31 * Int(resizing.shrinks), 31)]
}

// A block that moves leaves its whole place for the half-size ones.
test "moving a block never counts, wherever it goes" (salt: u32) {
  for inner in [samples.buddy(), samples.scattered(salt), tight_cells()] {
    expect resizing_tallies(samples.moving(inner)).all(((used, holes)) => used == 0 and holes > 0)
  }
}

fn keeps_its_place(
  edit _region: Region,
  address: Int,
  old_size: Int,
  new_size: Int,
  _alignment: Int,
) -> Int? {
  if new_size <= old_size { address } else { none }
}

test "a block that shrinks in place only counts if it gives up the rest" {
  expect resizing_tallies(Submission { ..samples.first_fit(), resize: keeps_its_place })
    == [(0, 30), (0, 31)]
}

fn serves_few(edit region: Region, size: Int, alignment: Int, count: Int) -> Int? {
  address = try samples.bump().allocate(edit region, size, alignment)
  if address < 1000 * count { address } else { none }
}

test "growing is only tested with a block between two holes" {
  (count, holes) = each((0, 0), (1, 0), (3, 0), (4, 0), (5, 1))
  few = Submission { ..samples.bump(), allocate: serves_few(_, _, _, count) }
  expect resizing_tallies(few)[0] == (0, holes)
}

// The pairs in which a block grew into a neighbor, and those that were asked.
fn buddy_tally(submission: Submission) -> (Int, Int) {
  var referee = Referee.start(submission, lenient)
  finding = probe_buddies(edit referee, :usual)
  expect referee.layout().is_empty()
  (Int(finding.holes_used), Int(finding.holes))
}

test "a buddy allocator grows one block of every pair, whichever of them is the lower buddy" {
  outgrowing = Outgrowing { joins_buddy: each(false, true), else_moves: each(false, true) }
  expect buddy_tally(samples.resizing_buddy(each(0, 200, 4000), outgrowing))
    == (5 * Int(outgrowing.joins_buddy), 5)
}

test "growing into a buddy is only tested with six blocks" {
  (count, pairs) = each((0, 0), (5, 0), (6, 1), (11, 1), (12, 2))
  expect buddy_tally(Submission { ..samples.bump(), allocate: serves_few(_, _, _, count) })
    == (0, pairs)
}

// A bump allocator that pads its blocks in a cycle. The word before a block has its room, and the
// region's last word counts the blocks.
fn pads_unevenly(edit region: Region, size: Int, _alignment: Int, pads: Pads) -> Int? {
  count = region.load32(region.size - 4)
  room = size + pads[count % pads.size]
  address = (try samples.bump().allocate(edit region, 8 + room, 8)) + 8
  if address + room > region.size - 4 { return none }
  region.store32(address - 4, u32(room))
  region.store32(region.size - 4, count + 1)
  address
}

fn uses_its_padding(edit region: Region, address: Int, _old: Int, size: Int, _align: Int) -> Int? {
  if size <= region.load32(address - 4) { address } else { none }
}

type Pads = List<u8> where 1 <= it.size <= 12

test "growing into its own padding isn't taken for growing into a buddy" (pads: Pads) {
  padder = Submission {
    ..samples.bump(),
    allocate: pads_unevenly(_, _, _, pads),
    resize: uses_its_padding,
  }

  expect buddy_tally(padder).0 == 0
}

fn slides_down(edit region: Region, address: Int, size: Int, _new: Int, _alignment: Int) -> Int? {
  for at in 0..size { region.store8(address - 8 + at, region.load8(address + at)) }
  address - 8
}

test "growing into the lower neighbor counts too" {
  expect buddy_tally(Submission { ..samples.bump(), resize: slides_down }) == (10, 10)
}
