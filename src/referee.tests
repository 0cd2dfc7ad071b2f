import ./probes { Scale, Technique }
import ./region { Access, Stopped }
import ./samples
import ./workloads { Workload }

const region_size = 1 << 16
const strict = Conditions { region_size, max_accesses_per_call: 100 }

// What a scripted allocator does in one call: an optional access, and then its answer.
data Move { access: Access? = none, hides_failure: Bool = false, answer: Int? = none }

fn play(edit region: Region, move: Move) -> Int? {
  if move.access is some(access) {
    touch(edit region, access) catch e {
      if not move.hides_failure { fail e }
    }
  }

  move.answer
}

fn touch(edit region: Region, access: Access) {
  match (access.is_write, access.width) {
    (true, 1) => region.store8(access.address, 0)
    (true, _) => region.store64(access.address, 0)
    (false, 1) => _ = region.load8(access.address)
    (false, _) => _ = region.load64(access.address)
  }
}

fn scripted_set_up(edit region: Region, move: Move) { _ = play(edit region, move) }

fn scripted_allocate(edit region: Region, _size: Int, _alignment: Int, move: Move) -> Int? {
  play(edit region, move)
}

fn scripted_free(edit region: Region, _address: Int, move: Move) { _ = play(edit region, move) }

fn scripted(move: Move) -> Submission {
  Submission {
    set_up: scripted_set_up(_, move),
    allocate: scripted_allocate(_, _, _, move),
    free: scripted_free(_, _, move),
  }
}

fn new_referee() -> Referee { Referee.start(scripted(Move {}), strict) }

fn Referee.place(edit self, slot: Size, address: Int, size: Size, alignment: Size = 1) -> Block? {
  @submission = scripted(Move { answer: address })
  @allocate(slot, Request { size, alignment })
}

fn write_at(address: Int) -> Access { Access { is_write: true, address, width: 8 } }

test "blocks may touch each other and both ends of the region" {
  var referee = new_referee()
  expect referee.place(0, 0, 100) succeeds
  expect referee.place(1, 101, region_size - 101) succeeds
  expect referee.place(2, 100, 1) == Block { address: 100, size: 1, call_number: 3 }
  expect referee.finish().peak_live_bytes == region_size
}

test "a block outside the region is a breach" {
  address = each(Int.min_value(), -1, region_size - 7, Int.max_value())
  var referee = new_referee()
  expect referee.place(0, address, 8) fails Breach { violation: :block_outside(_), .. }
}

test "an overlap names the lowest block that it hits" {
  var referee = new_referee()
  _ = referee.place(0, 300, 10)
  _ = referee.place(1, 200, 10)
  message = {
    _ = referee.place(2, 0, 1000, 8)
    ""
  } catch breach {
    "{breach}"
  }

  expect message
    == "Call 3, allocate(size 1000, alignment 8), returned 0, which overlaps the block"
      + " at 200..210 from call 2"
}

test "damage is a breach even if the allocator catches the failure" {
  var referee = new_referee()
  _ = referee.place(0, 200, 10)
  _ = referee.place(1, 210, 10)
  referee.submission = scripted(Move { access: write_at(203), hides_failure: each(false, true) })
  message = {
    referee.free(0)
    ""
  } catch breach {
    "{breach}"
  }

  expect message
    == "Call 3, free(200), wrote 8 bytes at 203, damaging the block at 210..220 from call 2"
}

test "set_up is checked too" {
  expect Referee.start(scripted(Move { access: write_at(-8) }), strict) fails Breach {
    call_number: 0,
    call: :set_up,
    violation: :access_outside(_),
    is_in_check: false,
  }
}

fn peek(edit region: Region, _size: Int, _alignment: Int) -> Int? { Int(region.load8(5)) * 8 }

test "a returned block is filled with its pattern" {
  var referee = new_referee()
  _ = referee.place(0, 0, 8)
  referee.submission.allocate = peek
  expect referee.allocate(1, Request { size: 1, alignment: 1 })?.address == 0x79 * 8
}

// A small world, with addresses on both sides of the region's start, so that things often collide.
type Spot = Int where -4 <= it < 140
type SlotNumber = Int where 0 <= it < 4
type SmallSize = Int where 1 <= it <= 70
type Shift = Int where 0 <= it <= 2
data Touch { is_write: Bool, at: Spot, is_wide: Bool, hides_failure: Bool }
data Step { slot: SlotNumber, size: SmallSize, shift: Shift, touch: Touch?, answer: Spot? }

// The rules, written plainly over a list of live blocks.
fn model_violation(live: [Block], access: Access?, request: Request, answer: Int?) -> Violation? {
  if access is some(made) {
    if made.address < 0 { return :access_outside(made) }
    if made.is_write and model_owner(live, made.address, made.width) is some(block) {
      return :damage(made, block)
    }
  }

  address = try answer
  if address < 0 { return :block_outside(address) }
  if address % request.alignment != 0 { return :misaligned(address) }
  :overlap(address, try model_owner(live, address, request.size))
}

fn model_owner(live: [Block], address: Int, size: Int) -> Block? {
  for byte in address..address + size {
    for block in live {
      if block.address <= byte < block.address + block.size { return block }
    }
  }

  none
}

test "it agrees with a plain list of blocks on the first breach and the counts" (
  steps: List<Step>,
) {
  var referee = new_referee(), live = Map<Int, Block>(), counts = Counts {}
  for index, step in steps {
    access = step.touch.map(made => Access {
      is_write: made.is_write,
      address: made.at,
      width: if made.is_wide { 8 } else { 1 },
    })

    request = Request { size: step.size, alignment: 1 << step.shift }
    freed = live.swap_remove(step.slot)
    answer: Int? = if freed is none and step.answer is some(spot) { spot } else { none }
    call: Call = if freed is some(block) { :free(block) } else { :allocate(request) }
    expected = model_violation(live.values(), access, request, answer)

    hides_failure = step.touch?.hides_failure else false
    referee.submission = scripted(Move { access, hides_failure, answer })
    {
      if freed is none { _ = referee.allocate(step.slot, request) } else { referee.free(step.slot) }
    } catch breach {
      expect breach.call_number == index + 1
        and breach.call == call
        and breach.violation == expected
      return
    }

    expect expected is none
    if freed is none {
      counts.requests += 1
      counts.requested_bytes += step.size
    }

    if answer is some(address) {
      live[step.slot] = Block { address, size: step.size, call_number: index + 1 }
      counts.served += 1
      counts.served_bytes += step.size
      counts.footprint = 4096
    }

    if access is some(made) {
      counts.accesses += 1
      counts.bytes_touched += made.width
      if made.is_write { counts.footprint = 4096 } else { counts.request_loads += 1 }
    }

    expect referee.layout().map(held => held.block)
      == live.values().sorted_by(block => block.address)
    counts.peak_live_bytes =
      max(counts.peak_live_bytes, live.values().sum(block => Int(block.size)))
  }

  referee.submission = scripted(Move {})
  expect referee.finish() == counts
}

// What a scripted resize does, in this order: copies some bytes, flips a bit, and makes its move.
data Resizing { move: Move, copied: Int = 0, flipped: Int? = none }

fn scripted_resize(
  edit region: Region,
  address: Int,
  _old_size: Int,
  _new_size: Int,
  _alignment: Int,
  script: Resizing,
) -> Int? {
  target = script.move.answer else address
  bytes = List.filled_by(script.copied, at => region.load8(address + at))
  for at, byte in bytes { region.store8(target + at, byte) }
  if script.flipped is some(at) { region.store8(target + at, region.load8(target + at) ^ 1) }
  play(edit region, script.move)
}

// Returns the violation, if there is one.
fn Referee.try_resize(edit self, size: Size, script: Resizing, alignment: Size = 1) -> Violation? {
  @submission.resize = scripted_resize(_, _, _, _, _, script)
  _ = @resize(0, Request { size, alignment }) catch breach { return breach.violation }
  none
}

const resized = Block { address: 200, size: 20, call_number: 1 }
const neighbor = Block { address: 300, size: 10, call_number: 2 }

fn with_two_blocks() -> Referee {
  var referee = new_referee()
  for slot, block in [resized, neighbor] { _ = referee.place(slot, block.address, block.size) }
  referee
}

test "a resize fails just for a byte that it had to keep, whether it stays, moves or refuses" {
  answer: Int? = each(none, some(200), some(195), some(203), some(400))
  size = each(1, 13, 20, 31)
  flipped = each(0..33)
  kept = if answer is none { 20 } else { min(20, size) }
  var referee = with_two_blocks()
  violation = referee.try_resize(size, Resizing { move: Move { answer }, copied: kept, flipped })
  expect violation == if flipped < kept { some(:changed_contents(answer, flipped)) } else { none }
}

test "a copy that stops short is found at its first missing byte" {
  copied = each(0..20)
  var referee = with_two_blocks()
  expect referee.try_resize(30, Resizing { move: Move { answer: 400 }, copied })
    == :changed_contents(400, copied)
}

test "a resize's contents are checked after every other promise" {
  (move, violation) = each(
    (
      Move { access: write_at(296), hides_failure: true },
      Violation.damage(write_at(296), neighbor),
    ),
    (Move { answer: region_size - 29 }, Violation.block_outside(region_size - 29)),
    (Move { answer: 281 }, Violation.misaligned(281)),
    (Move { answer: 280 }, Violation.overlap(280, neighbor)),
  )
  var referee = with_two_blocks()
  expect referee.try_resize(30, Resizing { move, flipped: 0 }, alignment: 8) == violation
}

test "what an earlier resize left at a place doesn't pass for a copy" {
  var referee = with_two_blocks()
  expect referee.try_resize(20, Resizing { move: Move { answer: 400 }, copied: 20 }) is none
  expect referee.try_resize(20, Resizing { move: Move { answer: 200 } })
    == :changed_contents(200, 0)
}

test "a refused block is live again where it was, and a moved one only where it went" {
  var refused = with_two_blocks(), moved = with_two_blocks()
  expect refused.resize(0, Request { size: 30, alignment: 1 }) is none
  expect refused.place(2, 219, 1) fails Breach { violation: :overlap(219, _), .. }
  expect refused.layout().map(held => held.block) == [resized, neighbor]

  expect moved.try_resize(30, Resizing { move: Move { answer: 400 }, copied: 20 }) is none
  expect moved.place(2, 200, 20) succeeds
  expect moved.layout()[2]
    == Held { slot: 0, block: Block { address: 400, size: 30, call_number: 3 } }
}

data Attempt { size: SmallSize, is_served: Bool }

test "a resize counts as a request for its new size, which replaces the old if it's served" (
  attempts: List<Attempt>,
) {
  var referee = with_two_blocks(), size = 20
  var counts = Counts {
    requests: 2,
    requested_bytes: 30,
    served: 2,
    served_bytes: 30,
    peak_live_bytes: 30,
    footprint: 4096,
  }

  for attempt in attempts {
    answer: Int? = if attempt.is_served { 200 } else { none }
    expect referee.try_resize(attempt.size, Resizing { move: Move { answer }, copied: 1 }) is none
    counts.requests += 1
    counts.requested_bytes += attempt.size
    counts.accesses += 2
    counts.bytes_touched += 2
    counts.request_loads += 1
    if attempt.is_served {
      counts.kept_bytes += min(size, attempt.size)
      size = attempt.size
      counts.served += 1
      counts.served_bytes += size
      counts.peak_live_bytes = max(counts.peak_live_bytes, size + neighbor.size)
    }
  }

  expect referee.finish() == counts
}

fn loads_once(edit region: Region) -> Bool {
  _ = region.load8(0)
  true
}

// Each of its checks makes one access, so check_usage counts them.
fn counting_checks(allocator: Submission) -> Referee {
  Referee.start(
    Submission { ..allocator, check_heap: loads_once },
    Conditions { region_size, max_accesses_per_call: 1 << 20, heap_checks: true },
  )
}

test "a workload has one check for each call, whether that's served or refused" {
  var referee = counting_checks(each(samples.bump(), samples.in_place()))
  _ = workloads.run(each(Workload.all), edit referee, seed: 0, requests: 600)
  expect referee.check_usage.accesses == referee.call_number + 1
}

test "so does a probe" {
  var referee = counting_checks(each(samples.bump(), samples.in_place()))
  _ = probes.probe(each(Technique.all), edit referee, each(Scale.all))
  expect referee.check_usage.accesses == referee.call_number + 1
}

fn sees_pattern(edit region: Region, filled: Slot) -> Bool {
  region.load64(filled.address) == filled.pattern()
}

test "a block has been filled by the time of the check, after a resize too" {
  var referee = counting_checks(scripted(Move {}))
  first = Slot { address: 200, size: 8, call_number: 1 }
  referee.submission = Submission {
    ..scripted(Move { answer: 200 }),
    check_heap: sees_pattern(_, first),
  }

  expect referee.allocate(0, Request { size: 8, alignment: 1 }) succeeds
  expect referee.try_resize(16, Resizing { move: Move {} }) is none

  referee.submission.check_heap = sees_pattern(_, Slot { address: 400, size: 16, call_number: 3 })
  expect referee.try_resize(16, Resizing { move: Move { answer: 400 }, copied: 8 }) is none
}
