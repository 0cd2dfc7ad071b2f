// Makes calls to one allocator on one region, and checks each of them.

import ./blocks { Block, Slot, max_slots }
import ./breach { Breach, Violation }
import ./region { Misstep, Region, RegionSize, Replay }
import ./score { Counts }
import ./submission { Call, Request, Submission }
import ./totals { Totals, Usage }
import ./tracing { RunningCall, Trace }

// What a referee holds an allocator to, and how it watches for a call that never returns.
pub data Conditions {
  region_size: RegionSize,
  max_accesses_per_call: Size,
  heap_checks: Bool = false,
  replay: Replay? = none,

  // From this call on, Trace is told which is running.
  first_traced_call: Int? = none,
}

// The caller keeps each live block in a numbered slot of its choice.
pub type Referee {
  submission: Submission,
  region: Region,
  max_accesses_per_call: Size,
  first_traced_call: Int,
  heap_checks: Bool,
  call_number: Int = 0,
  totals: Totals = Totals.new(),

  // The region counts these with the rest, so they're kept to be taken out again.
  set_up_loads: Int = 0,
  check_usage: Usage = Usage {},
}

// Whether a referee has failed any call so far.
pub spec fn has_found_breach() -> Bool {
  Referee.start failed _
    or Referee.allocate failed _
    or Referee.free failed _
    or Referee.resize failed _
}

// Makes a new region, and has the allocator set it up.
pub fn Referee.start(submission: Submission, conditions: Conditions) -> Referee {
  // set_up is called once, and judged like any other call.
  claim dispatch.calls.size == 1
  claim before dispatch(_, _, call) { call == :set_up }
  claim fails == (Referee.make_call failed _ or Referee.run_check failed _)
  claim if succeeds { result.region.misstep is none }
  claim if fails breach { breach.call == :set_up and breach.call_number == 0 }
  claim Referee.run_check.calls.size == Int(conditions.heap_checks and Referee.make_call returned _)

  var referee = Referee {
    submission,
    region: Region.new(conditions.region_size, conditions.replay),
    max_accesses_per_call: conditions.max_accesses_per_call,
    first_traced_call: conditions.first_traced_call else Int.max_value(),
    heap_checks: conditions.heap_checks,
  }

  _ = referee.make_call(:set_up)
  referee.set_up_loads = referee.region.loads()
  if conditions.heap_checks { referee.run_check(:set_up) }
  referee
}

pub fn Referee.region_size(self) -> RegionSize { @region.size }

pub fn Referee.is_empty(self, slot: Size) -> Bool { @region.live.is_empty(slot) }

// The size of the block in a slot that has been made, or 0 if it's empty.
pub fn Referee.size_in(self, slot: Size) -> Size { @region.live.slots[slot].size }

// Makes room for this many slots at once. Otherwise they're added as they're used.
pub fn Referee.make_slots(edit self, count: Size) { @region.make_slots(count) }

// Requests a block for an empty slot. Returns none if the allocator refuses.
pub inline fn Referee.allocate(edit self, slot: Size, request: Request) -> Block? {
  require @is_empty(slot)

  // Just this request is judged, and the answer is the one that was accepted.
  claim Referee.judge_allocate.calls.size == 1
  claim before Referee.judge_allocate(_, judged, asked) { judged == slot and asked == request }
  claim if succeeds {
    last Referee.judge_allocate returned accepted and result == accepted
  }

  // With heap_checks, a call that kept its promises is checked once. No breach is hidden or made
  // up.
  claim Referee.run_check.calls.size == Int(old @heap_checks and Referee.judge_allocate returned _)
  claim before Referee.run_check(_, call) {
    Referee.judge_allocate returned _ and call == :allocate(request)
  }

  claim fails == (Referee.judge_allocate failed _ or Referee.run_check failed _)

  block = @judge_allocate(slot, request)
  if @heap_checks { @run_check(:allocate(request)) }
  block
}

// Frees the block in a slot. A slot whose request was refused has none, and then nothing happens.
pub inline fn Referee.free(edit self, slot: Size) {
  claim Referee.judge_free.calls.size == 1
  claim before Referee.judge_free(_, judged) { judged == slot }

  claim Referee.run_check.calls.size
    == Int(old @heap_checks and not (old self).is_empty(slot) and Referee.judge_free returned _)
  claim before Referee.run_check(_, call) {
    Referee.judge_free returned _ and call == :free((old @region).live.at(slot).block())
  }

  claim fails == (Referee.judge_free failed _ or Referee.run_check failed _)

  freed = @judge_free(slot) else return
  if @heap_checks { @run_check(:free(freed)) }
}

// Asks for the block in a slot to have a new size, with the alignment that it was allocated with.
// Returns none if the allocator refuses, and then the block stays where it was.
pub inline fn Referee.resize(edit self, slot: Size, request: Request) -> Block? {
  require not @is_empty(slot)
  claim Referee.judge_resize.calls.size == 1
  claim before Referee.judge_resize(_, judged, asked) { judged == slot and asked == request }
  claim if succeeds {
    last Referee.judge_resize returned accepted and result == accepted
  }

  claim Referee.run_check.calls.size == Int(old @heap_checks and Referee.judge_resize returned _)
  claim before Referee.run_check(_, call) {
    Referee.judge_resize returned _
      and call == :resize((old @region).live.at(slot).block(), request)
  }

  claim fails == (Referee.judge_resize failed _ or Referee.run_check failed _)

  block = @region.live.slots[slot].block()
  resized = @judge_resize(slot, request)
  if @heap_checks { @run_check(:resize(block, request)) }
  resized
}

// Each judge_ method makes one call, holds it to its promises, and updates the blocks and counts.

inline fn Referee.judge_allocate(edit self, slot: Size, request: Request) -> Block? {
  require @is_empty(slot)

  // A block is accepted only if it's what was asked for, and misses every other live block.
  claim if succeeds { @region.misstep is none }
  claim if succeeds and result is some(block) {
    block.size == request.size
      and block.address % request.alignment == 0
      and block.address + block.size <= @region.size
      and block == @region.live.at(slot).block()
      and every other, held in @region.live.slots {
        other == slot or not held.hits(block.address, block.end())
      }
  }

  // The allocator is asked once, and what it returned is what's judged.
  claim dispatch.calls.size == 1
  claim before dispatch(_, _, call) { call == :allocate(request) }
  claim if succeeds {
    not last dispatch returned _ or last dispatch returned answer and answer == result?.address
  }

  // It's failed only for a promise that it broke, and a misstep comes first.
  claim if fails breach {
    @is_current(breach, :allocate(request))
      and if @region.misstep is some(misstep) {
        @names(breach.violation, misstep)
      } else {
        last dispatch returned some(address)
          and is_flaw_of(breach.violation, @region, request, address)
      }
  }

  @call_number += 1
  address = @make_call(:allocate(request)) else {
    @totals.count_refused(request.size)
    return none
  }

  // No method that an allocator can call fills a slot, but a proof can't follow its code.
  if not @is_empty(slot) { panic("a slot was filled during an allocator's call") }
  @check_place(:allocate(request), request, address)
  block = @accept(slot, request, address)
  @totals.count_served(request.size, old_size: 0)
  block
}

// Fails if the address that a call returned breaks a promise.
inline fn Referee.check_place(self, call: Call, request: Request, address: Int) {
  claim never panics
  claim succeeds == is_valid_place(@region, request, address)

  if find_flaw(@region, request, address) is some(flaw) {
    @reject_block(flaw, call, request, address)
  }
}

// Makes a block live at the address that the allocator returned.
inline fn Referee.accept(edit self, slot: Size, request: Request, address: Int) -> Block {
  require slot < max_slots
  proved require @is_empty(slot), is_valid_place(@region, request, address)
  claim never panics
  claim @region.live.at(slot).block() == result
    and @region.live.keeps_others(old @region.live, slot)

  filled = Slot { address: u32(address), size: u32(request.size), call_number: @call_number }
  @region.occupy(slot, filled)
  filled.block()
}

// Returns the block that was freed, if the slot had one.
inline fn Referee.judge_free(edit self, slot: Size) -> Block? {
  claim if succeeds and not (old self).is_empty(slot) { @region.misstep is none }

  // The allocator is given just that block back, and is failed only for a misstep.
  claim before dispatch(_, region, call) {
    call == :free((old @region).live.at(slot).block())
      and region.live.is_empty(slot)
      and region.live.keeps_others(old @region.live, slot)
  }

  claim dispatch.calls.size == Int(not (old self).is_empty(slot))
  claim if fails breach {
    @is_current(breach, :free((old @region).live.at(slot).block()))
      and @region.misstep is some(misstep)
      and @names(breach.violation, misstep)
  }

  if @is_empty(slot) { return none }
  freed = @region.vacate(slot)
  @totals.count_freed(freed.size)
  @call_number += 1
  _ = @make_call(:free(freed))
  freed
}

simd fn Referee.judge_resize(edit self, slot: Size, request: Request) -> Block? {
  require not @is_empty(slot)

  spec was = (old @region).live.at(slot)

  // The allocator is asked once, with just that block released, and newly stamped.
  claim dispatch.calls.size == 1
  claim before dispatch(_, region, call) {
    call == :resize(was.block(), request)
      and region.live.is_empty(slot)
      and region.live.keeps_others(old @region.live, slot)
      and region.is_stamped(was.address, was.size, old @call_number + 1)
  }

  // What it returned is what's judged. A served block is what was asked for, and a refused one is
  // as it was. Either misses every other live block.
  claim if succeeds {
    not last dispatch returned _ or last dispatch returned answer and answer == result?.address
  }

  claim if succeeds {
    spec now = @region.live.at(slot)

    @region.misstep is none
      and now.end() <= @region.size
      and (every other, held in @region.live.slots {
        other == slot or not held.hits(now.address, now.end())
      })
      and if result is some(block) {
        block == now.block()
          and block.size == request.size
          and block.address % request.alignment == 0
      } else {
        now == was
      }
  }

  // It only becomes live again if it still has every byte that it had to keep.
  claim Region.occupy.calls.size == Int(succeeds)
  claim before Region.occupy(region, _, filled) {
    region.is_stamped(filled.address, min(filled.size, was.size), old @call_number + 1)
  }

  // It's failed only for a promise that it broke, and its contents come last.
  claim if fails breach {
    @is_current(breach, :resize(was.block(), request))
      and if @region.misstep is some(misstep) {
        @names(breach.violation, misstep)
      } else if last dispatch returned some(address) {
        if is_valid_place(@region, request, address) {
          @is_loss(breach.violation, address, address, min(was.size, request.size))
        } else {
          is_flaw_of(breach.violation, @region, request, address)
        }
      } else {
        @is_loss(breach.violation, none, was.address, was.size)
      }
  }

  held = @region.live.slots[slot]
  block = @region.vacate(slot)
  @call_number += 1
  @region.stamp(block, @call_number)
  call = Call.resize(block, request)
  answer = @make_call(call)

  // No method that an allocator can call fills a slot, but a proof can't follow its code.
  if not @is_empty(slot) { panic("a slot was filled during an allocator's call") }
  address = answer else {
    if find_flaw(@region, Request { size: block.size, alignment: 1 }, block.address) is not none {
      panic("a block's place was taken during an allocator's call")
    }

    @check_contents(call, answer, block.address, block.size)
    @region.occupy(slot, held)
    @totals.count_refused(request.size)
    return none
  }

  @check_place(call, request, address)
  kept = min(block.size, request.size)
  @check_contents(call, answer, address, kept)
  @totals.count_served(request.size, old_size: block.size)
  @accept(slot, request, address)
}

// Fails unless the bytes that a resize had to keep are at this address.
inline fn Referee.check_contents(self, call: Call, answer: Int?, address: Size, kept: Size) {
  if @region.find_change(address, kept, @call_number) is some(offset) {
    fail Breach { call_number: @call_number, call, violation: :changed_contents(answer, offset) }
  }
}

// A caller that knows which slots it will free can have their memory fetched in two stages, since
// the slot has to arrive before it can say where its block is. Neither changes anything.

pub inline fn Referee.prefetch_slot(self, slot: Size) { @region.live.slots.prefetch(slot) }

pub inline fn Referee.prefetch_block(self, slot: Size) {
  if @region.live.slots.get(slot) is some(held) { @region.prefetch(held.address, held.size) }
}

// A live block, and the slot that holds it.
pub data Held { slot: Size, block: Block }

// Returns the live blocks in the order of their addresses.
pub fn Referee.layout(self) -> List<Held> {
  claim never panics
  claim every k in 1..result.size { result[k - 1].block.end() <= result[k].block.address }
  claim every held in result { held.block == @region.live.at(held.slot).block() }
  claim every slot in 0..@region.live.slots.size {
    @is_empty(slot) or any held in result { held.slot == slot }
  }

  @slots_by_address().map(slot => Held { slot, block: @region.live.slots[slot].block() })
}

// Returns the slots of the live blocks, in the order of their addresses.
pub fn Referee.slots_by_address(self) -> List<u32> { @region.live.slots_by_address() }

// Returns the empty slots in order, out of those that have been made.
pub fn Referee.empty_slots(self) -> List<u32> { @region.live.empty_slots() }

// Frees all the blocks that are left, and returns the run's counts.
pub simd fn Referee.finish(edit self) -> Counts {
  claim fails == has_found_breach()

  for slot in 0..@region.live.slots.size {
    @prefetch_block(slot + 4)
    @free(slot)
  }

  own = @own_usage()
  Counts {
    requests: @totals.requests,
    requested_bytes: @totals.requested_bytes,
    served: @totals.requests - @totals.refusals,
    served_bytes: @totals.requested_bytes - @totals.refused_bytes,
    peak_live_bytes: @totals.peak_live_bytes,
    footprint: @region.footprint(),
    accesses: own.accesses,
    bytes_touched: own.bytes,
    request_loads: own.loads - @set_up_loads,
    kept_bytes: @totals.kept_bytes,
  }
}

fn Referee.all_usage(self) -> Usage {
  Usage { accesses: @region.accesses, bytes: @region.bytes_touched(), loads: @region.loads() }
}

// What the allocator itself has used, leaving out its checks.
fn Referee.own_usage(self) -> Usage { @all_usage().minus(@check_usage) }

// Runs the student's code, and returns the address if it gave one.
inline fn Referee.make_call(edit self, call: Call) -> Int? {
  claim before dispatch(_, region, _) {
    region.misstep is not none or region.accesses_left() == old @max_accesses_per_call
  }

  claim fails == (@region.misstep is not none)
  claim if fails breach {
    @is_current(breach, call)
      and @region.misstep is some(misstep)
      and @names(breach.violation, misstep)
  }

  @supervise(call, is_in_check: false, run: (submission, edit region) => {
    dispatch(submission, edit region, call) catch _ { none }
  })
}

// Runs a student's call or check, with a new allowance of accesses, and fails if it made a misstep.
// `run` can drop a misstep's failure, since the region keeps it, even if the student caught it.
inline fn Referee.supervise<Answer: Owned>(
  edit self,
  call: Call,
  is_in_check: Bool,
  run: fn(Submission, edit Region) -> Answer,
) -> Answer {
  @region.allow_accesses(@max_accesses_per_call)
  is_traced = @call_number >= @first_traced_call
  if is_traced {
    Trace.set_running(RunningCall { call_number: @call_number, call, is_in_check })
  }

  answer = run(@submission, edit @region)
  if is_traced { Trace.set_running(none) }

  if @region.misstep is some(misstep) { @reject_call(call, misstep, is_in_check) }
  answer
}

inline fn dispatch(submission: Submission, edit region: Region, call: Call) -> Int? {
  match call {
    :set_up => submission.set_up(edit region)
    :allocate(request) => return submission.allocate(edit region, request.size, request.alignment)
    :free(block) => submission.free(edit region, block.address)
    :resize(block, request) => {
      return submission.resize(
        edit region,
        block.address,
        block.size,
        request.size,
        request.alignment,
      )
    }
  }

  none
}

// Runs the student's heap check, after a call that kept its promises.
fn Referee.run_check(edit self, call: Call) {
  // It's asked once, with its own allowance, and its stores are undone before the next call.
  claim ask_check.calls.size == 1
  claim before ask_check(_, region) {
    region.is_checking
      and (region.misstep is not none or region.accesses_left() == old @max_accesses_per_call)
  }

  claim if succeeds { not @region.is_checking }

  // It passes just when it answers yes with no misstep, and a misstep comes first.
  claim succeeds == (@region.misstep is none and ask_check returned true)
  claim if fails breach {
    breach.is_in_check
      and breach.call == call
      and breach.call_number == old @call_number
      and if @region.misstep is some(misstep) {
        @names(breach.violation, misstep)
      } else {
        breach.violation is :unsound_heap
      }
  }

  // Whatever it does, it adds nothing to the accesses, bytes and loads that are graded.
  claim if succeeds { @own_usage() == (old self).own_usage() }

  // The same, from the region's own counts, so that it doesn't rest on the code's helpers.
  claim if succeeds {
    spec (was, now) = (old @check_usage, @check_usage)

    now.accesses - was.accesses == @region.accesses - old @region.accesses
      and now.bytes - was.bytes == @region.bytes_touched() - (old @region).bytes_touched()
      and now.loads - was.loads == @region.loads() - (old @region).loads()
  }

  own = @own_usage()
  @region.begin_check()
  is_sound = @supervise(call, is_in_check: true, run: (submission, edit region) => {
    ask_check(submission, edit region) catch _ { false }
  })

  if not is_sound {
    fail Breach { call_number: @call_number, call, violation: :unsound_heap, is_in_check: true }
  }

  @region.end_check()
  @check_usage = @all_usage().minus(own)
}

// Claims can name this call, as they can't a stored function's.
inline fn ask_check(submission: Submission, edit region: Region) -> Bool {
  submission.check_heap(edit region)
}

// Any aligned place that's free is valid, and no other.
spec fn is_valid_place(region: Region, request: Request, address: Int) -> Bool {
  0 <= address
    and address + request.size <= region.size
    and address % request.alignment == 0
    and not region.live.is_hit(address, address + request.size)
}

// Whether a violation is true of the address that was returned, and is the first that is.
spec fn is_flaw_of(violation: Violation, region: Region, request: Request, address: Int) -> Bool {
  if address < 0 or address + request.size > region.size {
    violation == :block_outside(address)
  } else if address % request.alignment != 0 {
    violation == :misaligned(address)
  } else {
    violation is :overlap(at, block)
      and at == address
      and region.live.is_lowest_in(block, address, address + request.size)
  }
}

// Whether a violation has a resize's answer, and the lowest of the kept bytes that has changed.
spec fn Referee.is_loss(self, violation: Violation, answer: Int?, address: Int, kept: Int) -> Bool {
  violation is :changed_contents(reported, offset)
    and reported == answer
    and offset < kept
    and @region.is_first_change(address, offset, @call_number)
}

// Whether a violation reports this misstep.
spec fn Referee.names(self, violation: Violation, misstep: Misstep) -> Bool {
  match violation {
    :access_outside(access) => misstep == :outside(access)
    :damage(access, block) => misstep == :on_live_block(access, block)
    :too_many_accesses(limit) => misstep is :too_many_accesses and limit == @max_accesses_per_call
    else => false
  }
}

spec fn Referee.is_current(self, breach: Breach, call: Call) -> Bool {
  breach.call == call and breach.call_number == @call_number and not breach.is_in_check
}

type Flaw = outside | misaligned | overlapping

// Says what's wrong with the address that was returned for a request, if anything is.
inline fn find_flaw(region: Region, request: Request, address: Int) -> Flaw? {
  claim (result is none) == is_valid_place(region, request, address)

  if not region.holds(address, request.size) { return :outside }
  if (address & (request.alignment - 1)) != 0 { return :misaligned }
  if region.live.has_any(address, address + request.size) { return :overlapping }
  none
}

fn Referee.reject_block(self, flaw: Flaw, call: Call, request: Request, address: Int) -> never
    fails Breach {
  proved require find_flaw(@region, request, address) == flaw

  violation: Violation = match flaw {
    :outside => :block_outside(address)
    :misaligned => :misaligned(address)
    :overlapping => :overlap(address, @region.live.lowest_in(address, request.size))
  }

  fail Breach { call_number: @call_number, call, violation }
}

fn Referee.reject_call(self, call: Call, misstep: Misstep, is_in_check: Bool) -> never
    fails Breach {
  violation: Violation = match misstep {
    :outside(access) => :access_outside(access)
    :on_live_block(access, block) => :damage(access, block)
    :too_many_accesses => :too_many_accesses(@max_accesses_per_call)
  }

  fail Breach { call_number: @call_number, call, violation, is_in_check }
}
