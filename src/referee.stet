// Makes calls to one allocator on one region, and checks each of them.

import ./breach { Breach, Violation }
import ./region { Misstep, Region, RegionSize }
import ./score { Counts }
import ./submission { Block, Call, Request, Submission }
import ./tracing { RunningCall, Trace }

// The caller keeps each live block in a numbered slot of its choice, so nothing is searched for
// until a promise has been broken.
pub type Referee {
  submission: Submission,
  region: Region,
  max_accesses_per_call: Size,
  is_traced: Bool,
  slots: List<Block?> = [],
  call_number: Int = 0,
  live_bytes: Size = 0,
  counts: Counts = Counts {},
}

// Makes a new region, and has the allocator set it up. Tracing its calls is slow.
pub fn Referee.start(
  submission: Submission,
  size: RegionSize,
  max_accesses_per_call: Size,
  is_traced: Bool = false,
) -> Referee {
  var referee = Referee { submission, region: Region.new(size), max_accesses_per_call, is_traced }
  _ = referee.make_call(:set_up)
  referee
}

pub fn Referee.region_size(self) -> RegionSize { @region.size }

pub fn Referee.is_empty(self, slot: Size) -> Bool { slot >= @slots.size or @slots[slot] is none }

// Requests a block for an empty slot. Returns none if the allocator refuses.
pub fn Referee.allocate(edit self, slot: Size, request: Request) -> Block? {
  require @is_empty(slot)

  // However the allocator behaves, a misaligned block or a refused access never goes unnoticed.
  claim if succeeds { @region.misstep is none }
  claim if succeeds and result is some(block) {
    block.size == request.size
      and block.address % request.alignment == 0
      and block.address + block.size <= @region.size
  }

  @call_number += 1
  @counts.requests += 1
  @counts.requested_bytes += request.size
  address = try @make_call(:allocate(request))
  if find_flaw(@region, request, address) is some(flaw) {
    fail @breach(:allocate(request), @explain_flaw(flaw, request, address))
  }

  block = Block { address, size: request.size, call_number: @call_number }
  @region.occupy(block.address, block.size, pattern_for(block))
  if slot >= @slots.size { @slots.grow_to(slot + 1, none) }
  @slots[slot] = block

  @live_bytes += block.size
  @counts.served += 1
  @counts.served_bytes += block.size
  @counts.peak_live_bytes = max(@counts.peak_live_bytes, @live_bytes)
  block
}

// Frees the block in a slot. A slot whose request was refused has none, and then nothing happens.
pub fn Referee.free(edit self, slot: Size) {
  claim if succeeds and not (old self).is_empty(slot) { @region.misstep is none }

  if @is_empty(slot) { return }
  block = @slots[slot].take() else panic("the slot isn't empty")

  // A second line of defense, which doesn't rely on the region's record of live bytes.
  if not @region.has_pattern(block.address, block.size, pattern_for(block)) {
    panic("a live block changed without the region seeing it")
  }

  @region.vacate(block.address, block.size)
  @live_bytes -= block.size
  @call_number += 1
  _ = @make_call(:free(block))
}

// A live block, and the slot that holds it.
pub data Held { slot: Size, block: Block }

// Returns the live blocks in the order of their addresses.
pub fn Referee.layout(self) -> List<Held> {
  var layout = List<Held>()
  for slot, held in @slots {
    if held is some(block) { layout.push(Held { slot, block }) }
  }

  layout.sort_by_int(held => held.block.address)
  layout
}

// Frees all the blocks that are left, and returns the run's counts.
pub fn Referee.finish(edit self) -> Counts {
  for slot in 0..@slots.size { @free(slot) }
  Counts {
    ..@counts,
    footprint: @region.footprint(),
    accesses: @region.accesses(),
    bytes_touched: @region.bytes_touched(),
  }
}

// Runs the student's code, and returns the address if it gave one.
inline fn Referee.make_call(edit self, call: Call) -> Int? {
  claim if succeeds { @region.misstep is none }

  @region.allow_accesses(@max_accesses_per_call)
  if @is_traced {
    Trace.set_running(RunningCall { call_number: @call_number, call })
  }

  // The region has the reason for a failure, and has it even if the student's code caught it.
  address = dispatch(@submission, edit @region, call) catch _ { none }
  if @is_traced { Trace.set_running(none) }
  if @region.misstep is some(misstep) { fail @breach(call, @explain_misstep(misstep)) }
  address
}

inline fn dispatch(submission: Submission, edit region: Region, call: Call) -> Int? {
  match call {
    :set_up => submission.set_up(edit region)
    :allocate(request) => return submission.allocate(edit region, request.size, request.alignment)
    :free(block) => submission.free(edit region, block.address)
  }

  none
}

type Flaw = outside | misaligned | overlapping

// Says what's wrong with the address that was returned for a request, if anything is.
fn find_flaw(region: Region, request: Request, address: Int) -> Flaw? {
  // Any aligned place that's free is accepted, and no other.
  claim (result is none)
    == (0 <= address
      and address + request.size <= region.size
      and address % request.alignment == 0
      and every byte in address..address + request.size { not region.is_live(byte) })

  if not region.holds(address, request.size) { return :outside }
  if (address & (request.alignment - 1)) != 0 { return :misaligned }
  if region.has_live_byte(address, request.size) { return :overlapping }
  none
}

fn Referee.explain_flaw(self, flaw: Flaw, request: Request, address: Int) -> Violation {
  match flaw {
    :outside => :block_outside(address)
    :misaligned => :misaligned(address)
    :overlapping => :overlap(address, @lowest_block_in(address, request.size))
  }
}

fn Referee.explain_misstep(self, misstep: Misstep) -> Violation {
  match misstep {
    :outside(access) => :access_outside(access)
    :on_live_block(access) => :damage(access, @lowest_block_in(access.address, access.width))
    :too_many_accesses => :too_many_accesses(@max_accesses_per_call)
  }
}

fn Referee.lowest_block_in(self, address: Int, size: Size) -> Block {
  layout = @layout()
  lowest = layout.first_where(held => held.block.overlaps(address, address + size))
  lowest?.block else panic("every live byte is in a slot's block")
}

fn Referee.breach(self, call: Call, violation: Violation) -> Breach {
  Breach { call_number: @call_number, call, violation }
}

// Each block gets its own pattern. No byte of it is zero, so an allocator that mistakes a freed
// block's contents for its own bookkeeping doesn't get away with it.
fn pattern_for(block: Block) -> u64 {
  (u64(block.call_number) *% 0x9e37_79b9_7f4a_7c15) | 0x0101_0101_0101_0101
}
