// The memory that an allocator manages. Every access is checked and counted.
//
// Students can call the pub methods. The internal ones are the grader's side.

must only panic explicitly

import ./blocks { Block, LiveBlocks, Slot, max_slots }
import ./patterns { row_size }
import ./stamps

// Space is counted in whole pages, as an operating system would count it.
pub const page_size = 4096

// A smaller region holds too few blocks to show a technique. In the largest, an address or a size
// still fits in a 32-bit word, with room for flags.
pub type RegionSize = Int where 1 << 16 <= it <= 1 << 30

// Bytes are counted by how far each access is from this width, so the commonest adds nothing.
const usual_width = 4

// An allocator that walks its blocks waits for each load before it can start the next. Fetching
// this far ahead of every load means that they're already in the nearest cache.
const read_ahead = 1024

const cache_line = 64

// About the largest region whose busy part stays in a core's own cache.
const cached_size = 4 << 20

// It would take decades to count this far, and eight times as much still fits in an Int.
type AccessCount = Int where 0 <= it <= 1 << 59

// The number of bytes in one access.
pub type Width = Int where 1 <= it <= 8

pub data Access { is_write: Bool, address: Int, width: Width }

// An access that breaks a promise, and so fails. The Block is the lowest that it would have
// damaged. Messages call it a refusal, but names and comments keep that word for an allocator's
// answer.
pub type Misstep = outside(Access) | on_live_block(Access, Block) | too_many_accesses

pub type MisstepKind = outside | on_live_block | too_many_accesses

fn Misstep.kind(self) -> MisstepKind {
  match self {
    :outside(_) => :outside
    :on_live_block(_, _) => :on_live_block
    :too_many_accesses => :too_many_accesses
  }
}

// A trial that's run again, to learn whether a misstep came before a call that never returned.
//
// The region is lost with such a call, and nothing inside a call can use a port. All that gets out
// is the reason that the trial stopped, so a replay answers one question by that.
pub data Replay { suspect: MisstepKind? }

// The allocator can't catch either of these.
fn Replay.stop_at(self, misstep: Misstep) -> never {
  if @suspect == misstep.kind() { panic("the replay has found the access that was refused") }
  out_of_memory()
}

// What a misstep, and any later access, fails with. An allocator should just pass it on. The region
// keeps the misstep, so catching this hides nothing. The private field keeps anyone else from
// making one.
pub type Stopped { is_from_region: Bool = true }

Stopped is Shown {
  fn text(self) -> LogLine { "the grader refused an access to the region" }
}

// It's unique so that an allocator can't work on a copy, or put one back to undo the counts.
pub unique type Region {
  pub readonly size: RegionSize,

  // It has a spare row after the region's end, which no access can reach.
  bytes: List<u8>,

  // They're kept here so that the region's claims can cover them, whatever an allocator does.
  internal readonly live: LiveBlocks,
  is_page_used: List<Bool>,
  internal readonly accesses: AccessCount = 0,
  stores: AccessCount = 0,
  access_limit: AccessCount = 0,
  extra_bytes: Int = 0,
  internal readonly misstep: Misstep? = none,
  replay: Replay?,

  // During a heap check, each row is saved under its number before it's first written to.
  internal readonly is_checking: Bool = false,
  saved_rows: Map<Int, [u8; row_size]> = Map(),
}
  where bytes.size == size + row_size
    and live.marks.limit == size
    and is_page_used.size == size / page_size + 1
  // Every live block still holds the pattern that it was filled with.
  claim every held in @live.slots {
    patterns.is_filled(@bytes, held.address, held.size, held.pattern())
  }

  // An access only has to test the limit, since a misstep leaves none to be made.
  claim @misstep is none or @access_limit == @accesses

  claim @stores <= @accesses

  claim @is_checking or @saved_rows.is_empty()
  claim every row, _ in @saved_rows { 0 <= row * row_size < @size }

  // Each access touches from 1 to 8 bytes.
  claim (1 - usual_width) * @accesses <= @extra_bytes <= (8 - usual_width) * @accesses

  claim every pub method except [make_slots, occupy, vacate] {
    // Nothing that an allocator can call changes a live byte, or which blocks are live.
    @size == old @size and identical(@live, old @live) and every address in 0..@size {
      not @live.is_hit(address, address + 1) or @bytes[address] == old @bytes[address]
    }
  }

  claim every pub method {
    // The first misstep is never forgotten or replaced, and the counts never go down.
    (old @misstep is none or @misstep == old @misstep)
      and @accesses >= old @accesses
      and @bytes_touched() >= (old self).bytes_touched()
  }

  claim every pub method except [begin_check, end_check, occupy, stamp] {
    // Nothing that a check can call ends the check, uses a page or has a lasting effect on a byte.
    @is_checking == old @is_checking
      and if @is_checking {
        @is_page_used == old @is_page_used and every address in 0..@size {
          @lasting_byte(address) == (old self).lasting_byte(address)
        }
      }
  }

// What an address will hold once any check has ended.
spec fn Region.lasting_byte(self, address: Int) -> u8 {
  if @saved_rows.get(address / row_size) is some(saved) {
    saved[address % row_size]
  } else {
    @bytes[address]
  }
}

// Numbers are little-endian, and their addresses needn't be aligned.

pub fn Region.load8(edit self, address: Int) -> u8 fails Stopped uses nothing {
  claim @follows_access(old self, fails, false, address, 1)
  claim @bytes == old @bytes and if succeeds { result == @bytes[address] }

  at = @admit(false, address, 1)
  @bytes[at]
}

pub fn Region.load16(edit self, address: Int) -> u16 fails Stopped uses nothing {
  claim @follows_access(old self, fails, false, address, 2)
  claim @bytes == old @bytes and if succeeds { result == @bytes.load_le16(address) }

  at = @admit(false, address, 2)
  @bytes.load_le16(at)
}

pub fn Region.load32(edit self, address: Int) -> u32 fails Stopped uses nothing {
  claim @follows_access(old self, fails, false, address, 4)
  claim @bytes == old @bytes and if succeeds { result == @bytes.load_le32(address) }

  at = @admit(false, address, 4)
  @bytes.load_le32(at)
}

pub fn Region.load64(edit self, address: Int) -> u64 fails Stopped uses nothing {
  claim @follows_access(old self, fails, false, address, 8)
  claim @bytes == old @bytes and if succeeds { result == @bytes.load_le64(address) }

  at = @admit(false, address, 8)
  @bytes.load_le64(at)
}

pub fn Region.store8(edit self, address: Int, value: u8) fails Stopped uses nothing {
  claim @follows_access(old self, fails, true, address, 1)
  claim if succeeds { @bytes[address] == value }
  claim patterns.keeps_the_rest(old @bytes, @bytes, address, 1)

  at = @admit(true, address, 1)
  @bytes[at] = value
}

pub fn Region.store16(edit self, address: Int, value: u16) fails Stopped uses nothing {
  claim @follows_access(old self, fails, true, address, 2)
  claim if succeeds { @bytes.load_le16(address) == value }
  claim patterns.keeps_the_rest(old @bytes, @bytes, address, 2)

  at = @admit(true, address, 2)
  @bytes.store_le16(at, value)
}

pub fn Region.store32(edit self, address: Int, value: u32) fails Stopped uses nothing {
  claim @follows_access(old self, fails, true, address, 4)
  claim if succeeds { @bytes.load_le32(address) == value }
  claim patterns.keeps_the_rest(old @bytes, @bytes, address, 4)

  at = @admit(true, address, 4)
  @bytes.store_le32(at, value)
}

pub fn Region.store64(edit self, address: Int, value: u64) fails Stopped uses nothing {
  claim @follows_access(old self, fails, true, address, 8)
  claim if succeeds { @bytes.load_le64(address) == value }
  claim patterns.keeps_the_rest(old @bytes, @bytes, address, 8)

  at = @admit(true, address, 8)
  @bytes.store_le64(at, value)
}

// What a load or a store does to the region that it found. It's counted if it keeps every promise,
// and otherwise fails, for the first promise that it breaks.
spec fn Region.follows_access(
  self,
  before: Region,
  has_failed: Bool,
  is_write: Bool,
  address: Int,
  width: Width,
) -> Bool {
  access = Access { is_write, address, width }
  if before.misstep is not none {
    has_failed and @misstep == before.misstep
  } else if address < 0 or address + width > before.size {
    has_failed and @misstep == :outside(access)
  } else if is_write and before.live.is_hit(address, address + width) {
    has_failed
      and @misstep is some(:on_live_block(made, block))
      and made == access
      and before.live.is_lowest_in(block, address, address + width)
  } else if before.accesses_left() <= 0 {
    has_failed and @misstep == :too_many_accesses
  } else {
    not has_failed
      and @misstep is none
      and @accesses == before.accesses + 1
      and @loads() == before.loads() + Int(not is_write)
      and @accesses_left() == before.accesses_left() - 1
      and @bytes_touched() == before.bytes_touched() + width
  }
}

// Counts an access and returns its address, or fails if it's a misstep.
inline fn Region.admit(edit self, is_write: Bool, address: Int, width: Width) -> Size
    fails Stopped {
  proved require width is 1 | 2 | 4 | 8
  claim @follows_access(old self, fails, is_write, address, width)
  claim @adds_pages(
    old self,
    address,
    if succeeds and is_write and not @is_checking { width } else { 0 },
  )
  claim never panics except [Replay.stop_at]

  // Without its sign, a negative address is a huge one, so one test covers both ends.
  if u64.wrap(address) > u64(@size - width) { @fail_access(is_write, address, width) }
  at = Int(u64.wrap(address))
  if @accesses >= @access_limit or (is_write and @live.has_any_short(at, width)) {
    @fail_access(is_write, address, width)
  }

  @accesses += 1
  @extra_bytes += width - usual_width
  if is_write {
    @stores += 1
    if @is_checking {
      @save_rows(at, width)
    } else {
      @is_page_used[at / page_size] = true

      // Only an access that isn't aligned can reach into a second page.
      if at % width != 0 { @is_page_used[(at + width - 1) / page_size] = true }
    }
  } else {
    @bytes.prefetch(at + read_ahead)
  }

  at
}

// A store that isn't aligned can reach into a second row.
fn Region.save_rows(edit self, at: Size, width: Width) {
  proved require @is_checking, at + width <= @size

  @save_row(at / row_size)
  @save_row((at + width - 1) / row_size)
}

fn Region.save_row(edit self, row: Size) {
  proved require @is_checking, row * row_size < @size

  if @saved_rows.has(row) { return }
  var saved = [u8(0); row_size]
  saved.copy_from(@bytes[row * row_size..(row + 1) * row_size])
  @saved_rows[row] = saved
}

// Records the misstep, if it's the first. It leaves no accesses, so every later one comes here too.
fn Region.fail_access(edit self, is_write: Bool, address: Int, width: Width) -> never
    fails Stopped {
  if @misstep is none {
    access = Access { is_write, address, width }
    misstep: Misstep = if not @holds(address, width) {
      :outside(access)
    } else if is_write and @live.has_any_short(address, width) {
      :on_live_block(access, @live.lowest_in(address, width))
    } else {
      :too_many_accesses
    }

    if @replay is some(replay) { replay.stop_at(misstep) }
    @misstep = misstep
  }

  @access_limit = @accesses
  fail Stopped {}
}

internal fn Region.loads(self) -> Int { @accesses - @stores }

internal fn Region.bytes_touched(self) -> Int { usual_width * @accesses + @extra_bytes }

// Returns a region of zeros, which allows no accesses yet.
internal fn Region.new(size: RegionSize, replay: Replay? = none) -> Region {
  claim result.size == size and result.misstep is none
  claim result.live.slots.is_empty()

  Region {
    size,
    bytes: List.filled(size + row_size, u8(0)),
    live: LiveBlocks.new(size),
    is_page_used: List.filled(size / page_size + 1, false),
    replay,
  }
}

internal spec fn Region.accesses_left(self) -> Int { @access_limit - @accesses }

// Sets how many accesses the allocator's next call may make. After a misstep, it's always none.
internal inline fn Region.allow_accesses(edit self, count: Size) {
  claim if @misstep is none { @accesses_left() == count }

  if @misstep is none {
    @access_limit = AccessCount.of(@accesses + count) else panic("no run lasts for 2^58 accesses")
  }
}

// A heap check's accesses cost no marks, so it mustn't be able to do the allocator's work. From
// here until end_check, stores are only temporary, and put no page in use.
internal fn Region.begin_check(edit self) {
  require not @is_checking
  claim @is_checking and @is_page_used == old @is_page_used
  claim every address in 0..@size { @lasting_byte(address) == old @bytes[address] }

  @is_checking = true
}

// Puts back every byte that was written since begin_check.
internal fn Region.end_check(edit self) {
  claim not @is_checking and @is_page_used == old @is_page_used
  claim every address in 0..@size { @bytes[address] == (old self).lasting_byte(address) }

  saved_rows = replace(edit @saved_rows, Map())
  for row, saved in saved_rows {
    invariant every address in 0..@size {
      @bytes[address]
        == if _rest.has(address / row_size) {
          old @bytes[address]
        } else {
          (old self).lasting_byte(address)
        }
    }

    @restore_row(row, saved)
  }

  @is_checking = false
}

fn Region.restore_row(edit self, row: Size, saved: [u8; row_size]) {
  proved require row * row_size < @size
  claim every address in 0..@size {
    @bytes[address]
      == if address / row_size == row { saved[address % row_size] } else { old @bytes[address] }
  }

  start = row * row_size
  for at in start..min(start + row_size, @size) {
    if @bytes[at] == saved[at - start] { continue }

    // No block is placed during a check, but a proof can't follow the student's code.
    if @live.has_any_short(at, 1) { panic("a live block changed during a check") }
    @bytes[at] = saved[at - start]
  }
}

internal fn Region.holds(self, address: Int, size: Size) -> Bool { 0 <= address <= @size - size }

internal fn Region.make_slots(edit self, count: Size) {
  require count <= max_slots

  @live.make_slots(count)
}

// Makes a block live, and fills it with its pattern.
internal inline fn Region.occupy(edit self, slot: Size, filled: Slot) {
  require slot < max_slots, filled.size > 0, filled.end() <= @size
  proved require @live.is_empty(slot), not @live.is_hit(filled.address, filled.end())
  claim never panics
  claim @size == old @size
  claim @live.at(slot) == filled and @live.keeps_others(old @live, slot)
  claim patterns.keeps_the_rest(old @bytes, @bytes, filled.address, filled.size)
  claim @adds_pages(old self, filled.address, filled.size)

  @live.add(slot, filled)
  first_page = filled.address / page_size
  last_page = (filled.end() - 1) / page_size
  @is_page_used[first_page] = true
  @is_page_used[last_page] = true
  if filled.size > page_size { @is_page_used[first_page..last_page].fill(true) }
  patterns.fill(edit @bytes, filled.address, filled.size, filled.pattern())
}

// Gives a block's bytes back to the allocator.
internal inline fn Region.vacate(edit self, slot: Size) -> Block {
  require not @live.is_empty(slot)
  claim never panics
  claim @size == old @size and @bytes == old @bytes
  claim result == (old @live).at(slot).block()
  claim @live.is_empty(slot) and @live.keeps_others(old @live, slot)

  freed = @live.slots[slot]

  // A second line of defense, which doesn't rely on the marks.
  if not patterns.matches(@bytes, freed.address, freed.size, freed.pattern()) {
    panic("a live block changed without the region seeing it")
  }

  @live.remove(slot)
  freed.block()
}

// Gives a vacated block the contents that this call has to keep.
internal inline fn Region.stamp(edit self, block: Block, call_number: Int) {
  require block.end() <= @size
  proved require not @live.is_hit(block.address, block.end())
  claim never panics
  claim @is_stamped(block.address, block.size, call_number)

  stamps.write(edit @bytes, block.address, block.size, call_number)
}

// Returns the offset of the lowest of these bytes that isn't as this call's stamp had it.
internal inline fn Region.find_change(self, address: Size, size: Size, call_number: Int) -> Size? {
  require address + size <= @size
  claim never panics

  stamps.find_change(@bytes, address, size, call_number)
}

internal spec fn Region.is_stamped(self, address: Int, size: Int, call_number: Int) -> Bool {
  stamps.is_stamped(@bytes, address, size, call_number)
}

internal spec fn Region.is_first_change(self, address: Int, offset: Int, call_number: Int) -> Bool {
  stamps.is_first_change(@bytes, address, offset, call_number)
}

// Starts to fetch what freeing a block will read. Its bookkeeping is usually just outside it.
internal inline fn Region.prefetch(self, address: u32, size: u32) {
  start = Int(address)
  @live.marks.prefetch(start)
  @bytes.prefetch(start - 8)
  @bytes.prefetch(start - 8 + cache_line)
  @bytes.prefetch(start + size)

  // A small region stays in the cache, and there this loop's branch costs more than it saves.
  if @size > cached_size {
    @live.marks.prefetch(start + size)

    // The processor follows a longer block by itself.
    for at in 2 * cache_line - 8..min(Int(size), page_size) by cache_line {
      @bytes.prefetch(start + at)
    }
  }
}

// Whether the pages in use are those from before, and those that have any of these bytes.
spec fn Region.adds_pages(self, before: Region, address: Int, size: Int) -> Bool {
  @is_page_used.size == before.is_page_used.size and every page, is_used in @is_page_used {
    is_used
      == (before.is_page_used[page]
        or size > 0 and address < (page + 1) * page_size and page * page_size < address + size)
  }
}

// The size of all the pages that have ever held a block or been written to. Unlike a high-water
// mark, it's the same whichever end of the region an allocator starts from.
internal fn Region.footprint(self) -> Int { @is_page_used.count(is_used => is_used) * page_size }
