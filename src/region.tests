import sim
import tasks

const size = 1 << 16
const pattern: u64 = 0x0807_0605_0403_0201

fn open_region() -> Region {
  var region = Region.new(size)
  region.allow_accesses(100)
  region
}

fn block_at(address: Int, length: Int, call_number: Int = 1) -> Slot {
  Slot { address: u32(address), size: u32(length), call_number }
}

fn Region.has_pattern(self, slot: Slot) -> Bool {
  patterns.matches(@bytes, slot.address, slot.size, slot.pattern())
}

fn store(edit region: Region, address: Int, width: Int, value: u64 = 0) {
  match width {
    1 => region.store8(address, u8.wrap(value))
    2 => region.store16(address, u16.wrap(value))
    4 => region.store32(address, u32.wrap(value))
    else => region.store64(address, value)
  }
}

fn load(edit region: Region, address: Int, width: Int) -> u64 {
  match width {
    1 => region.load8(address)
    2 => region.load16(address)
    4 => region.load32(address)
    else => region.load64(address)
  }
}

test "numbers read back in little-endian order, at any address" {
  var region = open_region()
  region.store64(3, pattern)
  region.store32(11, 0x0c0b_0a09)
  region.store16(15, 0x0e0d)
  region.store8(17, 0x0f)
  expect region.load8(2) == 0 and region.load16(3) == 0x0201 and region.load32(5) == 0x0605_0403
  expect region.load64(10) == 0x0f0e_0d0c_0b0a_0908
}

test "a store keeps every bit of its value" {
  width = each(1, 2, 4, 8)
  var region = open_region()
  store(edit region, 3, width, u64.max_value())
  expect load(edit region, 3, width) == u64.max_value() >> (64 - 8 * width)
}

test "each access is counted, with its bytes" {
  width = each(1, 2, 4, 8)
  var region = open_region()
  store(edit region, 0, width)
  _ = load(edit region, size - width, width)
  expect region.accesses == 2 and region.bytes_touched() == 2 * width
}

test "an access outside the region is a misstep" {
  width = each(1, 2, 4, 8)
  address = each(Int.min_value(), -1, size - width + 1, Int.max_value())
  var reader = open_region(), writer = open_region()
  expect load(edit reader, address, width) fails Stopped { .. }
  expect store(edit writer, address, width) fails Stopped { .. }
  expect reader.misstep == :outside(Access { is_write: false, address, width })
  expect writer.misstep == :outside(Access { is_write: true, address, width })
}

test "a write is a misstep just when it reaches a live byte, and a read never is" {
  width = each(1, 2, 4, 8)
  address = each(50..72)
  var region = open_region()
  region.occupy(0, block_at(60, 10))
  expect load(edit region, address, width) succeeds

  store(edit region, address, width) catch _ {}
  expect (region.misstep is some(:on_live_block(_, _))) == (address < 70 and address + width > 60)
  expect region.has_pattern(block_at(60, 10))
}

test "a vacated block can be written to again" {
  var region = open_region()
  region.occupy(0, block_at(60, 10))
  expect region.vacate(0) == Block { address: 60, size: 10, call_number: 1 }
  expect region.store64(61, 0) succeeds
}

test "the first misstep is kept, and stops all later accesses" {
  var region = open_region()
  expect region.load8(-1) fails Stopped { .. }
  region.allow_accesses(100)
  expect region.load8(0) fails Stopped { .. }
  expect region.store8(size, 0) fails Stopped { .. }
  expect region.misstep == :outside(Access { is_write: false, address: -1, width: 1 })
}

test "a call gets just the accesses that it was allowed" {
  var region = open_region()
  for _ in 0..100 { _ = region.load8(0) }
  expect region.load8(0) fails Stopped { .. }
  expect region.misstep == :too_many_accesses
}

test "the footprint has the pages that were written to or held a block" {
  var region = open_region()
  _ = region.load64(0)
  expect region.footprint() == 0
  region.store16(page_size - 1, 1)
  expect region.footprint() == 2 * page_size
  region.occupy(0, block_at(size - 2 * page_size - 1, 2 * page_size + 1))
  _ = region.vacate(0)
  expect region.footprint() == 5 * page_size
}

test "a block at the very end of the region is filled and checked" {
  block_size = each(1, 63, 64, 65)
  var region = open_region()
  region.occupy(0, block_at(size - block_size, block_size))
  expect region.load8(size - block_size) == 0x15 and region.load8(size - block_size - 1) == 0
  expect region.has_pattern(block_at(size - block_size, block_size))
  expect region.load8(size) fails Stopped { .. }
}

test "the pattern catches damage that the marks miss" {
  sim.allow_panics(1)
  expect tasks.isolated(() => {
    var region = open_region()
    region.occupy(0, block_at(200, 10))
    region.bytes[209] = 0
    _ = region.vacate(0)
  }) fails tasks.StopReport { reason: :panic, .. }
}

test "a check reads back what it wrote, which is then undone and uses no page" {
  width = each(1, 2, 4, 8)
  address = each(0, row_size - 1, page_size - 1, size + 3 - width)
  var region = Region.new(size + 3)
  region.allow_accesses(100)
  region.begin_check()
  for value in [pattern, u64.max_value()] { store(edit region, address, width, value) }
  expect load(edit region, address, width) == u64.max_value() >> (64 - 8 * width)
  region.end_check()
  expect load(edit region, address, width) == 0 and region.footprint() == 0
}

test "a check can't write to a live block" {
  var region = open_region()
  region.occupy(0, block_at(60, 10))
  region.begin_check()
  expect region.store8(59, 1) succeeds
  expect region.store8(60, 1) fails Stopped { .. }
  region.end_check()
  expect region.misstep is some(:on_live_block(_, _)) and region.has_pattern(block_at(60, 10))
}

// The region, written plainly: a value and an owner for each byte, and a set of pages.
data Model {
  bytes: Map<Int, u8> = Map(),
  live: Map<Int, Block> = Map(),
  pages: Set<Int> = Set(),
  accesses: Int = 0,
  bytes_touched: Int = 0,
  accesses_left: Int = 100,
  misstep: Misstep? = none,
}

fn Model.put(edit self, address: Int, value: u8) {
  @bytes[address] = value
  @pages.add(address / page_size)
}

fn Model.first_owner(self, start: Int, end: Int) -> Block? {
  for at in start..end {
    if @live.get(at) is some(block) { return block }
  }

  none
}

// Writes a word's low bytes or reads, and returns none if that fails.
fn Model.touch(edit self, access: Access, word: u64) -> u64? {
  end = access.address + access.width
  if @misstep is none {
    if access.address < 0 or end > size {
      @misstep = :outside(access)
    } else if access.is_write and @first_owner(access.address, end) is some(block) {
      @misstep = :on_live_block(access, block)
    } else if @accesses_left == 0 {
      @misstep = :too_many_accesses
    }
  }

  if @misstep is not none { return none }
  @accesses_left -= 1
  @accesses += 1
  @bytes_touched += access.width
  var value: u64 = 0
  for at in reverse access.address..end {
    if access.is_write { @put(at, word.le_bytes()[at - access.address]) }
    value = (value << 8) | u64(@bytes.get(at) else 0)
  }

  value
}

// Everything happens near one edge, of the region or of a page, so that things often collide.
type Offset = Int where -12 <= it <= 12
type BlockSize = Int where 1 <= it <= 140
type Shift = Int where 0 <= it <= 3
type Edge = start | page | end

type Action =
  | touch(Bool, Offset, Shift, u64)
  | place(Offset, BlockSize, u64)
  | free_last
  | allow(Shift)

test "it agrees with a plain region" (edge: Edge, actions: List<Action>) {
  origin = match edge {
    :start => 10
    :page => page_size
    :end => size - 14
  }

  var region = open_region(), plain = Model {}, placed = List<Block>()
  for action in actions {
    match action {
      :touch(is_write, offset, shift, word) => {
        access = Access { is_write, address: origin + offset, width: 1 << shift }
        value: u64? = {
          if is_write {
            store(edit region, access.address, access.width, word)
            word & (u64.max_value() >> (64 - 8 * access.width))
          } else {
            load(edit region, access.address, access.width)
          }
        } catch _ {
          none
        }

        expect value == plain.touch(access, word)
      }
      :place(offset, length, word) => {
        // It's on one side of the offset or the other.
        start = origin + offset - length * Int(word % 2)
        if start < 0 or start + length > size { continue }
        is_taken = any at in start..start + length { plain.live.has(at) }
        expect region.live.has_any(start, start + length) == is_taken
        if is_taken { continue }

        filled = block_at(start, length, Int.wrap(word))
        region.occupy(placed.size, filled)
        placed.push(filled.block())
        for at in 0..length {
          plain.put(start + at, filled.pattern().le_bytes()[at % 8])
          plain.live[start + at] = filled.block()
        }
      }
      :free_last => {
        block = placed.pop() else continue
        expect region.vacate(placed.size) == block
        plain.live.retain((_, owner) => owner != block)
      }
      :allow(count) => {
        region.allow_accesses(count)
        plain.accesses_left = count
      }
    }

    expect region.misstep == plain.misstep and region.footprint() == plain.pages.size * page_size
    expect region.accesses == plain.accesses and region.bytes_touched() == plain.bytes_touched
  }

  for at in max(origin - 250, 0)..min(origin + 250, size) {
    expect region.bytes[at] == (plain.bytes.get(at) else 0)
  }
}

data Write { offset: Offset, shift: Shift, word: u64 }

fn Region.write_all(edit self, writes: [Write]) {
  @allow_accesses(writes.size)
  for write in writes {
    store(edit self, page_size + write.offset, 1 << write.shift, write.word)
  }
}

test "a region ends up the same with checks between its calls as without" (
  rounds: List<(List<Write>, List<Write>)>,
) {
  var checked = open_region(), plain = open_region()
  for (in_call, in_check) in rounds {
    plain.write_all(in_call)
    checked.write_all(in_call)
    checked.begin_check()
    checked.write_all(in_check)
    checked.end_check()
    expect checked.bytes == plain.bytes and checked.footprint() == plain.footprint()
  }
}
