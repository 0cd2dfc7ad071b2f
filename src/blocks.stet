// The blocks that are live, each in a numbered slot, and a mark on each of their bytes.
//
// The caller chooses the slots, and the marks answer the usual questions, so nothing is searched
// for until a promise has been broken.

must only panic explicitly

import ./address_set { Address, AddressSet }
import ./ranking { Start }

// A block that an allocator returned, and the number of the call that returned it.
pub data Block { address: Size, size: Size, call_number: Int } where size > 0

pub fn Block.end(self) -> Int uses nothing { @address + @size }

// Whether the block has any of the bytes in start..end.
pub fn Block.overlaps(self, start: Int, end: Int) -> Bool uses nothing {
  @address < end and start < @end()
}

Block is Shown {
  fn text(self) -> Text { "the block at {@address}..{@end()} from call {@call_number}" }
}

// A block in half the space, since a large region has a quarter of a million. A size of 0 means
// that the slot is empty.
pub data Slot { address: u32 = 0, size: u32 = 0, call_number: Int = 0 }

pub fn Slot.block(self) -> Block {
  require @size > 0

  Block { address: @address, size: @size, call_number: @call_number }
}

pub fn Slot.end(self) -> Int { Int(@address) + @size }

// Whether the slot holds a block that has any of the bytes in start..end.
pub spec fn Slot.hits(self, start: Int, end: Int) -> Bool {
  @size > 0 and @address < end and start < @address + @size
}

// Each block gets its own pattern. No byte of it is zero, so an allocator that mistakes a freed
// block's contents for its own bookkeeping doesn't get away with it.
pub fn Slot.pattern(self) -> u64 {
  claim every k in 0..8 { byte_of(result, k) != 0 }

  (u64.wrap(@call_number) *% 0x9e37_79b9_7f4a_7c15) | 0x0101_0101_0101_0101
}

// A slot's number fits in a u32.
pub const max_slots = 1 << 32

pub type LiveBlocks { pub readonly marks: AddressSet, pub readonly slots: List<Slot> = [] }
  where marks.limit > 0 and slots.size <= max_slots
  // Every block is inside the region, and no two of them overlap.
  claim every held in @slots { held.size == 0 or held.address + held.size <= @marks.limit }
  claim every i, held in @slots {
    every j, other in @slots {
      i == j or held.size == 0 or not other.hits(held.address, held.address + held.size)
    }
  }

  // The bytes that are marked are just those of the blocks.
  claim every address in 0..@marks.limit {
    @marks.has(address) == any held in @slots { held.hits(address, address + 1) }
  }

// Whether any block has a byte in start..end.
pub spec fn LiveBlocks.is_hit(self, start: Int, end: Int) -> Bool {
  any held in @slots { held.hits(start, end) }
}

// What's in a slot. One that hasn't been made yet is empty.
pub spec fn LiveBlocks.at(self, slot: Int) -> Slot { @slots.get(slot) else Slot {} }

// Whether every slot but this one is as it was before.
pub spec fn LiveBlocks.keeps_others(self, before: LiveBlocks, slot: Int) -> Bool {
  every other in 0..max(@slots.size, before.slots.size) {
    other == slot or @at(other) == before.at(other)
  }
}

pub fn LiveBlocks.new(limit: Address) -> LiveBlocks {
  require limit > 0
  claim result.marks.limit == limit
  claim result.slots.is_empty()

  LiveBlocks { marks: AddressSet.new(limit) }
}

pub fn LiveBlocks.is_empty(self, slot: Size) -> Bool {
  slot >= @slots.size or @slots[slot].size == 0
}

// Makes room for this many slots at once. Otherwise they're added as they're used.
pub fn LiveBlocks.make_slots(edit self, count: Size) {
  require count <= max_slots
  claim @keeps_others(old self, -1) and @slots.size >= count
  claim identical(@marks, old @marks)

  @slots.grow_to(count, Slot {})
}

pub inline fn LiveBlocks.add(edit self, slot: Size, filled: Slot) {
  require slot < max_slots, filled.size > 0, filled.end() <= @marks.limit
  proved require @is_empty(slot), not @is_hit(filled.address, filled.end())
  claim @marks.limit == old @marks.limit
  claim @at(slot) == filled and @keeps_others(old self, slot)

  if slot >= @slots.size { @make_slots(slot + 1) }
  @slots[slot] = filled
  @marks.assign(filled.address, filled.end(), true)
}

pub inline fn LiveBlocks.remove(edit self, slot: Size) {
  require not @is_empty(slot)
  claim @marks.limit == old @marks.limit
  claim @is_empty(slot) and @keeps_others(old self, slot)

  freed = @slots[slot]
  @slots[slot].size = 0
  @marks.assign(freed.address, freed.end(), false)
}

pub inline fn LiveBlocks.has_any(self, start: Address, end: Address) -> Bool {
  require start < end <= @marks.limit
  claim result == @is_hit(start, end)

  @marks.has_any(start, end)
}

// The same for a range of at most 8 bytes.
pub inline fn LiveBlocks.has_any_short(self, start: Address, count: Size) -> Bool {
  require 1 <= count <= 8, start + count <= @marks.limit
  claim result == @is_hit(start, start + count)

  @marks.has_any_short(start, count)
}

// Whether a block is live, and is the lowest of those with a byte in start..end.
pub spec fn LiveBlocks.is_lowest_in(self, block: Block, start: Int, end: Int) -> Bool {
  (any held in @slots { held.hits(start, end) and held.block() == block })
    and every held in @slots { not held.hits(start, end) or block.address <= held.address }
}

pub fn LiveBlocks.lowest_in(self, address: Size, size: Size) -> Block {
  proved require @is_hit(address, address + size)
  claim never panics
  claim @is_lowest_in(result, address, address + size)

  hit = @slots.filter(held => held.size > 0 and held.block().overlaps(address, address + size))
  lowest = hit.min_by(held => held.address) else panic("every live byte is in a slot's block")
  lowest.block()
}

// Whether a list has the slot of each live block and no other, with each block below the next.
pub spec fn LiveBlocks.is_address_order(self, order: [u32]) -> Bool {
  (every slot in order { @at(slot).size > 0 })
    and (every slot, held in @slots {
      held.size == 0 or any listed in order { listed == slot }
    })
    and every k in 1..order.size { @at(order[k - 1]).end() <= @at(order[k]).address }
}

pub simd fn LiveBlocks.slots_by_address(self) -> List<u32> {
  claim never panics
  claim @is_address_order(result)

  var starts = List.filled(@slots.size, Start {}), count = 0, least_size = u32(@marks.limit)
  for slot, held in @slots {
    invariant @has_starts(starts[..count], slot, least_size)

    starts[count] = Start { address: held.address, slot: u32(slot) }
    count += Int(held.size > 0)
    least_size = min(least_size, if held.size > 0 { held.size } else { u32.max_value() })
  }

  order = ranking.in_order(starts[..count], u32(@marks.limit), spacing: least_size)
  proof ranks_give_order(self, starts[..count], least_size, order)
  order
}

// Returns the empty slots in order, out of those that have been made.
pub fn LiveBlocks.empty_slots(self) -> List<u32> {
  claim never panics
  claim every slot in result { slot < @slots.size and @is_empty(slot) }

  var empty = List.filled(@slots.size, u32(0)), count = 0
  for slot, held in @slots {
    empty[count] = u32(slot)
    count += Int(held.size == 0)
  }

  empty.truncate(count)
  empty
}

// The rest is for proofs.

// Whether starts lists the blocks in the slots below end, and none is smaller than least_size.
spec fn LiveBlocks.has_starts(self, starts: [Start], end: Int, least_size: Int) -> Bool {
  (every start in starts {
    start.slot < end
      and @at(start.slot).address == start.address
      and @at(start.slot).size >= least_size
  })
    and (every i, start in starts {
      every j, other in starts { i >= j or start.slot < other.slot }
    })
    and every slot in 0..end {
      @at(slot).size == 0 or any start in starts { start.slot == slot }
    }
}

proof fn ranks_give_order(live: LiveBlocks, starts: [Start], least_size: Int, order: [u32]) {
  require least_size > 0,
    live.has_starts(starts, live.slots.size, least_size),
    order.size == starts.size
  require every start in starts { order.get(ranking.rank(starts, start.address)) == start.slot }
  claim live.is_address_order(order)

  ranking.ranks_are_places(starts, live.marks.limit, least_size)
  prove every k in 0..order.size {
    live.at(order[k]).size > 0 and ranking.rank(starts, live.at(order[k]).address) == k
  }
}
