// A set of addresses with one bit for each, which is changed and searched a range at a time.
//
// The work depends only on the size of the range, so checking a block takes no longer when many
// others are live.

must only panic explicitly

// Spare bytes at the end, so that a whole word can be read at any address.
const padding = 8

pub type Address = Int where 0 <= it <= 1 << 30

pub type AddressSet { pub readonly limit: Address, bits: List<u8> }
  where bits.size == limit / 8 + padding

// Returns an empty set that can hold the addresses below limit.
pub fn AddressSet.new(limit: Address) -> AddressSet {
  claim result.limit == limit
  claim every address in 0..limit { not result.has(address) }

  AddressSet { limit, bits: List.filled(limit / 8 + padding, u8(0)) }
}

pub fn AddressSet.has(self, address: Int) -> Bool {
  require 0 <= address < @limit

  ((@bits[address / 8] >> (address % 8)) & 1) == 1
}

// Whether the set has any address in start..end.
pub inline fn AddressSet.has_any(self, start: Address, end: Address) -> Bool {
  require start < end <= @limit
  tested claim result == any address in start..end { @has(address) }

  first = start / 64
  last = (end - 1) / 64
  head = from_place(start % 64)
  tail = up_to_place((end - 1) % 64)
  if first == last { return (@word(first) & head & tail) != 0 }
  var found = (@word(first) & head) | (@word(last) & tail)
  for index in first + 1..last { found |= @word(index) }
  found != 0
}

// The same for a range of at most 8 addresses. It takes one load, since it runs on every write.
pub inline fn AddressSet.has_any_short(self, start: Address, count: Size) -> Bool {
  require 1 <= count <= 8, start + count <= @limit
  tested claim result == any address in start..start + count { @has(address) }

  ((u32(@bits.load_le16(start / 8)) >> (start % 8)) & ((u32(1) << count) - 1)) != 0
}

pub inline fn AddressSet.prefetch(self, address: Int) { @bits.prefetch(address >> 3) }

inline fn AddressSet.word(self, index: Size) -> u64 {
  require index <= @limit / 64

  @bits.load_le64(8 * index)
}

// Adds all of start..end to the set if is_member is true, and otherwise removes it.
pub inline fn AddressSet.assign(edit self, start: Address, end: Address, is_member: Bool) {
  require start < end <= @limit
  claim @limit == old @limit
  tested claim every address in 0..@limit {
    @has(address) == if start <= address < end { is_member } else { (old self).has(address) }
  }

  first = start / 64
  last = (end - 1) / 64
  head = from_place(start % 64)
  tail = up_to_place((end - 1) % 64)
  if first == last {
    @bits.store_le64(8 * first, assigned(@word(first), head & tail, is_member))
    return
  }

  @bits.store_le64(8 * first, assigned(@word(first), head, is_member))
  for index in first + 1..last {
    @bits.store_le64(8 * index, assigned(0, all_places, is_member))
  }

  @bits.store_le64(8 * last, assigned(@word(last), tail, is_member))
}

// The position of a bit in a word.
type Place = Int where 0 <= it < 64

const all_places = u64.max_value()

fn from_place(low: Place) -> u64 { all_places <<% low }

fn up_to_place(high: Place) -> u64 { all_places >> (63 - high) }

fn assigned(word: u64, mask: u64, is_member: Bool) -> u64 {
  if is_member { word | mask } else { word & ~mask }
}
