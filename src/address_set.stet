// A set of addresses with one bit for each, which is changed and searched a range at a time.
//
// The work depends only on the size of the range, so checking a block takes no longer when many
// others are live.

must only panic explicitly

import arrays

// A range is handled a row of words at a time, as one vector, starting from its first word. Most
// blocks fit in one row, so there's no branch on their size for the processor to guess.
const lanes = 8
const row_span = 64 * lanes

type Row = [u64; lanes]

pub type Address = Int where 0 <= it <= 1 << 30

// The spare bytes at the end let a row start at any word.
pub type AddressSet { pub readonly limit: Address, bits: List<u8> }
  where bits.size == limit / 8 + 8 * lanes

// Returns an empty set that can hold the addresses below limit.
pub fn AddressSet.new(limit: Address) -> AddressSet {
  claim result.limit == limit
  claim every address in 0..limit { not result.has(address) }

  AddressSet { limit, bits: List.filled(limit / 8 + 8 * lanes, u8(0)) }
}

pub fn AddressSet.has(self, address: Int) -> Bool {
  require 0 <= address < @limit

  ((@bits[address / 8] >> (address % 8)) & 1) == 1
}

// Whether the set has any address in start..end.
pub inline fn AddressSet.has_any(self, start: Address, end: Address) -> Bool {
  require start < end <= @limit
  tested claim result == any address in start..end { @has(address) }

  var base = start / 64 * 64
  var found = @members_in_row(base, start, end)
  while base + row_span < end {
    base += row_span
    more = @members_in_row(base, base, end)
    for k in 0..lanes { found[k] |= more[k] }
  }

  var busy_lanes: u8 = 0
  for k in 0..lanes {
    busy_lanes |= if found[k] != 0 { u8(1) << k } else { 0 }
  }

  busy_lanes != 0
}

// The same for a range of at most 8 addresses. It takes one load, since it runs on every write.
pub inline fn AddressSet.has_any_short(self, start: Address, count: Size) -> Bool {
  require 1 <= count <= 8, start + count <= @limit
  tested claim result == any address in start..start + count { @has(address) }

  (@bits.load_le16(start / 8) & short_masks[8 * (count - 1) + start % 8]) != 0
}

// The bits of a short range, by its size and where it starts in its byte. A student's code is built
// for any processor, and so has no quick way to shift by a variable.
const short_masks: [u16; 64] = arrays.filled_by(at => u16(((2 << (at / 8)) - 1) << (at % 8)))

// Adds all of start..end to the set if is_member is true, and otherwise removes it.
pub inline fn AddressSet.assign(edit self, start: Address, end: Address, is_member: Bool) {
  require start < end <= @limit
  claim @limit == old @limit
  tested claim every address in 0..@limit {
    @has(address) == if start <= address < end { is_member } else { (old self).has(address) }
  }

  var base = start / 64 * 64
  @assign_in_row(base, start, end, is_member)
  while base + row_span < end {
    base += row_span
    @assign_in_row(base, base, end, is_member)
  }
}

// Starts to fetch both ends of the row that a range from this address would begin with.
pub inline fn AddressSet.prefetch(self, address: Size) {
  @bits.prefetch(address / 8 - 8)
  @bits.prefetch(address / 8 + 8 * (lanes - 1))
}

// These two handle the part of start..end that's in the row which begins at the address base.

inline fn AddressSet.members_in_row(self, base: Address, start: Address, end: Address) -> Row {
  require base < @limit

  var row = mask_for(start - base, end - base)
  for k in 0..lanes { row[k] &= @bits.load_le64(base / 8 + 8 * k) }
  row
}

inline fn AddressSet.assign_in_row(
  edit self,
  base: Address,
  start: Address,
  end: Address,
  is_member: Bool,
) {
  require base < @limit

  var row = mask_for(start - base, end - base)
  for k in 0..lanes {
    word = @bits.load_le64(base / 8 + 8 * k)
    row[k] = if is_member { word | row[k] } else { word & ~row[k] }
  }

  for k in 0..lanes { @bits.store_le64(base / 8 + 8 * k, row[k]) }
}

// A row with the bits from low up to high set.
inline fn mask_for(low: Int, high: Int) -> Row {
  require 0 <= low <= high

  var mask = [u64(0); lanes]
  for k in 0..lanes {
    mask[k] = bits_from(low - 64 * k) & ~bits_from(high - 64 * k)
  }

  mask
}

// A word with the bits from this place up set. The place may be outside the word.
inline fn bits_from(place: Int) -> u64 {
  shift = u64(max(place, 0))
  if shift < 64 { u64.max_value() <<% shift } else { 0 }
}
