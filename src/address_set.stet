// A set of addresses with one bit for each, which is changed and searched a range at a time.
//
// The work depends only on the size of the range, so checking a block takes no longer when many
// others are live.

must only panic explicitly

// A range is handled a row of words at a time, as one vector, starting from its first word. Most
// blocks fit in one row, so there's no branch on their size for the processor to guess.
const lanes = 8
const row_span = 64 * lanes

type Row = [u64; lanes]

pub type Address = Int where 0 <= it <= 1 << 30

// The spare bytes at the end let a row start at any word.
pub type AddressSet { pub readonly limit: Address, bits: List<u8> }
  where bits.size == limit / 8 + 8 * lanes

// Returns an empty set that can hold the addresses below limit.
pub fn AddressSet.new(limit: Address) -> AddressSet {
  claim result.limit == limit
  claim every address in 0..limit { not result.has(address) }

  AddressSet { limit, bits: List.filled(limit / 8 + 8 * lanes, u8(0)) }
}

pub fn AddressSet.has(self, address: Int) -> Bool {
  require 0 <= address < @limit

  ((@bits[address / 8] >> (address % 8)) & 1) == 1
}

// Whether the set has any address in start..end.
pub inline fn AddressSet.has_any(self, start: Address, end: Address) -> Bool {
  require start < end <= @limit
  claim result == any address in start..end { @has(address) }

  var base = start / 64 * 64
  var found = @members_in_row(base, start, end)
  while base + row_span < end {
    invariant has_bits(found)
      == any address in start..min(base + row_span, end) { bit_at(@bits, address) }

    base += row_span
    found = union(found, @members_in_row(base, base, end))
  }

  is_nonzero(found)
}

// The same for a range of at most 8 addresses. It takes one load, since it runs on every write.
pub inline fn AddressSet.has_any_short(self, start: Address, count: Size) -> Bool {
  require 1 <= count <= 8, start + count <= @limit
  claim result == any address in start..start + count { @has(address) }

  proof short_mask_finds(@bits, start, count)
  (@bits.load_le16(start / 8) & short_masks[8 * (count - 1) + start % 8]) != 0
}

// The bits of a short range, by its size and where it starts in its byte. A student's code is built
// for any processor, and so can't use the quick shifts by a variable.
const short_masks: [u16; 64] = make_short_masks()

fn make_short_masks() -> [u16; 64] {
  var masks = [u16(0); 64]
  for at in 0..64 { masks[at] = u16(((2 << (at / 8)) - 1) << (at % 8)) }
  masks
}

// Adds all of start..end to the set if is_member is true, and otherwise removes it.
pub inline fn AddressSet.assign(edit self, start: Address, end: Address, is_member: Bool) {
  require start < end <= @limit
  claim @limit == old @limit
  claim every address in 0..@limit {
    @has(address) == if start <= address < end { is_member } else { (old self).has(address) }
  }

  var base = start / 64 * 64
  @assign_in_row(base, start, end, is_member)
  while base + row_span < end {
    invariant is_assigned(old @bits, @bits, start, min(base + row_span, end), is_member)

    base += row_span
    @assign_in_row(base, base, end, is_member)
  }
}

// Starts to fetch both ends of the row that a range from this address would begin with.
pub inline fn AddressSet.prefetch(self, address: Size) {
  @bits.prefetch(address / 8 - 8)
  @bits.prefetch(address / 8 + 8 * (lanes - 1))
}

// These two handle the part of start..end that's in the row which begins at the address base.

inline fn AddressSet.members_in_row(self, base: Address, start: Address, end: Address) -> Row {
  require base <= start < end <= @limit, base % 64 == 0
  claim has_bits(result)
    == any address in start..min(base + row_span, end) { bit_at(@bits, address) }

  var row = [u64(0); lanes]
  for k in 0..lanes {
    invariant (any lane in 0..k { row[lane] != 0 })
      == any address in start..min(base + 64 * k, end) { bit_at(@bits, address) }

    row[k] =
      @bits.load_le64(base / 8 + 8 * k) & mask_for(start - base - 64 * k, end - base - 64 * k)
    proof masked_word_finds(@bits, base / 8 + 8 * k, start, end)
  }

  row
}

inline fn AddressSet.assign_in_row(
  edit self,
  base: Address,
  start: Address,
  end: Address,
  is_member: Bool,
) {
  require base <= start < end <= @limit, base % 64 == 0
  claim @limit == old @limit
  claim is_assigned(old @bits, @bits, start, min(base + row_span, end), is_member)

  var row = [u64(0); lanes]
  for k in 0..lanes {
    row[k] = assigned(
      @bits.load_le64(base / 8 + 8 * k),
      start - base - 64 * k,
      end - base - 64 * k,
      is_member,
    )
  }

  for k in 0..lanes {
    invariant is_assigned(old @bits, @bits, start, min(base + 64 * k, end), is_member)

    @bits.store_le64(base / 8 + 8 * k, row[k])
    proof stored_word_assigns(old @bits, @bits, base / 8 + 8 * k, start, end, is_member)
  }
}

inline fn union(a: Row, b: Row) -> Row {
  claim has_bits(result) == (has_bits(a) or has_bits(b))

  var row = a
  for k in 0..lanes { row[k] |= b[k] }

  row
}

inline fn is_nonzero(row: Row) -> Bool {
  claim result == has_bits(row)

  var busy_lanes: u8 = 0
  for k in 0..lanes {
    busy_lanes |= if row[k] != 0 { u8(1) << k } else { 0 }
  }

  busy_lanes != 0
}

// The position of a bit, counted from the start of a word. It may be outside that word.
type BitPosition = Int where -(1 << 32) <= it <= 1 << 32

inline fn assigned(word: u64, low: BitPosition, high: BitPosition, is_member: Bool) -> u64 {
  claim every bit in 0..64 {
    has_bit(result, bit) == if low <= bit < high { is_member } else { has_bit(word, bit) }
  }

  mask = mask_for(low, high)
  if is_member { word | mask } else { word & ~mask }
}

// A word with the bits from low up to high set.
inline fn mask_for(low: BitPosition, high: BitPosition) -> u64 {
  claim every bit in 0..64 { has_bit(result, bit) == (low <= bit < high) }

  bits_from(low) & ~bits_from(high)
}

inline fn bits_from(low: BitPosition) -> u64 {
  claim every bit in 0..64 { has_bit(result, bit) == (low <= bit) }

  shift = u64(max(low, 0))
  if shift < 64 { u64.max_value() <<% shift } else { 0 }
}

// The rest is for proofs, and ties the bits of a word to the bits of the bytes that it came from.

spec fn bit_at(bits: [u8], address: Int) -> Bool {
  0 <= address < 8 * bits.size and ((bits[address / 8] >> (address % 8)) & 1) == 1
}

// Whether after is before, with the bits in start..end all set to is_member.
spec fn is_assigned(before: [u8], after: [u8], start: Int, end: Int, is_member: Bool) -> Bool {
  every address in 0..8 * after.size {
    bit_at(after, address)
      == if start <= address < end { is_member } else { bit_at(before, address) }
  }
}

spec fn has_bits(row: Row) -> Bool {
  any lane in 0..lanes { row[lane] != 0 }
}

proof fn byte_has_bit(word: u64, bit: Int) {
  require 0 <= bit < 64
  claim has_bit(word, bit) == (((byte_of(word, bit / 8) >> (bit % 8)) & 1) == 1) by bits
}

proof fn word_has_bits(bits: [u8], at: Size) {
  require at + 8 <= bits.size
  claim every address in 8 * at..8 * at + 64 {
    has_bit(bits.load_le64(at), address - 8 * at) == bit_at(bits, address)
  } by {
    byte_has_bit(bits.load_le64(at), address - 8 * at)
  }
}

proof fn masked_word_finds(bits: [u8], at: Size, start: Address, end: Address) {
  require at + 8 <= bits.size, at <= 1 << 28

  spec word = bits.load_le64(at)
  spec masked = word & mask_for(start - 8 * at, end - 8 * at)
  claim (masked != 0)
    == any address in max(start, 8 * at)..min(end, 8 * at + 64) { bit_at(bits, address) }

  word_has_bits(bits, at)
}

proof fn stored_word_assigns(
  before: [u8],
  after: [u8],
  at: Size,
  start: Address,
  end: Address,
  is_member: Bool,
) {
  require at + 8 <= before.size, at + 8 <= after.size, at <= 1 << 28
  require after.load_le64(at)
    == assigned(before.load_le64(at), start - 8 * at, end - 8 * at, is_member)
  claim every address in 8 * at..8 * at + 64 {
    bit_at(after, address)
      == if start <= address < end { is_member } else { bit_at(before, address) }
  }

  word_has_bits(before, at)
  word_has_bits(after, at)
}

proof fn short_mask_finds(bits: [u8], start: Address, count: Size) {
  require 1 <= count <= 8, start / 8 + 8 <= bits.size, start + count <= 1 << 30

  spec at = start / 8
  spec mask = short_masks[8 * (count - 1) + start % 8]
  claim ((bits.load_le16(at) & mask) != 0)
    == any address in start..start + count { bit_at(bits, address) }

  masked_word_finds(bits, at, start, start + count)
  prove u64(mask) == mask_for(start % 8, start % 8 + count) by {
    cases count
    cases start % 8
  }

  prove bits.load_le16(at) == u16.wrap(bits.load_le64(at))
  prove u64(bits.load_le16(at) & mask) == (bits.load_le64(at) & u64(mask))
}
