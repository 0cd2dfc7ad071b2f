// The contents that a block is given just before it's resized, so that a true copy can be told
// from anything else.
//
// A block's usual pattern can't show that, since it repeats one word for as long as the block
// lives. A stamp has a different word at each offset, and other words in every call.

must only panic explicitly

import ./patterns { keeps_the_rest }

// Whether the first few bytes of a block are those of this call's stamp.
pub spec fn is_stamped(bytes: [u8], start: Int, size: Int, call_number: Int) -> Bool {
  every at in start..start + size {
    0 <= at < bytes.size and bytes[at] == stamp_byte(call_number, at - start)
  }
}

// Whether the byte at this offset is the lowest that isn't the stamp's.
pub spec fn is_first_change(bytes: [u8], start: Int, offset: Int, call_number: Int) -> Bool {
  offset >= 0
    and is_stamped(bytes, start, offset, call_number)
    and not is_stamped(bytes, start, offset + 1, call_number)
}

spec fn stamp_byte(call_number: Int, offset: Int) -> u8 {
  byte_of(word_at(call_number, u64.wrap(offset.floor_div(8))), offset.floor_mod(8))
}

pub inline fn write(edit bytes: [u8], start: Size, size: Size, call_number: Int) {
  require start + size <= bytes.size
  claim is_stamped(bytes, start, size, call_number)
  claim keeps_the_rest(old bytes, bytes, start, size)

  for index in 0..size / 8 {
    invariant is_stamped(bytes, start, 8 * index, call_number)

    bytes.store_le64(start + 8 * index, word_at(call_number, u64(index)))
  }

  for offset in size / 8 * 8..size { bytes[start + offset] = byte_at(call_number, offset) }
}

// Returns the offset of the lowest byte that isn't the stamp's, if there is one.
pub inline fn find_change(bytes: [u8], start: Size, size: Size, call_number: Int) -> Size? {
  require start + size <= bytes.size
  claim (result is none) == is_stamped(bytes, start, size, call_number)
  claim if result is some(offset) {
    offset < size and is_first_change(bytes, start, offset, call_number)
  }

  // Whole words are compared with no branch, and only searched if one of them differs.
  var changes: u64 = 0
  for index in 0..size / 8 {
    invariant if changes == 0 { is_stamped(bytes, start, 8 * index, call_number) }

    found = bytes.load_le64(start + 8 * index)
    expected = word_at(call_number, u64(index))
    proof loaded_word_has_bytes(bytes, start + 8 * index)
    proof differences_add_up(changes, found, expected)
    changes |= found ^ expected
  }

  unchanged = if changes == 0 { size / 8 * 8 } else { 0 }
  for offset in unchanged..size {
    if bytes[start + offset] != byte_at(call_number, offset) { return offset }
  }

  none
}

inline fn byte_at(call_number: Int, offset: Size) -> u8 {
  claim result == stamp_byte(call_number, offset)

  u8.wrap(word_at(call_number, u64(offset / 8)) >> (offset % 8 * 8))
}

// The largest block has 2^27 words, so each call and index is mixed from a number of its own. The
// mixing is SplitMix64's.
inline fn word_at(call_number: Int, index: u64) -> u64 {
  // A byte that was never copied to fresh memory, or was cleared, always shows.
  claim every k in 0..8 { byte_of(result, k) != 0 }

  var word = ((u64.wrap(call_number) <<% 27) +% index) *% 0x9e37_79b9_7f4a_7c15
  word = (word ^ (word >> 30)) *% 0xbf58_476d_1ce4_e5b9
  word = (word ^ (word >> 27)) *% 0x94d0_49bb_1331_11eb
  without_zero_bytes(word ^ (word >> 31))
}

// Sets the top bit of each byte that's zero. Setting one bit in every byte would be simpler, but
// would hide a flag that an allocator left there.
inline fn without_zero_bytes(word: u64) -> u64 {
  claim every k in 0..8 { byte_of(result, k) != 0 }

  low_bits: u64 = 0x7f7f_7f7f_7f7f_7f7f
  word | ~(((word & low_bits) +% low_bits) | low_bits)
}

proof fn differences_add_up(changes: u64, a: u64, b: u64) {
  claim ((changes | (a ^ b)) == 0) == (changes == 0 and a == b) by bits
}
