// Fills a block by repeating eight bytes, and checks that they're still there.
//
// A block is covered by rows, each of which is one vector. The last row overlaps the one before it,
// and in a short block only part of it counts, so any block of up to two rows takes the same steps.

must only panic explicitly

// A short block's row reaches past its end, so the bytes need this many to spare.
pub const row_size = 64

// A row is words and not bytes, since a build without vectors handles its lanes one at a time.
const lanes = row_size / 8

pub inline fn fill(edit bytes: [u8], start: Size, size: Size, pattern: u64) {
  require start + max(size, row_size) <= bytes.size

  // A row reaches into the neighbors, but leaves them as they were.
  claim keeps_the_rest(old bytes, bytes, start, size)

  last = max(size - row_size, 0)
  count = min(size, row_size)
  last_pattern = pattern_at(last, pattern)

  // A short block's row keeps its neighbor's bytes. A longer one keeps none, so it reads the spare
  // row instead, and doesn't wait for its own memory to arrive.
  kept = if size < row_size { start } else { bytes.size - row_size }
  var head = [u64(0); lanes], tail = [u64(0); lanes]
  for k in 0..lanes {
    invariant keeps_neighbor(head, k, bytes, start, size)
      and keeps_neighbor(tail, k, bytes, start, size)

    neighbor = bytes.load_le64(kept + 8 * k)
    proof loaded_word_has_bytes(bytes, kept + 8 * k)
    head[k] = spliced(pattern, neighbor, count - 8 * k)
    tail[k] = spliced(last_pattern, neighbor, count - 8 * k)
  }

  for k in 0..lanes { bytes.store_le64(start + 8 * k, head[k]) }

  for k in 0..lanes { bytes.store_le64(start + last + 8 * k, tail[k]) }

  var at = row_size
  while at < last {
    for k in 0..lanes { bytes.store_le64(start + at + 8 * k, pattern) }
    at += row_size
  }
}

pub spec fn keeps_the_rest(before: [u8], after: [u8], start: Int, size: Int) -> Bool {
  after.size == before.size
    and every at in 0..before.size { start <= at < start + size or after[at] == before[at] }
}

// Whether the first few words of a block's row agree with the bytes beyond the block's end.
spec fn keeps_neighbor(row: [u64; lanes], words: Int, bytes: [u8], start: Int, size: Int) -> Bool {
  every at in start + size..min(start + 8 * min(words, lanes), bytes.size) {
    0 <= start <= at and byte_of(row[(at - start) / 8], (at - start) % 8) == bytes[at]
  }
}

pub inline fn matches(bytes: [u8], start: Size, size: Size, pattern: u64) -> Bool {
  require start + max(size, row_size) <= bytes.size

  last = max(size - row_size, 0)
  count = min(size, row_size)
  last_pattern = pattern_at(last, pattern)
  var changes = [u64(0); lanes]
  for k in 0..lanes {
    head = bytes.load_le64(start + 8 * k) ^ pattern
    tail = bytes.load_le64(start + last + 8 * k) ^ last_pattern
    changes[k] = (head | tail) & ~bytes_from(count - 8 * k)
  }

  var at = row_size
  while at < last {
    for k in 0..lanes { changes[k] |= bytes.load_le64(start + at + 8 * k) ^ pattern }
    at += row_size
  }

  var changed_lanes: u8 = 0
  for k in 0..lanes {
    changed_lanes |= if changes[k] != 0 { u8(1) << k } else { 0 }
  }

  changed_lanes == 0
}

// The word that begins this far into a block.
inline fn pattern_at(offset: Size, pattern: u64) -> u64 { pattern.rotate_right(offset % 8 * 8) }

// The position of a byte, counted from the start of a word. It may be outside that word.
type Place = Int where -row_size <= it <= row_size

inline fn spliced(low: u64, high: u64, cut: Place) -> u64 {
  claim every k in 0..8 { k < cut or byte_of(result, k) == byte_of(high, k) }

  (low & ~bytes_from(cut)) | (high & bytes_from(cut))
}

inline fn bytes_from(first: Place) -> u64 {
  shift = u64(max(8 * first, 0))
  if shift < 64 { u64.max_value() <<% shift } else { 0 }
}
