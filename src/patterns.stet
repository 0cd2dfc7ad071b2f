// Fills a block by repeating eight bytes, and checks that they're still there.
//
// A block is covered by rows, each of which is one vector. The last row overlaps the one before it,
// and in a short block only part of it counts, so any block of up to two rows takes the same steps.

must only panic explicitly

// A short block's row reaches past its end, so the bytes need this many to spare.
pub const row_size = 64

// A row is words and not bytes, since a build without vectors handles its lanes one at a time.
const lanes = row_size / 8

type Row = [u64; lanes]

// Whether a block holds its pattern, repeated from its first byte.
pub spec fn is_filled(bytes: [u8], start: Int, size: Int, pattern: u64) -> Bool {
  agrees(bytes, start, pattern, start, start + size)
}

// The same for just the block's bytes in from..to.
spec fn agrees(bytes: [u8], start: Int, pattern: u64, from: Int, to: Int) -> Bool {
  every at in from..to {
    0 <= at < bytes.size and bytes[at] == pattern_byte(pattern, at - start)
  }
}

spec fn pattern_byte(pattern: u64, offset: Int) -> u8 { byte_of(pattern, offset.floor_mod(8)) }

pub spec fn keeps_the_rest(before: [u8], after: [u8], start: Int, size: Int) -> Bool {
  after.size == before.size
    and every at in 0..before.size { start <= at < start + size or after[at] == before[at] }
}

pub inline fn fill(edit bytes: [u8], start: Size, size: Size, pattern: u64) {
  require start + max(size, row_size) <= bytes.size
  claim is_filled(bytes, start, size, pattern)

  // A row reaches into the neighbors, but leaves them as they were.
  claim keeps_the_rest(old bytes, bytes, start, size)

  last = max(size - row_size, 0)
  count = min(size, row_size)
  last_pattern = pattern_at(last, pattern)

  // A short block's row keeps its neighbor's bytes. A longer one keeps none, so it reads the spare
  // row instead, and doesn't wait for its own memory to arrive.
  kept = if size < row_size { start } else { bytes.size - row_size }
  var head = [u64(0); lanes], tail = [u64(0); lanes]
  for k in 0..lanes {
    invariant keeps_neighbor(head, k, bytes, start, size)
      and keeps_neighbor(tail, k, bytes, start, size)
    invariant starts_with_pattern(head, min(8 * k, count), pattern)
      and starts_with_pattern(tail, min(8 * k, count), last_pattern)

    neighbor = bytes.load_le64(kept + 8 * k)
    proof loaded_word_has_bytes(bytes, kept + 8 * k)
    head[k] = spliced(pattern, neighbor, count - 8 * k)
    tail[k] = spliced(last_pattern, neighbor, count - 8 * k)
  }

  store_row(edit bytes, start, head)
  store_row(edit bytes, start + last, tail)
  proof pattern_at_shifts(last, pattern)

  var at = row_size
  while at < last {
    invariant at % 8 == 0 and keeps_the_rest(old bytes, bytes, start, size)
    invariant agrees_at_ends(bytes, start, size, pattern, at, last)

    for k in 0..lanes {
      invariant agrees_at_ends(bytes, start, size, pattern, at + 8 * k, last)

      bytes.store_le64(start + at + 8 * k, pattern)
    }

    at += row_size
  }
}

inline fn store_row(edit bytes: [u8], start: Size, row: Row) {
  require start + row_size <= bytes.size
  claim keeps_the_rest(old bytes, bytes, start, row_size)
  claim every at in start..start + row_size { bytes[at] == row_byte(row, at - start) }

  for k in 0..lanes { bytes.store_le64(start + 8 * k, row[k]) }
}

pub inline fn matches(bytes: [u8], start: Size, size: Size, pattern: u64) -> Bool {
  require start + max(size, row_size) <= bytes.size
  claim result == is_filled(bytes, start, size, pattern)

  last = max(size - row_size, 0)
  count = min(size, row_size)
  last_pattern = pattern_at(last, pattern)
  var changes = [u64(0); lanes]
  for k in 0..lanes {
    spec done = min(8 * k, count)

    invariant (every lane in 0..k { changes[lane] == 0 })
      == (agrees(bytes, start, pattern, start, start + done)
        and agrees(bytes, start, pattern, start + last, start + last + done))

    head = bytes.load_le64(start + 8 * k) ^ pattern
    tail = bytes.load_le64(start + last + 8 * k) ^ last_pattern
    changes[k] = (head | tail) & ~bytes_from(count - 8 * k)
    proof {
      prove pattern_at(8 * k, pattern) == pattern
        and pattern_at(last + 8 * k, pattern) == last_pattern
      word_agrees(bytes, start, pattern, 8 * k, count - 8 * k)
      word_agrees(bytes, start, pattern, last + 8 * k, count - 8 * k)
      either_has_bits(head, tail, ~bytes_from(count - 8 * k))
    }
  }

  var at = row_size
  while at < last {
    invariant is_clear(changes) == agrees_at_ends(bytes, start, size, pattern, at, last)

    changes = with_changes(changes, bytes, start, at, pattern)
    at += row_size
  }

  var changed_lanes: u8 = 0
  for k in 0..lanes {
    changed_lanes |= if changes[k] != 0 { u8(1) << k } else { 0 }
  }

  changed_lanes == 0
}

// Adds the bits that differ from the pattern, in the row that begins this far into a block.
inline fn with_changes(changes: Row, bytes: [u8], start: Size, offset: Size, pattern: u64) -> Row {
  require start + offset + row_size <= bytes.size
  proved require offset % 8 == 0

  spec from = start + offset
  claim is_clear(result)
    == (is_clear(changes) and agrees(bytes, start, pattern, from, from + row_size))

  var row = changes
  for k in 0..lanes {
    invariant (every lane in 0..k { row[lane] == 0 })
      == ((every lane in 0..k { changes[lane] == 0 })
        and agrees(bytes, start, pattern, from, from + 8 * k))
    invariant every lane in k..lanes { row[lane] == changes[lane] }

    prove pattern_at(offset + 8 * k, pattern) == pattern
    proof word_agrees(bytes, start, pattern, offset + 8 * k, 8)
    row[k] |= bytes.load_le64(start + offset + 8 * k) ^ pattern
  }

  row
}

// The word that begins this far into a block.
inline fn pattern_at(offset: Size, pattern: u64) -> u64 { pattern.rotate_right(offset % 8 * 8) }

// The position of a byte, counted from the start of a word. It may be outside that word.
type BytePosition = Int where -row_size <= it <= row_size

inline fn spliced(low: u64, high: u64, cut: BytePosition) -> u64 {
  claim every k in 0..8 {
    byte_of(result, k) == byte_of(if k < cut { low } else { high }, k)
  }

  (low & ~bytes_from(cut)) | (high & bytes_from(cut))
}

inline fn bytes_from(first: BytePosition) -> u64 {
  shift = u64(max(8 * first, 0))
  if shift < 64 { u64.max_value() <<% shift } else { 0 }
}

// The rest is for proofs.

// Whether a block holds its pattern up to one offset, and again from another.
spec fn agrees_at_ends(
  bytes: [u8],
  start: Int,
  size: Int,
  pattern: u64,
  up_to: Int,
  from: Int,
) -> Bool {
  agrees(bytes, start, pattern, start, start + min(up_to, size))
    and agrees(bytes, start, pattern, start + from, start + size)
}

spec fn row_byte(row: Row, offset: Int) -> u8 {
  require 0 <= offset < row_size

  byte_of(row[offset / 8], offset % 8)
}

spec fn starts_with_pattern(row: Row, count: Int, pattern: u64) -> Bool {
  every offset in 0..min(count, row_size) { row_byte(row, offset) == pattern_byte(pattern, offset) }
}

// Whether the first few words of a block's row agree with the bytes beyond the block's end.
spec fn keeps_neighbor(row: Row, words: Int, bytes: [u8], start: Int, size: Int) -> Bool {
  every at in start + size..min(start + 8 * min(words, lanes), bytes.size) {
    0 <= start <= at and byte_of(row[(at - start) / 8], (at - start) % 8) == bytes[at]
  }
}

spec fn is_clear(row: Row) -> Bool {
  every lane in 0..lanes { row[lane] == 0 }
}

proof fn pattern_at_shifts(offset: Size, pattern: u64) {
  claim every more in 0..row_size {
    pattern_byte(pattern_at(offset, pattern), more) == pattern_byte(pattern, offset + more)
  } by {
    rotation_moves_bytes(pattern, offset % 8, more % 8)
  }
}

proof fn rotation_moves_bytes(word: u64, turn: Int, k: Int) {
  require 0 <= turn < 8, 0 <= k < 8
  claim byte_of(word.rotate_right(turn * 8), k) == byte_of(word, (turn + k) % 8) by bits
}

proof fn word_agrees(bytes: [u8], start: Size, pattern: u64, offset: Size, count: BytePosition) {
  require start + offset + 8 <= bytes.size

  spec at = start + offset
  claim (((bytes.load_le64(at) ^ pattern_at(offset, pattern)) & ~bytes_from(count)) == 0)
    == agrees(bytes, start, pattern, at, at + min(count, 8))

  loaded_word_has_bytes(bytes, at)
  pattern_at_shifts(offset, pattern)
  low_bytes_agree(bytes.load_le64(at), pattern_at(offset, pattern), count)
}

proof fn low_bytes_agree(a: u64, b: u64, count: BytePosition) {
  claim (((a ^ b) & ~bytes_from(count)) == 0)
    == every k in 0..8 { k >= count or byte_of(a, k) == byte_of(b, k) } by bits
}

proof fn either_has_bits(a: u64, b: u64, mask: u64) {
  claim (((a | b) & mask) == 0) == ((a & mask) == 0 and (b & mask) == 0) by bits
}
