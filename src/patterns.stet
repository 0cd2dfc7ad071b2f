// Fills a block by repeating eight bytes, and checks that they're still there.
//
// A block is covered by rows, each of which is one vector. The last row overlaps the one before it,
// and in a short block only part of it counts, so any block of up to two rows takes the same steps.

must only panic explicitly

// A short block's row reaches past its end, so the bytes need this many to spare.
pub const row_size = 64

type Row = [u8; row_size]

pub inline fn fill(edit bytes: [u8], start: Size, size: Size, pattern: u64) {
  require start + max(size, row_size) <= bytes.size

  // A row reaches into the neighbors, but leaves them as they were.
  claim keeps_the_rest(old bytes, bytes, start, size)

  last = max(size - row_size, 0)
  count = u8(min(size, row_size))

  // A short block's row keeps its neighbor's bytes. A longer one keeps none, so it reads the spare
  // row instead, and doesn't wait for its own memory to arrive.
  kept = if size < row_size { start } else { bytes.size - row_size }
  var head = row_at(0, pattern), tail = row_at(last, pattern)
  for k in 0..row_size {
    neighbor = bytes[kept + k]
    head[k] = if u8(k) < count { head[k] } else { neighbor }
    tail[k] = if u8(k) < count { tail[k] } else { neighbor }
  }

  for k in 0..row_size { bytes[start + k] = head[k] }

  for k in 0..row_size { bytes[start + last + k] = tail[k] }

  var at = row_size
  while at < last {
    for k in 0..row_size { bytes[start + at + k] = head[k] }

    at += row_size
  }
}

pub spec fn keeps_the_rest(before: [u8], after: [u8], start: Int, size: Int) -> Bool {
  after.size == before.size
    and every at in 0..before.size { start <= at < start + size or after[at] == before[at] }
}

pub inline fn matches(bytes: [u8], start: Size, size: Size, pattern: u64) -> Bool {
  require start + max(size, row_size) <= bytes.size

  last = max(size - row_size, 0)
  head = row_at(0, pattern)
  tail = row_at(last, pattern)
  var changes = [u8(0); row_size]
  for k in 0..row_size {
    changes[k] = (bytes[start + k] ^ head[k]) | (bytes[start + last + k] ^ tail[k])
  }

  var at = row_size
  while at < last {
    for k in 0..row_size { changes[k] |= bytes[start + at + k] ^ head[k] }
    at += row_size
  }

  var changed: u64 = 0
  for k in 0..row_size {
    changed |= if changes[k] != 0 { u64(1) << k } else { 0 }
  }

  changed.trailing_zeros() >= min(size, row_size)
}

// The row that begins this far into a block.
inline fn row_at(offset: Size, pattern: u64) -> Row {
  word = pattern.rotate_right(offset % 8 * 8)
  var row = [u8(0); row_size]
  for k in 0..row_size / 8 { row.store_le64(8 * k, word) }
  row
}
