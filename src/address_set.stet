// A set of addresses with one bit for each, which is changed and searched a range at a time.
//
// The work depends only on the size of the range, so checking a block takes no longer when many
// others are live.

must only panic explicitly

pub type AddressSet { pub readonly limit: Size, words: List<u64> }
  where words.size == limit / 64 + 1

// Returns an empty set that can hold the addresses below limit.
pub fn AddressSet.new(limit: Size) -> AddressSet {
  claim result.limit == limit
  claim every address in 0..limit { not result.has(address) }

  AddressSet { limit, words: List.filled(limit / 64 + 1, u64(0)) }
}

pub fn AddressSet.has(self, address: Int) -> Bool {
  require 0 <= address < @limit

  has_place(@words[address / 64], address % 64)
}

// Whether the set has any address in start..end.
pub inline fn AddressSet.has_any(self, start: Size, end: Size) -> Bool {
  require start < end <= @limit
  claim result == any address in start..end { @has(address) }

  if end - start <= 64 { return @has_any_short(start, end) }

  first = start / 64
  last = (end - 1) / 64
  if @word_has_any(first, from_place(start % 64)) { return true }

  for index in first + 1..last {
    // The words so far held none of the range.
    invariant every address in start..index * 64 { not @has(address) }

    if @word_has_any(index, all_places) { return true }
  }

  @word_has_any(last, up_to_place((end - 1) % 64))
}

// The same for a range that lies in at most two words. It has no loop, since it runs on every
// write.
pub inline fn AddressSet.has_any_short(self, start: Size, end: Size) -> Bool {
  require start < end <= @limit, end - start <= 64
  claim result == any address in start..end { @has(address) }

  first = start / 64
  last = (end - 1) / 64
  head = from_place(start % 64)
  tail = up_to_place((end - 1) % 64)
  if first == last { return @word_has_any(first, head & tail) }
  @word_has_any(first, head) or @word_has_any(last, tail)
}

fn AddressSet.word_has_any(self, index: Size, mask: u64) -> Bool {
  require index < @words.size

  (@words[index] & mask) != 0
}

// Adds all of start..end to the set if is_member is true, and otherwise removes it.
pub inline fn AddressSet.assign(edit self, start: Size, end: Size, is_member: Bool) {
  require start < end <= @limit
  claim @limit == old @limit
  claim every address in 0..@limit {
    @has(address) == if start <= address < end { is_member } else { (old self).has(address) }
  }

  first = start / 64
  last = (end - 1) / 64
  head = from_place(start % 64)
  tail = up_to_place((end - 1) % 64)
  if first == last {
    @words[first] = assigned(@words[first], head & tail, is_member)
    return
  }

  @words[first] = assigned(@words[first], head, is_member)
  for index in first + 1..last { @words[index] = assigned(0, all_places, is_member) }
  @words[last] = assigned(@words[last], tail, is_member)
}

// The position of a bit in a word.
type Place = Int where 0 <= it < 64

const all_places = u64.max_value()

fn has_place(word: u64, place: Place) -> Bool { ((word >> place) & 1) == 1 }

fn from_place(low: Place) -> u64 { all_places <<% low }

fn up_to_place(high: Place) -> u64 { all_places >> (63 - high) }

fn assigned(word: u64, mask: u64, is_member: Bool) -> u64 {
  if is_member { word | mask } else { word & ~mask }
}
