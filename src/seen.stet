// Remembers which of many positions have had a row, at a bit for each.
import masks

// A bit is set until its position is marked. Memory that starts as zeros is only mapped when it's
// first read, and mapping it again at the first write would interrupt every core.
pub type Seen { pub readonly size: Size, words: List<u64> }
  claim @words.size == (@size + 63) / 64

pub spec fn Seen.has(self, position: Int) -> Bool {
  0 <= position < @size and not has_bit(@words[position / 64], position % 64)
}

pub fn Seen.new(size: Size) -> Seen {
  claim result.size == size and every position in 0..size { not result.has(position) }

  Seen { size, words: List.filled(size.ceil_div(64), u64.max_value()) }
}

pub inline fn Seen.prefetch(self, position: Size) { @words.prefetch(position / 64) }

// Returns a word that has `count` bits from `first`.
inline fn bits_from(first: Int, count: Int) -> u64 {
  require 0 <= first < 64, 0 < count <= 64 - first

  claim every k in 0..64 { has_bit(result, k) == (first <= k < first + count) } by bits

  (u64.max_value() >> (64 - count)) <<% first
}

inline fn without(word: u64, bits: u64) -> u64 {
  claim every k in 0..64 {
    has_bit(result, k) == (has_bit(word, k) and not has_bit(bits, k))
  } by bits

  word & ~bits
}

// Returns the first of `count` positions from `first` that's marked.
pub inline fn Seen.find_marked(self, first: Size, count: Size) -> Size? {
  require first + count <= @size

  claim every position in first..(result else first + count) { not @has(position) }
  claim if result is some(marked) { first <= marked < first + count and @has(marked) }

  var at = first
  while at < first + count {
    invariant first <= at <= first + count and every position in first..at { not @has(position) }

    bit_count = min(first + count - at, 64 - at % 64)
    marked = without(bits_from(at % 64, bit_count), @words[at / 64])
    if marked != 0 { return at / 64 * 64 + masks.first_set_bit(marked) }
    at += bit_count
  }

  none
}

// Marks `count` positions from `first`.
pub inline fn Seen.mark(edit self, first: Size, count: Size) {
  require first + count <= @size

  claim @size == old @size
  claim every position in 0..@size {
    @has(position) == ((old self).has(position) or first <= position < first + count)
  }

  var at = first
  while at < first + count {
    invariant first <= at <= first + count and @size == old @size and @words.size == old @words.size

    bit_count = min(first + count - at, 64 - at % 64)
    @words[at / 64] = without(@words[at / 64], bits_from(at % 64, bit_count))
    at += bit_count
  }
}

// Returns the first position from `from` on that isn't marked, and how many in a row aren't. A long
// gap comes in several parts.
pub fn Seen.next_gap(self, from: Size) -> (Size, Size)? {
  claim if result is some((first, count)) {
    from <= first
      and 0 < count
      and first + count <= @size
      and (every position in from..first { @has(position) })
      and every position in first..first + count { not @has(position) }
  } else {
    every position in from..@size { @has(position) }
  }

  var at = from
  while at < @size {
    invariant from <= at and every position in from..min(at, @size) { @has(position) }

    unmarked = without(bits_from(at % 64, 64 - at % 64), ~@words[at / 64])
    if unmarked != 0 {
      bit = masks.first_set_bit(unmarked)
      first = at / 64 * 64 + bit
      if first >= @size { return none }
      end_bit = masks.first_set_bit(without(bits_from(bit, 64 - bit), unmarked))
      return (first, min(end_bit - bit, @size - first))
    }

    at += 64 - at % 64
  }

  none
}

test "it agrees with a list of Bools" (spare: u8, stretches: List<(u8, u8)>) {
  var seen = Seen.new(510 + Int(spare)), plain = List.filled(510 + Int(spare), false)
  for (start, count) in stretches {
    first = Int(start)
    repeated = plain[first..first + count].find(true).map(offset => first + offset)
    expect seen.find_marked(first, count) == repeated
    if repeated is none {
      seen.mark(first, count)
      plain[first..first + count].fill(true)
    }
  }

  var from: Size = 0
  while seen.next_gap(from) is some((first, count)) {
    expect count > 0 and not plain[first..first + count].has(true)
    plain[first..first + count].fill(true)
    from = first + count
  }

  expect not plain.has(false)
}
