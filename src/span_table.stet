// Holds a great many span ratings, at three bytes for nearly all of them.
import ./rating { Milliamps, SpanRating }
import ./weather { Missing }

const page_size = 1 << 16

// A high byte from here up marks a rating that's flagged, or is over 15,728 amperes. That byte then
// has its Missing, and the low bytes say where its milliamperes are in its page's list.
const escape = 0xf0

pub type SpanTable { low: List<u16>, high: List<u8>, escaped_by_page: List<List<Milliamps>> }

pub fn SpanTable.new(size: Size) -> SpanTable {
  SpanTable {
    low: List.filled(size, u16(0)),
    high: List.filled(size, u8(0)),
    escaped_by_page: List.filled(size.ceil_div(page_size), List<Milliamps>()),
  }
}

inline fn needs_escape(rating: SpanRating) -> Bool {
  rating.missing().is_any() | (rating.milliamps() >= escape << 16)
}

// Stores ratings from `first` on. A position may only be stored once, or its page's list could
// fill.
pub simd fn SpanTable.store(edit self, first: Size, ratings: [SpanRating]) {
  edit low = @low[first..first + ratings.size]
  edit high = @high[first..first + ratings.size]
  for i, rating in ratings {
    low[i] = u16.wrap(rating.milliamps())
    high[i] = u8.wrap(rating.milliamps() >> 16)
  }

  var done: Size = 0
  while ratings[done..].find_where(needs_escape) is some(offset) {
    i = done + offset
    edit escaped = @escaped_by_page[(first + i) / page_size]
    (low[i], high[i]) = (u16(escaped.size), escape | u8(ratings[i].missing().bits))
    escaped.push(ratings[i].milliamps())
    done = i + 1
  }
}

pub inline fn SpanTable.get(self, position: Size) -> SpanRating {
  (low, high) = (@low[position], @high[position])
  if high < escape {
    return SpanRating.of(u32(high) << 16 | u32(low), Missing { bits: 0 })
  }

  milliamps = @escaped_by_page[position / page_size][Int(low)]
  SpanRating.of(milliamps, Missing { bits: u32(high - escape) })
}

test "ratings come back as they were stored" (drawn: List<(u32, u8, u8)>, start: u8) {
  ratings = drawn.map(((number, shift, bits)) => {
    missing = Missing { bits: if bits % 2 == 0 { 0 } else { u32(bits / 16) } }
    SpanRating.of(number >> Int(shift % 16), missing)
  })

  // The second half is stored first, and they may cross into another page.
  first = page_size - Int(start)
  half = ratings.size / 2
  var stored = SpanTable.new(first + ratings.size)
  stored.store(first + half, ratings[half..])
  stored.store(first, ratings[..half])
  expect List.filled_by(ratings.size, i => stored.get(first + i)) == ratings
}

test "a whole page can be escaped, and so can the lowest rating that needs it" {
  first = (escape << 16) - each(0, 1)
  ratings = List.filled_by(page_size + 1, i => SpanRating.of(u32(first + i), Missing.of([])))
  var stored = SpanTable.new(ratings.size)
  stored.store(0, ratings)
  expect List.filled_by(ratings.size, i => stored.get(i)) == ratings
}
