// Holds a great many span ratings, at three bytes for nearly all of them.
import cpu/simd512
import ./rating { Milliamps, SpanRating }
import ./weather { Missing }

const page_size = 1 << 16

// A high byte from here up marks a rating that's flagged, or is over 15,728 amperes. That byte then
// has its Missing, and the low bytes say where its milliamperes are in its page's list.
const escape = 0xf0

pub type SpanTable { low: List<u16>, high: List<u8>, escaped_by_page: List<List<Milliamps>> }

pub fn SpanTable.new(size: Size) -> SpanTable {
  SpanTable {
    low: List.filled(size, u16(0)),
    high: List.filled(size, u8(0)),
    escaped_by_page: List.filled(size.ceil_div(page_size), List<Milliamps>()),
  }
}

inline fn needs_escape(rating: SpanRating) -> Bool {
  rating.missing().is_any() | (rating.milliamps() >= escape << 16)
}

// Stores ratings from `first` on. A position may only be stored once, or its page's list could
// fill.
pub simd fn SpanTable.store(edit self, first: Size, ratings: [SpanRating]) {
  simd512.enable()
  edit low = @low[first..first + ratings.size]
  edit high = @high[first..first + ratings.size]
  for i, rating in ratings {
    low[i] = u16.wrap(rating.milliamps())
    high[i] = u8.wrap(rating.milliamps() >> 16)
  }

  var done: Size = 0
  while ratings[done..].find_where(needs_escape) is some(offset) {
    i = done + offset
    edit escaped = @escaped_by_page[(first + i) / page_size]
    (low[i], high[i]) = (u16(escaped.size), escape | u8(ratings[i].missing().bits))
    escaped.push(ratings[i].milliamps())
    done = i + 1
  }
}

// Returns `count` stretches of `size` ratings. They start at `first`, and every `step` after it.
pub simd fn SpanTable.load(
  self,
  first: Size,
  size: Size,
  step: Size,
  count: Size,
) -> List<SpanRating> {
  simd512.enable()

  // The table is far larger than the cache, so it's asked for all of them at once.
  for stretch in 0..count {
    start = first + stretch * step
    for at in start..start + size + 31 by 32 {
      @low.prefetch(at)
      @high.prefetch(at)
    }
  }

  var ratings = List.filled(count * size, rating.unrated)
  for stretch in 0..count {
    start = first + stretch * step
    (low, high) = (@low[start..start + size], @high[start..start + size])
    edit joined = ratings[stretch * size..][..size]
    for i in 0..size { joined[i] = join(low[i], high[i]) }
  }

  var done: Size = 0
  while ratings[done..].find_where(needs_escape) is some(offset) {
    i = done + offset
    position = first + i / size * step + i % size
    milliamps = @escaped_by_page[position / page_size][Int(@low[position])]
    ratings[i] = SpanRating.of(milliamps, Missing { bits: u32(@high[position] - escape) })
    done = i + 1
  }

  ratings
}

inline fn join(low: u16, high: u8) -> SpanRating {
  SpanRating.of(u32(high) << 16 | u32(low), Missing { bits: 0 })
}
