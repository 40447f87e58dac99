// Holds a great many span ratings, at three bytes for nearly all of them.
import cpu/simd512
import ./rating { Milliamps, SpanRating }
import ./weather { Missing }

const page_size = 1 << 16

// A high byte from here up marks a rating that's flagged, or is over 15,728 amperes. That byte then
// has its Missing, and the low bytes say where its milliamperes are in its page's list.
const escape = 0xf0

pub type SpanTable { low: List<u16>, high: List<u8>, escaped_by_page: List<List<Milliamps>> }
  claim @high.size == @low.size and @escaped_by_page.size == (@low.size + page_size - 1) / page_size
  claim every position in 0..@low.size {
    @high[position] < escape or @low[position] < @escaped_by_page[position / page_size].size
  }

pub spec fn SpanTable.size(self) -> Int { @low.size }

// The rating at a position.
pub spec fn SpanTable.get(self, position: Int) -> SpanRating {
  require 0 <= position < @low.size

  unpacked(@low[position], @high[position], @escaped_by_page[position / page_size])
}

spec fn unpacked(low: u16, high: u8, escaped: [Milliamps]) -> SpanRating {
  if high < escape { return join(low, high) }
  SpanRating.of(escaped.get(Int(low)) else 0, Missing { bits: u32(high - escape) })
}

pub fn SpanTable.new(size: Size) -> SpanTable {
  claim result.size() == size

  SpanTable {
    low: List.filled(size, u16(0)),
    high: List.filled(size, u8(0)),
    escaped_by_page: List.filled(size.ceil_div(page_size), List<Milliamps>()),
  }
}

inline fn needs_escape(rating: SpanRating) -> Bool {
  rating.missing().is_any() | (rating.milliamps() >= escape << 16)
}

// Stores ratings from `first` on. A position may only be stored once, or its page's list could
// fill.
pub simd fn SpanTable.store(edit self, first: Size, ratings: [SpanRating]) {
  // Each comes back as it was stored, and no other changes.
  claim @size() == (old self).size() and first + ratings.size <= @size()
  claim every position in 0..@size() {
    @get(position)
      == if first <= position < first + ratings.size {
        ratings[position - first]
      } else {
        (old self).get(position)
      }
  }

  simd512.enable()
  edit low = @low[first..first + ratings.size]
  edit high = @high[first..first + ratings.size]
  for i, rating in ratings {
    invariant every j in 0..i {
      needs_escape(ratings[j]) or (high[j] < escape and join(low[j], high[j]) == ratings[j])
    }

    low[i] = u16.wrap(rating.milliamps())
    high[i] = u8.wrap(rating.milliamps() >> 16)
  }

  var done: Size = 0
  while ratings[done..].find_where(needs_escape) is some(offset) {
    invariant done <= ratings.size and @escaped_by_page.size == (old @escaped_by_page).size
    invariant every j in 0..ratings.size {
      if j < done or not needs_escape(ratings[j]) {
        (high[j] < escape or low[j] < @escaped_by_page[(first + j) / page_size].size)
          and unpacked(low[j], high[j], @escaped_by_page[(first + j) / page_size]) == ratings[j]
      }
    }

    i = done + offset
    edit escaped = @escaped_by_page[(first + i) / page_size]
    (low[i], high[i]) = (u16(escaped.size), escape + u8(ratings[i].missing().bits))
    escaped.push(ratings[i].milliamps())
    done = i + 1
  }
}

// Returns `count` stretches of `size` ratings. They start at `first`, and every `step` after it.
pub simd fn SpanTable.load(
  self,
  first: Size,
  size: Size,
  step: Size,
  count: Size,
) -> List<SpanRating> {
  claim result.size == count * size
  claim every stretch in 0..count {
    every i in 0..size {
      first + stretch * step + i < @size()
        and result[stretch * size + i] == @get(first + stretch * step + i)
    }
  }

  simd512.enable()

  // The table is far larger than the cache, so it's asked for all of them at once.
  for stretch in 0..count {
    start = first + stretch * step
    for at in start..start + size + 31 by 32 {
      @low.prefetch(at)
      @high.prefetch(at)
    }
  }

  var ratings = List.filled(count * size, rating.unrated)
  for stretch in 0..count {
    start = first + stretch * step
    (low, high) = (@low[start..start + size], @high[start..start + size])
    edit joined = ratings[stretch * size..][..size]
    for i in 0..size { joined[i] = join(low[i], high[i]) }
  }

  var done: Size = 0
  while ratings[done..].find_where(needs_escape) is some(offset) {
    invariant every i in 0..ratings.size {
      position = source(first, size, step, i)
      0 <= position < @low.size
        and ratings[i]
          == if i < done { @get(position) } else { join(@low[position], @high[position]) }
    }

    i = done + offset
    position = first + i / size * step + i % size
    milliamps = @escaped_by_page[position / page_size][Int(@low[position])]
    ratings[i] = SpanRating.of(milliamps, Missing { bits: u32(@high[position] - escape) })
    done = i + 1
  }

  prove every stretch in 0..count {
    every i in 0..size {
      stretch * size + i < count * size
        and source(first, size, step, stretch * size + i) == first + stretch * step + i
    }
  }

  ratings
}

// Where `load` gets its result's item from.
spec fn source(first: Int, size: Int, step: Int, item: Int) -> Int {
  if size == 0 { first } else { first + item / size * step + item % size }
}

inline fn join(low: u16, high: u8) -> SpanRating {
  claim needs_escape(result) == (high >= escape)

  SpanRating.of(u32(high) << 16 | u32(low), Missing { bits: 0 })
}
