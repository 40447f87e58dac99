// Works out each line's rating for each hour, from span ratings that arrive in any order.
import cpu/simd512
import ./rating { LineRating, SpanRating }

// A span's milliamperes above its position in its line, so that the lowest Rank is that of the
// first span with the lowest rating.
type Rank = u64

// Above every span's Rank.
const no_span = u64.max_value()

const lanes = 8

inline fn rank(rating: SpanRating, position: u64) -> Rank {
  u64(rating.milliamps()) << 32 | position
}

pub proof fn lowest_rank_is_first_weakest(
  a: SpanRating,
  a_position: u32,
  b: SpanRating,
  b_position: u32,
) {
  claim (rank(a, a_position) <= rank(b, b_position))
    == (a.milliamps() < b.milliamps()
      or (a.milliamps() == b.milliamps() and a_position <= b_position))
}

// Returns the lowest Rank of some spans, of which the first is at `position` in its line.
inline fn lowest_rank(position: Size, ratings: [SpanRating]) -> Rank {
  require position + ratings.size < 1 << 32

  claim every i, span in ratings { result <= rank(span, u64(position + i)) }
  claim is_rank_of_any(result, position, ratings)

  var lowest = no_span
  if ratings.size < lanes {
    for i, span in ratings { lowest = min(lowest, rank(span, u64(position + i))) }
    return lowest
  }

  // The last vector overlaps the one before it, which does a minimum no harm.
  var lowest_in = [no_span; lanes], done: Size = 0
  while done < ratings.size {
    // Each lane has a real span's Rank, and some lane has one as low as each span's so far.
    invariant every k in 0..lanes { is_rank_of_any(lowest_in[k], position, ratings) }
    invariant every i in 0..min(done, ratings.size) {
      any k in 0..lanes { lowest_in[k] <= rank(ratings[i], u64(position + i)) }
    }

    at = min(done, ratings.size - lanes)
    for k in 0..lanes {
      lowest_in[k] = min(lowest_in[k], rank(ratings[at + k], u64(position + at + k)))
    }

    done += lanes
  }

  for k in 0..lanes { lowest = min(lowest, lowest_in[k]) }
  lowest
}

spec fn is_rank_of_any(found: Rank, position: Size, ratings: [SpanRating]) -> Bool {
  found == no_span or any i, span in ratings { found == rank(span, u64(position + i)) }
}

// Each list has a cell for every line and hour, which covers the spans that have been added to it.
pub type LineTable { lowest: List<Rank>, spans_missing_weather: List<u32> }

pub fn LineTable.new(cell_count: Size) -> LineTable {
  LineTable {
    lowest: List.filled(cell_count, no_span),
    spans_missing_weather: List.filled(cell_count, u32(0)),
  }
}

// Whether no cell has changed, apart from those from `first` up to `end`.
spec fn LineTable.is_same_outside(self, before: LineTable, first: Int, end: Int) -> Bool {
  @lowest.size == before.lowest.size
    and @spans_missing_weather.size == before.spans_missing_weather.size
    and every cell, had in before.lowest { first <= cell < end or @lowest[cell] == had }
    and every cell, had in before.spans_missing_weather {
      first <= cell < end or @spans_missing_weather[cell] == had
    }
}

pub inline fn LineTable.prefetch(self, cell: Size) {
  @lowest.prefetch(cell)
  @spans_missing_weather.prefetch(cell)
}

// Adds some of a line's spans to one cell. The first of them is at `position` in the line.
pub simd fn LineTable.add_spans(edit self, cell: Size, position: Size, ratings: [SpanRating]) {
  require position + ratings.size < 1 << 32

  // The cell has the lowest of what it had and these spans, and counts each that's flagged.
  claim @lowest[cell] <= (old @lowest)[cell]
  claim every i, span in ratings { @lowest[cell] <= rank(span, u64(position + i)) }
  claim @lowest[cell] == (old @lowest)[cell]
    or any i, span in ratings { @lowest[cell] == rank(span, u64(position + i)) }
  claim @spans_missing_weather[cell]
    == (old @spans_missing_weather)[cell] + ratings.count(span => span.missing().is_any())
  claim @is_same_outside(old self, cell, cell + 1)

  simd512.enable()
  @lowest[cell] = min(@lowest[cell], lowest_rank(position, ratings))
  @spans_missing_weather[cell] += u32(ratings.count(span => span.missing().is_any()))
}

// Adds the span at `position` in its line to each cell from `first_cell` on.
pub simd fn LineTable.add_hours(edit self, first_cell: Size, position: u32, ratings: [SpanRating]) {
  // Each cell has the lower of what it had and this span, and counts the span if it's flagged.
  claim every i, span in ratings {
    @lowest[first_cell + i] == min((old @lowest)[first_cell + i], rank(span, position))
  }

  claim every i, span in ratings {
    @spans_missing_weather[first_cell + i]
      == (old @spans_missing_weather)[first_cell + i] + Int(span.missing().is_any())
  }

  claim @is_same_outside(old self, first_cell, first_cell + ratings.size)

  simd512.enable()
  edit lowest = @lowest[first_cell..first_cell + ratings.size]
  edit flagged = @spans_missing_weather[first_cell..first_cell + ratings.size]
  for i, rating in ratings {
    lowest[i] = min(lowest[i], rank(rating, position))
    flagged[i] += u32(rating.missing().is_any())
  }
}

// Returns a line's rating for an hour, once all of its spans have been added.
pub fn LineTable.get(self, cell: Size) -> LineRating {
  // It names the span that has the cell's Rank, and rounds that span's rating down.
  claim every span: SpanRating, position: u32 {
    if @lowest[cell] == rank(span, position) {
      result.weakest == position and result.amps == span.milliamps() / 1000
    }
  }

  claim result.spans_missing_weather == @spans_missing_weather[cell]

  LineRating {
    amps: u32(@lowest[cell] >> 32) / 1000,
    weakest: Int(@lowest[cell] & 0xffff_ffff),
    spans_missing_weather: @spans_missing_weather[cell],
  }
}
