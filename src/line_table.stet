// Works out each line's rating for each hour, from span ratings that arrive in any order.
import cpu/simd512
import ./rating { LineRating, SpanRating, filled_in, unrated }

// A span's milliamperes above its position in its line, so that the lowest Rank is that of the
// first span with the lowest rating.
type Rank = u64

// Above every span's Rank.
const no_span = u64.max_value()

const lanes = 8

inline fn rank(rating: SpanRating, position: u64) -> Rank {
  u64(rating.milliamps()) << 32 | position
}

pub proof fn lowest_rank_is_first_weakest(
  a: SpanRating,
  a_position: u32,
  b: SpanRating,
  b_position: u32,
) {
  claim (rank(a, a_position) <= rank(b, b_position))
    == (a.milliamps() < b.milliamps()
      or (a.milliamps() == b.milliamps() and a_position <= b_position))
}

// Returns the lowest Rank of some spans, of which the first is at `position` in its line.
inline fn lowest_rank(position: Size, ratings: [SpanRating]) -> Rank {
  require position + ratings.size < 1 << 32

  claim every i, span in ratings { result <= rank(span, u64(position + i)) }
  claim is_rank_of_any(result, position, ratings)

  var lowest = no_span
  if ratings.size < lanes {
    for i, span in ratings { lowest = min(lowest, rank(span, u64(position + i))) }
    return lowest
  }

  // The last vector overlaps the one before it, which does a minimum no harm.
  var lowest_in = [no_span; lanes], done: Size = 0
  while done < ratings.size {
    // Each lane has a real span's Rank.
    invariant every k in 0..lanes { is_rank_of_any(lowest_in[k], position, ratings) }

    // Some lane has a Rank that's as low as each span's so far.
    invariant every i in 0..min(done, ratings.size) {
      any k in 0..lanes { lowest_in[k] <= rank(ratings[i], u64(position + i)) }
    }

    at = min(done, ratings.size - lanes)
    for k in 0..lanes {
      lowest_in[k] = min(lowest_in[k], rank(ratings[at + k], u64(position + at + k)))
    }

    done += lanes
  }

  for k in 0..lanes { lowest = min(lowest, lowest_in[k]) }
  lowest
}

spec fn is_rank_of_any(found: Rank, position: Size, ratings: [SpanRating]) -> Bool {
  found == no_span or any i, span in ratings { found == rank(span, u64(position + i)) }
}

spec fn is_flagged(span: SpanRating?) -> Bool { span is some(rating) and rating.missing().is_any() }

// Whether a Rank is the lowest of those spans that have a rating.
spec fn is_lowest(found: Rank, spans: [SpanRating?]) -> Bool {
  spans.size < 1 << 32
    and (every i, span in spans {
      if span is some(rating) { found <= rank(rating, u64(i)) }
    })
    and (found == no_span
      or any i, span in spans { span is some(rating) and found == rank(rating, u64(i)) })
}

// Each list has a cell for every line and hour.
pub type LineTable {
  lowest: List<Rank>,
  spans_missing_weather: List<u32>,

  // The rating of each of a cell's spans, or none if it hasn't been added.
  pub readonly added: ProofOnly<List<List<SpanRating?>>>,
}
  claim @lowest.size == @added.size and @spans_missing_weather.size == @added.size
  claim every cell, spans in @added { is_lowest(@lowest[cell], spans) }
  claim every cell, spans in @added { @spans_missing_weather[cell] == spans.count(is_flagged) }

// `blank` has a none for each span of each cell.
pub fn LineTable.new(cell_count: Size, blank: ProofOnly<List<List<SpanRating?>>>) -> LineTable {
  proved require blank.size == cell_count
  proved require every spans in blank {
    spans.size < 1 << 32 and every span in spans { span is none }
  }

  claim result.added == blank

  LineTable {
    lowest: List.filled(cell_count, no_span),
    spans_missing_weather: List.filled(cell_count, u32(0)),
    added: blank,
  }
}

// Whether no cell has changed, apart from those from `first` up to `end`.
spec fn LineTable.is_same_outside(self, before: LineTable, first: Int, end: Int) -> Bool {
  @lowest.size == before.lowest.size
    and @spans_missing_weather.size == before.spans_missing_weather.size
    and every cell, had in before.lowest { first <= cell < end or @lowest[cell] == had }
    and every cell, had in before.spans_missing_weather {
      first <= cell < end or @spans_missing_weather[cell] == had
    }
}

pub inline fn LineTable.prefetch(self, cell: Size) {
  @lowest.prefetch(cell)
  @spans_missing_weather.prefetch(cell)
}

// Adds some of a line's spans to one cell. The first of them is at `position` in the line.
pub simd fn LineTable.add_spans(edit self, cell: Size, position: Size, ratings: [SpanRating]) {
  require position + ratings.size < 1 << 32
  proved require cell < @added.size and position + ratings.size <= @added[cell].size
  proved require every i in position..position + ratings.size { @added[cell][i] is none }

  claim @added == (old @added).with_item_at(cell, filled_in((old @added)[cell], position, ratings))

  // The cell has the lowest of what it had and these spans, and counts each that's flagged.
  claim @lowest[cell] <= (old @lowest)[cell]
  claim every i, span in ratings { @lowest[cell] <= rank(span, u64(position + i)) }
  claim @lowest[cell] == (old @lowest)[cell]
    or any i, span in ratings { @lowest[cell] == rank(span, u64(position + i)) }
  claim @spans_missing_weather[cell]
    == (old @spans_missing_weather)[cell] + ratings.count(span => span.missing().is_any())
  claim @is_same_outside(old self, cell, cell + 1)

  simd512.enable()
  @lowest[cell] = min(@lowest[cell], lowest_rank(position, ratings))
  @spans_missing_weather[cell] += u32(ratings.count(span => span.missing().is_any()))
  proof filling_adds_flags(@added[cell], position, ratings)
  proof filling_keeps_lowest(old @lowest[cell], @lowest[cell], @added[cell], position, ratings)
  @added = proof_only(@added.with_item_at(cell, filled_in(@added[cell], position, ratings)))
}

proof fn filling_adds_flags(spans: [SpanRating?], first: Int, ratings: [SpanRating]) {
  require 0 <= first, first + ratings.size <= spans.size
  require every i in first..first + ratings.size { spans[i] is none }
  claim filled_in(spans, first, ratings).count(is_flagged)
    == spans.count(is_flagged) + ratings.count(span => span.missing().is_any())
}

proof fn filling_keeps_lowest(
  before: Rank,
  after: Rank,
  spans: [SpanRating?],
  first: Int,
  ratings: [SpanRating],
) {
  require 0 <= first, first + ratings.size <= spans.size, is_lowest(before, spans)
  require every i in first..first + ratings.size { spans[i] is none }
  require after <= before, every i, span in ratings { after <= rank(span, u64(first + i)) }
  require after == before or any i, span in ratings { after == rank(span, u64(first + i)) }
  claim is_lowest(after, filled_in(spans, first, ratings))
}

// Adds the span at `position` in its line to each cell from `first_cell` on.
pub simd fn LineTable.add_hours(edit self, first_cell: Size, position: u32, ratings: [SpanRating]) {
  proved require first_cell + ratings.size <= @added.size
  proved require every cell in first_cell..first_cell + ratings.size {
    position < @added[cell].size and @added[cell][Int(position)] is none
  }

  claim @added.size == (old @added).size
  claim every cell, spans in old @added {
    @added[cell]
      == if first_cell <= cell < first_cell + ratings.size {
        spans.with_item_at(Int(position), ratings[cell - first_cell])
      } else {
        spans
      }
  }

  // Each cell has the lower of what it had and this span, and counts the span if it's flagged.
  claim every i, span in ratings {
    @lowest[first_cell + i] == min((old @lowest)[first_cell + i], rank(span, position))
  }

  claim every i, span in ratings {
    @spans_missing_weather[first_cell + i]
      == (old @spans_missing_weather)[first_cell + i] + Int(span.missing().is_any())
  }

  claim @is_same_outside(old self, first_cell, first_cell + ratings.size)

  simd512.enable()
  edit lowest = @lowest[first_cell..first_cell + ratings.size]
  edit flagged = @spans_missing_weather[first_cell..first_cell + ratings.size]
  for i, rating in ratings {
    lowest[i] = min(lowest[i], rank(rating, position))
    flagged[i] += u32(rating.missing().is_any())
  }

  @added = proof_only(
    range_list(0, @added.size).map(cell => {
      if first_cell <= cell < first_cell + ratings.size {
        @added[cell].with_item_at(Int(position), ratings[cell - first_cell])
      } else {
        @added[cell]
      }
    })
  )
}

// Returns a line's rating for an hour, once all of its spans have been added.
pub fn LineTable.get(self, cell: Size) -> LineRating {
  proved require cell < @added.size and @added[cell].size > 0
  proved require every span in @added[cell] { span is not none }

  claim result.is_rating_of(@added[cell].map(span => span else unrated))

  // It names the span that has the cell's Rank, and rounds that span's rating down.
  claim every span: SpanRating, position: u32 {
    if @lowest[cell] == rank(span, position) {
      result.weakest == position and result.amps == span.milliamps() / 1000
    }
  }

  claim result.spans_missing_weather == @spans_missing_weather[cell]

  LineRating {
    amps: u32(@lowest[cell] >> 32) / 1000,
    weakest: Int(@lowest[cell] & 0xffff_ffff),
    spans_missing_weather: @spans_missing_weather[cell],
  }
}
