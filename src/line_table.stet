// Works out each line's rating for each hour, from span ratings that arrive in any order.
import cpu/simd512
import ./rating { LineRating, SpanRating }

// A span's milliamperes above its position in its line, so that the lowest Rank is that of the
// first span with the lowest rating.
type Rank = u64

const lanes = 8

inline fn rank(rating: SpanRating, position: u64) -> Rank {
  u64(rating.milliamps()) << 32 | position
}

// Each list has a cell for every line and hour, which covers the spans that have been added to it.
pub type LineTable { lowest: List<Rank>, spans_missing_weather: List<u32> }

pub fn LineTable.new(cell_count: Size) -> LineTable {
  LineTable {
    lowest: List.filled(cell_count, u64.max_value()),
    spans_missing_weather: List.filled(cell_count, u32(0)),
  }
}

pub inline fn LineTable.prefetch(self, cell: Size) {
  @lowest.prefetch(cell)
  @spans_missing_weather.prefetch(cell)
}

// Adds some of a line's spans to one cell. The first of them is at `position` in the line.
pub simd fn LineTable.add_spans(edit self, cell: Size, position: Size, ratings: [SpanRating]) {
  require position + ratings.size < 1 << 32

  simd512.enable()
  var lowest = u64.max_value(), flagged: u64 = 0
  if ratings.size < lanes {
    for i, rating in ratings {
      lowest = min(lowest, rank(rating, u64(position + i)))
      flagged += u64(rating.missing().is_any())
    }
  } else {
    // The last vector overlaps the one before it, so a line's few spans need no second loop.
    var lowest_in = [u64.max_value(); lanes], flagged_in = [u64(0); lanes]
    for done in 0..ratings.size by lanes {
      at = min(done, ratings.size - lanes)
      for k in 0..lanes {
        rating = ratings[at + k]
        lowest_in[k] = min(lowest_in[k], rank(rating, u64(position + at + k)))
        flagged_in[k] += u64(rating.missing().is_any() & (at + k >= done))
      }
    }

    for k in 0..lanes {
      (lowest, flagged) = (min(lowest, lowest_in[k]), flagged + flagged_in[k])
    }
  }

  @lowest[cell] = min(@lowest[cell], lowest)
  @spans_missing_weather[cell] += u32(flagged)
}

// Adds the span at `position` in its line to each cell from `first_cell` on.
pub simd fn LineTable.add_hours(edit self, first_cell: Size, position: u32, ratings: [SpanRating]) {
  simd512.enable()
  edit lowest = @lowest[first_cell..first_cell + ratings.size]
  edit flagged = @spans_missing_weather[first_cell..first_cell + ratings.size]
  for i, rating in ratings {
    lowest[i] = min(lowest[i], rank(rating, position))
    flagged[i] += u32(rating.missing().is_any())
  }
}

// Returns a line's rating for an hour, once all of its spans have been added.
pub fn LineTable.get(self, cell: Size) -> LineRating {
  LineRating {
    amps: u32(@lowest[cell] >> 32) / 1000,
    weakest: Int(@lowest[cell] & 0xffff_ffff),
    spans_missing_weather: @spans_missing_weather[cell],
  }
}
