// The heat balance, for many spans and hours at once. In watts for each metre of a wire that's at
// its temperature limit:
//
//     current² × resistance + sunshine = convection + radiation
//
// plain_heat.tests has the same formulas, written the obvious way.
import masks
import math { pi }
import cpu/simd512
import ./rating { SpanRating, unrated }
import ./weather { Bearing, Conditions, Missing, Readings, Weather, block_rows }
import ./wire { Wire }

const stefan_boltzmann = 5.670374419e-8
const zero_celsius = 273.15
const lanes = 16

// The parts of a span's balance that don't depend on the weather.
pub type Terms {
  bearing: F64,
  limit: F64,
  still: F64,
  along: F64,
  across_gain: F64,
  radiating: F64,
  absorbing: F64,
  conductance: F64,
}

pub fn Terms.of(bearing: Bearing, wire: Wire) -> Terms {
  diameter = wire.diameter_mm / 1000.0
  warming = 1.0 + wire.resistance_per_c * (wire.limit_c - 20.0)
  Terms {
    bearing,
    limit: wire.limit_c,
    still: wire.still_cooling,
    along: wire.wind_cooling * wire.along_share,
    across_gain: wire.wind_cooling * (1.0 - wire.along_share),
    radiating: pi * diameter * wire.emissivity * stefan_boltzmann,
    absorbing: diameter * wire.absorptivity,
    conductance: 1000.0 / (wire.resistance_ohm_km * warming),
  }
}

const term_count = 8

// Every span's Terms, with a column for each term, so that one load fills a vector. Each column
// ends with a vector of zeros, for the lanes that are past the last span.
pub type TermColumns { columns: [List<F64>; term_count] }

pub fn TermColumns.new() -> TermColumns {
  TermColumns { columns: [List.filled(lanes, 0.0); term_count] }
}

pub fn TermColumns.reserve(edit self, span_count: Size) {
  for edit column in @columns { column.reserve(span_count) }
}

pub fn TermColumns.extend(edit self, spans: [Terms]) {
  first = @columns[0].size - lanes
  for edit column in @columns { column.grow_by(spans.size, 0.0) }
  for i, terms in spans {
    numbers = [
      terms.bearing,
      terms.limit,
      terms.still,
      terms.along,
      terms.across_gain,
      terms.radiating,
      terms.absorbing,
      terms.conductance,
    ]

    for term in 0..term_count { @columns[term][first + i] = numbers[term] }
  }
}

// Asks for a span's terms to be brought into the cache.
pub inline fn TermColumns.prefetch(self, span: Size) {
  for column in @columns { column.prefetch(span) }
}

// Gathers a span's terms from a function that reads each column.
inline fn Terms.read(column: fn(Int) -> F64) -> Terms {
  Terms {
    bearing: column(0),
    limit: column(1),
    still: column(2),
    along: column(3),
    across_gain: column(4),
    radiating: column(5),
    absorbing: column(6),
    conductance: column(7),
  }
}

inline fn kelvin_4th(celsius: F64) -> F64 {
  square = (celsius + zero_celsius) * (celsius + zero_celsius)
  square * square
}

// The sine of 0 to 90 degrees, since a call of `sin` would keep the loop from being vectorized.
// This is Taylor's series as far as x^19, and the next term is under 3e-16.
inline fn sine(degrees: F64) -> F64 {
  x = degrees * (pi / 180.0)
  square = x * x
  var sum = 1.0 - square * (1.0 / (18.0 * 19.0))
  sum = 1.0 - square * (1.0 / (16.0 * 17.0)) * sum
  sum = 1.0 - square * (1.0 / (14.0 * 15.0)) * sum
  sum = 1.0 - square * (1.0 / (12.0 * 13.0)) * sum
  sum = 1.0 - square * (1.0 / (10.0 * 11.0)) * sum
  sum = 1.0 - square * (1.0 / (8.0 * 9.0)) * sum
  sum = 1.0 - square * (1.0 / (6.0 * 7.0)) * sum
  sum = 1.0 - square * (1.0 / (4.0 * 5.0)) * sum
  sum = 1.0 - square * (1.0 / (2.0 * 3.0)) * sum
  x * sum
}

inline fn larger(a: F64, b: F64) -> F64 {
  if a > b { a } else { b }
}

// Returns the current, in amperes, that holds a wire at its limit. That's 0 if the weather alone
// would take it there.
//
// The lanes are F64 because cooling and sunshine can nearly cancel, and what's left of them in an
// F32 could be wrong by a whole ampere.
inline fn current(terms: Terms, weather: Conditions) -> F64 {
  rise = larger(terms.limit - weather.air, 0.0)
  natural = terms.still * rise.sqrt().sqrt()
  forced = (terms.along + terms.across_gain * sine(weather.angle)) * weather.wind.sqrt()
  radiation = terms.radiating * (kelvin_4th(terms.limit) - kelvin_4th(weather.air))
  spare = larger(natural, forced) * rise + radiation - terms.absorbing * weather.sun
  (larger(spare, 0.0) * terms.conductance).sqrt()
}

// Rates a vector of rows, which starts at `first_row`. A rating is rounded down to a milliampere,
// so that everything after this is exact.
inline fn rate_lanes(
  readings: Readings,
  first_row: Size,
  worst: Weather,
  edit ratings: [SpanRating],
  terms_in: fn(Int) -> Terms,
) {
  require first_row < block_rows, ratings.size == lanes

  var milliamps = [0.0; lanes], missing = [u32(0); lanes]
  for k in 0..lanes {
    terms = terms_in(k)
    (conditions, gaps) = readings.get(first_row + k).complete(terms.bearing, worst)
    (milliamps[k], missing[k]) = (current(terms, conditions) * 1000.0, gaps.bits)
  }

  if masks.bitmask_x16(k => milliamps[k] <= 2e9) != 0xffff {
    panic("the ranges of a wire and its weather keep a current under 2 million amperes")
  }

  // So this clamps nothing, but unlike `to_int` it can be done in lanes.
  for k in 0..lanes {
    whole = u32(milliamps[k].to_int_clamped(0, 2_000_000_000))
    ratings[k] = SpanRating.of(whole, Missing { bits: missing[k] })
  }
}

// Adds the ratings of `count` rows from `first_row`, which are for one span after another.
pub simd fn TermColumns.rate_spans(
  self,
  first_span: Size,
  readings: Readings,
  first_row: Size,
  count: Size,
  worst: Weather,
  edit ratings: List<SpanRating>,
) {
  require first_row + count <= block_rows

  simd512.enable()
  before = ratings.size
  ratings.grow_by(count + lanes, unrated)
  for at in 0..count by lanes {
    span = first_span + at

    // One test of each column here leaves none among the lanes.
    for column in @columns {
      if span + lanes > column.size { panic("there's such a span") }
    }

    // The columns are larger than a core's cache, and each hour goes through them all.
    @prefetch(span + 4 * lanes)
    @prefetch(span + 4 * lanes + lanes / 2)

    rate_lanes(
      readings,
      first_row + at,
      worst,
      edit ratings[before + at..before + at + lanes],
      k => Terms.read(term => @columns[term][span + k]),
    )
  }

  ratings.truncate(before + count)
}

// Adds the ratings of `count` rows from `first_row`, which are all for one span.
pub simd fn TermColumns.rate_hours(
  self,
  span: Size,
  readings: Readings,
  first_row: Size,
  count: Size,
  worst: Weather,
  edit ratings: List<SpanRating>,
) {
  require first_row + count <= block_rows

  simd512.enable()
  before = ratings.size
  ratings.grow_by(count + lanes, unrated)
  terms = Terms.read(term => @columns[term][span])
  for at in 0..count by lanes {
    rate_lanes(
      readings,
      first_row + at,
      worst,
      edit ratings[before + at..before + at + lanes],
      _ => terms,
    )
  }

  ratings.truncate(before + count)
}
