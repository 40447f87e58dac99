// The heat balance, for many spans and hours at once. In watts for each metre of a wire that's at
// its temperature limit:
//
//     current² × resistance + sunshine = convection + radiation
//
// plain_heat.tests has the same formulas, written the obvious way.
import math { pi }
import cpu/simd512
import ./rating { Milliamps, SpanRating, unrated }
import ./weather { Bearing, Conditions, Reading, Readings, Weather, block_rows }
import ./wire { Wire }

const stefan_boltzmann = 5.670374419e-8
const zero_celsius = 273.15
const lanes = 16

// The parts of a span's balance that don't depend on the weather.
pub type Terms {
  bearing: F64,
  limit: F64,
  still: F64,
  along: F64,
  across_gain: F64,
  radiating: F64,
  absorbing: F64,
  conductance: F64,
}
  claim are_terms([
    @bearing,
    @limit,
    @still,
    @along,
    @across_gain,
    @radiating,
    @absorbing,
    @conductance,
  ])

// The most that each term can be, given the ranges of a Wire.
const most_terms = [360.0, 500.0, 100.0, 100.0, 100.0, 1e-7, 0.5, 1.3e6]

spec fn are_terms(numbers: [F64; term_count]) -> Bool {
  every term in 0..term_count { 0.0 <= numbers[term] <= most_terms[term] }
}

pub fn Terms.of(bearing: Bearing, wire: Wire) -> Terms {
  diameter = wire.diameter_mm / 1000.0
  warming = 1.0 + wire.resistance_per_c * (wire.limit_c - 20.0)
  Terms {
    bearing,
    limit: wire.limit_c,
    still: wire.still_cooling,
    along: wire.wind_cooling * wire.along_share,
    across_gain: wire.wind_cooling * (1.0 - wire.along_share),
    radiating: pi * diameter * wire.emissivity * stefan_boltzmann,
    absorbing: diameter * wire.absorptivity,
    conductance: 1000.0 / (wire.resistance_ohm_km * warming),
  }
}

const term_count = 8

// Every span's Terms, with a column for each term, so that one load fills a vector. Each column
// ends with a vector of zeros, for the lanes that are past the last span.
pub type TermColumns { columns: [List<F64>; term_count] }
  claim every term in 0..term_count { @columns[term].size == @columns[0].size >= lanes }
  claim every term in 0..term_count {
    every number in @columns[term] { 0.0 <= number <= most_terms[term] }
  }

pub fn TermColumns.span_count(self) -> Int { @columns[0].size - lanes }

pub fn TermColumns.new() -> TermColumns {
  claim result.span_count() == 0

  TermColumns { columns: [List.filled(lanes, 0.0); term_count] }
}

pub fn TermColumns.reserve(edit self, span_count: Size) {
  for edit column in @columns { column.reserve(span_count) }
}

pub fn TermColumns.extend(edit self, spans: [Terms]) {
  // Each span's terms come back as they were given.
  claim @span_count() == (old self).span_count() + spans.size
  claim every span in 0..(old self).span_count() { identical(@get(span), (old self).get(span)) }
  claim every i, terms in spans { identical(@get((old self).span_count() + i), terms) }

  first = @columns[0].size - lanes
  for edit column in @columns { column.grow_by(spans.size, 0.0) }
  for i, terms in spans {
    numbers = [
      terms.bearing,
      terms.limit,
      terms.still,
      terms.along,
      terms.across_gain,
      terms.radiating,
      terms.absorbing,
      terms.conductance,
    ]

    for term in 0..term_count { @columns[term][first + i] = numbers[term] }
  }
}

// Asks for a span's terms to be brought into the cache.
pub inline fn TermColumns.prefetch(self, span: Size) {
  for column in @columns { column.prefetch(span) }
}

pub inline fn TermColumns.get(self, span: Size) -> Terms {
  Terms {
    bearing: @columns[0][span],
    limit: @columns[1][span],
    still: @columns[2][span],
    along: @columns[3][span],
    across_gain: @columns[4][span],
    radiating: @columns[5][span],
    absorbing: @columns[6][span],
    conductance: @columns[7][span],
  }
}

inline fn kelvin_4th(celsius: F64) -> F64 {
  square = (celsius + zero_celsius) * (celsius + zero_celsius)
  square * square
}

// The sine of 0 to 90 degrees, since a call of `sin` would keep the loop from being vectorized.
// This is Taylor's series as far as x^19, and the next term is under 3e-16.
inline fn sine(degrees: F64) -> F64 {
  claim if 0.0 <= degrees <= 90.0 { 0.0 <= result <= 1.6 }

  x = degrees * (pi / 180.0)
  square = x * x
  var sum = 1.0 - square * (1.0 / (18.0 * 19.0))
  sum = 1.0 - square * (1.0 / (16.0 * 17.0)) * sum
  sum = 1.0 - square * (1.0 / (14.0 * 15.0)) * sum
  sum = 1.0 - square * (1.0 / (12.0 * 13.0)) * sum
  sum = 1.0 - square * (1.0 / (10.0 * 11.0)) * sum
  sum = 1.0 - square * (1.0 / (8.0 * 9.0)) * sum
  sum = 1.0 - square * (1.0 / (6.0 * 7.0)) * sum
  sum = 1.0 - square * (1.0 / (4.0 * 5.0)) * sum
  sum = 1.0 - square * (1.0 / (2.0 * 3.0)) * sum
  x * sum
}

inline fn larger(a: F64, b: F64) -> F64 {
  if a > b { a } else { b }
}

// Returns the current, in amperes, that holds a wire at its limit. That's 0 if the weather alone
// would take it there.
//
// The lanes are F64 because cooling and sunshine can nearly cancel, and what's left of them in an
// F32 could be wrong by a whole ampere.
inline fn current(terms: Terms, weather: Conditions) -> F64 {
  // So its milliamperes fit in an i32, which is what vectors convert to.
  claim 0.0 <= result <= 2e6

  rise = larger(terms.limit - weather.air, 0.0)
  natural = terms.still * rise.sqrt().sqrt()
  forced = (terms.along + terms.across_gain * sine(weather.angle)) * weather.wind.sqrt()
  radiation = terms.radiating * (kelvin_4th(terms.limit) - kelvin_4th(weather.air))
  spare = larger(natural, forced) * rise + radiation - terms.absorbing * weather.sun
  (larger(spare, 0.0) * terms.conductance).sqrt()
}

// Rounds a current down to a milliampere, so that everything after this is exact.
inline fn to_milliamps(amps: F64) -> Milliamps {
  proved require 0.0 <= amps <= 2e6

  claim F64(result) <= amps * 1000.0 < F64(result) + 1.0

  // This clamps nothing, but unlike `to_int` it can be done in lanes.
  u32((amps * 1000.0).to_int_clamped(0, 2_000_000_000))
}

// Rates one span for one hour.
pub inline fn rate(terms: Terms, reading: Reading, worst: Weather) -> SpanRating {
  spec completed = reading.complete(terms.bearing, worst)
  claim result.missing() == completed.1
  claim F64(result.milliamps())
    <= current(terms, completed.0) * 1000.0
    < F64(result.milliamps()) + 1.0

  (conditions, missing) = reading.complete(terms.bearing, worst)
  SpanRating.of(to_milliamps(current(terms, conditions)), missing)
}

// Air of -0 degrees is rated as air of 0 is. Adding an offset of 0 turns one into the other.
pub proof fn equal_air_rates_alike(terms: Terms, a: Reading, b: Reading, worst: Weather) {
  require a.air == b.air or identical(a.air, b.air)
  require identical((a.wind, a.direction, a.sun), (b.wind, b.direction, b.sun))

  claim rate(terms, a, worst) == rate(terms, b, worst)

  spec one = a.complete(terms.bearing, worst).0
  spec other = b.complete(terms.bearing, worst).0
  prove identical(larger(terms.limit - one.air, 0.0), larger(terms.limit - other.air, 0.0))
  prove identical(one.air + zero_celsius, other.air + zero_celsius)
  prove identical(current(terms, one), current(terms, other))
}

// Whether a rating is that of a span, in the weather of one of a block's rows.
pub spec fn TermColumns.is_rating(
  self,
  rating: SpanRating,
  span: Int,
  readings: Readings,
  row: Int,
  worst: Weather,
) -> Bool {
  opaque
  0 <= span < @columns[0].size
    and readings.is_valid(row)
    and rating == rate(@get(span), readings.get(row), worst)
}

// Rates a vector of rows, which starts at `first_row`.
inline fn rate_lanes(
  readings: Readings,
  first_row: Size,
  worst: Weather,
  edit ratings: [SpanRating],
  terms_in: fn(Int) -> Terms,
) {
  require first_row < block_rows, ratings.size == lanes
  proved require readings.are_valid(first_row, 0)

  claim every k in 0..lanes {
    ratings[k] == rate(terms_in(k), readings.get(first_row + k), worst)
  }

  for k in 0..lanes {
    ratings[k] = rate(terms_in(k), readings.get(first_row + k), worst)
  }
}

// Adds the ratings of `count` rows from `first_row`, which are for one span after another.
pub simd fn TermColumns.rate_spans(
  self,
  first_span: Size,
  readings: Readings,
  first_row: Size,
  count: Size,
  worst: Weather,
  edit ratings: List<SpanRating>,
) {
  require first_row + count <= block_rows
  proved require readings.are_valid(first_row, count)

  claim ratings.size == (old ratings).size + count and (old ratings).is_prefix_of(ratings)
  claim every i in 0..count {
    @is_rating(ratings[(old ratings).size + i], first_span + i, readings, first_row + i, worst)
  }

  simd512.enable()
  before = ratings.size
  ratings.grow_by(count + lanes, unrated)
  for at in 0..count by lanes {
    invariant ratings.size == before + count + lanes and (old ratings).is_prefix_of(ratings)

    span = first_span + at

    // One test of each column here leaves none among the lanes.
    for column in @columns {
      if span + lanes > column.size { panic("there's such a span") }
    }

    // The columns are larger than a core's cache, and each hour goes through them all.
    @prefetch(span + 4 * lanes)
    @prefetch(span + 4 * lanes + lanes / 2)

    rate_lanes(
      readings,
      first_row + at,
      worst,
      edit ratings[before + at..before + at + lanes],
      k => @get(span + k),
    )
  }

  ratings.truncate(before + count)
}

// Adds the ratings of `count` rows from `first_row`, which are all for one span.
pub simd fn TermColumns.rate_hours(
  self,
  span: Size,
  readings: Readings,
  first_row: Size,
  count: Size,
  worst: Weather,
  edit ratings: List<SpanRating>,
) {
  require first_row + count <= block_rows
  proved require readings.are_valid(first_row, count)

  claim ratings.size == (old ratings).size + count and (old ratings).is_prefix_of(ratings)
  claim every i in 0..count {
    @is_rating(ratings[(old ratings).size + i], span, readings, first_row + i, worst)
  }

  simd512.enable()
  before = ratings.size
  ratings.grow_by(count + lanes, unrated)
  terms = @get(span)
  for at in 0..count by lanes {
    rate_lanes(
      readings,
      first_row + at,
      worst,
      edit ratings[before + at..before + at + lanes],
      _ => terms,
    )
  }

  ratings.truncate(before + count)
}
