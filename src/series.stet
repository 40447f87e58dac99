// One station's weather, for each hour that's being rated, and the ratings that it gives a span.
import cpu/simd512
import ./heat { Terms }
import ./mistakes { Refusal }
import ./rating { SpanRating }
import ./stations { Tie }
import ./weather { AirOffset, Reading, Value, Weather }

// A range that has the air offset of each of a station's ties. Any reading allows an offset of 0.
pub data Offsets { lowest: AirOffset = 0.0, highest: AirOffset = 0.0 }

pub inline fn Offsets.has(self, offset: AirOffset) -> Bool { @lowest <= offset <= @highest }

pub fn Offsets.include(edit self, offset: AirOffset) {
  (@lowest, @highest) = (min(@lowest, offset), max(@highest, offset))
}

// An hour's reading is empty until it has had a row.
pub type Series {
  pub readonly offsets: Offsets,
  pub readonly readings: List<Reading>,
  has_row: List<Bool>,
}
  claim every reading in @readings {
    reading.allows(@offsets.lowest) and reading.allows(@offsets.highest)
  }

pub fn Series.new(offsets: Offsets, hour_count: Size) -> Series {
  claim every reading in result.readings { identical(reading, Reading.empty()) }
  claim result.has_no_rows()

  Series {
    offsets,
    readings: List.filled(hour_count, Reading.empty()),
    has_row: List.filled(hour_count, false),
  }
}

pub fn Series.has_no_rows(self) -> Bool { not @has_row.has(true) }

pub inline fn Series.add(edit self, hour: Size, reading: Reading) {
  // A row is kept for its own hour, and never replaces another.
  claim succeeds
    == (not (old @has_row)[hour]
      and reading.allows(@offsets.lowest)
      and reading.allows(@offsets.highest))
  claim if succeeds {
    identical(@readings, (old @readings).with_item_at(hour, reading))
      and @has_row == (old @has_row).with_item_at(hour, true)
  }

  if @has_row[hour] {
    fail Refusal { message: "this station already has a row for this hour" }
  }

  if not reading.allows(@offsets.lowest) { fail out_of_range(@offsets.lowest) }
  if not reading.allows(@offsets.highest) { fail out_of_range(@offsets.highest) }
  (@readings[hour], @has_row[hour]) = (reading, true)
}

fn out_of_range(offset: AirOffset) -> Refusal {
  Refusal { message: "air_c: must be from -100 to 70 after a span's offset of {offset} is added" }
}

// The rating that this station gives a span in an hour.
pub spec fn Series.rating(self, terms: Terms, tie: Tie, hour: Int, worst: Weather) -> SpanRating {
  opaque
  if not (0 <= hour < @readings.size and @readings[hour].allows(tie.air_offset)) {
    return rating.unrated
  }

  heat.rate(terms, @readings[hour].adjusted(tie.wind_share, tie.air_offset), worst)
}

// Whatever the tie, just the values that the station lacks are flagged.
pub proof fn Series.flags_its_gaps(self, terms: Terms, tie: Tie, hour: Size, worst: Weather) {
  require @offsets.has(tie.air_offset), hour < @readings.size

  spec reading = @readings[hour]
  spec missing = @rating(terms, tie, hour, worst).missing()
  claim missing.has(:air) == reading.air.is_nan() and missing.has(:wind) == reading.wind.is_nan()
  claim missing.has(:direction) == reading.direction.is_nan()
  claim missing.has(:sun) == reading.sun.is_nan()
}

proof fn whole_share_changes_nothing(wind: F64, share: F64) {
  require share == 1.0
  claim identical(wind * share, wind)

  prove identical(wind * 1.0, wind)
}

// A span with one station, a share of 1 and no offset is rated as if the reading were its own.
pub proof fn Series.plain_tie_changes_nothing(
  self,
  found: SpanRating,
  terms: Terms,
  tie: Tie,
  hour: Size,
  worst: Weather,
) {
  require tie.wind_share == 1.0, tie.air_offset == 0.0, hour < @readings.size
  require found.is_lowest_of([@rating(terms, tie, hour, worst)])

  spec own = heat.rate(terms, @readings[hour], worst)
  claim found.milliamps() == own.milliamps()
  claim every value: Value { found.missing().has(value) == own.missing().has(value) }

  spec adjusted = @readings[hour].adjusted(tie.wind_share, tie.air_offset)
  whole_share_changes_nothing(@readings[hour].wind, tie.wind_share)
  heat.equal_air_rates_alike(terms, adjusted, @readings[hour], worst)
  prove @rating(terms, tie, hour, worst) == own
}

// Rates a span for one hour, as if this were its only station.
pub inline fn Series.rate(self, terms: Terms, tie: Tie, hour: Size, worst: Weather) -> SpanRating {
  proved require @offsets.has(tie.air_offset), hour < @readings.size

  claim result == @rating(terms, tie, hour, worst)

  heat.rate(terms, @readings[hour].adjusted(tie.wind_share, tie.air_offset), worst)
}

// Combines a span's rating for each hour with the one that this station gives it.
pub simd fn Series.limit(self, terms: Terms, tie: Tie, worst: Weather, edit ratings: [SpanRating]) {
  proved require @offsets.has(tie.air_offset), ratings.size == @readings.size

  claim every hour, before in old ratings {
    ratings[hour] == before.combine(@rating(terms, tie, hour, worst))
  }

  simd512.enable()
  for hour in 0..ratings.size {
    ratings[hour] = ratings[hour].combine(@rate(terms, tie, hour, worst))
  }
}
