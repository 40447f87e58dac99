// One station's weather, for each hour that's being rated, and the ratings that it gives a span.
import cpu/simd512
import ./heat { Terms }
import ./rating { SpanRating }
import ./rows { Refusal }
import ./stations { Tie }
import ./weather { AirOffset, Reading, Weather }

// A range that has the air offset of each of a station's ties. Any reading allows an offset of 0.
pub data Offsets { lowest: AirOffset = 0.0, highest: AirOffset = 0.0 }

pub inline fn Offsets.has(self, offset: AirOffset) -> Bool { @lowest <= offset <= @highest }

pub fn Offsets.include(edit self, offset: AirOffset) {
  (@lowest, @highest) = (min(@lowest, offset), max(@highest, offset))
}

// An hour's reading is empty until it has had a row.
pub type Series {
  pub readonly offsets: Offsets,
  pub readonly readings: List<Reading>,
  has_row: List<Bool>,
}
  claim every reading in @readings {
    reading.allows(@offsets.lowest) and reading.allows(@offsets.highest)
  }

pub fn Series.new(offsets: Offsets, hour_count: Size) -> Series {
  Series {
    offsets,
    readings: List.filled(hour_count, Reading.empty()),
    has_row: List.filled(hour_count, false),
  }
}

pub fn Series.has_no_rows(self) -> Bool { not @has_row.has(true) }

pub inline fn Series.add(edit self, hour: Size, reading: Reading) {
  if @has_row[hour] {
    fail Refusal { message: "this station already has a row for this hour" }
  }

  if not reading.allows(@offsets.lowest) { fail out_of_range(@offsets.lowest) }
  if not reading.allows(@offsets.highest) { fail out_of_range(@offsets.highest) }
  (@readings[hour], @has_row[hour]) = (reading, true)
}

fn out_of_range(offset: AirOffset) -> Refusal {
  Refusal { message: "air_c: must be from -100 to 70 after a span's offset of {offset} is added" }
}

// The rating that this station gives a span in an hour.
pub spec fn Series.rating(self, terms: Terms, tie: Tie, hour: Int, worst: Weather) -> SpanRating {
  opaque
  if not (0 <= hour < @readings.size and @readings[hour].allows(tie.air_offset)) {
    return rating.unrated
  }

  heat.rate(terms, @readings[hour].adjusted(tie.wind_share, tie.air_offset), worst)
}

// Rates a span for one hour, as if this were its only station.
pub inline fn Series.rate(self, terms: Terms, tie: Tie, hour: Size, worst: Weather) -> SpanRating {
  proved require @offsets.has(tie.air_offset), hour < @readings.size

  claim result == @rating(terms, tie, hour, worst)

  heat.rate(terms, @readings[hour].adjusted(tie.wind_share, tie.air_offset), worst)
}

// Combines a span's rating for each hour with the one that this station gives it.
pub simd fn Series.limit(self, terms: Terms, tie: Tie, worst: Weather, edit ratings: [SpanRating]) {
  proved require @offsets.has(tie.air_offset), ratings.size == @readings.size

  claim every hour, before in old ratings {
    ratings[hour] == before.combine(@rating(terms, tie, hour, worst))
  }

  simd512.enable()
  for hour in 0..ratings.size {
    ratings[hour] = ratings[hour].combine(@rate(terms, tie, hour, worst))
  }
}
