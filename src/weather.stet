// The weather at one span in one hour, and what stands in for it when the forecast has a gap.
import ./wire { Share }

// These ranges are wider than any weather on record. They're here to refuse a wrong unit, or a
// marker such as -999, which would otherwise be rated as very cold air.
pub type AirCelsius = F64 where -100.0 <= it <= 70.0, "must be from -100 to 70"
pub type WindSpeed = F64 where 0.0 <= it <= 150.0, "must be from 0 to 150"   // metres a second
pub type Sunshine = F64 where 0.0 <= it <= 2500.0, "must be from 0 to 2500"  // watts a square metre

// Degrees clockwise from north.
pub type Bearing = F64 where 0.0 <= it <= 360.0, "must be from 0 to 360"

// Degrees between the wind and a span: 0 is along it, and 90 is straight across.
pub type WindAngle = F64 where 0.0 <= it <= 90.0, "must be from 0 to 90"

// How many degrees warmer a span's air is than a weather station's.
pub type AirOffset = F64 where -20.0 <= it <= 20.0, "must be from -20 to 20"

// The weather that the operator gives for the worst case.
pub data Weather { air: AirCelsius, wind: WindSpeed, angle: WindAngle, sun: Sunshine }

// All that a heat balance needs to know about the weather. Its ranges, like a Reading's, are claims
// and not `where` conditions, so that nothing is tested in a SIMD lane.
pub type Conditions {
  pub readonly air: F64,
  pub readonly wind: F64,
  pub readonly angle: F64,
  pub readonly sun: F64,
}
  claim -100.0 <= @air <= 70.0 and 0.0 <= @wind <= 150.0
  claim 0.0 <= @angle <= 90.0 and 0.0 <= @sun <= 2500.0

// Marks a value that the forecast doesn't give. A NaN in the file itself is refused.
pub const absent = F64.nan()

pub spec fn is_absent_or_within(number: F64, low: F64, high: F64) -> Bool {
  number.is_nan() or low <= number <= high
}

spec fn is_reading(air: F64, wind: F64, direction: F64, sun: F64) -> Bool {
  is_absent_or_within(air, -100.0, 70.0)
    and is_absent_or_within(wind, 0.0, 150.0)
    and is_absent_or_within(direction, 0.0, 360.0)
    and is_absent_or_within(sun, 0.0, 2500.0)
}

// What the forecast gives, which may be nothing.
pub type Reading {
  pub readonly air: F64 = absent,
  pub readonly wind: F64 = absent,
  pub readonly direction: F64 = absent,
  pub readonly sun: F64 = absent,
}
  claim is_reading(@air, @wind, @direction, @sun)

pub inline fn Reading.empty() -> Reading { Reading {} }

pub inline fn Reading.of(
  air: AirCelsius?,
  wind: WindSpeed?,
  direction: Bearing?,
  sun: Sunshine?,
) -> Reading {
  Reading {
    air: air else absent,
    wind: wind else absent,
    direction: direction else absent,
    sun: sun else absent,
  }
}

// Reads a row's four cells. Returns none if any is neither empty nor a number in its range.
pub inline fn Reading.parse(air: [u8], wind: [u8], direction: [u8], sun: [u8]) -> Reading? {
  // Only an empty cell is taken for missing weather.
  claim if result is some(reading) {
    reading.air.is_nan() == air.is_empty()
      and reading.wind.is_nan() == wind.is_empty()
      and reading.direction.is_nan() == direction.is_empty()
      and reading.sun.is_nan() == sun.is_empty()
  }

  var reading = Reading {}
  if not air.is_empty() { reading.air = try AirCelsius.of(try air.to_float()) }
  if not wind.is_empty() { reading.wind = try WindSpeed.of(try wind.to_float()) }
  if not direction.is_empty() { reading.direction = try Bearing.of(try direction.to_float()) }
  if not sun.is_empty() { reading.sun = try Sunshine.of(try sun.to_float()) }
  reading
}

// Whether the air is still in its range with an offset added. Air that's missing takes no offset.
pub inline fn Reading.allows(self, air_offset: AirOffset) -> Bool {
  claim result == is_absent_or_within(@air + air_offset, -100.0, 70.0)

  @air.is_nan() or -100.0 <= @air + air_offset <= 70.0
}

// Turns a station's reading into a span's.
pub inline fn Reading.adjusted(self, wind_share: Share, air_offset: AirOffset) -> Reading {
  proved require @allows(air_offset)

  // A gap stays a gap, so the worst case that fills it gets no share or offset.
  claim if @air.is_nan() { result.air.is_nan() } else { result.air == @air + air_offset }
  claim if @wind.is_nan() { result.wind.is_nan() } else { result.wind == @wind * wind_share }
  claim identical(result.direction, @direction) and identical(result.sun, @sun)

  Reading { ..self, air: @air + air_offset, wind: @wind * wind_share }
}

// The values in a row of the forecast.
pub table Value | column: Str     | bit: u32 {
  air           | "air_c"         | 1
  wind          | "wind_m_s"      | 2
  direction     | "wind_from_deg" | 4
  sun           | "sun_w_m2"      | 8
}

// Which values were taken from the worst case.
pub data Missing { bits: u32 }

pub fn Missing.of(values: [Value]) -> Missing {
  var bits: u32 = 0
  for value in values { bits |= value.bit }
  Missing { bits }
}

pub fn Missing.has(self, value: Value) -> Bool { @bits & value.bit != 0 }

pub inline fn Missing.is_any(self) -> Bool { @bits != 0 }

// The fewest degrees between two bearings, if either may be turned end for end.
spec fn least_angle(a: F64, b: F64) -> F64 {
  after_half_turn = min((a + 180.0 - b).abs(), (b + 180.0 - a).abs())
  after_full_turn = min((a + 360.0 - b).abs(), (b + 360.0 - a).abs())
  min((a - b).abs(), min(after_half_turn, after_full_turn))
}

// A span has no front or back, so opposite winds meet it at the same angle.
pub inline fn wind_angle(wind: F64, span: F64) -> F64 {
  proved require 0.0 <= wind <= 360.0, 0.0 <= span <= 360.0

  claim 0.0 <= result <= 90.0
  claim (result - least_angle(wind, span)).abs() <= 1e-12

  apart = (wind - span).abs()
  within_half_turn = if apart > 180.0 { apart - 180.0 } else { apart }
  if within_half_turn > 90.0 { 180.0 - within_half_turn } else { within_half_turn }
}

inline fn flag_if_absent(number: F64, value: Value) -> u32 {
  if number.is_nan() { value.bit } else { 0 }
}

// Returns the weather at a span that runs along `bearing`, and which parts of it are from `worst`.
pub inline fn Reading.complete(self, bearing: F64, worst: Weather) -> (Conditions, Missing) {
  proved require 0.0 <= bearing <= 360.0

  // A value that's given is kept, and one that isn't is the worst case's.
  claim result.0.air == if @air.is_nan() { worst.air } else { @air }
  claim result.0.wind == if @wind.is_nan() { worst.wind } else { @wind }
  claim result.0.sun == if @sun.is_nan() { worst.sun } else { @sun }
  claim if @direction.is_nan() {
    result.0.angle == worst.angle
  } else {
    (result.0.angle - least_angle(@direction, bearing)).abs() <= 1e-12
  }

  // Exactly the values that were replaced are flagged.
  claim result.1.has(:air) == @air.is_nan() and result.1.has(:wind) == @wind.is_nan()
  claim result.1.has(:direction) == @direction.is_nan()
  claim result.1.has(:sun) == @sun.is_nan()
  claim result.1.bits < 16

  // Weather that isn't flagged owes nothing to the worst case.
  claim if not result.1.is_any() {
    not (@air.is_nan() or @wind.is_nan() or @direction.is_nan() or @sun.is_nan())
  }

  conditions = Conditions {
    air: if @air.is_nan() { worst.air } else { @air },
    wind: if @wind.is_nan() { worst.wind } else { @wind },
    angle: if @direction.is_nan() { worst.angle } else { wind_angle(@direction, bearing) },
    sun: if @sun.is_nan() { worst.sun } else { @sun },
  }

  bits = flag_if_absent(@air, :air)
    | flag_if_absent(@wind, :wind)
    | flag_if_absent(@direction, :direction)
    | flag_if_absent(@sun, :sun)
  (conditions, Missing { bits })
}

// Rows are worked on a block at a time, so that they stay in the processor's nearest cache.
pub const block_rows = 512

// SIMD code goes on past the last row to the end of its vector, so a column has spare room.
pub const spare_rows = 16

pub type Column = [F64; block_rows + spare_rows]

// A block of Readings, with a column for each value. A row may be out of range while it's being
// read, so whoever gets one has to prove that it isn't.
pub data Readings {
  air: Column = [absent; block_rows + spare_rows],
  wind: Column = [absent; block_rows + spare_rows],
  direction: Column = [absent; block_rows + spare_rows],
  sun: Column = [absent; block_rows + spare_rows],
}

pub spec fn Readings.is_valid(self, row: Int) -> Bool {
  0 <= row < block_rows + spare_rows
    and is_reading(@air[row], @wind[row], @direction[row], @sun[row])
}

// Whether `count` rows from `first` are in range, and so are the spare rows after them.
pub spec fn Readings.are_valid(self, first: Int, count: Int) -> Bool {
  every row in first..first + count + spare_rows { @is_valid(row) }
}

pub inline fn Readings.get(self, row: Int) -> Reading {
  proved require @is_valid(row)

  Reading { air: @air[row], wind: @wind[row], direction: @direction[row], sun: @sun[row] }
}

pub inline fn Readings.set(edit self, row: Int, reading: Reading) {
  (@air[row], @wind[row]) = (reading.air, reading.wind)
  (@direction[row], @sun[row]) = (reading.direction, reading.sun)
}
