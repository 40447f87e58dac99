// The weather at one span in one hour, and what stands in for it when the forecast has a gap.

// These ranges are wider than any weather on record. They're here to refuse a wrong unit, or a
// marker such as -999, which would otherwise be rated as very cold air.
pub type AirCelsius = F64 where -100.0 <= it <= 70.0, "must be from -100 to 70"
pub type WindSpeed = F64 where 0.0 <= it <= 150.0, "must be from 0 to 150"   // metres a second
pub type Sunshine = F64 where 0.0 <= it <= 2500.0, "must be from 0 to 2500"  // watts a square metre

// Degrees clockwise from north.
pub type Bearing = F64 where 0.0 <= it <= 360.0, "must be from 0 to 360"

// Degrees between the wind and a span: 0 is along it, and 90 is straight across.
pub type WindAngle = F64 where 0.0 <= it <= 90.0, "must be from 0 to 90"

// All that a heat balance needs to know about the weather.
pub data Weather { air: AirCelsius, wind: WindSpeed, angle: WindAngle, sun: Sunshine }

// What the forecast gives, which may be nothing.
pub data Reading {
  air: AirCelsius? = none,
  wind: WindSpeed? = none,
  direction: Bearing? = none,
  sun: Sunshine? = none,
}

// Which values were taken from the worst case.
pub data Missing { air: Bool, wind: Bool, direction: Bool, sun: Bool }

pub fn Missing.is_any(self) -> Bool { @air or @wind or @direction or @sun }

// A span has no front or back, so opposite winds meet it at the same angle.
pub fn wind_angle(wind: Bearing, span: Bearing) -> WindAngle {
  apart = (wind - span).abs()
  within_half_turn = if apart > 180.0 { apart - 180.0 } else { apart }
  if within_half_turn > 90.0 { 180.0 - within_half_turn } else { within_half_turn }
}

// Returns the weather at a span that runs along `bearing`, and which parts of it are from `worst`.
pub fn Reading.complete(self, bearing: Bearing, worst: Weather) -> (Weather, Missing) {
  // A value that's given is kept, and one that isn't is the worst case's.
  claim result.0.air == (@air else worst.air)
  claim result.0.wind == (@wind else worst.wind)
  claim result.0.sun == (@sun else worst.sun)
  claim result.0.angle == (@direction.map(wind => wind_angle(wind, bearing)) else worst.angle)

  // Exactly the values that were replaced are flagged.
  claim result.1.air == (@air is none) and result.1.wind == (@wind is none)
  claim result.1.direction == (@direction is none) and result.1.sun == (@sun is none)

  // Weather that isn't flagged owes nothing to the worst case.
  claim if not result.1.is_any() {
    @air is not none and @wind is not none and @direction is not none and @sun is not none
  }

  weather = Weather {
    air: @air else worst.air,
    wind: @wind else worst.wind,
    angle: if @direction is some(wind) { wind_angle(wind, bearing) } else { worst.angle },
    sun: @sun else worst.sun,
  }

  missing = Missing {
    air: @air is none,
    wind: @wind is none,
    direction: @direction is none,
    sun: @sun is none,
  }

  (weather, missing)
}
