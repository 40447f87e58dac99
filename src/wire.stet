// A span's wire: its properties, its temperature limit and its cooling coefficients.

// These ranges are wider than any overhead wire needs. heat.stet proves that they keep every
// current under 2 million amperes, so that it fits in `Milliamps`.
pub type Diameter = F64 where 1.0 <= it <= 500.0, "must be from 1 to 500"
pub type Resistance = F64 where 0.001 <= it <= 1000.0, "must be from 0.001 to 1000"
pub type RisePerDegree = F64 where 0.0 <= it <= 0.01, "must be from 0 to 0.01"
pub type LimitCelsius = F64 where 0.0 <= it <= 500.0, "must be from 0 to 500"
pub type Cooling = F64 where 0.0 <= it <= 100.0, "must be from 0 to 100"
pub type Share = F64 where 0.0 <= it <= 1.0, "must be from 0 to 1"

pub data Wire {
  diameter_mm: Diameter,
  resistance_ohm_km: Resistance,    // at 20 °C
  resistance_per_c: RisePerDegree,  // the share of that which each further degree adds
  emissivity: Share,
  absorptivity: Share,
  limit_c: LimitCelsius,
  still_cooling: Cooling,  // watts a metre in still air, for a wire 1 °C above it
  wind_cooling: Cooling,   // the same, in a wind of 1 m/s straight across
  along_share: Share,      // how much of that a wind along the wire gives
}
