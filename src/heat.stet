// The heat balance, for many spans and hours at once. In watts for each metre of a wire that's at
// its temperature limit:
//
//     current² × resistance + sunshine = convection + radiation
//
// plain_heat.tests has the same formulas, written the obvious way.
import math { pi }
import ./weather { Weather }
import ./wire { Wire }

const stefan_boltzmann = 5.670374419e-8
const zero_celsius = 273.15
const lanes = 8

pub type Milliamps = u32

// The parts of a wire's balance that don't depend on the weather. They fill one cache line.
pub type Terms {
  limit: F64,
  limit_kelvin_4th: F64,
  still: F64,
  along: F64,
  across_gain: F64,
  radiating: F64,
  absorbing: F64,
  conductance: F64,
}

pub fn Terms.of(wire: Wire) -> Terms {
  diameter = wire.diameter_mm / 1000.0
  warming = 1.0 + wire.resistance_per_c * (wire.limit_c - 20.0)
  Terms {
    limit: wire.limit_c,
    limit_kelvin_4th: kelvin_4th(wire.limit_c),
    still: wire.still_cooling,
    along: wire.wind_cooling * wire.along_share,
    across_gain: wire.wind_cooling * (1.0 - wire.along_share),
    radiating: pi * diameter * wire.emissivity * stefan_boltzmann,
    absorbing: diameter * wire.absorptivity,
    conductance: 1000.0 / (wire.resistance_ohm_km * warming),
  }
}

// One balance to work out. `span` is a position in a list of Terms.
pub data Exposure { span: Size, weather: Weather }

inline fn kelvin_4th(celsius: F64) -> F64 {
  square = (celsius + zero_celsius) * (celsius + zero_celsius)
  square * square
}

// The sine of 0 to 90 degrees, since a call of `sin` would keep the loop from being vectorized.
// This is Taylor's series as far as x^19, and the next term is under 3e-16.
inline fn sine(degrees: F64) -> F64 {
  x = degrees * (pi / 180.0)
  square = x * x
  var sum = 1.0 - square * (1.0 / (18.0 * 19.0))
  sum = 1.0 - square * (1.0 / (16.0 * 17.0)) * sum
  sum = 1.0 - square * (1.0 / (14.0 * 15.0)) * sum
  sum = 1.0 - square * (1.0 / (12.0 * 13.0)) * sum
  sum = 1.0 - square * (1.0 / (10.0 * 11.0)) * sum
  sum = 1.0 - square * (1.0 / (8.0 * 9.0)) * sum
  sum = 1.0 - square * (1.0 / (6.0 * 7.0)) * sum
  sum = 1.0 - square * (1.0 / (4.0 * 5.0)) * sum
  sum = 1.0 - square * (1.0 / (2.0 * 3.0)) * sum
  x * sum
}

inline fn larger(a: F64, b: F64) -> F64 {
  if a > b { a } else { b }
}

// Returns the current, in amperes, that holds each exposure's wire at its limit. That's 0 if the
// weather alone would take it there.
//
// The lanes are F64 because cooling and sunshine can nearly cancel, and what's left of them in an
// F32 could be wrong by a whole ampere.
simd fn currents(spans: [Terms], exposures: [Exposure]) -> List<F64> {
  var amps = List<F64>()
  var air = [0.0; lanes], wind = [0.0; lanes], angle = [0.0; lanes], sun = [0.0; lanes]
  var limit = [0.0; lanes], limit_kelvin_4th = [0.0; lanes], conductance = [0.0; lanes]
  var still = [0.0; lanes], along = [0.0; lanes], across_gain = [0.0; lanes]
  var radiating = [0.0; lanes], absorbing = [0.0; lanes], row = [0.0; lanes]

  for start in 0..exposures.size by lanes {
    // A short last block fills its spare lanes with its last exposure.
    for k in 0..lanes {
      Exposure { span, weather } = exposures[min(start + k, exposures.size - 1)]
      terms = spans[span]
      (air[k], wind[k], angle[k], sun[k]) = (weather.air, weather.wind, weather.angle, weather.sun)
      (limit[k], limit_kelvin_4th[k]) = (terms.limit, terms.limit_kelvin_4th)
      (still[k], along[k], across_gain[k]) = (terms.still, terms.along, terms.across_gain)
      (radiating[k], absorbing[k]) = (terms.radiating, terms.absorbing)
      conductance[k] = terms.conductance
    }

    for k in 0..lanes {
      rise = larger(limit[k] - air[k], 0.0)
      natural = still[k] * rise.sqrt().sqrt()
      forced = (along[k] + across_gain[k] * sine(angle[k])) * wind[k].sqrt()
      radiation = radiating[k] * (limit_kelvin_4th[k] - kelvin_4th(air[k]))
      spare = larger(natural, forced) * rise + radiation - absorbing[k] * sun[k]
      row[k] = (larger(spare, 0.0) * conductance[k]).sqrt()
    }

    amps.extend(row)
  }

  amps.truncate(exposures.size)
  amps
}

// Returns each exposure's rating. It's rounded down to a milliampere, so that everything after
// this is exact.
pub fn ratings(spans: [Terms], exposures: [Exposure]) -> List<Milliamps> {
  currents(spans, exposures).map(amps => {
    milliamps = (amps * 1000.0).to_int(0, 2_000_000_000)
      else panic("the ranges of a wire and its weather keep a current under 2 million amperes")
    u32(milliamps)
  })
}
