// The plain version of the heat balance, written from README.md's formulas. It shares no code with
// heat.stet, which is tested against it. Every amount of heat is in watts for a metre of wire.
import math { pi }
import ./weather { Weather }
import ./wire { Wire }

pub fn convection(wire: Wire, weather: Weather) -> F64 {
  rise = wire.limit_c - weather.air
  if rise <= 0.0 { return 0.0 }
  share = wire.along_share + (1.0 - wire.along_share) * weather.angle.to_radians().sin()
  natural = wire.still_cooling * rise.pow(1.25)
  forced = wire.wind_cooling * share * weather.wind.pow(0.5) * rise
  max(natural, forced)
}

pub fn radiation(wire: Wire, weather: Weather) -> F64 {
  surface = pi * wire.diameter_mm / 1000.0
  difference = (wire.limit_c + 273.15).powi(4) - (weather.air + 273.15).powi(4)
  wire.emissivity * 5.670374419e-8 * surface * difference
}

pub fn sunshine(wire: Wire, weather: Weather) -> F64 {
  wire.absorptivity * weather.sun * wire.diameter_mm / 1000.0
}

pub fn electrical_heat(wire: Wire, amps: F64) -> F64 {
  ohms = wire.resistance_ohm_km / 1000.0 * (1.0 + wire.resistance_per_c * (wire.limit_c - 20.0))
  amps * amps * ohms
}

// The electrical heat that the wire can take without passing its limit.
pub fn spare_heat(wire: Wire, weather: Weather) -> F64 {
  max(convection(wire, weather) + radiation(wire, weather) - sunshine(wire, weather), 0.0)
}

pub fn current(wire: Wire, weather: Weather) -> F64 {
  (spare_heat(wire, weather) / electrical_heat(wire, 1.0)).sqrt()
}
