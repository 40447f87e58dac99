import random
import ./plain_heat as plain

const tolerance = 1e-6  // watts a metre

// A common aluminium conductor with a steel core.
const drake = Wire {
  diameter_mm: 28.14,
  resistance_ohm_km: 0.07143,
  resistance_per_c: 0.00393,
  emissivity: 0.8,
  absorptivity: 0.8,
  limit_c: 100.0,
  still_cooling: 0.254,
  wind_cooling: 1.75,
  along_share: 0.388,
}

const summer = Weather { air: 40.0, wind: 0.61, angle: 90.0, sun: 1000.0 }

fn rating(wire: Wire, weather: Weather) -> Milliamps {
  ratings([Terms.of(wire)], [Exposure { span: 0, weather }])[0]
}

// Rates the cases in one call, with the spans in the opposite order, and checks each against the
// plain version.
fn check_against_plain(cases: [(Wire, Weather)]) {
  spans = cases.reversed().map(case => Terms.of(case.0))
  exposures =
    List.filled_by(cases.size, i => { Exposure { span: cases.size - 1 - i, weather: cases[i].1 } })

  amps = currents(spans, exposures)
  milliamps = ratings(spans, exposures)
  expect amps.size == cases.size and milliamps.size == cases.size
  for i, (wire, weather) in cases {
    spare = plain.spare_heat(wire, weather)
    expect plain.electrical_heat(wire, amps[i]).is_near(spare, tolerance)

    // The rating doesn't overheat the wire, and one more milliampere leaves nothing to spare.
    expect plain.electrical_heat(wire, F64(milliamps[i]) / 1000.0) <= spare + tolerance
    expect plain.electrical_heat(wire, F64(milliamps[i] + 1) / 1000.0) >= spare - tolerance
  }
}

test "a balance that was worked out by hand" {
  expect plain.convection(drake, summer).is_near(82.01, 0.01)
  expect plain.radiation(drake, summer).is_near(39.19, 0.01)
  expect plain.sunshine(drake, summer).is_near(22.51, 0.01)
  expect rating(drake, summer) / 1000 == 1025
}

test "the SIMD balance agrees with the plain one" (cases: List<(Wire, Weather)>) {
  check_against_plain(cases)
}

test "they agree in ordinary weather, with any number of lanes left over" (seed: u32) {
  var rng = random.new(seed)
  for size in 0..=3 * lanes {
    var cases = List<(Wire, Weather)>()
    for _ in 0..size {
      wire = Wire { ..drake, limit_c: 30.0 + 120.0 * rng.float(), emissivity: rng.float() }
      weather = Weather {
        air: 80.0 * rng.float() - 30.0,
        wind: 15.0 * rng.float().powi(3),
        angle: 90.0 * rng.float(),
        sun: 1100.0 * rng.float(),
      }

      cases.push((wire, weather))
    }

    check_against_plain(cases)
  }
}

test "they agree at the ends of the ranges, where the current is largest" {
  wire = Wire {
    diameter_mm: 500.0,
    resistance_ohm_km: 0.001,
    resistance_per_c: each(0.0, 0.01),
    emissivity: 1.0,
    absorptivity: 1.0,
    limit_c: each(0.0, 500.0),
    still_cooling: 100.0,
    wind_cooling: 100.0,
    along_share: each(0.0, 1.0),
  }

  weather = Weather { air: each(-100.0, 70.0), wind: 150.0, angle: each(0.0, 90.0), sun: 0.0 }
  check_against_plain([(wire, weather)])
}

test "a wire that the weather alone takes to its limit can carry nothing" {
  expect rating(Wire { ..drake, limit_c: each(30.0, 40.0) }, Weather { ..summer, sun: 0.0 }) == 0
  expect rating(Wire { ..drake, limit_c: 45.0 }, summer) == 0
}

test "harsher weather never raises a rating" (wire: Wire, a: Weather, b: Weather) {
  harsher = Weather {
    air: max(a.air, b.air),
    wind: min(a.wind, b.wind),
    angle: min(a.angle, b.angle),
    sun: max(a.sun, b.sun),
  }

  expect rating(wire, harsher) <= min(rating(wire, a), rating(wire, b))
}
