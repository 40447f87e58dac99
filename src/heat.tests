import random
import ./plain_heat as plain

const tolerance = 1e-6  // watts a metre

// A common aluminium conductor with a steel core.
const drake = Wire {
  diameter_mm: 28.14,
  resistance_ohm_km: 0.07143,
  resistance_per_c: 0.00393,
  emissivity: 0.8,
  absorptivity: 0.8,
  limit_c: 100.0,
  still_cooling: 0.254,
  wind_cooling: 1.75,
  along_share: 0.388,
}

const summer = Weather { air: 40.0, wind: 0.61, angle: 90.0, sun: 1000.0 }

// A span that runs north meets the wind at the angle that it blows from.
fn reading_of(weather: Weather) -> Reading {
  Reading.of(weather.air, weather.wind, weather.angle, weather.sun)
}

// Rates each case as a span of its own, after one that isn't rated.
fn rate_as_spans(cases: [(Wire, Weather)]) -> List<SpanRating> {
  var columns = TermColumns.new(), ratings = List<SpanRating>(), readings = Readings {}
  columns.extend([Terms.of(90.0, drake)])
  columns.extend(cases.map(case => Terms.of(0.0, case.0)))
  for block in cases.chunks(block_rows - 1) {
    for i, (_, weather) in block { readings.set(1 + i, reading_of(weather)) }
    columns.rate_spans(1 + ratings.size, readings, 1, block.size, summer, edit ratings)
  }

  ratings
}

fn rate_as_hours(wire: Wire, hours: [Weather]) -> List<SpanRating> {
  var columns = TermColumns.new(), ratings = List<SpanRating>(), readings = Readings {}
  columns.extend([Terms.of(90.0, drake), Terms.of(0.0, wire)])
  for block in hours.chunks(block_rows - 1) {
    for i, weather in block { readings.set(1 + i, reading_of(weather)) }
    columns.rate_hours(1, readings, 1, block.size, summer, edit ratings)
  }

  ratings
}

fn rating(wire: Wire, weather: Weather) -> u32 { rate_as_spans([(wire, weather)])[0].milliamps() }

// Checks each case against the plain version, and that a span's hours are rated as spans are.
fn check_against_plain(cases: [(Wire, Weather)]) {
  ratings = rate_as_spans(cases)
  expect ratings.size == cases.size
  for i, (wire, weather) in cases {
    spare = plain.spare_heat(wire, weather)
    amps = current(Terms.of(0.0, wire), reading_of(weather).complete(0.0, summer).0)
    expect plain.electrical_heat(wire, amps).is_near(spare, tolerance)

    // The rating doesn't overheat the wire, and one more milliampere leaves nothing to spare.
    milliamps = ratings[i].milliamps()
    expect milliamps == (amps * 1000.0).to_int()
    expect plain.electrical_heat(wire, F64(milliamps) / 1000.0) <= spare + tolerance
    expect plain.electrical_heat(wire, F64(milliamps + 1) / 1000.0) >= spare - tolerance
  }

  (wire, _) = cases.first() else return
  expect rate_as_hours(wire, cases.map(case => case.1))
    == rate_as_spans(cases.map(case => (wire, case.1)))
}

test "a balance that was worked out by hand" {
  expect plain.convection(drake, summer).is_near(82.01, 0.01)
  expect plain.radiation(drake, summer).is_near(39.19, 0.01)
  expect plain.sunshine(drake, summer).is_near(22.51, 0.01)
  expect rating(drake, summer) / 1000 == 1025
}

test "the SIMD balance agrees with the plain one" (cases: List<(Wire, Weather)>) {
  check_against_plain(cases)
}

test "they agree in ordinary weather, with any number of lanes left over" (seed: u32) {
  var rng = random.new(seed)
  for size in 0..=3 * lanes {
    var cases = List<(Wire, Weather)>()
    for _ in 0..size {
      wire = Wire { ..drake, limit_c: 30.0 + 120.0 * rng.float(), emissivity: rng.float() }
      weather = Weather {
        air: 80.0 * rng.float() - 30.0,
        wind: 15.0 * rng.float().powi(3),
        angle: 90.0 * rng.float(),
        sun: 1100.0 * rng.float(),
      }

      cases.push((wire, weather))
    }

    check_against_plain(cases)
  }
}

test "they agree at the ends of the ranges, where the current is largest" {
  wire = Wire {
    diameter_mm: 500.0,
    resistance_ohm_km: 0.001,
    resistance_per_c: each(0.0, 0.01),
    emissivity: 1.0,
    absorptivity: 1.0,
    limit_c: each(0.0, 500.0),
    still_cooling: 100.0,
    wind_cooling: 100.0,
    along_share: each(0.0, 1.0),
  }

  weather = Weather { air: each(-100.0, 70.0), wind: 150.0, angle: each(0.0, 90.0), sun: 0.0 }
  check_against_plain([(wire, weather)])
}

test "a wire that the weather alone takes to its limit can carry nothing" {
  expect rating(Wire { ..drake, limit_c: each(30.0, 40.0) }, Weather { ..summer, sun: 0.0 }) == 0
  expect rating(Wire { ..drake, limit_c: 45.0 }, summer) == 0
}

test "harsher weather never raises a rating" (wire: Wire, a: Weather, b: Weather) {
  harsher = Weather {
    air: max(a.air, b.air),
    wind: min(a.wind, b.wind),
    angle: min(a.angle, b.angle),
    sun: max(a.sun, b.sun),
  }

  expect rating(wire, harsher) <= min(rating(wire, a), rating(wire, b))
}
