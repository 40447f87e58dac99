// Makes up a grid, its weather and its flows, and works out the report from README.md's words.
import random
import ./plain_heat as plain
import ./samples
import ./weather { Weather }
import ./wire { Wire }

const hour_count = 3

pub const options = "--from 2027-01-07T00:00:00Z --hours {hour_count} "
  + "--worst-air 38 --worst-wind 0.5 --worst-angle 20 --worst-sun 900"

pub data Case {
  spans: Text,
  weather: Text,
  flows: Text,
  report: Text,
  overloads: Text,
  warnings: Text = "",
  exit_code: Int = 0,
}

const header = "line,hour,rating_a,weakest_span,spans_missing_weather,planned_a,overloaded\n"

data Span { name: Text, bearing: F64, wire: Wire }

fn any_span(edit rng: random.Rng, name: Str) -> Span {
  wire = Wire {
    diameter_mm: F64(15 + rng.below(20)),
    resistance_ohm_km: F64(5 + rng.below(20)) / 100.0,
    resistance_per_c: 0.004,
    emissivity: rng.float(),
    absorptivity: rng.float(),
    limit_c: F64(35 + rng.below(80)),
    still_cooling: 0.2 + 0.1 * rng.float(),
    wind_cooling: 1.0 + rng.float(),
    along_share: rng.float(),
  }

  Span { name, bearing: F64(rng.below(361)), wire }
}

fn Span.row(self, line: Str) -> Text {
  "{line},{@name},{@bearing},{@wire.limit_c},{@wire.diameter_mm},{@wire.resistance_ohm_km},"
    + "{@wire.resistance_per_c},{@wire.emissivity},{@wire.absorptivity},{@wire.still_cooling},"
    + "{@wire.wind_cooling},{@wire.along_share}\n"
}

// A number of tenths in a range, or now and then a gap.
fn any_value(edit rng: random.Rng, low: Int, high: Int) -> F64? {
  if rng.below(12) == 0 { none } else { F64(10 * low + rng.below(10 * (high - low) + 1)) / 10.0 }
}

// Adds a span's weather for one hour to `rows`, unless it's left out. Returns the span's current,
// and whether any of its weather was missing.
fn add_weather(edit rng: random.Rng, edit rows: List<Text>, key: Str, span: Span) -> (F64, Bool) {
  var values = List<F64?>.filled(4, none)
  if rng.below(8) > 0 {
    for i, (low, high) in [(-20, 45), (0, 8), (0, 360), (0, 1100)] {
      values[i] = any_value(edit rng, low, high)
    }

    cells = values.map(value => value.map(number => "{number}") else "")
    rows.push("{key},{cells.join(",")}\n")
  }

  angle = values[2].map(wind => (wind - span.bearing).to_radians().sin().abs().asin().to_degrees())
  weather = Weather {
    air: values[0] else 38.0,
    wind: values[1] else 0.5,
    angle: angle else 20.0,
    sun: values[3] else 900.0,
  }

  (plain.current(span.wire, weather), values.any(value => value is none))
}

pub fn any_case(seed: u32) -> Case {
  var rng = random.new(seed), weather_rows = List<Text>()
  var case = Case {
    spans: samples.spans_header,
    weather: samples.weather_header,
    flows: "line,hour,planned_a\n",
    report: header,
    overloads: header,
  }

  var rated = 0, flagged = 0, planned = 0, too_high = 0
  has_lost_flows = rng.below(10) == 0

  for line in ["West", "East", "\"Hill, upper\""].first_items(1 + rng.below(3)) {
    var spans = List<Span>()
    for i in 0..1 + rng.below(6) { spans.push(any_span(edit rng, "s{9 - i}")) }
    for span in spans { case.spans += span.row(line) }

    for hour in 0..hour_count {
      start = "2027-01-07T0{hour}:00:00Z"
      var milliamps = List<Int>(), gap_count = 0
      for span in spans {
        key = "{line},{span.name},{start}"
        (amps, has_gap) = add_weather(edit rng, edit weather_rows, key, span)
        milliamps.push((amps * 1000.0).floor().to_int() else panic("a current is finite"))
        gap_count += Int(has_gap)
      }

      lowest = milliamps.sorted()[0]
      weakest = milliamps.find(lowest) else panic("it's one of them")
      rating = lowest / 1000
      row = "{line},{start},{rating},{spans[weakest].name},{gap_count},"
      (rated, flagged) = (rated + 1, flagged + Int(gap_count > 0))
      if has_lost_flows or rng.below(4) == 0 {
        case.report += "{row},\n"
        continue
      }

      flow = (rating - 1 + rng.below(3)) * (1 - 2 * rng.below(2))
      case.flows += "{line},{start},{flow}\n"
      case.report += "{row}{flow},{if flow.abs() > rating { "yes" } else { "no" }}\n"
      planned += 1
      if flow.abs() > rating {
        case.overloads += "{row}{flow},yes\n"
        too_high += 1
      }
    }
  }

  if flagged > 0 {
    case.warnings += "line-ratings: ratings with missing weather: {flagged} of {rated}\n"
  }

  if planned < rated {
    case.warnings += "line-ratings: ratings with no planned flow: {rated - planned} of {rated}\n"
  }

  if too_high > 0 {
    case.warnings += "line-ratings: flows that are too high: {too_high} of {planned}\n"
    case.exit_code = 1
  }

  if planned == 0 {
    warnings = "line-ratings: flows.csv: there's no flow for any hour that's being rated, "
      + "from 2027-01-07T00:00:00Z to 2027-01-07T02:00:00Z\n"
    case = Case { ..case, report: "", overloads: "", warnings, exit_code: 2 }
  }

  // Sorted rows go span by span, and those that are left alone go along each line's spans.
  match rng.below(3) {
    0 => rng.shuffle(edit weather_rows)
    1 => weather_rows.sort()
    else => {}
  }

  case.weather += weather_rows.join("")
  case
}
