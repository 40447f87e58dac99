// Makes up a grid, its weather and its flows, and works out the report from README.md's words.
import random
import ./plain_heat as plain
import ./samples
import ./weather { Weather }
import ./wire { Wire }

const hour_count = 3

pub const options = "--from 2027-01-07T00:00:00Z --hours {hour_count} "
  + "--worst-air 38 --worst-wind 0.5 --worst-angle 20 --worst-sun 900"

pub data Case {
  spans: Text,
  weather: Text,
  stations: Text = samples.stations_header,
  out_of_service: Text = "station\n",
  flows: Text,
  report: Text,
  overloads: Text,
  span_report: Text,
  warnings: Text = "",
  exit_code: Int = 0,
}

const header = "line,hour,rating_a,weakest_span,spans_missing_weather,planned_a,overloaded"

data Span { name: Text, bearing: F64, wire: Wire }

fn any_span(edit rng: random.Rng, name: Str) -> Span {
  wire = Wire {
    diameter_mm: F64(15 + rng.below(20)),
    resistance_ohm_km: F64(5 + rng.below(20)) / 100.0,
    resistance_per_c: 0.004,
    emissivity: rng.float(),
    absorptivity: rng.float(),
    limit_c: F64(35 + rng.below(80)),
    still_cooling: 0.2 + 0.1 * rng.float(),
    wind_cooling: 1.0 + rng.float(),
    along_share: rng.float(),
  }

  Span { name, bearing: F64(rng.below(361)), wire }
}

fn Span.row(self, line: Str) -> Text {
  "{line},{@name},{@bearing},{@wire.limit_c},{@wire.diameter_mm},{@wire.resistance_ohm_km},"
    + "{@wire.resistance_per_c},{@wire.emissivity},{@wire.absorptivity},{@wire.still_cooling},"
    + "{@wire.wind_cooling},{@wire.along_share}\n"
}

// A number of tenths in a range, or now and then a gap.
fn any_value(edit rng: random.Rng, low: Int, high: Int) -> F64? {
  if rng.below(12) == 0 { none } else { F64(10 * low + rng.below(10 * (high - low) + 1)) / 10.0 }
}

const columns: List<Text> = ["air_c", "wind_m_s", "wind_from_deg", "sun_w_m2"]

// One for each of those columns.
type Values = List<F64?>

// Makes up the weather of a span or a station for one hour, and adds it to `rows` unless it's left
// out.
fn add_weather(edit rng: random.Rng, edit rows: List<Text>, key: Str) -> Values {
  var values = List<F64?>.filled(4, none)
  if rng.below(8) > 0 {
    for i, (low, high) in [(-20, 45), (0, 8), (0, 360), (0, 1100)] {
      values[i] = any_value(edit rng, low, high)
    }

    cells = values.map(value => value.map(number => "{number}") else "")
    rows.push("{key},{cells.join(",")}\n")
  }

  values
}

fn Span.milliamps(self, values: Values, wind_share: F64 = 1.0, air_offset: F64 = 0.0) -> Int {
  angle = values[2].map(wind => (wind - @bearing).to_radians().sin().abs().asin().to_degrees())
  weather = Weather {
    air: values[0].map(air => air + air_offset) else 38.0,
    wind: values[1].map(wind => wind * wind_share) else 0.5,
    angle: angle else 20.0,
    sun: values[3] else 900.0,
  }

  (plain.current(@wire, weather) * 1000.0).floor().to_int() else panic("a current is finite")
}

// A span's rating for one hour. `ending` is what its row has after the cells that all runs have.
data Rating { milliamps: Int, missing: List<Text>, ending: Text = "\n" }

fn missing_from(sources: [Values]) -> List<Text> {
  [0, 1, 2, 3].filter(i => sources.any(values => values[i] is none)).map(i => columns[i])
}

fn start_of(hour: Int) -> Text { "2027-01-07T0{hour}:00:00Z" }

data Station { name: Text, by_hour: List<Values>, has_rows: Bool, is_listed: Bool = false }

fn any_station(edit rng: random.Rng, edit rows: List<Text>, name: Str) -> Station {
  (is_silent, row_count) = (rng.below(6) == 0, rows.size)
  by_hour = List.filled_by(hour_count, hour => {
    if is_silent { return List<F64?>.filled(4, none) }
    add_weather(edit rng, edit rows, "{name},{start_of(hour)}")
  })

  Station { name, by_hour, has_rows: rows.size > row_count }
}

// A row of the stations file.
data Tie { span: Text, station: Station, wind_share: F64, air_offset: F64 }

// Makes up a line's rows, which leave none of its spans without a station.
fn any_ties(edit rng: random.Rng, spans: [Span], stations: [Station]) -> List<Tie> {
  var ties = List<Tie>()
  while spans.any(span => span.ties_in(ties).is_empty()) or rng.below(4) > 0 {
    span = if rng.below(3) == 0 { "" } else { spans[rng.below(spans.size)].name }
    station = stations[rng.below(stations.size)]
    if ties.any(tie => tie.span == span and tie.station.name == station.name) { continue }
    (wind_share, air_offset) = (F64(rng.below(11)) / 10.0, F64(rng.below(401) - 200) / 10.0)
    ties.push(Tie { span, station, wind_share, air_offset })
  }

  ties
}

// Which of its line's rows count for a span.
fn Span.ties_in(self, ties: [Tie]) -> List<Tie> {
  own = ties.filter(tie => tie.span == @name).map(tie => tie.station.name)
  ties.filter(tie => tie.span == @name or (tie.span == "" and not own.has(tie.station.name)))
}

fn Span.rate_by_stations(self, line_ties: [Tie], hour: Int) -> Rating {
  ties = @ties_in(line_ties).filter(tie => not tie.station.is_listed)
  if ties.is_empty() {
    milliamps = @milliamps(List<F64?>.filled(4, none))
    return Rating { milliamps, missing: columns, ending: ",\n" }
  }

  given = ties.map(tie => @milliamps(tie.station.by_hour[hour], tie.wind_share, tie.air_offset))
  lowest = given.find(given.sorted()[0]) else panic("it's one of them")
  Rating {
    milliamps: given[lowest],
    missing: missing_from(ties.map(tie => tie.station.by_hour[hour])),
    ending: ",{ties[lowest].station.name}\n",
  }
}

pub fn any_case(seed: u32, has_stations: Bool, has_outages: Bool) -> Case {
  var rng = random.new(seed), weather_rows = List<Text>()
  ending = if has_stations { ",station\n" } else { "\n" }
  var case = Case {
    spans: samples.spans_header,
    weather: if has_stations { samples.station_weather_header } else { samples.weather_header },
    flows: samples.flows_header,
    report: header + ending,
    overloads: header + ending,
    span_report: "line,hour,span,rating_a,missing{ending}",
  }

  var stations = List<Station>(), used = Set<Text>()
  if has_stations {
    for name in ["Hill", "hill", "\"Port, \"\"old\"\"\"", "Brûlé".repeat(50)] {
      var station = any_station(edit rng, edit weather_rows, name)
      station.is_listed = has_outages and rng.below(3) == 0
      stations.push(station)
    }
  }

  var rated = 0, flagged = 0, planned = 0, too_high = 0
  has_lost_flows = rng.below(10) == 0

  for line in ["West", "East", "\"Hill, upper\""].first_items(1 + rng.below(3)) {
    var spans = List<Span>()
    for i in 0..1 + rng.below(6) { spans.push(any_span(edit rng, "s{9 - i}")) }
    for span in spans { case.spans += span.row(line) }

    ties = if has_stations { any_ties(edit rng, spans, stations) } else { [] }
    for tie in ties {
      case.stations += "{line},{tie.span},{tie.station.name},{tie.wind_share},{tie.air_offset}\n"
      used.add(tie.station.name)
    }

    for hour in 0..hour_count {
      start = start_of(hour)
      ratings = spans.map(span => {
        if has_stations { return span.rate_by_stations(ties, hour) }
        values = add_weather(edit rng, edit weather_rows, "{line},{span.name},{start}")
        Rating { milliamps: span.milliamps(values), missing: missing_from([values]) }
      })

      for i, span in ratings {
        cells = "{(F64(span.milliamps) / 1000.0).to_fixed(3)},{span.missing.join(" ")}"
        case.span_report += "{line},{start},{spans[i].name},{cells}{span.ending}"
      }

      milliamps = ratings.map(span => span.milliamps)
      gap_count = ratings.count(span => not span.missing.is_empty())
      lowest = milliamps.sorted()[0]
      weakest = milliamps.find(lowest) else panic("it's one of them")
      rating = lowest / 1000
      row = "{line},{start},{rating},{spans[weakest].name},{gap_count},"
      row_end = ratings[weakest].ending
      (rated, flagged) = (rated + 1, flagged + Int(gap_count > 0))
      if has_lost_flows or rng.below(4) == 0 {
        case.report += "{row},{row_end}"
        continue
      }

      flow = (rating - 1 + rng.below(3)) * (1 - 2 * rng.below(2))
      case.flows += "{line},{start},{flow}\n"
      case.report += "{row}{flow},{if flow.abs() > rating { "yes" } else { "no" }}{row_end}"
      planned += 1
      if flow.abs() > rating {
        case.overloads += "{row}{flow},yes{row_end}"
        too_high += 1
      }
    }
  }

  listed = stations.filter(station => used.has(station.name) and station.is_listed)
  in_service = stations.filter(station => used.has(station.name) and not station.is_listed)
  silent = in_service.count(station => not station.has_rows)
  if silent > 0 {
    case.warnings += "line-ratings: stations with no weather: {silent} of {in_service.size}\n"
  }

  for station in listed { case.out_of_service += "{station.name}\n" }
  if listed.size > 0 {
    case.warnings += "line-ratings: stations out of service: {listed.size} of {used.size}\n"
  }

  if flagged > 0 {
    case.warnings += "line-ratings: ratings with missing weather: {flagged} of {rated}\n"
  }

  if planned < rated {
    case.warnings += "line-ratings: ratings with no planned flow: {rated - planned} of {rated}\n"
  }

  if too_high > 0 {
    case.warnings += "line-ratings: flows that are too high: {too_high} of {planned}\n"
    case.exit_code = 1
  }

  if planned == 0 {
    warnings = "line-ratings: flows.csv: there's no flow for any hour that's being rated, "
      + "from 2027-01-07T00:00:00Z to 2027-01-07T02:00:00Z\n"
    case = Case { ..case, report: "", overloads: "", span_report: "", warnings, exit_code: 2 }
  }

  // Sorted rows go span by span, and those that are left alone go along each line's spans.
  match rng.below(3) {
    0 => rng.shuffle(edit weather_rows)
    1 => weather_rows.sort()
    else => {}
  }

  case.weather += weather_rows.join("")
  case
}
