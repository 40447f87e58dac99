// Makes up Cases for model.tests, and writes their files.
import random { Rng }
import ./model { Case, Line, Source, Span, Station, Tie, Values, hour_count, start_of }
import ./samples
import ./wire { Wire }

// The kinds of run, and the options that each adds.
pub table Kind | options: Str {
  by_span      | ""
  by_station   | "--stations stations.csv"
  with_outages | "--stations stations.csv --out-of-service out.csv"
}

fn any_span(edit rng: Rng, name: Str) -> Span {
  wire = Wire {
    diameter_mm: F64(15 + rng.below(20)),
    resistance_ohm_km: F64(5 + rng.below(20)) / 100.0,
    resistance_per_c: 0.004,
    emissivity: rng.float(),
    absorptivity: rng.float(),
    limit_c: F64(35 + rng.below(80)),
    still_cooling: 0.2 + 0.1 * rng.float(),
    wind_cooling: 1.0 + rng.float(),
    along_share: rng.float(),
  }

  Span { name, bearing: F64(rng.below(361)), wire }
}

// A number of tenths in a range, or now and then a gap.
fn any_value(edit rng: Rng, low: Int, high: Int) -> F64? {
  if rng.below(12) == 0 { none } else { F64(10 * low + rng.below(10 * (high - low) + 1)) / 10.0 }
}

// A weather row, or now and then none.
fn any_row(edit rng: Rng) -> Values? {
  if rng.below(8) == 0 { return none }
  [(-20, 45), (0, 8), (0, 360), (0, 1100)].map(((low, high)) => any_value(edit rng, low, high))
}

fn any_stations(edit rng: Rng, kind: Kind) -> List<Station> {
  if kind is :by_span { return [] }
  ["Hill", "hill", "\"Port, \"\"old\"\"\"", "Brûlé".repeat(50)].map(name => {
    is_silent = rng.below(6) == 0
    by_hour = List.filled_by(hour_count, _ => if is_silent { none } else { any_row(edit rng) })
    Station { name, by_hour, is_out_of_service: kind is :with_outages and rng.below(3) == 0 }
  })
}

// Makes up a line's rows, which leave none of its spans without a station.
fn any_ties(edit rng: Rng, spans: [Span], stations: [Station]) -> List<Tie> {
  var ties = List<Tie>()
  while spans.any(span => span.ties_in(ties).is_empty()) or rng.below(4) > 0 {
    span = if rng.below(3) == 0 { "" } else { spans[rng.below(spans.size)].name }
    station = stations[rng.below(stations.size)]
    if ties.any(tie => tie.span == span and tie.station.name == station.name) { continue }
    (wind_share, air_offset) = (F64(rng.below(11)) / 10.0, F64(rng.below(401) - 200) / 10.0)
    ties.push(Tie { span, station, wind_share, air_offset })
  }

  ties
}

fn any_source(edit rng: Rng, spans: [Span], stations: [Station]) -> Source {
  if not stations.is_empty() { return :by_station(any_ties(edit rng, spans, stations)) }
  :by_span(List.filled_by(hour_count, _ => spans.map(_ => any_row(edit rng))))
}

// A line that has no flows yet.
fn any_line(edit rng: Rng, name: Str, stations: [Station]) -> Line {
  span_count = 1 + rng.below(6)
  spans = List.filled_by(span_count, i => any_span(edit rng, "s{9 - i}"))
  source = any_source(edit rng, spans, stations)
  Line { name, spans, source, flows: List.filled(hour_count, none) }
}

// A flow in either direction that's within an ampere of a rating, or now and then none.
fn any_flow(edit rng: Rng, rating: Int) -> Int? {
  if rng.below(4) == 0 { none } else { (rating - 1 + rng.below(3)) * (1 - 2 * rng.below(2)) }
}

pub fn any_case(edit rng: Rng, kind: Kind) -> Case {
  stations = any_stations(edit rng, kind)
  names = ["West", "East", "\"Hill, upper\""].first_items(1 + rng.below(3))
  var lines = names.map(name => any_line(edit rng, name, stations))

  has_flows = rng.below(10) > 0
  if has_flows {
    for edit line in lines {
      for hour in 0..hour_count {
        line.flows[hour] = any_flow(edit rng, line.finding(hour).amps())
      }
    }
  }

  Case { lines, stations }
}

fn span_row(line: Str, span: Span) -> Text {
  Span { name, bearing, wire } = span
  "{line},{name},{bearing},{wire.limit_c},{wire.diameter_mm},{wire.resistance_ohm_km},"
    + "{wire.resistance_per_c},{wire.emissivity},{wire.absorptivity},{wire.still_cooling},"
    + "{wire.wind_cooling},{wire.along_share}\n"
}

fn spans_file(case: Case) -> Text {
  rows = case.lines.flat_map(line => line.spans.map(span => span_row(line.name, span)))
  samples.spans_header + rows.join("")
}

fn add_weather(edit rows: List<Text>, names: Str, hour: Int, row: Values?) {
  values = row else return
  cells = values.map(value => value.map(number => "{number}") else "")
  rows.push("{names},{start_of(hour)},{cells.join(",")}\n")
}

// Sorted rows go span by span, and those that are left alone go along each line's spans.
fn in_any_order(edit rng: Rng, take rows: List<Text>) -> Text {
  match rng.below(3) {
    0 => rng.shuffle(edit rows)
    1 => rows.sort()
    else => {}
  }

  rows.join("")
}

fn span_weather_file(edit rng: Rng, case: Case) -> Text {
  var rows = List<Text>()
  for line in case.lines {
    :by_span(by_hour) = line.source else panic("the case has no stations")
    for hour in 0..hour_count {
      for i, span in line.spans {
        add_weather(edit rows, "{line.name},{span.name}", hour, by_hour[hour][i])
      }
    }
  }

  samples.weather_header + in_any_order(edit rng, rows)
}

fn station_weather_file(edit rng: Rng, case: Case) -> Text {
  var rows = List<Text>()
  for station in case.stations {
    for hour, row in station.by_hour { add_weather(edit rows, station.name, hour, row) }
  }

  samples.station_weather_header + in_any_order(edit rng, rows)
}

fn flows_file(case: Case) -> Text {
  var file: Text = samples.flows_header
  for line in case.lines {
    for hour, flow in line.flows {
      if flow is some(amps) { file += "{line.name},{start_of(hour)},{amps}\n" }
    }
  }

  file
}

fn stations_file(case: Case) -> Text {
  var file: Text = samples.stations_header
  for line in case.lines {
    :by_station(ties) = line.source else panic("the case has stations")
    for tie in ties {
      file += "{line.name},{tie.span},{tie.station.name},{tie.wind_share},{tie.air_offset}\n"
    }
  }

  file
}

fn out_of_service_file(case: Case) -> Text {
  listed = case.used_stations().filter(station => station.is_out_of_service)
  "station\n" + listed.map(station => "{station.name}\n").join("")
}

// Returns the name and the contents of each file that a run of this kind reads.
pub fn files_of(edit rng: Rng, case: Case, kind: Kind) -> List<(Text, Text)> {
  var files: List<(Text, Text)> = [("spans.csv", spans_file(case)), ("flows.csv", flows_file(case))]
  if kind is :by_span {
    files.push(("weather.csv", span_weather_file(edit rng, case)))
  } else {
    files.push(("weather.csv", station_weather_file(edit rng, case)))
    files.push(("stations.csv", stations_file(case)))
  }

  if kind is :with_outages { files.push(("out.csv", out_of_service_file(case))) }
  files
}
