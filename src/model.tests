// Works out a run's whole answer from README.md's words, and shares no logic with the program.
// cases.tests makes up the Cases that it's given.
import server/scenarios { CommandResult }
import ./plain_heat as plain
import ./weather { Weather }
import ./wire { Wire }

pub const hour_count = 3

pub const options = "--from 2027-01-07T00:00:00Z --hours {hour_count} "
  + "--worst-air 38 --worst-wind 0.5 --worst-angle 20 --worst-sun 900"

pub fn start_of(hour: Int) -> Text { "2027-01-07T0{hour}:00:00Z" }

const columns: List<Text> = ["air_c", "wind_m_s", "wind_from_deg", "sun_w_m2"]

// A weather row has one for each of those columns.
pub type Values = List<F64?>

const all_missing: Values = [none, none, none, none]

// What a run's files say. Names are as CSV writes them, with any quotes.
pub data Case { lines: List<Line>, stations: List<Station> }

// `flows` has one for each hour.
pub data Line { name: Text, spans: List<Span>, source: Source, flows: List<Int?> }

pub data Span { name: Text, bearing: F64, wire: Wire }

// Where a line's weather comes from.
pub type Source =
  | by_span(List<List<Values?>>)  // for each hour, each span's row, if it has one
  | by_station(List<Tie>)

// A row of the stations file.
pub data Tie { span: Text, station: Station, wind_share: F64, air_offset: F64 }

pub data Station { name: Text, by_hour: List<Values?>, is_out_of_service: Bool }

fn Span.milliamps(self, values: Values, wind_share: F64 = 1.0, air_offset: F64 = 0.0) -> Int {
  angle = values[2].map(wind => (wind - @bearing).to_radians().sin().abs().asin().to_degrees())
  weather = Weather {
    air: values[0].map(air => air + air_offset) else 38.0,
    wind: values[1].map(wind => wind * wind_share) else 0.5,
    angle: angle else 20.0,
    sun: values[3] else 900.0,
  }

  (plain.current(@wire, weather) * 1000.0).floor().to_int() else panic("a current is finite")
}

fn missing_from(sources: [Values]) -> List<Text> {
  [0, 1, 2, 3].filter(i => sources.any(values => values[i] is none)).map(i => columns[i])
}

fn first_lowest(numbers: [Int]) -> Size {
  numbers.find(numbers.sorted()[0]) else panic("it's one of them")
}

// A span's rating for one hour.
data Rating { span: Text, milliamps: Int, missing: List<Text>, station: Text = "" }

fn Span.rate(self, values: Values) -> Rating {
  Rating { span: @name, milliamps: @milliamps(values), missing: missing_from([values]) }
}

// Which of its line's rows count for a span.
pub fn Span.ties_in(self, ties: [Tie]) -> List<Tie> {
  own = ties.filter(tie => tie.span == @name).map(tie => tie.station.name)
  ties.filter(tie => tie.span == @name or (tie.span == "" and not own.has(tie.station.name)))
}

fn Span.rate_by_stations(self, line_ties: [Tie], hour: Int) -> Rating {
  ties = @ties_in(line_ties).filter(tie => not tie.station.is_out_of_service)
  if ties.is_empty() { return @rate(all_missing) }

  sources = ties.map(tie => tie.station.by_hour[hour] else all_missing)
  given =
    List.filled_by(ties.size, i => @milliamps(sources[i], ties[i].wind_share, ties[i].air_offset))
  lowest = first_lowest(given)
  station = ties[lowest].station.name
  Rating { span: @name, milliamps: given[lowest], missing: missing_from(sources), station }
}

// A line in one hour.
pub data Finding { line: Text, start: Text, spans: List<Rating>, flow: Int? }

pub fn Line.finding(self, hour: Int) -> Finding {
  spans = match @source {
    :by_span(rows) =>
      List.filled_by(@spans.size, i => @spans[i].rate(rows[hour][i] else all_missing))
    :by_station(ties) => @spans.map(span => span.rate_by_stations(ties, hour))
  }

  Finding { line: @name, start: start_of(hour), spans, flow: @flows[hour] }
}

fn Finding.weakest(self) -> Rating { @spans[first_lowest(@spans.map(span => span.milliamps))] }
pub fn Finding.amps(self) -> Int { @weakest().milliamps / 1000 }
fn Finding.gap_count(self) -> Int { @spans.count(span => not span.missing.is_empty()) }
fn Finding.is_too_high(self) -> Bool { @flow is some(flow) and flow.abs() > @amps() }

// A row of a report. Its last cell is only printed with --stations.
data Row { cells: Text, station: Text }

fn Finding.line_row(self) -> Row {
  verdict = if @is_too_high() { "yes" } else { "no" }
  planned = @flow.map(flow => "{flow},{verdict}") else ","
  cells = "{@line},{@start},{@amps()},{@weakest().span},{@gap_count()},{planned}"
  Row { cells, station: @weakest().station }
}

fn Finding.span_rows(self) -> List<Row> {
  @spans.map(rating => {
    amps = (F64(rating.milliamps) / 1000.0).to_fixed(3)
    cells = "{@line},{@start},{rating.span},{amps},{rating.missing.join(" ")}"
    Row { cells, station: rating.station }
  })
}

pub type Report = lines | overloads | spans

const line_header = "line,hour,rating_a,weakest_span,spans_missing_weather,planned_a,overloaded"
const span_header = "line,hour,span,rating_a,missing"

fn Report.text(self, findings: [Finding], has_stations: Bool) -> Text {
  (header, body) = match self {
    :lines => (line_header, findings.map(Finding.line_row))
    :overloads => (line_header, findings.filter(Finding.is_too_high).map(Finding.line_row))
    :spans => (span_header, findings.flat_map(Finding.span_rows))
  }

  rows = [Row { cells: header, station: "station" }] + body
  rows
    .map(row => if has_stations { "{row.cells},{row.station}\n" } else { "{row.cells}\n" })
    .join("")
}

// The stations that the stations file names.
pub fn Case.used_stations(self) -> List<Station> {
  @stations.filter(station => {
    @lines.any(line => {
      line.source is :by_station(ties) and ties.any(tie => tie.station.name == station.name)
    })
  })
}

fn warning(subject: Str, count: Int, total: Int) -> Text {
  if count == 0 { "" } else { "line-ratings: {subject}: {count} of {total}\n" }
}

fn warnings(used: [Station], findings: [Finding]) -> Text {
  in_service = used.filter(station => not station.is_out_of_service)
  silent = in_service.count(station => station.by_hour.all(row => row is none))
  flagged = findings.count(finding => finding.gap_count() > 0)
  planned = findings.count(finding => finding.flow is not none)

  warning("stations with no weather", silent, in_service.size)
    + warning("stations out of service", used.size - in_service.size, used.size)
    + warning("ratings with missing weather", flagged, findings.size)
    + warning("ratings with no planned flow", findings.size - planned, findings.size)
    + warning("flows that are too high", findings.count(Finding.is_too_high), planned)
}

// The answer of a run with `options` and `--flows flows.csv`.
pub fn Case.answer(self, report: Report) -> CommandResult {
  findings = @lines.flat_map(line => List.filled_by(hour_count, hour => line.finding(hour)))
  if findings.all(finding => finding.flow is none) {
    stderr = "line-ratings: flows.csv: there's no flow for any hour that's being rated, "
      + "from 2027-01-07T00:00:00Z to 2027-01-07T02:00:00Z\n"
    return CommandResult { exit_code: 2, stderr }
  }

  CommandResult {
    exit_code: if findings.any(Finding.is_too_high) { 1 } else { 0 },
    stdout: report.text(findings, not @stations.is_empty()),
    stderr: warnings(@used_stations(), findings),
  }
}
