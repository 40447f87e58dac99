// Reads the rows of a weather file that goes by span, for span_forecast.stet.
import csv
import time { Timestamp }
import ./grid { Grid }
import ./hours { HourCache, Hours }
import ./rows
import ./runs { Order }
import ./simple_csv
import ./weather { AirCelsius, Bearing, Reading, Sunshine, WindSpeed }

data SpanWeatherRow {
  line: Text,
  span: Text,
  hour: Timestamp,
  air_c: AirCelsius?,
  wind_m_s: WindSpeed?,
  wind_from_deg: Bearing?,
  sun_w_m2: Sunshine?,
}

SpanWeatherRow is csv.Csv

// A row for an hour that's being rated. `span` and `hour` are positions in the Grid and the Hours.
pub data SpanEntry { line_number: Int, span: Size, hour: Size, reading: Reading }

// Guesses a file's order from its start, by whether most rows are for the same span as the last.
pub fn order_of(start: [u8]) -> Order {
  var previous: (Text, Text) = ("", ""), votes = 0
  rows.each_record<SpanWeatherRow>(start, (row, _) => {
    votes += if (row.line, row.span) == previous { 1 } else { -1 }
    previous = (row.line, row.span)
  }) catch _ {}  // A mistake is reported when the rows are read for their weather.

  if votes > 0 { :by_span } else { :by_hour }
}

// Reads a file that a Scanner can't. Most such files are still simple CSV, which has a quicker way.
pub fn read(file: [u8], grid: Grid, hours: Hours) -> List<SpanEntry> {
  read_simple(file, grid, hours) else read_any(file, grid, hours)
}

pub fn read_any(file: [u8], grid: Grid, hours: Hours) -> List<SpanEntry> {
  var entries = List<SpanEntry>(), span: Size = 0
  rows.each_record<SpanWeatherRow>(file, (row, line_number) => {
    span = grid.find_span_after(span, row.line, row.span)
    hour = hours.find(row.hour) else return
    reading = Reading.of(row.air_c, row.wind_m_s, row.wind_from_deg, row.sun_w_m2)
    entries.push(SpanEntry { line_number, span, hour, reading })
  })

  entries
}

// Returns what `read_any` would, or none for anything unusual: a quote, a space around a cell, a
// blank line or a mistake. `read_any` then decides, and words the error.
fn read_simple(file: [u8], grid: Grid, hours: Hours) -> List<SpanEntry>? {
  (header, rest) = file.cut('\n')
  body = try rest
  columns = try Columns.of(file[..header.size + 1])
  var entries = List<SpanEntry>()
  var line_number = 1
  var known_hours = HourCache.new(hours)
  var span: Size = 0
  is_simple = simple_csv.each_row(body, columns.count, row => {
    line_number += 1
    span = grid.find_span_after(span, row[columns.line], row[columns.span]) catch _ { return false }
    rated_hour = known_hours.find(row[columns.hour]) catch _ { return false }
    reading = Reading.parse(
      row[columns.air],
      row[columns.wind],
      row[columns.direction],
      row[columns.sun],
    ) else return false
    if rated_hour is some(hour) { entries.push(SpanEntry { line_number, span, hour, reading }) }
    true
  })

  if is_simple { entries } else { none }
}

// How many cells a row has, and where each of SpanWeatherRow's fields is among them.
data Columns {
  count: Size,
  line: Size,
  span: Size,
  hour: Size,
  air: Size,
  wind: Size,
  direction: Size,
  sun: Size,
}

fn Columns.of(header: [u8]) -> Columns? {
  (count, [line, span, hour, air, wind, direction, sun]) =
    try rows.find_columns<SpanWeatherRow>(header) else panic("a SpanWeatherRow has seven fields")
  Columns { count, line, span, hour, air, wind, direction, sun }
}

// Whether a header has just the columns that README.md lists, and in that order.
pub fn has_usual_columns(header: [u8]) -> Bool {
  Columns.of(header)
    == Columns { count: 7, line: 0, span: 1, hour: 2, air: 3, wind: 4, direction: 5, sun: 6 }
}
