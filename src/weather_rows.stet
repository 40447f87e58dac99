// Reads the rows of the weather file.
import csv
import masks
import time { Timestamp }
import ./grid { Grid }
import ./hours { Hours }
import ./rows
import ./runs { Order }
import ./weather { AirCelsius, Bearing, Reading, Sunshine, WindSpeed, absent }

data WeatherRow {
  line: Text,
  span: Text,
  hour: Timestamp,
  air_c: AirCelsius?,
  wind_m_s: WindSpeed?,
  wind_from_deg: Bearing?,
  sun_w_m2: Sunshine?,
}

WeatherRow is csv.Csv

// A row for an hour that's being rated. `span` and `hour` are positions in the Grid and the Hours.
pub data Entry { line_number: Int, span: Size, hour: Size, reading: Reading }

// Guesses a file's order from its start, by whether most rows are for the same span as the last.
pub fn order_of(start: [u8]) -> Order {
  var previous: (Text, Text) = ("", ""), votes = 0
  rows.each_record<WeatherRow>(start, (row, _) => {
    votes += if (row.line, row.span) == previous { 1 } else { -1 }
    previous = (row.line, row.span)
  }) catch _ {}  // A mistake is reported when the rows are read for their weather.

  if votes > 0 { :by_span } else { :by_hour }
}

// Reading is most of a run's work, so the usual kind of file has a quick way of its own.
pub fn read(file: [u8], grid: Grid, hours: Hours) -> List<Entry> {
  read_simple(file, grid, hours) else read_any(file, grid, hours)
}

fn read_any(file: [u8], grid: Grid, hours: Hours) -> List<Entry> {
  var entries = List<Entry>()
  rows.each_record<WeatherRow>(file, (row, line_number) => {
    span = grid.find_span(row.line, row.span)
    hour = hours.find(row.hour) else return
    reading = Reading {
      air: row.air_c else absent,
      wind: row.wind_m_s else absent,
      direction: row.wind_from_deg else absent,
      sun: row.sun_w_m2 else absent,
    }

    entries.push(Entry { line_number, span, hour, reading })
  })

  entries
}

// Returns what `read_any` would, or none for anything unusual: a quote, a space around a cell, a
// blank line or a mistake. `read_any` then decides, and words the error.
fn read_simple(file: [u8], grid: Grid, hours: Hours) -> List<Entry>? {
  (header, rest) = (try file.utf8()).cut('\n')
  body = try rest
  columns = try Columns.of(file[..header.size + 1])
  var cells = Cells { text: body, ends: cell_ends(body) }
  var row = List<Str>.filled(columns.count, ""), entries = List<Entry>(), line_number = 1
  var hour_by_text = Map<Str, Size?>(), span: Size = 0

  while cells.start < body.size {
    if not cells.read_row(edit row) { return none }
    line_number += 1

    span = grid.find_span_after(span, row[columns.line], row[columns.span]) catch _ { return none }
    start = row[columns.hour]
    rated_hour = if hour_by_text.get(start) is some(known) {
      known
    } else {
      found = hours.find(try Timestamp.read(start)) catch _ { return none }
      hour_by_text[start] = found
      found
    }

    reading = try Reading.parse(
      row[columns.air],
      row[columns.wind],
      row[columns.direction],
      row[columns.sun],
    )
    if rated_hour is some(hour) { entries.push(Entry { line_number, span, hour, reading }) }
  }

  entries
}

// How many cells a row has, and where each of WeatherRow's fields is among them.
data Columns {
  count: Size,
  line: Size,
  span: Size,
  hour: Size,
  air: Size,
  wind: Size,
  direction: Size,
  sun: Size,
}

fn Columns.of(header: [u8]) -> Columns? {
  names = rows.open<WeatherRow>(header).names catch _ { return none }
  Columns {
    count: names.size,
    line: try names.find("line"),
    span: try names.find("span"),
    hour: try names.find("hour"),
    air: try names.find("air_c"),
    wind: try names.find("wind_m_s"),
    direction: try names.find("wind_from_deg"),
    sun: try names.find("sun_w_m2"),
  }
}

// A place in CSV text. The next cell runs from `start` to `ends[next]`.
type Cells { text: Str, ends: List<Size>, next: Size = 0, start: Size = 0 }

// Fills `row`, or returns false if the next row has a quote or another number of cells.
inline fn Cells.read_row(edit self, edit row: [Str]) -> Bool {
  for column in 0..row.size {
    end = @ends[@next]
    row[column] = @text[@start..end]
    (@start, @next) = (end + 1, @next + 1)
    if column + 1 < row.size and @text.get(end) != ',' { return false }
  }

  if @text.get(@start - 1) == '\r' and @text.get(@start) == '\n' {
    (@start, @next) = (@start + 1, @next + 1)
  }

  @start > @text.size or @text[@start - 1] == '\n'
}

inline fn is_special(byte: u8) -> Bool {
  (byte == ',') | (byte == '\n') | (byte == '\r') | (byte == '"')
}

// Returns the position of each byte that's special in CSV, and then the text's size.
simd fn cell_ends(text: [u8]) -> List<Size> {
  var ends = List<Size>(), at: Size = 0
  while at + 64 <= text.size {
    block = text[at..at + 64]
    var found = masks.bitmask_x64(k => is_special(block[k]))
    while found != 0 {
      ends.push(at + masks.first_set_bit(found))
      found = masks.clear_first_set_bit(found)
    }

    at += 64
  }

  for position in at..text.size {
    if is_special(text[position]) { ends.push(position) }
  }

  ends.push(text.size)
  ends
}
