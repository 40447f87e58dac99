// Writes the results as CSV.
import cores
import io
import ./grid { Grid, Line }
import ./hours { Hours }
import ./plan { Flow, Plan }
import ./printer { Texts }
import ./rating { LineRating }
import ./ratings { Ratings }
import ./span_rows
import ./station_forecast { StationForecast }
import ./tables { Detail }

pub data Study {
  grid: Grid,
  hours: Hours,
  ratings: Ratings,
  plan: Plan,
  by_station: StationForecast? = none,  // what the ratings came from, with --stations
} where ratings.lines() == grid.lines and ratings.hour_count() == hours.count

// Whether a line's planned flow for an hour, in either direction, is more than any of its spans'
// ratings in whole amperes.
pub spec fn Study.is_too_high(self, line: Int, hour: Int) -> Bool {
  opaque
  @grid.lines.get(line) is some(spans)
    and @plan.planned(line, hour) is some(flow)
    and any span in @ratings.of_spans(spans, hour) { flow.abs() > F64(span.milliamps() / 1000) }
}

spec fn hours_of(line: Int, first_hour: Int, end_hour: Int) -> List<(Int, Int)> {
  range_list(first_hour, end_hour).map(hour => (line, hour))
}

// Each hour of each of the first lines, in the order that they're reported.
spec fn Study.hours_of_lines(self, line_count: Int) -> List<(Int, Int)> {
  if line_count <= 0 { return [] }
  @hours_of_lines(line_count - 1) + hours_of(line_count - 1, 0, @hours.count)
}

spec fn Study.overloads_in(self, line_hours: [(Int, Int)]) -> List<(Int, Int)> {
  line_hours.filter(((line, hour)) => @is_too_high(line, hour))
}

// Every line and hour whose flow is too high.
pub spec fn Study.overloads(self) -> List<(Int, Int)> {
  @overloads_in(@hours_of_lines(@grid.lines.size))
}

// Every line and hour that's rated.
pub spec fn Study.rated(self) -> List<(Int, Int)> { @hours_of_lines(@grid.lines.size) }

spec fn Study.checked_in(self, line_hours: [(Int, Int)]) -> List<(Int, Int)> {
  line_hours.filter(((line, hour)) => @plan.planned(line, hour) is not none)
}

// Every line and hour that has a flow to check.
pub spec fn Study.checked(self) -> List<(Int, Int)> { @checked_in(@rated()) }

pub table Report | detail: Detail | header: Str {
  lines          | :lines         | line_header
  overloads      | :lines         | line_header
  spans          | :spans         | "line,hour,span,rating_a,missing"
}

const line_header = "line,hour,rating_a,weakest_span,spans_missing_weather,planned_a,overloaded"

// What was found for one line in one hour.
data Finding { rating: LineRating, planned: Flow? }

fn Finding.is_overloaded(self) -> Bool { @planned is some(flow) and @rating.is_exceeded_by(flow) }

spec fn Study.has_found(self, finding: Finding, line: Int, hour: Int) -> Bool {
  @grid.lines.get(line) is some(spans)
    and finding.rating.is_rating_of(@ratings.of_spans(spans, hour))
    and (finding.planned is none) == (@plan.planned(line, hour) is none)
    and finding.is_overloaded() == @is_too_high(line, hour)
}

inline fn Study.finding(self, line: Size, hour: Size) -> Finding {
  claim @has_found(result, line, hour)

  Finding { rating: @ratings.of_line(line, hour), planned: @plan.flow(line, hour) }
}

proof fn Study.finds_checked(self, line_count: Int) {
  claim (@checked_in(@hours_of_lines(line_count)).size > 0) == any line in 0..line_count {
    any hour in 0..@hours.count { @plan.planned(line, hour) is not none }
  }

  if line_count > 0 {
    @finds_checked(line_count - 1)
    last = line_count - 1
    prove every hour in 0..@hours.count { hours_of(last, 0, @hours.count)[hour] == (last, hour) }
  }
}

// Whether any line has a flow to check in any hour.
pub fn Study.has_flow(self) -> Bool {
  claim result == (@checked().size > 0)

  proof @finds_checked(@grid.lines.size)
  for line in 0..@grid.lines.size {
    invariant every earlier in 0..line {
      every hour in 0..@hours.count { @plan.planned(earlier, hour) is none }
    }

    for hour in 0..@hours.count {
      invariant every earlier in 0..hour { @plan.planned(line, earlier) is none }

      if @plan.flow(line, hour) is not none { return true }
    }
  }

  false
}

// Counts of hourly ratings, of which each line has one for each hour.
pub data Summary {
  ratings: Int = 0,
  missing_weather: Int = 0,
  planned: Int = 0,
  overloaded: Int = 0,
}

pub fn Study.summary(self) -> Summary {
  claim result.overloaded == @overloads().size
  claim result.ratings == @rated().size and result.planned == @checked().size

  var summary = Summary {}
  for line in 0..@grid.lines.size {
    invariant summary.overloaded == @overloads_in(@hours_of_lines(line)).size
    invariant summary.ratings == @hours_of_lines(line).size
    invariant summary.planned == @checked_in(@hours_of_lines(line)).size

    for hour in 0..@hours.count {
      invariant summary.overloaded
        == @overloads_in(@hours_of_lines(line)).size + @overloads_in(hours_of(line, 0, hour)).size
      invariant summary.ratings == @hours_of_lines(line).size + hour
      invariant summary.planned
        == @checked_in(@hours_of_lines(line)).size + @checked_in(hours_of(line, 0, hour)).size

      prove hours_of(line, 0, hour + 1) == hours_of(line, 0, hour) + [(line, hour)]
      finding = @finding(line, hour)
      summary.ratings += 1
      summary.missing_weather += Int(finding.rating.spans_missing_weather > 0)
      summary.planned += Int(finding.planned is not none)
      summary.overloaded += Int(finding.is_overloaded())
    }
  }

  summary
}

// Some of a line's hours.
data Section { line: Size, first_hour: Size, end_hour: Size }

spec fn hours_in(part: [Section]) -> List<(Int, Int)> {
  part.flat_map(section => hours_of(section.line, section.first_hour, section.end_hour))
}

// Divides a report into parts of about `part_rows` rows, or more if one line's hour has more.
fn Study.parts(self, report: Report, part_rows: Size) -> List<List<Section>> {
  require part_rows > 0

  // They have each line's hours once, and in order.
  claim result.flat_map(hours_in) == @hours_of_lines(@grid.lines.size)

  var parts = List<List<Section>>(), room = 0
  for line, spans in @grid.lines {
    invariant parts.flat_map(hours_in) == @hours_of_lines(line)

    rows_per_hour = if report is :spans { spans.end - spans.first } else { 1 }
    var hour: Size = 0
    while hour < @hours.count {
      invariant hour <= @hours.count
      invariant parts.flat_map(hours_in) == @hours_of_lines(line) + hours_of(line, 0, hour)

      if room <= 0 {
        parts.push([])
        room = part_rows
      }

      end_hour = min(hour + room.ceil_div(rows_per_hour), @hours.count)
      prove hours_of(line, 0, end_hour) == hours_of(line, 0, hour) + hours_of(line, hour, end_hour)
      parts[parts.size - 1].push(Section { line, first_hour: hour, end_hour })
      room -= (end_hour - hour) * rows_per_hour
      hour = end_hour
    }
  }

  parts
}

fn Study.hour_cells(self) -> Texts { Texts.of(@hours.count, hour => "{@hours.text(hour)},") }

// The cores each format a part at a time, and the parts are printed in order.
pub fn Study.print(self, report: Report) {
  claim if succeeds { io.write_stdout never failed }

  hour_cells = @hour_cells()
  io.write_stdout(report.header + if @by_station is none { "\n" } else { ",station\n" })

  // The first write that fails has to end this. The runtime stops a program that goes on losing
  // output, with an exit code of its own.
  _ = cores.fold(
    @parts(report, 4096),
    :in_order,
    0,
    part => @format(report, part, hour_cells),
    (edit _, take page) => io.write_stdout(page.text),
  )
}

// One row of a report of lines or of overloads.
spec data Row { line: Int, hour: Int, rating: LineRating, text: List<u8> }

// Whether a row's text has its line's rating for its hour, and says yes just if its flow is too
// high.
spec fn Study.is_right(self, row: Row, hour_cells: Texts) -> Bool {
  opaque
  line = @grid.lines.get(row.line) else return false
  start = @rating_cells(line, row.hour, row.rating, hour_cells)
  verdict = if @is_too_high(row.line, row.hour) { ",yes" } else { ",no" }
  end = @row_end(line.first + row.rating.weakest, row.hour)
  row.rating.is_rating_of(@ratings.of_spans(line, row.hour))
    and if @plan.planned(row.line, row.hour) is none {
      row.text == start + ",,".bytes + end
    } else {
      row.text.starts_with(start + ",".bytes) and row.text.ends_with(verdict.bytes + end)
    }
}

// With --stations, a row ends with the one that sets its weakest span's rating.
spec fn Study.row_end(self, weakest: Int, hour: Int) -> [u8] {
  stations = @by_station else return "\n".bytes
  ",".bytes + stations.limiting_cell(@grid, weakest, hour) + "\n".bytes
}

// A row's first five cells. Its names are the two halves of the weakest span's label.
spec fn Study.rating_cells(
  self,
  line: Line,
  hour: Int,
  rating: LineRating,
  hour_cells: Texts,
) -> [u8] {
  labels = @grid.labels
  weakest = line.first + rating.weakest
  (from, to) = (labels.bounds.get(weakest) else 0, labels.bounds.get(weakest + 1) else 0)
  (hour_from, hour_to) =
    (hour_cells.bounds.get(hour) else 0, hour_cells.bounds.get(hour + 1) else 0)
  (labels.text.slice(from, from + line.cell.size) else [])
    + (hour_cells.bytes.slice(hour_from, hour_to) else [])
    + signed_decimal(rating.amps)
    + (labels.text.slice(from + line.cell.size - 1, to) else [])
    + signed_decimal(rating.spans_missing_weather)
}

// Whether a text is just the rows that a report should have for some lines' hours.
spec fn Study.lists(
  self,
  report: Report,
  text: [u8],
  rows: [Row],
  line_hours: [(Int, Int)],
  hour_cells: Texts,
) -> Bool {
  text == rows.flat_map(row => row.text)
    and rows.map(row => (row.line, row.hour))
      == (if report is :overloads { @overloads_in(line_hours) } else { line_hours })
    and every row in rows { @is_right(row, hour_cells) }
}

// A part of a report. Only a report of lines or of overloads has `rows`.
data Page { text: List<u8>, rows: ProofOnly<List<Row>> }

fn Study.format(self, report: Report, part: [Section], hour_cells: Texts) -> Page {
  claim report is :spans or @lists(report, result.text, result.rows, hours_in(part), hour_cells)

  var out = List<u8>(), at: Size = 0
  spec var rows = List<Row>()
  out.reserve(256 * 1024)
  for i, Section { line, first_hour, end_hour } in part {
    invariant report is :spans
      or (at <= out.size and @lists(report, out[..at], rows, hours_in(part[..i]), hour_cells))

    if report is :spans {
      at = span_rows.put(
        edit out,
        at,
        @grid,
        @ratings,
        @by_station,
        @grid.lines[line],
        first_hour,
        end_hour,
        hour_cells,
      )
      continue
    }

    for hour in first_hour..end_hour {
      invariant at <= out.size
        and @lists(
          report,
          out[..at],
          rows,
          hours_in(part[..i]) + hours_of(line, first_hour, hour),
          hour_cells,
        )

      prove hours_of(line, first_hour, hour + 1)
        == hours_of(line, first_hour, hour) + [(line, hour)]
      finding = @finding(line, hour)
      if report is :lines or finding.is_overloaded() {
        start = at
        at = @put_finding(edit out, start, line, hour, hour_cells, finding)
        spec rows = rows + [Row { line, hour, rating: finding.rating, text: out[start..at] }]
      }
    }
  }

  out.truncate(at)
  Page { text: out, rows: proof_only(rows) }
}

// The most that a line's row has besides its names and its hour.
const other_bytes = "2000000,4294967295,,yes\n".size + printer.float_bytes

inline fn Study.put_finding(
  self,
  edit out: List<u8>,
  start: Size,
  line: Size,
  hour: Size,
  hour_cells: Texts,
  finding: Finding,
) -> Size {
  proved require start <= out.size and @has_found(finding, line, hour)

  claim start <= result <= out.size and out[..start] == (old out)[..start]
  claim @is_right(Row { line, hour, rating: finding.rating, text: out[start..result] }, hour_cells)

  Line { cell, first, .. } = @grid.lines[line]
  labels = @grid.labels
  weakest = first + finding.rating.weakest
  (label_at, label_end) = (labels.bounds[weakest], labels.bounds[weakest + 1])
  out.grow_to(start + label_end - label_at + hour_cells.longest + other_bytes + printer.slack, 0)

  var at = printer.put(edit out, start, labels.text, label_at, label_at + cell.size)
  at = hour_cells.put(edit out, at, hour)
  at = printer.put_number(edit out, at, finding.rating.amps)
  at = printer.put(edit out, at, labels.text, label_at + cell.size - 1, label_end)
  at = printer.put_number(edit out, at, finding.rating.spans_missing_weather)
  prove out[..at]
    == (old out)[..start] + @rating_cells(@grid.lines[line], hour, finding.rating, hour_cells)
  at = put_flow(edit out, at, finding)
  stations = @by_station else return at
  printer.add_last_cell(edit out, at, stations.cell(@grid, weakest, hour))
}

inline fn put_flow(edit out: [u8], start: Size, finding: Finding) -> Size {
  claim start <= result <= out.size
    and printer.has_put(out, old out, start, result, out[start..result])
  claim if finding.planned is none {
    out[start..result] == ",,\n".bytes
  } else {
    out[start..result].starts_with(",")
      and out[start..result].ends_with(if finding.is_overloaded() { ",yes\n" } else { ",no\n" })
  }

  flow = finding.planned else return printer.put_exact(edit out, start, ",,\n")
  var at = printer.put_exact(edit out, start, ",")
  at = printer.put_float(edit out, at, flow)
  verdicts.put(edit out, at, Int(finding.is_overloaded()))
}

const verdicts: Texts =
  Texts.of(2, is_overloaded => if is_overloaded == 1 { ",yes\n" } else { ",no\n" })
