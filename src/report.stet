// Writes the results as CSV.
import cores
import io
import ./grid { Grid, Line }
import ./hours { Hours }
import ./plan { Flow, Plan }
import ./printer { Texts }
import ./rating { LineRating }
import ./ratings { Ratings }
import ./span_rows
import ./tables { Detail }

pub data Study { grid: Grid, hours: Hours, ratings: Ratings, plan: Plan }
  where ratings.lines() == grid.lines and ratings.hour_count() == hours.count

// Whether a line's planned flow for an hour, in either direction, is more than any of its spans'
// ratings in whole amperes.
pub spec fn Study.is_too_high(self, line: Int, hour: Int) -> Bool {
  opaque
  @grid.lines.get(line) is some(spans)
    and @plan.planned(line, hour) is some(flow)
    and any span in @ratings.of_spans(spans, hour) { flow.abs() > F64(span.milliamps() / 1000) }
}

spec fn hours_of(line: Int, first_hour: Int, end_hour: Int) -> List<(Int, Int)> {
  range_list(first_hour, end_hour).map(hour => (line, hour))
}

// Each hour of each of the first lines, in the order that they're reported.
spec fn Study.hours_of_lines(self, line_count: Int) -> List<(Int, Int)> {
  if line_count <= 0 { return [] }
  @hours_of_lines(line_count - 1) + hours_of(line_count - 1, 0, @hours.count)
}

spec fn Study.overloads_in(self, line_hours: [(Int, Int)]) -> List<(Int, Int)> {
  line_hours.filter(((line, hour)) => @is_too_high(line, hour))
}

// Every line and hour whose flow is too high.
pub spec fn Study.overloads(self) -> List<(Int, Int)> {
  @overloads_in(@hours_of_lines(@grid.lines.size))
}

pub table Report | detail: Detail | header: Str {
  lines          | :lines         | line_header
  overloads      | :lines         | line_header
  spans          | :spans         | "line,hour,span,rating_a,missing\n"
}

const line_header = "line,hour,rating_a,weakest_span,spans_missing_weather,planned_a,overloaded\n"

// What was found for one line in one hour.
data Finding { rating: LineRating, planned: Flow? }

fn Finding.is_overloaded(self) -> Bool { @planned is some(flow) and @rating.is_exceeded_by(flow) }

inline fn Study.finding(self, line: Size, hour: Size) -> Finding {
  claim line < @grid.lines.size
    and result.rating.is_rating_of(@ratings.of_spans(@grid.lines[line], hour))
  claim result.is_overloaded() == @is_too_high(line, hour)

  Finding { rating: @ratings.of_line(line, hour), planned: @plan.flow(line, hour) }
}

// Counts of hourly ratings, of which each line has one for each hour.
pub data Summary {
  ratings: Int = 0,
  missing_weather: Int = 0,
  planned: Int = 0,
  overloaded: Int = 0,
}

pub fn Study.summary(self) -> Summary {
  claim result.overloaded == @overloads().size

  var summary = Summary {}
  for line in 0..@grid.lines.size {
    invariant summary.overloaded == @overloads_in(@hours_of_lines(line)).size

    for hour in 0..@hours.count {
      invariant summary.overloaded
        == @overloads_in(@hours_of_lines(line)).size + @overloads_in(hours_of(line, 0, hour)).size

      prove hours_of(line, 0, hour + 1) == hours_of(line, 0, hour) + [(line, hour)]
      finding = @finding(line, hour)
      summary.ratings += 1
      summary.missing_weather += Int(finding.rating.spans_missing_weather > 0)
      summary.planned += Int(finding.planned is not none)
      summary.overloaded += Int(finding.is_overloaded())
    }
  }

  summary
}

// Some of a line's hours.
data Section { line: Size, first_hour: Size, end_hour: Size }

// Divides a report into parts of about `part_rows` rows, or more if one line's hour has more.
fn Study.parts(self, report: Report, part_rows: Size) -> List<List<Section>> {
  var parts = List<List<Section>>(), room = 0
  for line, spans in @grid.lines {
    rows_per_hour = if report is :spans { spans.end - spans.first } else { 1 }
    var hour: Size = 0
    while hour < @hours.count {
      if room <= 0 {
        parts.push([])
        room = part_rows
      }

      end_hour = min(hour + room.ceil_div(rows_per_hour), @hours.count)
      parts[parts.size - 1].push(Section { line, first_hour: hour, end_hour })
      room -= (end_hour - hour) * rows_per_hour
      hour = end_hour
    }
  }

  parts
}

fn Study.hour_cells(self) -> Texts { Texts.of(@hours.count, hour => "{@hours.text(hour)},") }

// The cores each format a part at a time, and the parts are printed in order.
pub fn Study.print(self, report: Report) {
  hour_cells = @hour_cells()
  io.write_stdout(report.header)

  // The first write that fails has to end this. The runtime stops a program that goes on losing
  // output, with an exit code of its own.
  _ = cores.fold(
    @parts(report, 4096),
    :in_order,
    0,
    part => @format(report, part, hour_cells),
    (edit _, take text) => io.write_stdout(text),
  )
}

fn Study.format(self, report: Report, part: [Section], hour_cells: Texts) -> List<u8> {
  var out = List<u8>(), at: Size = 0
  out.reserve(256 * 1024)
  for Section { line, first_hour, end_hour } in part {
    if report is :spans {
      at = span_rows.put(
        edit out,
        at,
        @grid,
        @ratings,
        @grid.lines[line],
        first_hour,
        end_hour,
        hour_cells,
      )
      continue
    }

    for hour in first_hour..end_hour {
      finding = @finding(line, hour)
      if report is :lines or finding.is_overloaded() {
        at = @put_finding(edit out, at, line, hour, hour_cells, finding)
      }
    }
  }

  out.truncate(at)
  out
}

// The most that a line's row has besides its names and its hour.
const other_bytes = "2000000,4294967295,,yes\n".size + printer.float_bytes

inline fn Study.put_finding(
  self,
  edit out: List<u8>,
  start: Size,
  line: Size,
  hour: Size,
  hour_cells: Texts,
  finding: Finding,
) -> Size {
  Line { cell, first, .. } = @grid.lines[line]
  labels = @grid.labels
  weakest = first + finding.rating.weakest
  (label_at, label_end) = (labels.bounds[weakest], labels.bounds[weakest + 1])
  out.grow_to(start + label_end - label_at + hour_cells.longest + other_bytes + printer.slack, 0)

  var at = printer.put(edit out, start, labels.text, label_at, label_at + cell.size)
  at = hour_cells.put(edit out, at, hour)
  at = printer.put_number(edit out, at, finding.rating.amps)
  at = printer.put(edit out, at, labels.text, label_at + cell.size - 1, label_end)
  at = printer.put_number(edit out, at, finding.rating.spans_missing_weather)
  flow = finding.planned else return printer.put_exact(edit out, at, ",,\n")
  at = printer.put_exact(edit out, at, ",")
  at = printer.put_float(edit out, at, flow)
  verdicts.put(edit out, at, Int(finding.is_overloaded()))
}

const verdicts: Texts =
  Texts.of(2, is_overloaded => if is_overloaded == 1 { ",yes\n" } else { ",no\n" })
