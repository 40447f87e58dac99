// Writes the results as CSV.
import cores
import io
import ./grid { Grid, Line }
import ./hours { Hours }
import ./plan { Flow, Plan }
import ./printer
import ./rating { LineRating }
import ./ratings { Detail, Ratings }
import ./weather { Missing, Value }

pub data Study { grid: Grid, hours: Hours, ratings: Ratings, plan: Plan }

pub table Report | detail: Detail | header: Str {
  lines          | :lines         | line_header
  overloads      | :lines         | line_header
  spans          | :spans         | "line,hour,span,rating_a,missing\n"
}

const line_header = "line,hour,rating_a,weakest_span,spans_missing_weather,planned_a,overloaded\n"

// What was found for one line in one hour.
data Finding { rating: LineRating, planned: Flow? }

fn Finding.is_overloaded(self) -> Bool { @planned is some(flow) and @rating.is_exceeded_by(flow) }

inline fn Study.finding(self, line: Size, hour: Size) -> Finding {
  Finding { rating: @ratings.of_line(line, hour), planned: @plan.flow(line, hour) }
}

// Counts of hourly ratings, of which each line has one for each hour.
pub data Summary {
  ratings: Int = 0,
  missing_weather: Int = 0,
  planned: Int = 0,
  overloaded: Int = 0,
}

pub fn Study.summary(self) -> Summary {
  var summary = Summary {}
  for line in 0..@grid.lines.size {
    for hour in 0..@hours.count {
      finding = @finding(line, hour)
      summary.ratings += 1
      summary.missing_weather += Int(finding.rating.spans_missing_weather > 0)
      summary.planned += Int(finding.planned is not none)
      summary.overloaded += Int(finding.is_overloaded())
    }
  }

  summary
}

// Short texts, end to end, with the slack after them that `printer.put` needs.
data Texts { bytes: List<u8>, bounds: List<Size>, longest: Size }

fn Texts.of(count: Size, text_of: fn(Int) -> Text) -> Texts {
  var texts = Texts { bytes: [], bounds: [0], longest: 0 }
  for i in 0..count {
    text = text_of(i)
    texts.bytes.extend(text)
    texts.bounds.push(texts.bytes.size)
    texts.longest = max(texts.longest, text.size)
  }

  texts.bytes.grow_by(printer.slack, 0)
  texts
}

inline fn Texts.put(self, edit out: [u8], at: Size, i: Size) -> Size {
  printer.put(edit out, at, @bytes, @bounds[i], @bounds[i + 1])
}

// How a span's row ends, for each Missing.
const span_endings: Texts = Texts.of(16, bits => {
  missing = Missing { bits: u32(bits) }
  ",{Value.all.filter(value => missing.has(value)).map(value => value.column).join(" ")}\n"
})

// Some of a line's hours.
data Section { line: Size, first_hour: Size, end_hour: Size }

// Divides a report into parts of about `part_rows` rows, or more if one line's hour has more.
fn Study.parts(self, report: Report, part_rows: Size) -> List<List<Section>> {
  var parts = List<List<Section>>(), room = 0
  for line, spans in @grid.lines {
    rows_per_hour = if report is :spans { spans.end - spans.first } else { 1 }
    var hour: Size = 0
    while hour < @hours.count {
      if room <= 0 {
        parts.push([])
        room = part_rows
      }

      end_hour = min(hour + room.ceil_div(rows_per_hour), @hours.count)
      parts[parts.size - 1].push(Section { line, first_hour: hour, end_hour })
      room -= (end_hour - hour) * rows_per_hour
      hour = end_hour
    }
  }

  parts
}

// The cores each format a part at a time, and the parts are printed in order.
pub fn Study.print(self, report: Report, part_rows: Size = 4096) {
  io.write_stdout(report.header)
  hour_cells = Texts.of(@hours.count, hour => "{@hours.text(hour)},")
  _ = cores.fold(
    @parts(report, part_rows),
    :in_order,
    0,
    part => @format(report, part, hour_cells),
    (edit _, take text) => io.write_stdout(text),
  )
}

fn Study.format(self, report: Report, part: [Section], hour_cells: Texts) -> List<u8> {
  var out = List<u8>(), at: Size = 0
  out.reserve(256 * 1024)
  for Section { line, first_hour, end_hour } in part {
    Line { first, end, .. } = @grid.lines[line]
    label_bytes = @grid.labels.bounds[end] - @grid.labels.bounds[first]
    most_bytes = label_bytes
      + printer.slack
      + hour_cells.longest * (end - first)
      + other_bytes * if report is :spans { end - first } else { 1 }
    for hour in first_hour..end_hour {
      out.grow_to(at + most_bytes, 0)
      at = match report {
        :spans => @put_spans(edit out, at, line, hour, hour_cells)
        :lines => @put_finding(edit out, at, line, hour, hour_cells)
        :overloads if @finding(line, hour).is_overloaded() => {
          @put_finding(edit out, at, line, hour, hour_cells)
        }
        :overloads => at
      }
    }
  }

  out.truncate(at)
  out
}

// The most that a row has besides its names and its hour.
const other_bytes = 32 + max(printer.float_bytes, span_endings.longest)

inline fn Study.put_finding(
  self,
  edit out: [u8],
  start: Size,
  line: Size,
  hour: Size,
  hour_cells: Texts,
) -> Size {
  finding = @finding(line, hour)
  Line { cell, first, .. } = @grid.lines[line]
  labels = @grid.labels
  weakest = first + finding.rating.weakest
  label_at = labels.bounds[weakest]

  var at = printer.put(edit out, start, labels.text, label_at, label_at + cell.size)
  at = hour_cells.put(edit out, at, hour)
  at = printer.put_number(edit out, at, finding.rating.amps)
  at = printer.put(edit out, at, labels.text, label_at + cell.size - 1, labels.bounds[weakest + 1])
  at = printer.put_number(edit out, at, finding.rating.spans_missing_weather)
  flow = finding.planned else return printer.put_exact(edit out, at, ",,\n")
  at = printer.put_exact(edit out, at, ",")
  at = printer.put_float(edit out, at, flow)
  verdicts.put(edit out, at, Int(finding.is_overloaded()))
}

const verdicts: Texts =
  Texts.of(2, is_overloaded => if is_overloaded == 1 { ",yes\n" } else { ",no\n" })

fn Study.put_spans(
  self,
  edit out: [u8],
  start: Size,
  line: Size,
  hour: Size,
  hour_cells: Texts,
) -> Size {
  Line { cell, first, end } = @grid.lines[line]
  labels = @grid.labels
  var at = start
  for span in first..end {
    rating = @ratings.of_span(span, hour)
    name_at = labels.bounds[span] + cell.size
    at = printer.put(edit out, at, labels.text, labels.bounds[span], name_at)
    at = hour_cells.put(edit out, at, hour)
    at = printer.put(edit out, at, labels.text, name_at, labels.bounds[span + 1])
    at = printer.put_thousandths(edit out, at, rating.milliamps())
    at = span_endings.put(edit out, at, Int(rating.missing().bits))
  }

  at
}
