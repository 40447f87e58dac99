// Writes the report of lines, which has a row for every line and hour, and the report of overloads,
// which has some of those rows.
import ./grid { Line }
import ./printer { Texts }
import ./rating { LineRating }
import ./study { Finding, Section, Study, hours_in, hours_of }

// One row of a report of lines or of overloads.
pub spec data Row { line: Int, hour: Int, rating: LineRating, text: List<u8> }

// Whether a row's text has its line's rating for its hour, and says yes just if its flow is too
// high.
spec fn is_right(study: Study, row: Row, hour_cells: Texts) -> Bool {
  opaque
  line = study.grid.lines.get(row.line) else return false
  start = rating_cells(study, line, row.hour, row.rating, hour_cells)
  verdict = if study.is_too_high(row.line, row.hour) { ",yes" } else { ",no" }
  end = row_end(study, line.first + row.rating.weakest, row.hour)
  row.rating.is_rating_of(study.ratings.of_spans(line, row.hour))
    and if study.plan.planned(row.line, row.hour) is none {
      row.text == start + ",,".bytes + end
    } else {
      row.text.starts_with(start + ",".bytes) and row.text.ends_with(verdict.bytes + end)
    }
}

// With --stations, a row ends with the one that sets its weakest span's rating.
spec fn row_end(study: Study, weakest: Int, hour: Int) -> [u8] {
  forecast = study.station_forecast else return "\n".bytes
  ",".bytes + forecast.limiting_cell(study.grid, weakest, hour) + "\n".bytes
}

// A row's first five cells. Its names are the two halves of the weakest span's label.
spec fn rating_cells(
  study: Study,
  line: Line,
  hour: Int,
  rating: LineRating,
  hour_cells: Texts,
) -> [u8] {
  labels = study.grid.labels
  weakest = line.first + rating.weakest
  (from, to) = (labels.bounds.get(weakest) else 0, labels.bounds.get(weakest + 1) else 0)
  (hour_from, hour_to) =
    (hour_cells.bounds.get(hour) else 0, hour_cells.bounds.get(hour + 1) else 0)
  (labels.text.slice(from, from + line.cell.size) else [])
    + (hour_cells.bytes.slice(hour_from, hour_to) else [])
    + signed_decimal(rating.amps)
    + (labels.text.slice(from + line.cell.size - 1, to) else [])
    + signed_decimal(rating.spans_missing_weather)
}

// Whether a text is just the rows that a report should have for some lines' hours.
pub spec fn lists(
  study: Study,
  only_overloads: Bool,
  text: [u8],
  rows: [Row],
  line_hours: [(Int, Int)],
  hour_cells: Texts,
) -> Bool {
  text == rows.flat_map(row => row.text)
    and rows.map(row => (row.line, row.hour))
      == (if only_overloads { study.overloads_in(line_hours) } else { line_hours })
    and every row in rows { is_right(study, row, hour_cells) }
}

// A part of a report. Only a report of lines or of overloads has `rows`.
pub data Page { text: List<u8>, rows: ProofOnly<List<Row>> }

// Returns the rows of a part of the report.
pub fn format(study: Study, only_overloads: Bool, part: [Section], hour_cells: Texts) -> Page {
  claim lists(study, only_overloads, result.text, result.rows, hours_in(part), hour_cells)

  var out = List<u8>(), at: Size = 0
  spec var rows = List<Row>()
  out.reserve(printer.page_bytes)
  for i, Section { line, first_hour, end_hour } in part {
    invariant at <= out.size
      and lists(study, only_overloads, out[..at], rows, hours_in(part[..i]), hour_cells)

    for hour in first_hour..end_hour {
      invariant at <= out.size
        and lists(
          study,
          only_overloads,
          out[..at],
          rows,
          hours_in(part[..i]) + hours_of(line, first_hour, hour),
          hour_cells,
        )

      prove hours_of(line, first_hour, hour + 1)
        == hours_of(line, first_hour, hour) + [(line, hour)]
      finding = study.finding(line, hour)
      if not only_overloads or finding.is_overloaded() {
        start = at
        at = put_finding(study, edit out, start, line, hour, hour_cells, finding)
        spec rows = rows + [Row { line, hour, rating: finding.rating, text: out[start..at] }]
      }
    }
  }

  out.truncate(at)
  Page { text: out, rows: proof_only(rows) }
}

// The most that a line's row has besides its names and its hour.
const other_bytes = "2000000,4294967295,,yes\n".size + printer.float_bytes

inline fn put_finding(
  study: Study,
  edit out: List<u8>,
  start: Size,
  line: Size,
  hour: Size,
  hour_cells: Texts,
  finding: Finding,
) -> Size {
  proved require start <= out.size and study.has_found(finding, line, hour)

  claim start <= result <= out.size and out[..start] == (old out)[..start]
  claim is_right(
    study,
    Row { line, hour, rating: finding.rating, text: out[start..result] },
    hour_cells,
  )

  Line { cell, first, .. } = study.grid.lines[line]
  labels = study.grid.labels
  weakest = first + finding.rating.weakest
  (label_at, label_end) = (labels.bounds[weakest], labels.bounds[weakest + 1])
  out.grow_to(start + label_end - label_at + hour_cells.longest + other_bytes + printer.slack, 0)

  var at = printer.put(edit out, start, labels.text, label_at, label_at + cell.size)
  at = hour_cells.put(edit out, at, hour)
  at = printer.put_number(edit out, at, finding.rating.amps)
  at = printer.put(edit out, at, labels.text, label_at + cell.size - 1, label_end)
  at = printer.put_number(edit out, at, finding.rating.spans_missing_weather)
  prove out[..at]
    == (old out)[..start]
      + rating_cells(study, study.grid.lines[line], hour, finding.rating, hour_cells)
  at = put_flow(edit out, at, finding)
  forecast = study.station_forecast else return at
  printer.add_last_cell(edit out, at, forecast.cell(study.grid, weakest, hour))
}

inline fn put_flow(edit out: [u8], start: Size, finding: Finding) -> Size {
  claim start <= result <= out.size
    and printer.has_put(out, old out, start, result, out[start..result])
  claim if finding.planned is none {
    out[start..result] == ",,\n".bytes
  } else {
    out[start..result].starts_with(",")
      and out[start..result].ends_with(if finding.is_overloaded() { ",yes\n" } else { ",no\n" })
  }

  flow = finding.planned else return printer.put_exact(edit out, start, ",,\n")
  var at = printer.put_exact(edit out, start, ",")
  at = printer.put_float(edit out, at, flow)
  verdicts.put(edit out, at, Int(finding.is_overloaded()))
}

const verdicts: Texts =
  Texts.of(2, is_overloaded => if is_overloaded == 1 { ",yes\n" } else { ",no\n" })
