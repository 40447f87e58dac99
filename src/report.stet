// Prints a report as CSV, a part at a time. line_rows.stet and span_rows.stet write its rows.
import cores
import io
import ./hours { Hours }
import ./line_rows { Page }
import ./printer { Texts }
import ./span_rows
import ./study { Section, Study, hours_in, hours_of }
import ./tables { Detail }

pub table Report | detail: Detail | header: Str {
  lines          | :lines         | line_header
  overloads      | :lines         | line_header
  spans          | :spans         | "line,hour,span,rating_a,missing"
}

const line_header = "line,hour,rating_a,weakest_span,spans_missing_weather,planned_a,overloaded"

// Divides a report into parts of about `part_rows` rows, or more if one line's hour has more.
fn parts(study: Study, report: Report, part_rows: Size) -> List<List<Section>> {
  require part_rows > 0

  // They have each line's hours once, and in order.
  claim result.flat_map(hours_in) == study.hours_of_lines(study.grid.lines.size)

  var parts = List<List<Section>>(), room = 0
  for line, spans in study.grid.lines {
    invariant parts.flat_map(hours_in) == study.hours_of_lines(line)

    rows_per_hour = if report is :spans { spans.end - spans.first } else { 1 }
    var hour: Size = 0
    while hour < study.hours.count {
      invariant hour <= study.hours.count
      invariant parts.flat_map(hours_in) == study.hours_of_lines(line) + hours_of(line, 0, hour)

      if room <= 0 {
        parts.push([])
        room = part_rows
      }

      end_hour = min(hour + room.ceil_div(rows_per_hour), study.hours.count)
      prove hours_of(line, 0, end_hour) == hours_of(line, 0, hour) + hours_of(line, hour, end_hour)
      parts[parts.size - 1].push(Section { line, first_hour: hour, end_hour })
      room -= (end_hour - hour) * rows_per_hour
      hour = end_hour
    }
  }

  parts
}

fn cells_of(hours: Hours) -> Texts { Texts.of(hours.count, hour => "{hours.text(hour)},") }

fn format(study: Study, report: Report, part: [Section], hour_cells: Texts) -> Page {
  claim report is :spans
    or line_rows.lists(
      study,
      report is :overloads,
      result.text,
      result.rows,
      hours_in(part),
      hour_cells,
    )

  match report {
    :lines | :overloads => line_rows.format(study, report is :overloads, part, hour_cells)
    :spans => Page { text: span_rows.format(study, part, hour_cells), rows: proof_only([]) }
  }
}

// The cores each format a part at a time, and the parts are printed in order.
pub fn print(study: Study, report: Report) {
  claim if succeeds { io.write_stdout never failed }

  hour_cells = cells_of(study.hours)
  io.write_stdout(report.header + if study.station_forecast is none { "\n" } else { ",station\n" })

  // The first write that fails has to end this. The runtime stops a program that goes on losing
  // output, with an exit code of its own.
  _ = cores.fold(
    parts(study, report, 4096),
    :in_order,
    0,
    part => format(study, report, part, hour_cells),
    (edit _, take page) => io.write_stdout(page.text),
  )
}
