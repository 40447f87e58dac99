// Writes the results as CSV, a line of the grid at a time.
import io
import ./grid { Grid, Line }
import ./hours { Hours }
import ./plan { Flow, Plan }
import ./rating { LineRating }
import ./ratings { Detail, Ratings }
import ./weather { Missing, Value }

pub data Study { grid: Grid, hours: Hours, ratings: Ratings, plan: Plan }

pub table Report | detail: Detail | header: Str {
  lines          | :lines         | line_header
  overloads      | :lines         | line_header
  spans          | :spans         | "line,hour,span,rating_a,missing\n"
}

const line_header = "line,hour,rating_a,weakest_span,spans_missing_weather,planned_a,overloaded\n"

// What was found for one line in one hour.
data Finding { rating: LineRating, planned: Flow? }

fn Finding.is_overloaded(self) -> Bool { @planned is some(flow) and @rating.is_exceeded_by(flow) }

fn Study.finding(self, line: Size, hour: Size) -> Finding {
  Finding { rating: @ratings.of_line(line, hour), planned: @plan.flow(line, hour) }
}

// Counts of hourly ratings, of which each line has one for each hour.
pub data Summary {
  ratings: Int = 0,
  missing_weather: Int = 0,
  planned: Int = 0,
  overloaded: Int = 0,
}

pub fn Study.summary(self) -> Summary {
  var summary = Summary {}
  for hour in 0..@hours.count {
    for line in 0..@grid.lines.size {
      finding = @finding(line, hour)
      summary.ratings += 1
      summary.missing_weather += Int(finding.rating.spans_missing_weather > 0)
      summary.planned += Int(finding.planned is not none)
      summary.overloaded += Int(finding.is_overloaded())
    }
  }

  summary
}

pub fn Study.write(self, report: Report, add: fn([u8]) fails io.Error) {
  add(report.header)
  hour_texts = List.filled_by(@hours.count, hour => @hours.text(hour))
  var out = List<u8>()
  for line in 0..@grid.lines.size {
    for hour, hour_text in hour_texts {
      match report {
        :lines => @write_finding(edit out, line, hour, hour_text)
        :spans => @write_spans(edit out, line, hour, hour_text)
        :overloads => if @finding(line, hour).is_overloaded() {
          @write_finding(edit out, line, hour, hour_text)
        }
      }
    }

    add(out)
    out.clear()
  }
}

fn Study.write_finding(self, edit out: List<u8>, line: Size, hour: Size, hour_text: Str) {
  finding = @finding(line, hour)
  Line { cell, first, .. } = @grid.lines[line]
  out.extend(cell)
  out.extend("{hour_text},{finding.rating.amps},")
  out.extend(@grid.labels.get(first + finding.rating.weakest)[cell.size..])
  out.extend("{finding.rating.spans_missing_weather},")
  if finding.planned is some(flow) {
    out.extend("{flow},{if finding.is_overloaded() { "yes" } else { "no" }}\n")
  } else {
    out.extend(",\n")
  }
}

fn Study.write_spans(self, edit out: List<u8>, line: Size, hour: Size, hour_text: Str) {
  Line { cell, first, end } = @grid.lines[line]
  for span in first..end {
    rating = @ratings.of_span(span, hour)
    milliamps = Int(rating.milliamps())
    out.extend(cell)
    out.extend("{hour_text},")
    out.extend(@grid.labels.get(span)[cell.size..])
    out.extend("{milliamps / 1000}.{(milliamps % 1000).zero_pad(3)},")
    out.extend("{missing_columns(rating.missing())}\n")
  }
}

fn missing_columns(missing: Missing) -> Text {
  Value.all.filter(value => missing.has(value)).map(value => value.column).join(" ")
}
