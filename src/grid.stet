// The lines and their spans, as the spans file gives them.
import csv
import format
import ./heat { TermColumns, Terms }
import ./rows { BadRow, Refusal }
import ./weather { Bearing }
import ./wire { Wire }

type Name = Text where not it.is_empty(), "can't be blank"

data SpanRow { line: Name, span: Name, bearing_deg: Bearing, wire: format.Flat<Wire> }
SpanRow is csv.Csv

// `line` is a position in its Grid's lines.
pub data Span { line: Size, name: Text }

// A line's spans are those from `first` up to `end` in its Grid.
pub data Line { name: Text, first: Size, end: Size } where first < end

// Lines are in the order that the file first names them, and so are each line's spans.
pub type Grid {
  pub readonly lines: List<Line> = [],
  pub readonly spans: List<Span> = [],
  pub readonly terms: TermColumns = TermColumns.new(),
  line_by_name: Map<Text, Size> = Map(),
  span_by_name: List<Map<Text, Size>> = [],  // one for each line
}

// A line's spans needn't be next to each other in the file.
pub fn Grid.read(file: [u8]) -> Grid {
  var rows_by_line = Map<Text, Map<Text, SpanRow>>()
  rows.each_record<SpanRow>(file, (row, _) => {
    edit spans = rows_by_line.get_or_insert(row.line, Map())
    if spans.has(row.span) {
      fail Refusal { message: "line {row.line} already has a span named {row.span}" }
    }

    spans[row.span] = row
  })

  if rows_by_line.is_empty() { fail BadRow { line: 1, message: "there are no spans" } }

  var grid = Grid {}
  for name, spans in rows_by_line { grid.add_line(name, spans) }
  grid
}

fn Grid.add_line(edit self, name: Str, span_rows: Map<Text, SpanRow>) {
  first = @spans.size
  var span_by_name = Map<Text, Size>()
  for span_name, row in span_rows {
    span_by_name[span_name] = @spans.size
    @spans.push(Span { line: @lines.size, name: span_name })
    @terms.extend([Terms.of(row.bearing_deg, row.wire.value)])
  }

  @line_by_name[name] = @lines.size
  @lines.push(Line { name, first, end: @spans.size })
  @span_by_name.push(span_by_name)
}

// Returns a position in `lines`.
pub fn Grid.find_line(self, name: Str) -> Size {
  @line_by_name.get(name) else fail Refusal { message: "there's no line named {name}" }
}

// Returns a position in `spans`.
pub fn Grid.find_span(self, line: Str, name: Str) -> Size {
  @span_by_name[@find_line(line)].get(name)
    else fail Refusal { message: "line {line} has no span named {name}" }
}

// Returns what `find_span` does, but tries the span at `previous` and the next one first. That
// saves two lookups on nearly every row of a file that goes span by span, or hour by hour.
pub fn Grid.find_span_after(self, previous: Size, line: Str, name: Str) -> Size {
  for guess in [previous, previous + 1] {
    if @spans.get(guess) is some(span) and span.name == name and @lines[span.line].name == line {
      return guess
    }
  }

  @find_span(line, name)
}
