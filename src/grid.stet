// The lines and their spans, as the spans file gives them.
import csv
import format
import ./heat { TermColumns, Terms }
import ./labels { Labels }
import ./rows { BadRow, Refusal }
import ./weather { Bearing }
import ./wire { Wire }

type Name = Text where not it.is_empty(), "can't be blank"

data SpanRow { line: Name, span: Name, bearing_deg: Bearing, wire: format.Flat<Wire> }
SpanRow is csv.Csv

// A line's spans are those from `first` up to `end` in its Grid. Their labels begin with `cell`.
pub data Line { cell: List<u8>, first: Size, end: Size } where first < end

// Lines are in the order that the file first names them, and so are each line's spans.
pub type Grid {
  pub readonly lines: List<Line> = [],
  pub readonly line_of_span: List<u32> = [],
  pub readonly labels: Labels = Labels.new(),
  pub readonly terms: TermColumns = TermColumns.new(),
  line_by_name: Map<Text, Size> = Map(),
}

pub fn Grid.span_count(self) -> Size { @line_of_span.size }

// Some spans that are next to each other in a Grid.
type Stretch {
  lines: List<(Text, Size)> = [],  // a name, and how many spans in a row have it
  labels: List<u8> = [],
  label_ends: List<Size> = [],
  terms: List<Terms> = [],
}

inline fn Stretch.push(edit self, line: Str, span: Str, terms: Terms) {
  if edit @lines.last() is some(last) and last.0 == line {
    last.1 += 1
  } else {
    @lines.push((line, 1))
  }

  labels.add_cell(edit @labels, line)
  labels.add_cell(edit @labels, span)
  @label_ends.push(@labels.size)
  @terms.push(terms)
}

// Returns false if the stretch goes back to a line that's before the last one.
fn Grid.append(edit self, stretch: Stretch) -> Bool {
  for (name, count) in stretch.lines {
    line = @line_by_name.get_or_insert(name, @lines.size)
    end = @span_count() + count
    if line == @lines.size {
      var cell = List<u8>()
      labels.add_cell(edit cell, name)
      @lines.push(Line { cell, first: @span_count(), end })
    }

    if line + 1 < @lines.size { return false }
    @lines[line].end = end
    @line_of_span.grow_by(count, u32(line))
  }

  @labels.extend(stretch.labels, stretch.label_ends)
  @terms.extend(stretch.terms)
  true
}

// A line's spans needn't be next to each other in the file.
pub fn Grid.read(file: [u8]) -> Grid {
  var terms_by_line = Map<Text, Map<Text, Terms>>()
  rows.each_record<SpanRow>(file, (row, _) => {
    edit spans = terms_by_line.get_or_insert(row.line, Map())
    if spans.has(row.span) {
      fail Refusal { message: "line {row.line} already has a span named {row.span}" }
    }

    spans[row.span] = Terms.of(row.bearing_deg, row.wire.value)
  })

  if terms_by_line.is_empty() { fail BadRow { line: 1, message: "there are no spans" } }

  var grid = Grid {}
  for line, spans in terms_by_line {
    var stretch = Stretch {}
    for span, terms in spans { stretch.push(line, span, terms) }
    if not grid.append(stretch) { panic("a Map has each line once") }
  }

  if not grid.labels.index() { panic("a Map has each span once") }
  grid
}

// Returns a position in `lines`.
pub fn Grid.find_line(self, name: Str) -> Size {
  @line_by_name.get(name) else fail Refusal { message: "there's no line named {name}" }
}

// Returns a span's position.
pub fn Grid.find_span(self, line: Str, name: Str) -> Size {
  var label = List<u8>()
  label.reserve(line.size + name.size + 2)
  labels.add_cell(edit label, line)
  labels.add_cell(edit label, name)
  if @labels.find(label) is some(span) { return span }
  _ = @find_line(line)
  fail Refusal { message: "line {line} has no span named {name}" }
}

// Returns what `find_span` does for names that have no quote or comma, but tries the span at
// `previous` and the next one first. That saves a lookup on nearly every row of a file that goes
// span by span, or hour by hour.
pub inline fn Grid.find_span_after(self, previous: Size, line: Str, name: Str) -> Size {
  for guess in previous..min(previous + 2, @span_count()) {
    label = @labels.get(guess)
    if label.size == line.size + name.size + 2
        and label[line.size] == ','
        and label[line.size + 1..label.size - 1] == name.bytes
        and label[..line.size] == line.bytes {
      return guess
    }
  }

  @find_span(line, name)
}
