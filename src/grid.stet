// The lines and their spans, as the spans file gives them.
import csv
import format
import io
import ./heat { TermColumns, Terms }
import ./labels { Labels }
import ./mistakes { BadRow, Refusal }
import ./pieces
import ./rows
import ./simple_csv
import ./weather { Bearing }
import ./wire { Cooling, Diameter, LimitCelsius, Resistance, RisePerDegree, Share, Wire }

pub type Name = Text where not it.is_empty(), "can't be blank"

data SpanRow { line: Name, span: Name, bearing_deg: Bearing, wire: format.Flat<Wire> }
SpanRow is csv.Csv

// A line's spans are those from `first` up to `end` in its Grid. Their labels begin with `cell`.
pub data Line { cell: List<u8>, first: Size, end: Size } where first < end

// Whether the lines' ranges follow each other, and each span is in just the one that `line_of_span`
// gives.
pub spec fn is_grouping(lines: [Line], line_of_span: [u32]) -> Bool {
  (every span, line in line_of_span {
    line < lines.size and lines[Int(line)].first <= span < lines[Int(line)].end
  })
    and every line, spans in lines {
      spans.end <= line_of_span.size
        and spans.end
          == (if line + 1 < lines.size { lines[line + 1].first } else { line_of_span.size })
        and every span in spans.first..spans.end { line_of_span[span] == line }
    }
}

// Lines are in the order that the file first names them, and so are each line's spans.
pub type Grid {
  pub readonly lines: List<Line> = [],
  pub readonly line_of_span: List<u32> = [],
  pub readonly labels: Labels = Labels.new(),
  pub readonly terms: TermColumns = TermColumns.new(),
  line_by_name: Map<Text, Size> = Map(),
}
  claim is_grouping(@lines, @line_of_span)

  // No two names share a line.
  claim every _, line in @line_by_name { line < @lines.size }
  claim every name, line in @line_by_name {
    every other, other_line in @line_by_name { name == other or line != other_line }
  }

pub fn Grid.span_count(self) -> Size { @line_of_span.size }

// Frees what's only needed for rating spans, which is most of a Grid's memory.
pub fn Grid.drop_terms(edit self) { @terms = TermColumns.new() }

// Some spans that are next to each other in a Grid.
type Stretch {
  lines: List<(Text, Size)> = [],  // a name, and how many spans in a row have it
  labels: List<u8> = [],
  label_ends: List<Size> = [],
  terms: List<Terms> = [],
}
  claim @label_ends.size == @terms.size and each_name(@lines).size == @terms.size

// The name of each span's line.
spec fn each_name(lines: [(Text, Size)]) -> List<Text> {
  (name, count) = lines.last() else return []
  each_name(lines[..lines.size - 1]) + range_list(0, count).map(_ => name)
}

inline fn Stretch.push(edit self, line: Str, span: Str, terms: Terms) {
  claim each_name(@lines) == each_name(old @lines) + [line]
  claim identical(@terms, old @terms + [terms])

  if edit @lines.last() is some(last) and last.0 == line {
    last.1 += 1
  } else {
    @lines.push((line, 1))
  }

  labels.add_cell(edit @labels, line)
  labels.add_cell(edit @labels, span)
  @label_ends.push(@labels.size)
  @terms.push(terms)
}

// Whether this is an earlier Grid with a span added for each of some lines' names.
spec fn Grid.has_added(self, before: Grid, names: [Text]) -> Bool {
  first = before.line_of_span.size
  @line_of_span.size == first + names.size
    and before.line_of_span.is_prefix_of(@line_of_span)
    and (every name, line in before.line_by_name { @line_by_name.get(name) == line })
    and every i, name in names { @line_by_name.get(name) == Int(@line_of_span[first + i]) }
}

// Returns false if the stretch goes back to a line that's before the last one.
fn Grid.append(edit self, stretch: Stretch) -> Bool {
  // Each span goes in the line that it names, and earlier spans stay in theirs.
  claim if result { @has_added(old self, each_name(stretch.lines)) }

  for i, (name, count) in stretch.lines {
    invariant @has_added(old self, each_name(stretch.lines[..i]))

    line = @line_by_name.get_or_insert(name, @lines.size)
    end = @line_of_span.size + count
    if line == @lines.size {
      var cell = List<u8>()
      labels.add_cell(edit cell, name)
      @lines.push(Line { cell, first: @line_of_span.size, end })
    }

    if line + 1 < @lines.size { return false }
    @lines[line].end = end
    @line_of_span.grow_by(count, u32(line))
  }

  @labels.extend(stretch.labels, stretch.label_ends)
  @terms.extend(stretch.terms)
  true
}

// Whether the general reader would leave a name as it is.
inline fn is_trimmed_name(name: Str) -> Bool {
  not name.is_empty() and name.trim().size == name.size
}

// Returns none for anything unusual, as `simple_csv` does, or for a mistake.
fn Stretch.read_simple(header: [u8], text: [u8]) -> Stretch? {
  (column_count, columns) = try rows.find_columns<SpanRow>(header)
  var stretch = Stretch {}
  is_simple = simple_csv.each_row(text, column_count, row => {
    (line, span) = (row[columns[0]], row[columns[1]])
    if not (is_trimmed_name(line) and is_trimmed_name(span)) { return false }
    terms = read_terms(field => row[columns[2 + field]].to_float()) else return false
    stretch.push(line, span, terms)
    true
  })

  if is_simple { stretch } else { none }
}

// `number` reads the fields that follow a SpanRow's names, by their order in it and in Wire.
inline fn read_terms(number: fn(Int) -> F64?) -> Terms? {
  wire = Wire {
    diameter_mm: try Diameter.of(try number(1)),
    resistance_ohm_km: try Resistance.of(try number(2)),
    resistance_per_c: try RisePerDegree.of(try number(3)),
    emissivity: try Share.of(try number(4)),
    absorptivity: try Share.of(try number(5)),
    limit_c: try LimitCelsius.of(try number(6)),
    still_cooling: try Cooling.of(try number(7)),
    wind_cooling: try Cooling.of(try number(8)),
    along_share: try Share.of(try number(9)),
  }

  Terms.of(try Bearing.of(try number(0)), wire)
}

// Returns what `Grid.read` would, or none unless the file is simple CSV that has each line's spans
// together and no mistakes.
fn Grid.load_simple(file: io.File, piece_bytes: Size) -> Grid? {
  var grid = try pieces.fold(
    file,
    piece_bytes,
    Grid {},
    Stretch.read_simple,
    (edit so_far, stretch, count) => {
      // A guess at the whole size saves moving the lists as they grow.
      if so_far.span_count() == 0 { so_far.reserve(stretch, count + count / 4) }
      so_far.append(stretch)
    },
  )

  if grid.labels.index() { grid } else { none }
}

fn Grid.reserve(edit self, stretch: Stretch, copies: Size) {
  @line_of_span.reserve(stretch.terms.size * copies)
  @terms.reserve(stretch.terms.size * copies)
  @labels.reserve(stretch.terms.size * copies, stretch.labels.size * copies)
}

pub fn Grid.load(file: io.File) -> Grid {
  Grid.load_simple(file, 64 * 1024) else Grid.read(file.reader().read_all())
}

// A line's spans needn't be next to each other in the file.
pub fn Grid.read(file: [u8]) -> Grid {
  var terms_by_line = Map<Text, Map<Text, Terms>>()
  rows.each_record<SpanRow>(file, (row, _) => {
    edit spans = terms_by_line.get_or_insert(row.line, Map())
    if spans.has(row.span) {
      fail Refusal { message: "line {row.line} already has a span named {row.span}" }
    }

    spans[row.span] = Terms.of(row.bearing_deg, row.wire.value)
  })

  if terms_by_line.is_empty() { fail BadRow { line: 1, message: "there are no spans" } }

  var grid = Grid {}
  for line, spans in terms_by_line {
    var stretch = Stretch {}
    for span, terms in spans { stretch.push(line, span, terms) }
    if not grid.append(stretch) { panic("a Map has each line once") }
  }

  if not grid.labels.index() { panic("a Map has each span once") }
  grid
}

// Returns a position in `lines`.
pub fn Grid.find_line(self, name: Str) -> Size {
  @line_by_name.get(name) else fail Refusal { message: "there's no line named {name}" }
}

// Returns a span's position.
pub fn Grid.find_span(self, line: Str, name: Str) -> Size {
  var label = List<u8>()
  label.reserve(line.size + name.size + 2)
  labels.add_cell(edit label, line)
  labels.add_cell(edit label, name)
  if @labels.find(label) is some(span) { return span }
  _ = @find_line(line)
  fail Refusal { message: "line {line} has no span named {name}" }
}

// Returns the name of a span's line, and its own.
pub fn Grid.names_of(self, span: Size) -> (Text, Text) {
  cells = csv.rows(@labels.get(span).utf8_lossy(), ',') catch _ { panic("a label is CSV") }
  (cells[0][0], cells[0][1])
}

// Returns what `find_span` does, but tries the span at
// `previous` and the next one first. That saves a lookup on nearly every row of a file that goes
// span by span, or hour by hour.
pub inline fn Grid.find_span_after(self, previous: Size, line: Str, name: Str) -> Size {
  for guess in previous..min(previous + 2, @span_count()) {
    label = @labels.get(guess)
    if label.size == line.size + name.size + 2
        and label[0] != '"'
        and label[label.size - 2] != '"'
        and label[line.size] == ','
        and label[line.size + 1..label.size - 1] == name.bytes
        and label[..line.size] == line.bytes {
      return guess
    }
  }

  @find_span(line, name)
}
