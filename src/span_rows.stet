// Writes the report of spans, which has a row for every span and hour.
import cpu/simd512
import ./grid { Grid, Line }
import ./printer { Texts }
import ./rating { SpanRating }
import ./runs { Place }
import ./station_forecast { StationForecast }
import ./study { Section, Study }
import ./weather { Missing, Value }

// How a row ends, for each Missing.
const endings: Texts = Texts.of(16, bits => {
  missing = Missing { bits: u32(bits) }
  ",{Value.all.filter(value => missing.has(value)).map(value => value.column).join(" ")}\n"
})

// The most that a row has besides its names and its hour.
const other_bytes = "2000000.000".size + endings.longest

const vector_bytes = 64

// A span's row up to its rating, with zeros where the hour goes. It's all zeros if that's too long.
type Pattern = [u8; vector_bytes]

// What's needed to write one line's rows, for hours whose texts have one size.
type Patterns { hour_size: Size, rows: List<Pattern>, sizes: List<Size> }

fn Patterns.of(grid: Grid, line: Line, hour_size: Size) -> Patterns {
  var patterns = Patterns { hour_size, rows: [], sizes: [] }
  patterns.rows.reserve(line.end - line.first)
  patterns.sizes.reserve(line.end - line.first)
  for span in line.first..line.end {
    label = grid.labels.get(span)
    patterns.rows.push([0; vector_bytes])
    if label.size + hour_size <= vector_bytes {
      edit row = patterns.rows[span - line.first]
      row[..line.cell.size].copy_from(line.cell)
      row[line.cell.size + hour_size..label.size + hour_size].copy_from(label[line.cell.size..])
    }

    patterns.sizes.push(label.size + hour_size)
  }

  patterns
}

// Returns what fills the gap in each of the line's patterns, or none if the hour doesn't fit it.
inline fn Patterns.of_hour(self, line: Line, hour_cell: [u8]) -> Pattern? {
  end = line.cell.size + hour_cell.size
  if hour_cell.size != @hour_size or end > vector_bytes { return none }
  var pattern = [u8(0); vector_bytes]
  pattern[line.cell.size..end].copy_from(hour_cell)
  pattern
}

// Writes rows from `start` until one is unusual. Returns how many it wrote, and the next position.
simd fn put_usual(
  edit out: [u8],
  start: Size,
  patterns: [Pattern],
  sizes: [Size],
  hour: Pattern,
  ratings: [SpanRating],
  step: Size,
) -> (Size, Size) {
  require patterns.size == sizes.size

  simd512.enable()
  var at = start, next_rating = 0
  for i, size in sizes {
    rating = ratings[next_rating]
    next_rating += step
    (amps, milliamps) = (rating.milliamps() / 1000, rating.milliamps() % 1000)
    if size > vector_bytes or rating.missing().is_any() or amps >= printer.small { return (i, at) }

    edit row = out[at..at + 2 * vector_bytes]
    for k in 0..vector_bytes { row[k] = patterns[i][k] | hour[k] }
    end = printer.put_fraction(edit row, printer.put_small(edit row, size, amps), milliamps)
    row.store_le16(end, ',' | '\n' << 8)
    at += end + 2
  }

  (sizes.size, at)
}

// The rows of one line's spans in one hour. Each span's rating is `step` further on in `ratings`.
type Rows { line: read Line, hour: Size, hour_cell: [u8], ratings: [SpanRating], step: Size }

inline fn Rows.count(self) -> Size { @line.end - @line.first }

// The general way, which can write any one row.
inline fn Rows.put_one(self, edit out: [u8], start: Size, grid: Grid, i: Size) -> Size {
  rating = @ratings[i * @step]
  var at = printer.put_exact(edit out, start, @line.cell)
  at = printer.put_exact(edit out, at, @hour_cell)
  at = printer.put_exact(edit out, at, grid.labels.get(@line.first + i)[@line.cell.size..])
  at = printer.put_number(edit out, at, rating.milliamps() / 1000)
  at = printer.put_fraction(edit out, at, rating.milliamps() % 1000)
  endings.put(edit out, at, Int(rating.missing().bits))
}

// Writes the usual rows from their patterns, and the others in the general way.
inline fn Rows.put_quickly(
  self,
  edit out: [u8],
  start: Size,
  grid: Grid,
  patterns: Patterns,
) -> Size {
  hour_pattern = patterns.of_hour(@line, @hour_cell)
  var at = start, i: Size = 0
  while i < @count() {
    if hour_pattern is some(hour) {
      (rows, sizes, ratings) = (patterns.rows[i..], patterns.sizes[i..], @ratings[i * @step..])
      (written, next) = put_usual(edit out, at, rows, sizes, hour, ratings, @step)
      (i, at) = (i + written, next)
      if i == @count() { break }
    }

    at = @put_one(edit out, at, grid, i)
    i += 1
  }

  at
}

// With --stations, each row ends with the one that set its rating, so no row is a usual one.
inline fn Rows.put_with_stations(
  self,
  edit out: List<u8>,
  start: Size,
  grid: Grid,
  forecast: StationForecast,
) -> Size {
  var at = start
  for i in 0..@count() {
    at = @put_one(edit out, at, grid, i)
    at = printer.add_last_cell(edit out, at, forecast.cell(grid, @line.first + i, @hour))
  }

  at
}

// Writes a section's rows at `start`, and makes room for them. Returns the next position.
fn put_section(
  edit out: List<u8>,
  start: Size,
  study: Study,
  section: Section,
  hour_cells: Texts,
) -> Size {
  Section { first_hour, end_hour, .. } = section
  grid = study.grid
  line = grid.lines[section.line]
  count = line.end - line.first
  label_bytes = grid.labels.bounds[line.end] - grid.labels.bounds[line.first]
  most_bytes = label_bytes + count * (hour_cells.longest + other_bytes) + 2 * vector_bytes
  patterns = Patterns.of(grid, line, hour_cells.longest)
  first = Place { span: line.first, hour: first_hour }
  excerpt = study.ratings.excerpt(first, count, end_hour - first_hour)

  var at = start
  for hour in first_hour..end_hour {
    out.grow_to(at + most_bytes, 0)
    ratings = excerpt.ratings[(hour - first_hour) * excerpt.hour_step..]
    rows = Rows { line, hour, hour_cell: hour_cells.get(hour), ratings, step: excerpt.span_step }
    at = match study.station_forecast {
      some(forecast) => rows.put_with_stations(edit out, at, grid, forecast)
      none => rows.put_quickly(edit out, at, grid, patterns)
    }
  }

  at
}

// Returns the rows of a part of the report.
pub fn format(study: Study, part: [Section], hour_cells: Texts) -> List<u8> {
  var out = List<u8>(), at: Size = 0
  out.reserve(printer.page_bytes)
  for section in part { at = put_section(edit out, at, study, section, hour_cells) }
  out.truncate(at)
  out
}
