// Writes the report of spans, which has a row for every span and hour.
import cpu/simd512
import ./grid { Grid, Line }
import ./printer { Texts }
import ./rating { SpanRating }
import ./ratings { Ratings }
import ./runs { Place }
import ./station_forecast { StationForecast }
import ./weather { Missing, Value }

// How a row ends, for each Missing.
const endings: Texts = Texts.of(16, bits => {
  missing = Missing { bits: u32(bits) }
  ",{Value.all.filter(value => missing.has(value)).map(value => value.column).join(" ")}\n"
})

// The most that a row has besides its names and its hour.
const other_bytes = "2000000.000".size + endings.longest

const vector_bytes = 64

// A span's row up to its rating, with zeros where the hour goes. It's all zeros if that's too long.
type Pattern = [u8; vector_bytes]

// What's needed to write one line's rows, for hours whose texts have one size.
type Patterns { hour_size: Size, rows: List<Pattern>, sizes: List<Size> }

fn Patterns.of(grid: Grid, line: Line, hour_size: Size) -> Patterns {
  var patterns = Patterns { hour_size, rows: [], sizes: [] }
  patterns.rows.reserve(line.end - line.first)
  patterns.sizes.reserve(line.end - line.first)
  for span in line.first..line.end {
    label = grid.labels.get(span)
    patterns.rows.push([0; vector_bytes])
    if label.size + hour_size <= vector_bytes {
      edit row = patterns.rows[span - line.first]
      row[..line.cell.size].copy_from(line.cell)
      row[line.cell.size + hour_size..label.size + hour_size].copy_from(label[line.cell.size..])
    }

    patterns.sizes.push(label.size + hour_size)
  }

  patterns
}

// Writes rows from `start` until one is unusual. Returns how many it wrote, and the next position.
simd fn put_usual(
  edit out: [u8],
  start: Size,
  patterns: [Pattern],
  sizes: [Size],
  hour: Pattern,
  ratings: [SpanRating],
  step: Size,
) -> (Size, Size) {
  require patterns.size == sizes.size

  simd512.enable()
  var at = start, next_rating = 0
  for i, size in sizes {
    rating = ratings[next_rating]
    next_rating += step
    (amps, milliamps) = (rating.milliamps() / 1000, rating.milliamps() % 1000)
    if size > vector_bytes or rating.missing().is_any() or amps >= printer.small { return (i, at) }

    edit row = out[at..at + 2 * vector_bytes]
    for k in 0..vector_bytes { row[k] = patterns[i][k] | hour[k] }
    end = printer.put_fraction(edit row, printer.put_small(edit row, size, amps), milliamps)
    row.store_le16(end, ',' | '\n' << 8)
    at += end + 2
  }

  (sizes.size, at)
}

// Writes a line's rows for some hours at `start`, and makes room for them. Returns the next
// position.
pub fn put(
  edit out: List<u8>,
  start: Size,
  grid: Grid,
  all_ratings: Ratings,
  by_station: StationForecast?,
  line: Line,
  first_hour: Size,
  end_hour: Size,
  hour_cells: Texts,
) -> Size {
  count = line.end - line.first
  label_bytes = grid.labels.bounds[line.end] - grid.labels.bounds[line.first]
  most_bytes = label_bytes + count * (hour_cells.longest + other_bytes) + 2 * vector_bytes
  patterns = Patterns.of(grid, line, hour_cells.longest)
  excerpt =
    all_ratings.excerpt(Place { span: line.first, hour: first_hour }, count, end_hour - first_hour)
  step = excerpt.span_step
  var at = start
  for hour in first_hour..end_hour {
    out.grow_to(at + most_bytes, 0)
    ratings = excerpt.ratings[(hour - first_hour) * excerpt.hour_step..]
    hour_cell = hour_cells.get(hour)
    fits = hour_cell.size == patterns.hour_size and line.cell.size + hour_cell.size <= vector_bytes
    var hour_pattern = [u8(0); vector_bytes], i: Size = 0
    if fits {
      hour_pattern[line.cell.size..line.cell.size + hour_cell.size].copy_from(hour_cell)
    }

    while i < count {
      if fits and by_station is none {
        (written, next) = put_usual(
          edit out,
          at,
          patterns.rows[i..],
          patterns.sizes[i..],
          hour_pattern,
          ratings[i * step..],
          step,
        )
        (i, at) = (i + written, next)
        if i == count { break }
      }

      at = printer.put_exact(edit out, at, line.cell)
      at = printer.put_exact(edit out, at, hour_cell)
      at = printer.put_exact(edit out, at, grid.labels.get(line.first + i)[line.cell.size..])
      at = printer.put_number(edit out, at, ratings[i * step].milliamps() / 1000)
      at = printer.put_fraction(edit out, at, ratings[i * step].milliamps() % 1000)
      at = endings.put(edit out, at, Int(ratings[i * step].missing().bits))
      if by_station is some(stations) {
        at = printer.add_last_cell(edit out, at, stations.cell(grid, line.first + i, hour))
      }

      i += 1
    }
  }

  at
}
