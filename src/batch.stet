// Rates runs of rows from the weather file.
import ./grid { Grid }
import ./hours { Hours }
import ./rating { SpanRating }
import ./runs { Order, Place, Run, lookahead, row_count }
import ./weather { Readings, Weather, block_rows }
import ./weather_rows { Entry }

// What it takes to rate any part of one weather file.
pub data Setup {
  header: List<u8>,
  grid: read Grid,
  hours: Hours,
  worst: Weather,
  order: Order,
  is_scannable: Bool,  // whether a Scanner can read its rows, which it takes to be one line each
}

// `sample` is the start of the file.
pub fn Setup.of(header: [u8], sample: [u8], grid: Grid, hours: Hours, worst: Weather) -> Setup {
  is_scannable = weather_rows.has_usual_columns(header) and not grid.labels.text.has('\n')
  Setup { header, grid, hours, worst, order: weather_rows.order_of(sample), is_scannable }
}

// The ratings from a piece of the file. Each run has the next `size` of them.
pub type Batch { pub readonly runs: List<Run> = [], pub readonly ratings: List<SpanRating> = [] }

pub fn Batch.new() -> Batch { Batch {} }

pub fn Batch.clear(edit self) {
  @runs.clear()
  @ratings.clear()
}

// Rates the runs that a block's rows make, apart from the hours that aren't being rated.
pub fn Batch.rate(edit self, setup: Setup, runs: [Run], readings: Readings) {
  proved require readings.are_valid(0, row_count(runs))

  terms = setup.grid.terms
  var next_row: Size = 0
  for i, run in runs {
    invariant next_row == row_count(runs[..i])

    if runs.get(i + lookahead) is some(later) { terms.prefetch(later.first.span) }
    Place { span, hour } = run.first
    row = next_row
    next_row += run.size
    match setup.order {
      :by_hour => if 0 <= hour < setup.hours.count {
        // A lone row is quicker as a span's only hour, which doesn't load the next spans' terms.
        if run.size == 1 {
          terms.rate_hours(span, readings, row, 1, setup.worst, edit @ratings)
        } else {
          terms.rate_spans(span, readings, row, run.size, setup.worst, edit @ratings)
        }

        setup.order.append(edit @runs, run)
      }
      :by_span => {
        (first, end) = (max(hour, 0), min(hour + run.size, setup.hours.count))
        if first >= end { continue }
        terms.rate_hours(
          span,
          readings,
          row + first - hour,
          end - first,
          setup.worst,
          edit @ratings,
        )
        setup.order.append(edit @runs, Run {
          first: Place { span, hour: first },
          size: end - first,
        })
      }
    }
  }
}

pub fn Batch.rate_entries(edit self, setup: Setup, entries: [Entry]) {
  var readings = Readings {}, block_runs = List<Run>()
  for block in entries.chunks(block_rows) {
    invariant readings.are_valid(0, block_rows)

    block_runs.clear()
    for row, entry in block {
      invariant readings.are_valid(0, block_rows) and row_count(block_runs) == row

      readings.set(row, entry.reading)
      first = Place { span: entry.span, hour: entry.hour }
      setup.order.append(edit block_runs, Run { first, size: 1 })
    }

    @rate(setup, block_runs, readings)
  }
}

// Returns each span's rating in an hour that it has no row for, which is as if it had a row of
// empty cells.
pub fn without_weather(grid: Grid, worst: Weather) -> List<SpanRating> {
  var ratings = List<SpanRating>()
  empty_rows = Readings {}
  for span in 0..grid.span_count() by block_rows {
    count = min(grid.span_count() - span, block_rows)
    grid.terms.rate_spans(span, empty_rows, 0, count, worst, edit ratings)
  }

  ratings
}
