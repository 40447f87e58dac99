// Rates runs of rows from the weather file.
import ./grid { Grid }
import ./hours { Hours }
import ./rating { SpanRating }
import ./runs { Order, Place, Run }
import ./weather { Readings, Weather, block_rows }
import ./weather_rows { Entry }

// What it takes to rate any part of one weather file.
pub data Setup { header: List<u8>, grid: read Grid, hours: Hours, worst: Weather, order: Order }

// The ratings from a piece of the file. Each run has the next `size` of them.
pub type Batch { pub readonly runs: List<Run> = [], pub readonly ratings: List<SpanRating> = [] }

pub fn Batch.new() -> Batch { Batch {} }

pub fn Batch.clear(edit self) {
  @runs.clear()
  @ratings.clear()
}

// Rates a run, whose weather is in `readings` from `first_row` on.
pub fn Batch.rate(edit self, setup: Setup, run: Run, readings: Readings, first_row: Size) {
  terms = setup.grid.terms
  span = run.first.span
  match setup.order {
    :by_hour => terms.rate_spans(span, readings, first_row, run.size, setup.worst, edit @ratings)
    :by_span => terms.rate_hours(span, readings, first_row, run.size, setup.worst, edit @ratings)
  }

  setup.order.append(edit @runs, run)
}

pub fn Batch.rate_entries(edit self, setup: Setup, entries: [Entry]) {
  var readings = Readings {}, block_runs = List<Run>()
  for block in entries.chunks(block_rows) {
    block_runs.clear()
    for row, entry in block {
      readings.set(row, entry.reading)
      first = Place { span: entry.span, hour: entry.hour }
      setup.order.append(edit block_runs, Run { first, size: 1 })
    }

    var row: Size = 0
    for run in block_runs {
      @rate(setup, run, readings, row)
      row += run.size
    }
  }
}

// Returns each span's rating in an hour that it has no row for, which is as if it had a row of
// empty cells.
pub fn without_weather(grid: Grid, worst: Weather) -> List<SpanRating> {
  var ratings = List<SpanRating>()
  empty_rows = Readings {}
  for span in 0..grid.span_count() by block_rows {
    count = min(grid.span_count() - span, block_rows)
    grid.terms.rate_spans(span, empty_rows, 0, count, worst, edit ratings)
  }

  ratings
}
