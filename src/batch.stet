// Rates runs of rows from a weather file that goes by span.
import ./grid { Grid }
import ./heat
import ./hours { Hours }
import ./rating { SpanRating }
import ./runs { Order, Place, Run, lookahead, row_count }
import ./span_weather { SpanEntry }
import ./weather { Reading, Readings, Value, Weather, block_rows }

// What it takes to rate any part of one weather file.
pub data Setup {
  header: List<u8>,
  grid: read Grid,
  hours: Hours,
  worst: Weather,
  order: Order,
  is_scannable: Bool,  // whether a Scanner can read its rows
}

// `sample` is the start of the file.
pub fn Setup.of(header: [u8], sample: [u8], grid: Grid, hours: Hours, worst: Weather) -> Setup {
  is_scannable = span_weather.has_usual_columns(header)
  Setup { header, grid, hours, worst, order: span_weather.order_of(sample), is_scannable }
}

// The ratings from a piece of the file. Each run has the next `size` of them.
pub type Batch { pub readonly runs: List<Run> = [], pub readonly ratings: List<SpanRating> = [] }
  claim row_count(@runs) == @ratings.size

pub fn Batch.new() -> Batch { Batch {} }

pub fn Batch.clear(edit self) {
  @runs.clear()
  @ratings.clear()
}

// Which of some rows are for hours that are being rated.
spec fn rated_rows(places: [(Int, Int)], hour_count: Int) -> List<Int> {
  claim every row in result { 0 <= row < places.size }

  (_, hour) = places.last() else return []
  earlier = rated_rows(places[..places.size - 1], hour_count)
  if 0 <= hour < hour_count { earlier + [places.size - 1] } else { earlier }
}

// Whether this is an earlier Batch with some of a block's rows added. Each has its own span and
// hour, and was rated by that span's terms in that row's weather.
spec fn Batch.has_rated(
  self,
  before: Batch,
  setup: Setup,
  places: [(Int, Int)],
  readings: Readings,
  rows: [Int],
) -> Bool {
  first = before.ratings.size
  @ratings.size == first + rows.size
    and before.ratings.is_prefix_of(@ratings)
    and setup.order.places(before.runs).is_prefix_of(setup.order.places(@runs))
    and every i, row in rows {
      0 <= row < places.size
        and setup.order.places(@runs)[first + i] == places[row]
        and setup.grid.terms.is_rating(
          @ratings[first + i],
          places[row].0,
          readings,
          row,
          setup.worst,
        )
    }
}

// Rates the runs that a block's rows make, apart from the hours that aren't being rated.
pub fn Batch.rate(edit self, setup: Setup, runs: [Run], readings: Readings) {
  proved require readings.are_valid(0, row_count(runs))

  spec places = setup.order.places(runs)
  claim @has_rated(old self, setup, places, readings, rated_rows(places, setup.hours.count))

  var row: Size = 0
  for i, run in runs {
    invariant row == row_count(runs[..i])
    invariant @has_rated(
      old self,
      setup,
      places,
      readings,
      rated_rows(places[..row], setup.hours.count),
    )

    if runs.get(i + lookahead) is some(later) { setup.grid.terms.prefetch(later.first.span) }
    proof setup.order.places_of_run(runs, i)
    (skipped, size) = rated_part(setup, run)
    proof rated_rows_grow(places, setup.hours.count, row, row + run.size, row + skipped, size)
    if size > 0 {
      @rate_run(
        setup,
        Run { first: setup.order.advance(run.first, skipped), size },
        readings,
        row + skipped,
      )
    }

    row += run.size
  }
}

proof fn rated_rows_grow(
  places: [(Int, Int)],
  hour_count: Int,
  from: Int,
  to: Int,
  first: Int,
  count: Int,
) {
  require 0 <= from <= first, 0 <= count, first + count <= to <= places.size
  require every row in from..to {
    (0 <= places[row].1 < hour_count) == (first <= row < first + count)
  }

  claim rated_rows(places[..to], hour_count)
    == rated_rows(places[..from], hour_count) + range_list(first, first + count)
  decreases to - from

  if to > from {
    if to == first + count and count > 0 {
      rated_rows_grow(places, hour_count, from, to - 1, first, count - 1)
    } else {
      rated_rows_grow(places, hour_count, from, to - 1, min(first, to - 1), count)
    }
  }
}

// Returns how many of a run's rows come before the hours that are being rated, and how many are in
// them.
inline fn rated_part(setup: Setup, run: Run) -> (Size, Size) {
  claim result.0 + result.1 <= run.size
  claim every row in 0..run.size {
    (0 <= setup.order.place_in(run, row).1 < setup.hours.count)
      == (result.0 <= row < result.0 + result.1)
  }

  hour = run.first.hour
  if setup.order is :by_hour {
    return (0, if 0 <= hour < setup.hours.count { run.size } else { 0 })
  }

  (first, end) = (max(hour, 0), min(hour + run.size, setup.hours.count))
  if first < end { (first - hour, end - first) } else { (0, 0) }
}

// Rates a run whose weather starts at `row`.
inline fn Batch.rate_run(edit self, setup: Setup, run: Run, readings: Readings, row: Size) {
  proved require readings.are_valid(row, run.size)

  spec first = old @ratings.size
  claim @ratings.size == first + run.size and (old @ratings).is_prefix_of(@ratings)
  claim setup.order.places(@runs)
    == setup.order.places(old @runs)
      + range_list(0, run.size).map(i => setup.order.place_in(run, i))
  claim every i in 0..run.size {
    setup.grid.terms.is_rating(
      @ratings[first + i],
      setup.order.place_in(run, i).0,
      readings,
      row + i,
      setup.worst,
    )
  }

  // A lone row is quicker as a span's only hour, which doesn't load the next spans' terms.
  terms = setup.grid.terms
  if setup.order is :by_hour and run.size > 1 {
    terms.rate_spans(run.first.span, readings, row, run.size, setup.worst, edit @ratings)
  } else {
    terms.rate_hours(run.first.span, readings, row, run.size, setup.worst, edit @ratings)
  }

  setup.order.append(edit @runs, run)
}

pub fn Batch.rate_entries(edit self, setup: Setup, entries: [SpanEntry]) {
  var readings = Readings {}, block_runs = List<Run>()
  for block in entries.chunks(block_rows) {
    block_runs.clear()
    for row, entry in block {
      invariant readings.are_valid(0, block_rows) and row_count(block_runs) == row

      readings.set(row, entry.reading)
      first = Place { span: entry.span, hour: entry.hour }
      setup.order.append(edit block_runs, Run { first, size: 1 })
    }

    @rate(setup, block_runs, readings)
  }
}

// Returns each span's rating in an hour that it has no row for, which is as if it had a row of
// empty cells.
pub fn without_weather(grid: Grid, worst: Weather) -> List<SpanRating> {
  claim result.size == grid.span_count()
  claim every span, rating in result {
    rating == heat.rate(grid.terms.get(span), Reading.empty(), worst)
  }

  claim every rating in result {
    every value in Value.all { rating.missing().has(value) }
  }

  var ratings = List<SpanRating>()
  empty_rows = Readings {}
  for span in 0..grid.span_count() by block_rows {
    invariant ratings.size == min(span, grid.span_count())
    invariant every done, rating in ratings {
      grid.terms.is_rating(rating, done, empty_rows, done % block_rows, worst)
    }

    count = min(grid.span_count() - span, block_rows)
    grid.terms.rate_spans(span, empty_rows, 0, count, worst, edit ratings)
  }

  ratings
}
