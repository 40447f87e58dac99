// The ratings of every line, and perhaps of every span, for every hour.
import ./batch { Batch, Setup }
import ./grid { Grid }
import ./line_table { LineTable }
import ./rating { LineRating, SpanRating }
import ./runs { Order, Place, Run, lookahead }
import ./seen { Seen }
import ./span_table { SpanTable }

// Numbers every span and hour, so that a run's rows have one position after another.
data Layout { order: Order, line_count: Size, span_count: Size, hour_count: Size }

inline fn Layout.position(self, place: Place) -> Size {
  match @order {
    :by_hour => place.hour * @span_count + place.span
    :by_span => place.span * @hour_count + place.hour
  }
}

// Lines' cells are in the same order.
inline fn Layout.cell(self, line: Size, hour: Size) -> Size {
  match @order {
    :by_hour => hour * @line_count + line
    :by_span => line * @hour_count + hour
  }
}

// Returns as much of `count` positions from `first` as one run can cover.
fn Layout.run_at(self, first: Size, count: Size) -> Run {
  longest = if @order is :by_hour { @span_count } else { @hour_count }
  (major, minor) = (first / longest, first % longest)
  place = match @order {
    :by_hour => Place { span: minor, hour: major }
    :by_span => Place { span: major, hour: minor }
  }

  Run { first: place, size: min(count, longest - minor) }
}

// Which ratings to keep. The spans' take far more memory than the lines'.
pub type Detail = lines | spans

pub type Ratings { layout: Layout, lines: LineTable, spans: SpanTable? }

pub fn Ratings.of_line(self, line: Size, hour: Size) -> LineRating {
  @lines.get(@layout.cell(line, hour))
}

// Some spans' ratings for some hours. Each span or hour is its step further on in the list.
pub data Excerpt { ratings: List<SpanRating>, span_step: Size, hour_step: Size }

pub fn Ratings.excerpt(self, first: Place, span_count: Size, hour_count: Size) -> Excerpt {
  spans = @spans else panic("the spans' ratings were kept")
  position = @layout.position(first)
  match @layout.order {
    :by_hour => Excerpt {
      ratings: spans.load(position, span_count, @layout.span_count, hour_count),
      span_step: 1,
      hour_step: span_count,
    }
    :by_span => Excerpt {
      ratings: spans.load(position, hour_count, @layout.hour_count, span_count),
      span_step: hour_count,
      hour_step: 1,
    }
  }
}

fn Ratings.add(edit self, grid: Grid, run: Run, ratings: [SpanRating]) {
  if edit @spans is some(spans) { spans.store(@layout.position(run.first), ratings) }

  var line = Int(grid.line_of_span[run.first.span])
  var position = run.first.span - grid.lines[line].first
  if @layout.order is :by_span {
    @lines.add_hours(@layout.cell(line, run.first.hour), u32(position), ratings)
    return
  }

  // A run along the spans may cross several lines.
  var done: Size = 0
  while done < ratings.size {
    count = min(ratings.size - done, grid.lines[line].end - grid.lines[line].first - position)
    @lines.add_spans(@layout.cell(line, run.first.hour), position, ratings[done..done + count])
    (done, line, position) = (done + count, line + 1, 0)
  }
}

// Ratings that are still being collected.
pub type Tally { ratings: Ratings, seen: Seen }

pub fn Tally.new(setup: Setup, detail: Detail) -> Tally {
  (span_count, hour_count) = (setup.grid.span_count(), setup.hours.count)
  ratings = Ratings {
    layout: Layout {
      order: setup.order,
      line_count: setup.grid.lines.size,
      span_count,
      hour_count,
    },
    lines: LineTable.new(setup.grid.lines.size * hour_count),
    spans: if detail is :spans { SpanTable.new(span_count * hour_count) } else { none },
  }

  Tally { ratings, seen: Seen.new(span_count * hour_count) }
}

inline fn Tally.prefetch(self, grid: Grid, place: Place) {
  @seen.prefetch(@ratings.layout.position(place))
  @ratings.lines.prefetch(@ratings.layout.cell(grid.line_of_span[place.span], place.hour))
}

// If a span already has a rating for an hour, this stops, and returns which of the batch's ratings
// is the first such. The Tally is then of no more use.
pub fn Tally.add(edit self, grid: Grid, batch: Batch) -> Size? {
  var done: Size = 0
  for i, run in batch.runs {
    if batch.runs.get(i + lookahead) is some(later) { @prefetch(grid, later.first) }
    first = @ratings.layout.position(run.first)
    if @seen.mark(first, run.size) is some(repeated) { return done + repeated - first }
    @ratings.add(grid, run, batch.ratings[done..done + run.size])
    done += run.size
  }

  none
}

// Gives each span its rating in `worst` for every hour that it has none for.
pub fn Tally.finish(take self, grid: Grid, worst: [SpanRating]) -> Ratings {
  var ratings = take @ratings, filler = List<SpanRating>()
  layout = ratings.layout
  var done: Size = 0
  while @seen.next_gap(done) is some((first, count)) {
    run = layout.run_at(first, count)
    filler.clear()
    for i in 0..run.size { filler.push(worst[layout.order.advance(run.first, i).span]) }
    ratings.add(grid, run, filler)
    done = first + run.size
  }

  ratings
}
