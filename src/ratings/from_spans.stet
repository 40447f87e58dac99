// Collects ratings for span_forecast.stet. They come in the order of the weather file's rows, so a
// span's hour may be repeated, or may never come.
part of ratings

// Ratings that are still being collected.
pub type Tally { tables: Tables, seen: Seen }
  claim @seen.size == @tables.added.size
  claim every position, added in @tables.added { @seen.has(position) == (added is not none) }

// The rating that has been added for a span and an hour, if any.
pub spec fn Tally.of_span(self, span: Int, hour: Int) -> SpanRating? {
  if @is_rated(span, hour) { slot(@tables.added, @tables.layout, span, hour) } else { none }
}

pub spec fn Tally.is_rated(self, span: Int, hour: Int) -> Bool {
  0 <= span < @tables.layout.span_count and 0 <= hour < @tables.layout.hour_count
}

pub fn Tally.new(setup: Setup, detail: Detail) -> Tally {
  claim result.tables.grid_lines == setup.grid.lines
  claim result.tables.layout.order == setup.order
    and result.tables.layout.hour_count == setup.hours.count
  claim every span: Int, hour: Int { result.of_span(span, hour) is none }

  layout = Layout {
    order: setup.order,
    line_count: setup.grid.lines.size,
    span_count: setup.grid.span_count(),
    hour_count: setup.hours.count,
  }

  Tally {
    tables: Tables.new(setup.grid, layout, detail),
    seen: Seen.new(layout.span_count * layout.hour_count),
  }
}

inline fn Tally.prefetch(self, place: Place) {
  @seen.prefetch(@tables.layout.position(place))
  @tables.lines.prefetch(@tables.layout.cell(@tables.line_of_span[place.span], place.hour))
}

// Whether this is an earlier Tally with a rating added at each of some places, which had none.
spec fn Tally.has_added(self, before: Tally, places: [(Int, Int)], ratings: [SpanRating]) -> Bool {
  @tables.is_like(before.tables)
    and places.size <= ratings.size
    and (every i, (span, hour) in places {
      before.of_span(span, hour) is none
        and @of_span(span, hour) == ratings[i]
        and every earlier in 0..i { places[earlier] != places[i] }
    })
    and every span in 0..@tables.layout.span_count {
      every hour in 0..@tables.layout.hour_count {
        @of_span(span, hour) == before.of_span(span, hour) or places.has((span, hour))
      }
    }
}

// Returns the first of the run's rows whose span already has a rating for its hour, or else adds
// them all.
inline fn Tally.add_run(edit self, run: Run, ratings: [SpanRating]) -> Size? {
  require @tables.layout.covers(run)
  proved require ratings.size == run.size

  spec order = old @tables.layout.order
  claim @tables.is_like(old @tables)
  claim every row in 0..(result else run.size) {
    (span, hour) = order.place_in(run, row)
    @is_rated(span, hour) and (old self).of_span(span, hour) is none
  }

  claim if result is some(row) {
    (span, hour) = order.place_in(run, row)
    row < run.size and (old self).of_span(span, hour) is not none
  } else {
    every span in 0..@tables.layout.span_count {
      every hour in 0..@tables.layout.hour_count {
        row = span - run.first.span + hour - run.first.hour
        @of_span(span, hour)
          == if 0 <= row < run.size and order.place_in(run, row) == (span, hour) {
            some(ratings[row])
          } else {
            (old self).of_span(span, hour)
          }
      }
    }
  }

  proof @tables.layout.numbers_run(
    @tables.layout.span_count, run.first.span, run.first.hour, run.size,
  )
  first = @tables.layout.position(run.first)
  if @seen.find_marked(first, run.size) is some(repeated) { return repeated - first }
  @seen.mark(first, run.size)
  @tables.add(run, ratings)
  none
}

// If a span already has a rating for an hour, this stops, and returns which of the batch's ratings
// is the first such. The Tally is then of no more use.
pub fn Tally.add(edit self, batch: Batch) -> Size? {
  spec order = old @tables.layout.order
  spec places = order.places(batch.runs)

  // Each rating goes to its own span and hour, and no other changes.
  claim if result is none { @has_added(old self, places, batch.ratings) }

  // It only stops at a span and hour that has had a rating, in this batch or an earlier one.
  claim if result is some(i) {
    i < places.size
      and ((old self).of_span(places[i].0, places[i].1) is not none or places[..i].has(places[i]))
  }

  var done: Size = 0
  for i, run in batch.runs {
    invariant done == order.places(batch.runs[..i]).size
    invariant @has_added(old self, order.places(batch.runs[..i]), batch.ratings)

    proof order.places_of_run(batch.runs, i)
    prove order.places(batch.runs[..i + 1])
      == order.places(batch.runs[..i])
        + range_list(0, run.size).map(row => order.place_in(run, row))
    if batch.runs.get(i + lookahead) is some(later) { @prefetch(later.first) }
    if @add_run(run, batch.ratings[done..done + run.size]) is some(row) { return done + row }
    done += run.size
  }

  none
}

// Gives each span its rating in `worst` for every hour that it has none for.
pub fn Tally.finish(take self, worst: [SpanRating]) -> Ratings {
  require worst.size == @tables.layout.span_count

  claim result.tables.is_like(old @tables)
  claim every span in 0..worst.size {
    every hour in 0..result.hour_count() {
      result.of_span(span, hour) == ((old self).of_span(span, hour) else worst[span])
    }
  }

  Tally { tables: taken, seen } = take self
  var tables = taken, filler = List<SpanRating>()
  layout = tables.layout
  proof layout.numbers_fit(layout.span_count)
  var done: Size = 0
  while seen.next_gap(done) is some((first, count)) {
    invariant every position, added in tables.added {
      (added is not none) == (position < done or seen.has(position))
    }

    invariant every span in 0..worst.size {
      every hour in 0..layout.hour_count {
        if slot(tables.added, layout, span, hour) is some(added) {
          added == ((old self).of_span(span, hour) else worst[span])
        }
      }
    }

    run = layout.run_at(first, count)
    proof layout.numbers_run(layout.span_count, run.first.span, run.first.hour, run.size)
    filler.clear()
    for i in 0..run.size { filler.push(worst[layout.order.advance(run.first, i).span]) }
    tables.add(run, filler)
    done = first + run.size
  }

  Ratings { tables }
}
