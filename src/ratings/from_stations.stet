// Collects ratings for station_forecast.stet. Each span is rated in turn for all of its hours, so
// there are no repeats or gaps to look for.
part of ratings

// About how many ratings the cores work out before those are added.
const block_ratings = 256 * 1024

// Collects what `rate_span` returns for each span, which is its rating for each hour.
pub inline fn Ratings.collect(
  grid: Grid,
  hour_count: Size,
  detail: Detail,
  rate_span: pure fn(Size) -> List<SpanRating>,
) -> Ratings {
  require hour_count > 0

  claim result.lines() == grid.lines and result.hour_count() == hour_count
  claim every span in 0..grid.span_count() {
    every hour in 0..hour_count { rate_span(span).get(hour) == result.of_span(span, hour) }
  }

  span_count = grid.span_count()
  layout = Layout { order: :by_span, line_count: grid.lines.size, span_count, hour_count }
  var tables = Tables.new(grid, layout, detail), done: Size = 0
  while done < span_count {
    invariant every span in 0..done {
      every hour in 0..hour_count {
        slot(tables.added, layout, span, hour) == rate_span(span).get(hour)
      }
    }

    count = min(span_count - done, block_ratings.ceil_div(hour_count))
    block = parallel.filled_by(count, i => rate_span(done + i))
    for i, ratings in block {
      invariant every span in 0..done + i {
        every hour in 0..hour_count {
          slot(tables.added, layout, span, hour) == rate_span(span).get(hour)
        }
      }

      add_next_span(edit tables, done + i, ratings)
    }

    done += count
  }

  Ratings { tables }
}

// Whether the first spans have a rating for every hour, and the rest have none.
spec fn has_first_spans(tables: Tables, count: Int) -> Bool {
  tables.layout.order is :by_span and every position, added in tables.added {
    (added is not none) == (position < count * tables.layout.hour_count)
  }
}

fn add_next_span(edit tables: Tables, span: Size, ratings: [SpanRating]) {
  require span < tables.layout.span_count, 0 < ratings.size == tables.layout.hour_count
  proved require has_first_spans(tables, span)

  spec layout = old tables.layout
  claim tables.is_like(old tables) and has_first_spans(tables, span + 1)
  claim every hour, rating in ratings { slot(tables.added, layout, span, hour) == rating }
  claim every earlier in 0..span {
    every hour in 0..ratings.size {
      slot(tables.added, layout, earlier, hour) == slot(old tables.added, layout, earlier, hour)
    }
  }

  proof tables.layout.numbers_run(tables.layout.span_count, span, 0, ratings.size)
  tables.add(Run { first: Place { span, hour: 0 }, size: ratings.size }, ratings)
}
