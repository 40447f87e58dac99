// The ratings of every line, and perhaps of every span, for every hour. Each kind of weather has a
// part that collects them: `Tally` for weather by span, and `Ratings.collect` for that by station.
part ratings/from_spans, ratings/from_stations

import parallel
import ./batch { Batch, Setup }
import ./grid { Grid, Line }
import ./layout { Layout }
import ./rating { LineRating, SpanRating, unrated }
import ./runs { Place, Run, lookahead }
import ./seen { Seen }
import ./tables { Detail, Tables, slot }

// A rating for every span and hour.
pub type Ratings { tables: Tables }
  claim every added in @tables.added { added is not none }

pub spec fn Ratings.of_span(self, span: Int, hour: Int) -> SpanRating {
  slot(@tables.added, @tables.layout, span, hour) else unrated
}

// The ratings of a line's spans in an hour.
pub spec fn Ratings.of_spans(self, line: Line, hour: Int) -> List<SpanRating> {
  range_list(line.first, line.end).map(span => @of_span(span, hour))
}

pub fn Ratings.lines(self) -> [Line] { @tables.grid_lines }
pub fn Ratings.hour_count(self) -> Size { @tables.layout.hour_count }

pub fn Ratings.of_line(self, line: Size, hour: Size) -> LineRating {
  require line < @lines().size, hour < @hour_count()

  // It's the lowest of exactly this line's spans in this hour, and counts each that's flagged once.
  claim result.is_rating_of(@of_spans(@lines()[line], hour))

  proof @tables.layout.numbers_fit(@tables.layout.span_count)
  cell = @tables.layout.cell(line, hour)
  prove @tables.lines.added[cell].map(span => span else unrated) == @of_spans(@lines()[line], hour)
  @tables.lines.get(cell)
}

// Some spans' ratings for some hours. Each span or hour is its step further on in the list.
pub data Excerpt { ratings: List<SpanRating>, span_step: Size, hour_step: Size }

pub fn Ratings.excerpt(self, first: Place, span_count: Size, hour_count: Size) -> Excerpt {
  require first.span + span_count <= @tables.layout.span_count
  require 0 <= first.hour <= @hour_count() - hour_count

  // These are the ratings that the lines' were taken from.
  claim every span in 0..span_count {
    every hour in 0..hour_count {
      result.ratings.get(span * result.span_step + hour * result.hour_step)
        == @of_span(first.span + span, first.hour + hour)
    }
  }

  spans = @tables.spans else panic("the spans' ratings were kept")
  layout = @tables.layout
  proof layout.numbers_step(first.span, first.hour, span_count, hour_count)
  position = layout.position(first)
  match layout.order {
    :by_hour => Excerpt {
      ratings: spans.load(position, span_count, layout.span_count, hour_count),
      span_step: 1,
      hour_step: span_count,
    }
    :by_span => Excerpt {
      ratings: spans.load(position, hour_count, layout.hour_count, span_count),
      span_step: hour_count,
      hour_step: 1,
    }
  }
}
