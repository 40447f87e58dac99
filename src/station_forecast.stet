// Rates each span by whichever of its weather stations gives it the lowest rating.
import ./grid { Grid }
import ./heat { Terms }
import ./rating { SpanRating, unlimited }
import ./ratings { Ratings }
import ./series { Series }
import ./stations { Stations }
import ./tables { Detail }
import ./weather { Weather }

// `weather` has a Series for each station.
pub data StationForecast {
  stations: Stations,
  weather: List<Series>,
  hour_count: Size,
  worst: Weather,
}
  where every ties in stations.ties_by_span {
    every tie in ties {
      tie.station < weather.size
        and weather[tie.station].offsets.has(tie.air_offset)
        and weather[tie.station].readings.size == hour_count
    }
  }

// Returns a span's rating for each hour.
fn StationForecast.rate_span(self, terms: Terms, span: Size) -> List<SpanRating> {
  var ratings = List.filled(@hour_count, unlimited)
  for tie in @stations.ties_by_span[span] {
    @weather[tie.station].limit(terms, tie, @worst, edit ratings)
  }

  ratings
}

pub fn StationForecast.rate(self, grid: Grid, detail: Detail) -> Ratings {
  Ratings.collect(grid, @hour_count, detail, span => @rate_span(grid.terms.get(span), span))
}

// Returns the station that sets a span's rating. It's worked out again for the rows that are
// printed, since keeping it would take memory for every span and hour.
pub fn StationForecast.limiting_station(self, terms: Terms, span: Size, hour: Size) -> Size {
  require hour < @hour_count

  lowest = @stations.ties_by_span[span].min_by(
    tie => @weather[tie.station].rate(terms, tie, hour, @worst).milliamps()
  ) else panic("every span has a station")
  lowest.station
}

// That station's name, as a report has it.
pub fn StationForecast.cell(self, grid: Grid, span: Size, hour: Size) -> [u8] {
  from self

  @stations.cells[@limiting_station(grid.terms.get(span), span, hour)]
}
