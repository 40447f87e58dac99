// Rates each span by whichever of its weather stations gives it the lowest rating. Many spans may
// share a station, so all of the weather is read first, and kept.
import ./grid { Grid }
import ./heat { Terms }
import ./rating { SpanRating, combined, unlimited }
import ./ratings { Ratings }
import ./series { Series }
import ./stations { Stations }
import ./tables { Detail }
import ./weather { Reading, Value, Weather }

// `weather` has a Series for each station.
pub data StationForecast {
  stations: Stations,
  weather: List<Series>,
  hour_count: Size,
  worst: Weather,
}
  where every ties in stations.ties_by_span {
    every tie in ties {
      tie.station < weather.size
        and weather[tie.station].offsets.has(tie.air_offset)
        and weather[tie.station].readings.size == hour_count
    }
  }

// The rating that each of a span's stations in service gives it in an hour. A span that has none
// gets one rating, with all of its weather missing.
pub spec fn StationForecast.given(self, terms: Terms, span: Int, hour: Int) -> List<SpanRating> {
  if not (0 <= span < @stations.ties_by_span.size and 0 <= hour < @hour_count) { return [] }
  if @stations.ties_by_span[span].is_empty() { return [heat.rate(terms, Reading.empty(), @worst)] }
  @stations.ties_by_span[span].map(tie => @weather[tie.station].rating(terms, tie, hour, @worst))
}

// The position of the first rating that none of the others is below.
spec fn first_lowest(given: [SpanRating]) -> Int? {
  given.find_where(one => every other in given { one.milliamps() <= other.milliamps() })
}

// The name of the first of a span's stations that gives it the lowest rating in an hour, if any.
pub spec fn StationForecast.limiting_cell(self, grid: Grid, span: Int, hour: Int) -> [u8] {
  opaque
  if not (0 <= span < grid.terms.span_count()) { return [] }
  first = first_lowest(@given(grid.terms.get(span), span, hour)) else return []
  tie = @stations.ties_by_span[span].get(first) else return []
  @stations.cells.get(tie.station) else []
}

// Forecasts that differ only at stations that are out of service give a span the same rating, flags
// and station.
pub proof fn out_of_service_weather_is_ignored(
  a: StationForecast,
  b: StationForecast,
  grid: Grid,
  span: Size,
  hour: Size,
) {
  require identical((a.stations, a.hour_count, a.worst), (b.stations, b.hour_count, b.worst))
  require a.weather.size == b.weather.size, span < grid.terms.span_count()
  require every station, series in a.weather {
    a.stations.out_of_service.has(station) or identical(series, b.weather[station])
  }

  spec terms = grid.terms.get(span)
  claim a.given(terms, span, hour) == b.given(terms, span, hour)
  claim a.limiting_cell(grid, span, hour) == b.limiting_cell(grid, span, hour)
}

// A span that has lost all of its stations never passes for one that has weather.
pub proof fn StationForecast.flags_span_without_stations(
  self,
  found: SpanRating,
  terms: Terms,
  span: Size,
  hour: Size,
) {
  require span < @stations.ties_by_span.size, @stations.ties_by_span[span].is_empty()
  require found.is_lowest_of(@given(terms, span, hour))

  claim every value: Value { found.missing().has(value) }
}

// Returns a span's rating for each hour.
fn StationForecast.rate_span(self, terms: Terms, span: Size) -> List<SpanRating> {
  claim result.size == @hour_count
  claim every hour, rating in result { rating.is_lowest_of(@given(terms, span, hour)) }

  if @stations.ties_by_span[span].is_empty() {
    return List.filled(@hour_count, heat.rate(terms, Reading.empty(), @worst))
  }

  var ratings = List.filled(@hour_count, unlimited)
  for done, tie in @stations.ties_by_span[span] {
    invariant every hour, rating in ratings {
      rating == combined(@given(terms, span, hour)[..done])
    }

    @weather[tie.station].limit(terms, tie, @worst, edit ratings)
  }

  ratings
}

pub fn StationForecast.rate(self, grid: Grid, detail: Detail) -> Ratings {
  require grid.terms.span_count() == grid.span_count()

  claim every span in 0..grid.span_count() {
    every hour in 0..@hour_count {
      result.of_span(span, hour).is_lowest_of(@given(grid.terms.get(span), span, hour))
    }
  }

  Ratings.collect(grid, @hour_count, detail, span => @rate_span(grid.terms.get(span), span))
}

// Returns the station that sets a span's rating, or none if it has none in service. It's worked out
// again for the rows that are printed, since keeping it would take memory for every span and hour.
pub fn StationForecast.limiting_station(self, terms: Terms, span: Size, hour: Size) -> Size? {
  require hour < @hour_count

  spec given = @given(terms, span, hour)
  claim if @stations.ties_by_span[span].is_empty() {
    result is none
  } else {
    first_lowest(given) is some(first) and result == @stations.ties_by_span[span][first].station
  }

  claim if result is some(station) { not @stations.out_of_service.has(station) }

  ties = @stations.ties_by_span[span]
  lowest = ties.find_min_by(tie => @weather[tie.station].rate(terms, tie, hour, @worst).milliamps())
    else return none
  prove every other in given { given[lowest].milliamps() <= other.milliamps() }
  prove every earlier in 0..lowest { given[lowest].milliamps() < given[earlier].milliamps() }
  prove first_lowest(given) == lowest
  ties[lowest].station
}

// That station's name, as a report has it.
pub fn StationForecast.cell(self, grid: Grid, span: Size, hour: Size) -> [u8] {
  from self
  require span < grid.terms.span_count()

  claim result == @limiting_cell(grid, span, hour)

  station = @limiting_station(grid.terms.get(span), span, hour) else return []
  @stations.cells[station]
}
