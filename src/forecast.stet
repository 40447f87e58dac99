// Reads the weather file, and rates each span in the weather that it gives.
import csv
import time { Timestamp }
import ./grid { Grid }
import ./heat { Exposure }
import ./hours { Hours }
import ./rating { SpanRating }
import ./ratings { Ratings }
import ./rows { BadRow }
import ./weather { AirCelsius, Bearing, Missing, Reading, Sunshine, Weather, WindSpeed }

data WeatherRow {
  line: Text,
  span: Text,
  hour: Timestamp,
  air_c: AirCelsius?,
  wind_m_s: WindSpeed?,
  wind_from_deg: Bearing?,
  sun_w_m2: Sunshine?,
}

WeatherRow is csv.Csv

// A row for an hour that's being rated. `span` and `hour` are positions in the Grid and the Hours.
data Entry { line_number: Int, span: Size, hour: Size, reading: Reading }

fn read_entries(file: [u8], grid: Grid, hours: Hours) -> List<Entry> {
  var entries = List<Entry>()
  rows.each_record<WeatherRow>(file, (row, line_number) => {
    span = grid.find_span(row.line, row.span)
    hour = hours.find(row.hour) else return
    reading = Reading {
      air: row.air_c,
      wind: row.wind_m_s,
      direction: row.wind_from_deg,
      sun: row.sun_w_m2,
    }

    entries.push(Entry { line_number, span, hour, reading })
  })

  entries
}

fn rate_entries(entries: [Entry], grid: Grid, worst: Weather) -> List<SpanRating> {
  var exposures = List<Exposure>(), gaps = List<Missing>()
  for entry in entries {
    (weather, missing) = entry.reading.complete(grid.spans[entry.span].bearing, worst)
    exposures.push(Exposure { span: entry.span, weather })
    gaps.push(missing)
  }

  milliamps = heat.ratings(grid.terms, exposures)
  List.filled_by(entries.size, i => SpanRating { milliamps: milliamps[i], missing: gaps[i] })
}

// A span that has no row for an hour is rated as if it had a row of empty cells.
fn without_weather(grid: Grid, hours: Hours, worst: Weather) -> Ratings {
  empty_rows = List.filled_by(grid.spans.size, span => {
    Entry { line_number: 0, span, hour: 0, reading: Reading {} }
  })

  Ratings.new(rate_entries(empty_rows, grid, worst), hours.count)
}

// The rows may be in any order.
pub fn rate(file: [u8], grid: Grid, hours: Hours, worst: Weather) -> Ratings {
  var all_ratings = without_weather(grid, hours, worst)
  entries = read_entries(file, grid, hours)
  for i, span_rating in rate_entries(entries, grid, worst) {
    entry = entries[i]
    if not all_ratings.record(entry.hour, entry.span, span_rating) {
      fail BadRow { line: entry.line_number, message: "this span already has a row for this hour" }
    }
  }

  all_ratings
}
