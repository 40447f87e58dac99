// Counts what a Study found, for the warnings and the exit code.
import ./station_forecast { StationForecast }
import ./stations { Stations }
import ./study { Study, hours_of }

// These are all 0 without --stations.
pub data StationCounts {
  total: Int = 0,
  out_of_service: Int = 0,
  in_service: Int = 0,
  without_weather: Int = 0,  // in service with no row for any rated hour, so perhaps misspelled
}

fn StationCounts.of(forecast: StationForecast) -> StationCounts {
  Stations { by_name, out_of_service, .. } = forecast.stations
  in_service = by_name.values().filter(station => not out_of_service.has(station))
  StationCounts {
    total: by_name.size,
    out_of_service: out_of_service.size,
    in_service: in_service.size,
    without_weather: in_service.count(station => forecast.weather[station].has_no_rows()),
  }
}

pub data Summary {
  station_counts: StationCounts,
  skipped_flows: Int,  // those for hours that aren't being rated

  // Counts of hourly ratings, of which each line has one for each hour.
  ratings: Int = 0,
  missing_weather: Int = 0,
  planned: Int = 0,
  overloaded: Int = 0,
}

pub fn Summary.of(study: Study) -> Summary {
  claim result.overloaded == study.overloads().size
  claim result.ratings == study.rated().size and result.planned == study.checked().size

  station_counts = study.station_forecast.map(StationCounts.of) else StationCounts {}
  var summary = Summary { station_counts, skipped_flows: study.plan.skipped_count }
  for line in 0..study.grid.lines.size {
    invariant summary.overloaded == study.overloads_in(study.hours_of_lines(line)).size
    invariant summary.ratings == study.hours_of_lines(line).size
    invariant summary.planned == study.checked_in(study.hours_of_lines(line)).size

    for hour in 0..study.hours.count {
      invariant summary.overloaded
        == study.overloads_in(study.hours_of_lines(line)).size
          + study.overloads_in(hours_of(line, 0, hour)).size
      invariant summary.ratings == study.hours_of_lines(line).size + hour
      invariant summary.planned
        == study.checked_in(study.hours_of_lines(line)).size
          + study.checked_in(hours_of(line, 0, hour)).size

      prove hours_of(line, 0, hour + 1) == hours_of(line, 0, hour) + [(line, hour)]
      finding = study.finding(line, hour)
      summary.ratings += 1
      summary.missing_weather += Int(finding.rating.spans_missing_weather > 0)
      summary.planned += Int(finding.planned is not none)
      summary.overloaded += Int(finding.is_overloaded())
    }
  }

  summary
}
