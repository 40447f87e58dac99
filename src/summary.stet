// Counts what a Study found, for the warnings and the exit code.
import ./study { Study, hours_of }

// Counts of hourly ratings, of which each line has one for each hour.
pub data Summary {
  ratings: Int = 0,
  missing_weather: Int = 0,
  planned: Int = 0,
  overloaded: Int = 0,
}

pub fn Summary.of(study: Study) -> Summary {
  claim result.overloaded == study.overloads().size
  claim result.ratings == study.rated().size and result.planned == study.checked().size

  var summary = Summary {}
  for line in 0..study.grid.lines.size {
    invariant summary.overloaded == study.overloads_in(study.hours_of_lines(line)).size
    invariant summary.ratings == study.hours_of_lines(line).size
    invariant summary.planned == study.checked_in(study.hours_of_lines(line)).size

    for hour in 0..study.hours.count {
      invariant summary.overloaded
        == study.overloads_in(study.hours_of_lines(line)).size
          + study.overloads_in(hours_of(line, 0, hour)).size
      invariant summary.ratings == study.hours_of_lines(line).size + hour
      invariant summary.planned
        == study.checked_in(study.hours_of_lines(line)).size
          + study.checked_in(hours_of(line, 0, hour)).size

      prove hours_of(line, 0, hour + 1) == hours_of(line, 0, hour) + [(line, hour)]
      finding = study.finding(line, hour)
      summary.ratings += 1
      summary.missing_weather += Int(finding.rating.spans_missing_weather > 0)
      summary.planned += Int(finding.planned is not none)
      summary.overloaded += Int(finding.is_overloaded())
    }
  }

  summary
}
