// What a run has read and rated, and which of its flows are too high.
import ./grid { Grid }
import ./hours { Hours }
import ./plan { Flow, Plan }
import ./rating { LineRating }
import ./ratings { Ratings }
import ./station_forecast { StationForecast }

pub data Study {
  grid: Grid,
  hours: Hours,
  ratings: Ratings,
  plan: Plan,
  station_forecast: StationForecast? = none,  // what the ratings came from, with --stations
} where ratings.lines() == grid.lines and ratings.hour_count() == hours.count

// Whether a line's planned flow for an hour, in either direction, is more than any of its spans'
// ratings in whole amperes.
pub spec fn Study.is_too_high(self, line: Int, hour: Int) -> Bool {
  opaque
  @grid.lines.get(line) is some(spans)
    and @plan.planned(line, hour) is some(flow)
    and any span in @ratings.of_spans(spans, hour) { flow.abs() > F64(span.milliamps() / 1000) }
}

pub spec fn hours_of(line: Int, first_hour: Int, end_hour: Int) -> List<(Int, Int)> {
  range_list(first_hour, end_hour).map(hour => (line, hour))
}

// Each hour of each of the first lines, in the order that they're reported.
pub spec fn Study.hours_of_lines(self, line_count: Int) -> List<(Int, Int)> {
  if line_count <= 0 { return [] }
  @hours_of_lines(line_count - 1) + hours_of(line_count - 1, 0, @hours.count)
}

pub spec fn Study.overloads_in(self, line_hours: [(Int, Int)]) -> List<(Int, Int)> {
  line_hours.filter(((line, hour)) => @is_too_high(line, hour))
}

// Every line and hour whose flow is too high.
pub spec fn Study.overloads(self) -> List<(Int, Int)> {
  @overloads_in(@hours_of_lines(@grid.lines.size))
}

// Every line and hour that's rated.
pub spec fn Study.rated(self) -> List<(Int, Int)> { @hours_of_lines(@grid.lines.size) }

pub spec fn Study.checked_in(self, line_hours: [(Int, Int)]) -> List<(Int, Int)> {
  line_hours.filter(((line, hour)) => @plan.planned(line, hour) is not none)
}

// Every line and hour that has a flow to check.
pub spec fn Study.checked(self) -> List<(Int, Int)> { @checked_in(@rated()) }

// What was found for one line in one hour.
pub data Finding { rating: LineRating, planned: Flow? }

pub fn Finding.is_overloaded(self) -> Bool {
  @planned is some(flow) and @rating.is_exceeded_by(flow)
}

pub spec fn Study.has_found(self, finding: Finding, line: Int, hour: Int) -> Bool {
  @grid.lines.get(line) is some(spans)
    and finding.rating.is_rating_of(@ratings.of_spans(spans, hour))
    and (finding.planned is none) == (@plan.planned(line, hour) is none)
    and finding.is_overloaded() == @is_too_high(line, hour)
}

pub inline fn Study.finding(self, line: Size, hour: Size) -> Finding {
  claim @has_found(result, line, hour)

  Finding { rating: @ratings.of_line(line, hour), planned: @plan.flow(line, hour) }
}

proof fn Study.finds_checked(self, line_count: Int) {
  claim (@checked_in(@hours_of_lines(line_count)).size > 0) == any line in 0..line_count {
    any hour in 0..@hours.count { @plan.planned(line, hour) is not none }
  }

  if line_count > 0 {
    @finds_checked(line_count - 1)
    last = line_count - 1
    prove every hour in 0..@hours.count { hours_of(last, 0, @hours.count)[hour] == (last, hour) }
  }
}

// Whether any line has a flow to check in any hour.
pub fn Study.has_flow(self) -> Bool {
  claim result == (@checked().size > 0)

  proof @finds_checked(@grid.lines.size)
  for line in 0..@grid.lines.size {
    invariant every earlier in 0..line {
      every hour in 0..@hours.count { @plan.planned(earlier, hour) is none }
    }

    for hour in 0..@hours.count {
      invariant every earlier in 0..hour { @plan.planned(line, earlier) is none }

      if @plan.flow(line, hour) is not none { return true }
    }
  }

  false
}

// Some of a line's hours.
pub data Section { line: Size, first_hour: Size, end_hour: Size }

pub spec fn hours_in(part: [Section]) -> List<(Int, Int)> {
  part.flat_map(section => hours_of(section.line, section.first_hour, section.end_hour))
}
