// Prints a run's counts to standard error, so that they're seen whichever report was asked for.
import unix { Stderr }
import ./summary { Summary }

pub type LostWarning {}

// Unlike Log.line, this fails if the line can't be written.
fn warn(message: Str) {
  if Stderr.write("line-ratings: {message}\n") is not :done { fail LostWarning {} }
}

pub spec fn has_warned(message: Str) -> Bool {
  any Stderr.write(bytes) returned :done { bytes == "line-ratings: {message}\n".bytes }
}

pub spec fn has_lost_warning() -> Bool { Stderr.write returned :failed(_) }

// Prints each count that's above 0, in this order.
pub fn print(summary: Summary, has_flows_file: Bool) {
  claim if succeeds and summary.overloaded > 0 {
    message = "flows that are too high: {summary.overloaded} of {summary.planned}"
    last Stderr.write(bytes) returned :done and bytes == "line-ratings: {message}\n".bytes
  }

  claim if succeeds and has_flows_file and summary.planned < summary.ratings {
    (rated, checked) = (summary.ratings, summary.planned)
    has_warned("ratings with no planned flow: {rated - checked} of {rated}")
  }

  counts = summary.station_counts
  if counts.without_weather > 0 {
    warn("stations with no weather: {counts.without_weather} of {counts.in_service}")
  }

  if counts.out_of_service > 0 {
    warn("stations out of service: {counts.out_of_service} of {counts.total}")
  }

  if summary.missing_weather > 0 {
    warn("ratings with missing weather: {summary.missing_weather} of {summary.ratings}")
  }

  if summary.skipped_flows > 0 {
    warn("flows not checked, as their hours weren't rated: {summary.skipped_flows}")
  }

  unplanned = summary.ratings - summary.planned
  if has_flows_file and unplanned > 0 {
    warn("ratings with no planned flow: {unplanned} of {summary.ratings}")
  }

  if summary.overloaded > 0 {
    warn("flows that are too high: {summary.overloaded} of {summary.planned}")
  }
}
