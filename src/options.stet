// The command line. The comments on Options and its fields are the text of --help.
import cli
import time { Timestamp }
import ./report { Report }
import ./weather { AirCelsius, Sunshine, Weather, WindAngle, WindSpeed }

pub type HourCount = Int where it >= 1

// Rates overhead power lines for each hour of a forecast, and names each one's weakest span.
pub data Options {
  spans: cli.File,
  weather: cli.File,
  stations: cli.File?,           // each span's weather stations, if WEATHER goes by station
  out_of_service: cli.File?,     // the stations to leave out
  flows: cli.File?,              // the planned flows to check against the ratings
  report: Report = :lines,       // what to print
  from: Timestamp,               // when the first hour starts, such as 2027-01-07T12:00:00Z
  hours: HourCount = 24,         // how many hours to rate
  worst_air: AirCelsius,         // for missing weather: the air's temperature, in °C
  worst_wind: WindSpeed,         // for missing weather: the wind's speed, in m/s
  worst_angle: WindAngle = 0.0,  // for missing weather: the degrees between the wind and a span
  worst_sun: Sunshine,           // for missing weather: the sunshine, in W/m²
}
  where report is not :overloads or flows is not none, "--report overloads needs --flows",
    out_of_service is none or stations is not none, "--out-of-service needs --stations"

pub Options is cli.Cli {
  spans as "SPANS", weather as "WEATHER", from as "--from TIME", report as "--report"
}

pub fn Options.worst(self) -> Weather {
  Weather { air: @worst_air, wind: @worst_wind, angle: @worst_angle, sun: @worst_sun }
}

// Prints the help, or what's wrong with the command line, and returns the exit code. Scripts take 0
// to mean safe, so `-h 2` mustn't pass for `--hours 2`.
pub fn report_usage(error: cli.Error) -> u8 {
  words = Env.args()
  help_at = words.find_where(word => word == "-h" or word == "--help") else words.size
  options_end = words.find_where(word => word == "--") else words.size
  asks_for_help = error.reason is :help or help_at < options_end
  if asks_for_help and not (words.size == 1 and help_at == 0) {
    return cli.report(cli.invalid("line-ratings", "-h or --help has to be given alone"))
  }

  cli.report(error)
}
