// The line-ratings command. README.md describes its files and its reports.
import cli
import io
import system
import tasks { Exit }
import time { Timestamp }
import unix { Stderr }
import ./forecast
import ./grid { Grid }
import ./hours { Hours }
import ./mistakes { BadRow, Refusal }
import ./plan { Plan }
import ./report { Report }
import ./station_forecast { StationForecast }
import ./station_weather
import ./stations { Stations }
import ./study { Study }
import ./summary { Summary }
import ./warnings { has_lost_warning, has_warned }
import ./weather { AirCelsius, Sunshine, Weather, WindAngle, WindSpeed }

type HourCount = Int where it >= 1

// Rates overhead power lines for each hour of a forecast, and names each one's weakest span.
data Options {
  spans: cli.File,
  weather: cli.File,
  stations: cli.File?,           // each span's weather stations, if WEATHER goes by station
  out_of_service: cli.File?,     // the stations to leave out
  flows: cli.File?,              // the planned flows to check against the ratings
  report: Report = :lines,       // what to print
  from: Timestamp,               // when the first hour starts, such as 2027-01-07T12:00:00Z
  hours: HourCount = 24,         // how many hours to rate
  worst_air: AirCelsius,         // for missing weather: the air's temperature, in °C
  worst_wind: WindSpeed,         // for missing weather: the wind's speed, in m/s
  worst_angle: WindAngle = 0.0,  // for missing weather: the degrees between the wind and a span
  worst_sun: Sunshine,           // for missing weather: the sunshine, in W/m²
}
  where report is not :overloads or flows is not none, "--report overloads needs --flows",
    out_of_service is none or stations is not none, "--out-of-service needs --stations"

Options is cli.Cli {
  spans as "SPANS", weather as "WEATHER", from as "--from TIME", report as "--report"
}

fn Options.worst(self) -> Weather {
  Weather { air: @worst_air, wind: @worst_wind, angle: @worst_angle, sun: @worst_sun }
}

// Prints the help, or what's wrong with the command line, and returns the exit code. Scripts take 0
// to mean safe, so `-h 2` mustn't pass for `--hours 2`.
fn report_usage(error: cli.Error) -> u8 {
  words = Env.args()
  help_at = words.find_where(word => word == "-h" or word == "--help") else words.size
  options_end = words.find_where(word => word == "--") else words.size
  asks_for_help = error.reason is :help or help_at < options_end
  if asks_for_help and not (words.size == 1 and help_at == 0) {
    return cli.report(cli.invalid("line-ratings", "-h or --help has to be given alone"))
  }

  cli.report(error)
}

data BadInput { message: Text }

fn read_file<T: Owned>(
  file: cli.File,
  read: fn(io.File) -> T fails BadRow | Refusal | io.Error,
) -> T {
  read(io.open(file.path())) catch e {
    message = match e {
      io.Error(error) => "{error.unquoted()}"
      BadRow(row) => "{file.text()}:{row.line}: {row.message}"
      Refusal(refusal) => "{file.text()}: {refusal.message}"
    }

    fail BadInput { message }
  }
}

// Returns none without --stations.
fn read_station_forecast(options: Options, grid: Grid, hours: Hours) -> StationForecast? {
  var stations =
    read_file(try options.stations, file => Stations.read(file.reader().read_all(), grid))
  if options.out_of_service is some(list) {
    listed = read_file(list, file => stations.read_listed(file.reader().read_all()))
    stations.leave_out(listed)
  }

  by_station = read_file(options.weather, file => station_weather.load(file, stations, hours))
  StationForecast { stations, weather: by_station, hour_count: hours.count, worst: options.worst() }
}

fn read_study(options: Options) -> Study {
  claim if succeeds and options.flows is not none { result.checked().size > 0 }

  hours = Hours.of(options.from, options.hours)
    else fail BadInput { message: "--hours runs past the year 9999" }
  var grid = read_file(options.spans, Grid.load)
  by_station = read_station_forecast(options, grid, hours)
  ratings = match by_station {
    some(stations) => stations.rate(grid, options.report.detail)
    none => read_file(options.weather, file => {
      forecast.rate(file, grid, hours, options.worst(), options.report.detail)
    })
  }

  // A report only needs the terms to name a span's station.
  if by_station is none { grid.drop_terms() }
  plan = if options.flows is some(flows) {
    read_file(flows, file => Plan.load(file, grid, hours))
  } else {
    Plan.empty()
  }

  study = Study { grid, hours, ratings, plan, by_station }
  if options.flows is some(flows) and not study.has_flow() {
    rated = "from {hours.text(0)} to {hours.text(hours.count - 1)}"
    message = "{flows.text()}: there's no flow for any hour that's being rated, {rated}"
    fail BadInput { message }
  }

  study
}

fn main() -> u8 {
  // Input that's refused prints no ratings.
  claim never uses Stdout except [cli.read, cli.report, report.print]
  claim if read_study failed _ { result == 2 and report.print never called }

  // A report that's incomplete never passes for one that's whole.
  claim if report.print failed _ { result is 3 | 141 }

  // Nor does a run that prints no report, unless it asks for help and nothing else. Quitting would
  // get past every claim on the result.
  claim Exit.quit never called
  claim if result is 0 | 1 {
    report.print returned _
      or any Env.args() returned words {
        words.size == 1 and (words[0] == "-h" or words[0] == "--help")
      }
  }

  // A run that ends with 0 or 1 has lost nothing from standard error. Log wouldn't say if it had.
  claim if result is 0 | 1 {
    Log.line never called
      and Log.record never called
      and every Stderr.write(_) returned outcome { outcome is :done }
  }

  // The exit code and the count on standard error go by the overloads of the Study that's printed.
  claim every report.print(study, _) returned _ {
    result == if has_lost_warning() { 3 } else { Int(study.overloads().size > 0) }
  }

  claim after report.print(study, _) returned _ {
    has_lost_warning()
      or any warnings.print(summary, _) returned _ { summary.overloaded == study.overloads().size }
  }

  // With --flows, a run that ends with 0 or 1 has checked a flow, and has said how many ratings had
  // none to check, if any.
  claim every read_study(options) returned study {
    if result is 0 | 1 and options.flows is not none { study.checked().size > 0 }
  }

  claim after read_study(options) returned study {
    (rated, checked) = (study.rated().size, study.checked().size)
    if result is 0 | 1 and options.flows is not none and checked < rated {
      has_warned("ratings with no planned flow: {rated - checked} of {rated}")
    }
  }

  options = cli.read<Options>("line-ratings", reject_repeats: true, prints_help: false) catch e {
    return report_usage(e)
  }

  study = read_study(options) catch e {
    return io.report(2, "line-ratings: {system.unquoted_line(e.message)}")
  }

  report.print(study, options.report) catch e {
    // As after `| head`. A C program would be ended by SIGPIPE, which a shell reports as 141.
    if e.reason is :closed { return 141 }
    return io.report(3, "line-ratings: the report is incomplete: {e}")
  }

  summary = Summary.of(study)
  warnings.print(summary, options.flows is not none) catch _ { return 3 }
  if summary.overloaded > 0 { 1 } else { 0 }
}
