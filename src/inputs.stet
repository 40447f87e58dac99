// Reads the files that the command line names, and rates the spans. The files are read in this
// order, which decides whose mistake is named: spans, stations, out of service, weather and flows.
import cli
import io
import ./grid { Grid }
import ./hours { Hours }
import ./mistakes { BadRow, Refusal }
import ./options { Options }
import ./plan { Plan }
import ./span_forecast
import ./station_forecast { StationForecast }
import ./station_weather
import ./stations { Stations }
import ./study { Study }

pub data BadInput { message: Text }

fn read_file<T: Owned>(
  file: cli.File,
  read: fn(io.File) -> T fails BadRow | Refusal | io.Error,
) -> T {
  read(io.open(file.path())) catch e {
    message = match e {
      io.Error(error) => "{error.unquoted()}"
      BadRow(row) => "{file.text()}:{row.line}: {row.message}"
      Refusal(refusal) => "{file.text()}: {refusal.message}"
    }

    fail BadInput { message }
  }
}

// Returns none without --stations.
fn read_station_forecast(options: Options, grid: Grid, hours: Hours) -> StationForecast? {
  var stations =
    read_file(try options.stations, file => Stations.read(file.reader().read_all(), grid))
  if options.out_of_service is some(list) {
    listed = read_file(list, file => stations.read_listed(file.reader().read_all()))
    stations.leave_out(listed)
  }

  weather = read_file(options.weather, file => station_weather.load(file, stations, hours))
  StationForecast { stations, weather, hour_count: hours.count, worst: options.worst() }
}

pub fn read_study(options: Options) -> Study {
  claim if succeeds and options.flows is not none { result.checked().size > 0 }

  hours = Hours.of(options.from, options.hours)
    else fail BadInput { message: "--hours runs past the year 9999" }
  var grid = read_file(options.spans, Grid.load)
  station_forecast = read_station_forecast(options, grid, hours)
  ratings = match station_forecast {
    some(forecast) => forecast.rate(grid, options.report.detail)
    none => read_file(options.weather, file => {
      span_forecast.rate(file, grid, hours, options.worst(), options.report.detail)
    })
  }

  // A report only needs the terms to name a span's station.
  if station_forecast is none { grid.drop_terms() }
  plan = if options.flows is some(flows) {
    read_file(flows, file => Plan.load(file, grid, hours))
  } else {
    Plan.empty()
  }

  study = Study { grid, hours, ratings, plan, station_forecast }
  if options.flows is some(flows) and not study.has_flow() {
    rated = "from {hours.text(0)} to {hours.text(hours.count - 1)}"
    message = "{flows.text()}: there's no flow for any hour that's being rated, {rated}"
    fail BadInput { message }
  }

  study
}
