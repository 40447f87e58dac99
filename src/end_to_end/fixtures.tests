// The files, command lines and answers that the tests of the whole command share.
import random
import server/scenarios { CommandResult, write_file }
import ../cases { Kind }
import ../main { with_command }
import ../model
import ../samples

pub const report_header =
  "line,hour,rating_a,weakest_span,spans_missing_weather,planned_a,overloaded\n"

pub fn refusal(message: Str) -> CommandResult {
  CommandResult { exit_code: 2, stderr: "line-ratings: {message}\n" }
}

pub fn cut_off(name: Str, line: Int) -> CommandResult {
  refusal("{name}:{line}: there's no line break at the end, so the file may be cut off")
}

// North and South, from samples.tests, have gaps in their weather and their flows.
const worst = "--worst-air 40 --worst-wind 0.6 --worst-sun 1000"
pub const command = "spans.csv weather.csv --from 2027-01-07T12:00:00Z --hours 2 {worst}"
pub const weather_warning = "line-ratings: ratings with missing weather: 2 of 4\n"

pub fn with_samples(scene: fn()) {
  with_command(() => {
    write_file("spans.csv", samples.spans)
    write_file("weather.csv", samples.forecast)
    write_file("flows.csv", samples.flows)
    scene()
  })
}

// Ridge has two spans, with all of their weather and flows for two hours.
pub const ridge_spans =
  samples.spans_header + "Ridge,1-2,0,75,{samples.drake}\nRidge,2-3,90,75,{samples.drake}\n"

pub const ridge_weather = samples.weather_header
  + "Ridge,1-2,2027-07-01T12:00:00Z,30,2,90,900\n"
  + "Ridge,2-3,2027-07-01T12:00:00Z,30,2,90,900\n"
  + "Ridge,1-2,2027-07-01T13:00:00Z,32,1,90,950\n"
  + "Ridge,2-3,2027-07-01T13:00:00Z,32,1,90,950\n"

// The second flow is too high.
pub const ridge_flows =
  samples.flows_header + "Ridge,2027-07-01T12:00:00Z,600\nRidge,2027-07-01T13:00:00Z,750\n"

pub const rate_ridge = "spans.csv weather.csv --from 2027-07-01T12:00:00Z --hours 2 "
  + "--worst-air 35 --worst-wind 0.6 --worst-sun 1000"

pub fn with_ridge(scene: fn()) {
  with_command(() => {
    write_file("spans.csv", ridge_spans)
    write_file("weather.csv", ridge_weather)
    write_file("flows.csv", ridge_flows)
    scene()
  })
}

pub fn ridge_overload() -> CommandResult {
  stdout = report_header
    + "Ridge,2027-07-01T12:00:00Z,743,2-3,0,600,no\n"
    + "Ridge,2027-07-01T13:00:00Z,606,2-3,0,750,yes\n"
  CommandResult { exit_code: 1, stdout, stderr: "line-ratings: flows that are too high: 1 of 2\n" }
}

// The tests of stations add a second line to Ridge, and bring their own weather.
pub const valley_spans = "Valley,1-2,135,75,21.8,0.1194,0.00393,0.7,0.9,0.21,1.53,0.388\n"
  + "Valley,2-3,160,75,21.8,0.1194,0.00393,0.7,0.9,0.21,1.53,0.388\n"

pub const port_at_noon = "Port,2027-07-01T12:00:00Z,30,2,90,900\n"
pub const rate_stations = rate_ridge.replace("--hours 2", "--stations stations.csv")
pub const rate_outage = "{rate_stations} --out-of-service out.csv"

// `ties` and `forecast` are the rows of the stations file and the weather file.
pub fn with_stations(spans: Str, ties: Str, forecast: Str, scene: fn()) {
  with_command(() => {
    write_file("spans.csv", spans)
    write_file("stations.csv", samples.stations_header + ties)
    write_file("weather.csv", samples.station_weather_header + forecast)
    scene()
  })
}

// One of the model's cases, with each file's name and contents, and how to rate them.
pub data Trial { case: model.Case, files: List<(Text, Text)>, rate: Text }

// Tries a case without stations, one with them, and one with some out of service.
pub fn with_any_case(seed: u32, scene: fn(Trial)) {
  kind = each(Kind.all)
  var rng = random.new(seed)
  case = cases.any_case(edit rng, kind)
  files = cases.files_of(edit rng, case, kind)
  rate = "spans.csv weather.csv --flows flows.csv {kind.options} {model.options}"
  with_command(() => {
    for (name, contents) in files { write_file(name, contents) }
    scene(Trial { case, files, rate })
  })
}
