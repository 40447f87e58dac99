import io
import random
import system { FakeDisk }
import time { Timestamp }
import ./hours { Hours }
import ./runs { Place }
import ./samples { station_weather_header, stations_header }
import ./span_forecast
import ./station_weather
import ./weather { Missing, Value }

with Fs, Disk, FileInfo, FileControl = FakeDisk.new()

// Enough for several vectors, and some hours after them.
const hour_count = 37

const span_keys = ["North,1-2", "North,2-3", "South,1-2"]

fn many_hours() -> Hours {
  noon = Timestamp.read("2027-01-07T12:00:00Z") else panic("that's a time")
  Hours.of(noon, hour_count) else panic("they fit")
}

// `left_out` has the positions of the stations that are out of service.
fn forecast_of(ties: Str, weather_rows: Str, left_out: [Size] = []) -> StationForecast {
  io.save("weather.csv", station_weather_header + weather_rows)
  var stations = Stations.read(stations_header + ties, Grid.read(samples.spans))
  stations.leave_out(Set.of(left_out))
  weather = station_weather.load(io.open("weather.csv"), stations, many_hours())
  StationForecast { stations, weather, hour_count, worst: samples.worst }
}

// Each span's ratings, for one hour after another.
fn listed(ratings: Ratings) -> List<SpanRating> {
  [0, 1, 2].flat_map(span => ratings.excerpt(Place { span, hour: 0 }, 1, hour_count).ratings)
}

fn ratings_of(ties: Str, weather_rows: Str, left_out: [Size] = []) -> List<SpanRating> {
  listed(forecast_of(ties, weather_rows, left_out).rate(Grid.read(samples.spans), :spans))
}

// Rows from the hour on, with some values and some whole rows missing.
fn any_weather(edit rng: random.Rng) -> List<Text> {
  var rows = List<Text>()
  for hour in 0..hour_count {
    cells = [50, 8, 360, 1100].map(most => {
      if rng.below(12) == 0 { "" } else { "{F64(rng.below(10 * most + 1)) / 10.0}" }
    })

    if rng.below(12) > 0 { rows.push("{many_hours().text(hour)},{cells.join(",")}\n") }
  }

  rows
}

test "the lowest station sets the rating, and another's gap is flagged" {
  ties = "North,,Hill,1,0\nNorth,,Farm,0.5,1\nSouth,,Farm,1,0\n"
  rows = "Hill,2027-01-07T12:00:00Z,5,30,270,\nFarm,2027-01-07T12:00:00Z,4,8,270,300\n"

  // Farm's weather becomes that of the sample forecast.
  expect ratings_of(ties, rows)[0] == SpanRating.of(2_010_472, Missing.of([:sun]))

  // An hour later they both have the worst case, so the first is named.
  terms = Grid.read(samples.spans).terms.get(0)
  expect [0, 1].map(hour => forecast_of(ties, rows).limiting_station(terms, 0, hour)) == [1, 0]
}

test "adding a station never raises a rating or hides a gap" (seed: u32) {
  var rng = random.new(seed), ties = "", rows = "", each_alone = List<List<SpanRating>>()
  for station in ["Hill", "Farm", "Port"] {
    tie = "{station},{rng.float()},{rng.below(41) - 20}"
    added = "North,,{tie}\nSouth,,{tie}\n"
    ties += added
    for row in any_weather(edit rng) { rows += "{station},{row}" }
    each_alone.push(ratings_of(added, rows))
    for i, rating in ratings_of(ties, rows) {
      expect rating.milliamps() == each_alone.map(alone => alone[i].milliamps()).min()
      for value in Value.all {
        expect rating.missing().has(value) == each_alone.any(alone => alone[i].missing().has(value))
      }
    }
  }
}

test "one plain station for each span gives the ratings of weather that goes by span" (seed: u32) {
  var rng = random.new(seed), ties = "", by_station = "", by_span: Text = samples.weather_header
  for station, key in span_keys {
    ties += "{key},{station},1,0\n"
    for row in any_weather(edit rng) {
      by_station += "{station},{row}"
      by_span += "{key},{row}"
    }
  }

  io.save("by_span.csv", by_span)
  grid = Grid.read(samples.spans)
  expected = span_forecast.rate(io.open("by_span.csv"), grid, many_hours(), samples.worst, :spans)
  expect ratings_of(ties, by_station) == listed(expected)
}

test "leaving out a station gives the ratings of a stations file without it" (seed: u32) {
  var rng = random.new(seed), ties = List<Text>(), rows = ""
  for station in ["Hill", "Farm", "Port"] {
    lines = ["North,", "North,2-3", "South,"].map(
      key => "{key},{station},{rng.float()},{rng.below(41) - 20}\n"
    )
    ties.push(lines.join(""))
    for row in any_weather(edit rng) { rows += "{station},{row}" }
  }

  for left_out in 0..ties.size {
    others = ties[..left_out].join("") + ties[left_out + 1..].join("")
    expect ratings_of(ties.join(""), rows, [left_out]) == ratings_of(others, rows)
  }
}

test "a span with no station in service has the worst case, is flagged, and names none" {
  ties = "North,,Farm,1,0\nSouth,,Hill,0.1,20\n"
  rows = "Hill,2027-01-07T12:00:00Z,5,30,270,0\n"
  expect ratings_of(ties, rows, [1])[2 * hour_count..]
    == List.filled(hour_count, SpanRating.of(473_349, Missing.of(Value.all)))
  expect forecast_of(ties, rows, [1]).cell(Grid.read(samples.spans), 2, 0).is_empty()
}
