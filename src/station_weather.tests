import system { FakeDisk }
import ./grid { Grid }
import ./samples { station_weather_header }

with Fs, Disk, FileInfo, FileControl = FakeDisk.new()

// Hill's offsets are 15 and -10. Farm's is 0, as South's only span replaces its line's.
const ties = samples.stations_header
  + "North,,Hill,1,15\nNorth,2-3,Hill,1,-10\nSouth,,Farm,1,20\nSouth,1-2,Farm,1,0\n"

const no_weather = "NaN NaN NaN NaN"

// Returns Hill's readings for the two hours, and then Farm's.
fn load_in_pieces(text: Str, piece_bytes: Size) -> List<Text> {
  io.save("weather.csv", station_weather_header + text)
  stations = Stations.read(ties, Grid.read(samples.spans))
  load(io.open("weather.csv"), stations, samples.two_hours(), piece_bytes)
    .flat_map(series => series.readings)
    .map(reading => "{reading.air} {reading.wind} {reading.direction} {reading.sun}")
}

// Tries pieces of one row, of a few rows and of the whole file.
fn load_rows(text: Str) -> List<Text> { load_in_pieces(text, each(0, 50, 10_000)) }

test "each row goes to its own station and hour, and the rest have no weather" {
  expect load_rows("Farm,2027-01-07T13:00:00+01:00,70,,3,4\n Hill ,2027-01-07T13:00:00Z,5,6,7,8\n")
    == [no_weather, "5 6 7 8", "70 NaN 3 4", no_weather]
}

test "rows for other stations and hours are skipped, even if they're repeated or would be too hot" {
  row = each("", "Port,2027-01-07T12:00:00Z,70,0,0,0\n", "Hill,2027-01-07T14:00:00Z,70,0,0,0\n")
  expect load_rows(row.repeat(2)).all(reading => reading == no_weather)
}

const at_the_limits = "Hill,2027-01-07T12:00:00Z,55,0,0,0\n\nFarm,2027-01-07T12:00:00Z,,,,\n"

test "a mistake in a row is refused with its line, even if its station isn't used" {
  (row, message) = each(
    ("Farm,2027-01-07T13:00:00+01:00,5,4,0,0\n", "this station already has a row for this hour"),
    (
      "Hill,2027-01-07T13:00:00Z,55.1,,,\n",
      "air_c: must be from -100 to 70 after a span's offset of 15 is added",
    ),
    (
      "Hill,2027-01-07T13:00:00Z,-90.1,,,\n",
      "air_c: must be from -100 to 70 after a span's offset of -10 is added",
    ),
    (",2027-01-07T13:00:00Z,5,4,0,0\n", "station: can't be blank"),
    ("Port,2030-01-07T13:00:00Z,-999,4,0,0\n", "air_c: must be from -100 to 70"),
    ("Port,2027-01-07T13:00:00Z,5,4,0,NaN\n", "sun_w_m2: must be from 0 to 2500"),
    (
      "Port,2027-01-07T12:30:00Z,5,4,0,0\n",
      "hour: must be a whole number of hours from 2027-01-07T12:00:00Z",
    ),
    (
      "Port,2027-01-07T13:00:00Z,5,4,0,0",
      "there's no line break at the end, so the file may be cut off",
    ),
  )

  expect load_rows(at_the_limits + row) fails BadRow(bad) and bad == BadRow { line: 5, message }
}

test "rounding refuses no air that an offset takes just to the end of its range" {
  for hundredths in 1..=2000 {
    for (end, sign) in [(7000, 1), (-10_000, -1)] {
      allows = [0, 1].map(beyond => {
        air = F64(end + sign * (beyond - hundredths)) / 100.0
        Reading.of(air, none, none, none).allows(F64(sign * hundredths) / 100.0)
      })

      expect allows == [true, false]
    }
  }
}

test "cores that finish in any order give the same weather, and find the same repeated row" {
  whole = load_in_pieces(at_the_limits, 10_000)
  simulate(only: [], () => {
    expect load_in_pieces(at_the_limits, 0) == whole
    expect load_in_pieces(at_the_limits.repeat(3), 0) fails BadRow { line: 5, .. }
  })
}
