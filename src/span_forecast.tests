import system { FakeDisk }
import ./rating { LineRating, SpanRating }
import ./runs { Place }
import ./samples { weather_header }
import ./weather { Missing, Value }

with Fs, Disk, FileInfo, FileControl = FakeDisk.new()

// A row for each hour, with a rating for each span.
type ByHour = List<List<SpanRating>>

fn rate_in_pieces(file: [u8], piece_bytes: Size) -> ByHour {
  io.save("weather.csv", file)
  grid = Grid.read(samples.spans)
  hours = samples.two_hours()
  rated = rate(io.open("weather.csv"), grid, hours, samples.worst, :spans, piece_bytes)
  all = rated.excerpt(Place { span: 0, hour: 0 }, 3, 2)
  List.filled_by(2, hour => {
    List.filled_by(3, span => all.ratings[span * all.span_step + hour * all.hour_step])
  })
}

// Tries pieces of one row, of a few rows and of the whole file.
fn rate_sample(file: [u8]) -> ByHour { rate_in_pieces(file, each(0, 100, 10_000)) }

fn amps(row: [SpanRating]) -> List<Int> { row.map(span => Int(span.milliamps() / 1000)) }

// The amperes were worked out from the formulas by a separate program.
test "each span is rated in its own weather, and a gap is flagged" {
  by_hour = rate_sample(samples.forecast)
  expect amps(by_hour[0]) == [2010, 1369, 1159]
  expect amps(by_hour[1]) == [1212, 1728, 473]
  expect by_hour[0][2].missing() == Missing.of([:wind])
  expect by_hour[1][2].missing() == Missing.of(Value.all)
  expect by_hour.sum(row => row.count(span => span.missing().is_any())) == 2
}

test "no row, an empty row and a row for another hour all mean the worst case" {
  row = each("South,1-2,2027-01-07T12:00:00Z,,,,", "South,1-2,2027-01-07T14:00:00Z,0,9,0,0")
  expect rate_sample("{weather_header}{row}\n") == rate_sample(weather_header)
}

test "a mistake in a row is refused with its line" {
  (row, message) = each(
    ("West,1-2,2027-01-07T13:00:00Z,5,4,0,0", "there's no line named West"),
    ("South,2-3,2027-01-07T13:00:00Z,5,4,0,0", "line South has no span named 2-3"),
    ("South,1-2,2027-01-07T13:00:00Z,-999,4,0,0", "air_c: must be from -100 to 70"),
    ("South,1-2,2030-01-07T13:00:00Z,278,4,0,0", "air_c: must be from -100 to 70"),
    ("South,1-2,2027-01-07T13:00:00Z,5,-1,0,0", "wind_m_s: must be from 0 to 150"),
    ("South,1-2,2027-01-07T13:00:00Z,5,4,999,0", "wind_from_deg: must be from 0 to 360"),
    ("South,1-2,2027-01-07T13:00:00Z,5,4,0,NaN", "sun_w_m2: must be from 0 to 2500"),
    ("South,1-2,2027-01-07T13:00:00Z,5,calm,0,0", "wind_m_s: must be a number"),
    (
      "South,1-2,2027-01-07T13:00:00,5,4,0,0",
      "hour: must be a date and time, such as 2026-01-02T03:04:05Z",
    ),
    ("South,1-2,2027-01-07T13:00:00+01:00,,,,", "this span already has a row for this hour"),
    (
      "South,1-2,2027-01-07T12:30:00Z,5,4,0,0",
      "hour: must be a whole number of hours from 2027-01-07T12:00:00Z",
    ),
  )

  expect rate_sample("{samples.forecast}{row}\n") fails BadRow(bad)
    and bad == BadRow { line: 7, message }
}

const awkward = "\u{feff}\r\n\n\"a,note\",{weather_header}"
  + "\"two,\"\"quotes\"\"\",North,1-2,2027-01-07T12:00:00Z,5,4,270,300\r\n\n"
  + ",South,\"1-2\",2027-01-07T13:00:00Z,5,4,270,300\n"

test "it doesn't matter where a file is cut, even inside quotes" {
  whole = rate_in_pieces(awkward, 10_000)
  expect whole.sum(row => row.count(span => not span.missing().is_any())) == 2
  for piece_bytes in 0..awkward.size {
    expect rate_in_pieces(awkward, piece_bytes) == whole
    expect rate_in_pieces(awkward + ",West,,,,,,\n", piece_bytes) fails BadRow { line: 7, .. }
  }
}

test "a cell with a line break is refused at its row, wherever the file is cut" {
  row = "North,2-3,2027-01-07T12:00:00Z,5,4,270,300\n"
  (file, line) = each(
    (awkward.replace("a,note", "a\nnote"), 3),
    (awkward + "\"two\n\"\"lines\"\"\",{row}", 7),
    (awkward + "\",{row},{row}\",{row}", 7),
  )

  for piece_bytes in 0..=file.size {
    expect rate_in_pieces(file, piece_bytes) fails BadRow(bad)
      and bad == BadRow { line, message: "a cell has a line break" }
  }
}

test "a file that's cut off is refused with its last line, wherever its pieces end" {
  whole: Str = each(samples.forecast, awkward + "  \n")
  file = whole[..whole.size - each(1, 2)]
  last_line = file.split('\n').count()
  for piece_bytes in 0..=file.size {
    expect rate_in_pieces(file, piece_bytes) fails BadRow(bad)
      and bad.line == last_line
      and bad.message.contains("cut off")
  }
}

test "a row that reaches far into the next piece is still rated" {
  long = samples.forecast.replace(",8,,315,", ",8,,{"0".repeat(3000)}315,")
  expect rate_sample(long) == rate_in_pieces(samples.forecast, 10_000)
}

// The scanner has rated a block of the piece by the time it leaves it to the general reader.
test "an unusual row late in a piece doesn't get the earlier rows rated twice" {
  unrated = "South,1-2,2027-01-07T14:00:00Z,0,9,0,0\n".repeat(2 * weather.block_rows)
  file = samples.forecast + unrated + " " + unrated
  expect rate_in_pieces(file, file.size) == rate_in_pieces(samples.forecast, 10_000)
}

test "a row that's cut short isn't taken for missing weather" {
  row = "South,1-2,2027-01-07T13:00:00Z{each("", ",5", ",5,4", ",5,4,0")}\n"
  expect rate_sample(samples.forecast + row) fails BadRow { line: 7, .. }
}

test "a file with no header, or a quote that's never closed, is refused" {
  expect rate_sample(each("", "\n", "line,span\n")) fails BadRow { .. }
  expect rate_sample(samples.forecast + "\"" + samples.forecast) fails BadRow { line: 7, .. }
}

test "cores that finish in any order give the same ratings, and find the same repeated row" {
  whole = rate_in_pieces(samples.forecast, 10_000)
  repeated = samples.forecast + "North,1-2,2027-01-07T12:00:00Z,,,,\n".repeat(3)
  simulate(only: [], () => {
    expect rate_in_pieces(samples.forecast, 0) == whole
    expect rate_in_pieces(repeated, 0) fails BadRow { line: 7, .. }
  })
}

// South has no rows, and North's first span lacks its first.
const span_by_span = weather_header
  + "North,1-2,2027-01-07T13:00:00Z,6,2,180,250\n"
  + "North,1-2,2027-01-07T14:00:00Z,6,2,180,250\n"
  + "North,1-2,2027-01-07T15:00:00Z,6,2,180,250\n"
  + "North,2-3,2027-01-07T11:00:00Z,0,0,0,0\n"
  + "North,2-3,2027-01-07T12:00:00Z,5,4,270,300\n"
  + "North,2-3,2027-01-07T13:00:00Z,6,2,180,250\n"
  + "North,2-3,2027-01-07T14:00:00Z,6,2,180,250\n"

fn contents(ratings: Ratings) -> (List<LineRating>, List<SpanRating>) {
  lines = List.filled_by(4, cell => ratings.of_line(cell / 2, cell % 2))
  (lines, ratings.excerpt(Place { span: 0, hour: 0 }, 3, 2).ratings)
}

test "cores that read in any order agree with reading in order, and don't need it" {
  text: Str = each(samples.forecast, span_by_span)
  io.save("weather.csv", text)
  (file, grid) = (io.open("weather.csv"), Grid.read(samples.spans))
  setup = Setup.of(weather_header, text, grid, samples.two_hours(), samples.worst)
  expect setup.order == if text == span_by_span { :by_span } else { :by_hour }

  worst = batch.without_weather(grid, samples.worst)
  in_order = rate_in_order(Pieces.new(file.reader(), 100), setup, :spans).finish(worst)
  cuts = Pieces.new(file.reader(), 0).cuts(each(20, 100)) else panic("it has rows")
  simulate(only: [], () => {
    tally = rate_in_any_order(file, cuts, setup, :spans) else panic("the file is valid")
    expect contents(tally.finish(worst)) == contents(in_order)
  })
}

// A wrong guess changes no rating, but makes a run several times slower.
test "a file's order is found from its sample, even if that stops in the middle of a row" {
  rows = span_by_span.trim_prefix(weather_header).repeat(each(1, 100))
  io.save("weather.csv", weather_header + rows)
  file = io.open("weather.csv")
  var source = Pieces.new(file.reader(), 100)
  expect span_weather.order_of(source.sample()) == :by_span
}

test "a file that goes span by span is rated in the right hours, and its repeated row is found" {
  by_hour = rate_sample(span_by_span)
  expect amps(by_hour[1]) == [1212, 1728, 473] and amps(by_hour[0])[1..] == [1369, 473]
  expect by_hour[0][0].missing() == Missing.of(Value.all)

  again = "North,1-2,2027-01-07T11:00:00Z,,,,\nNorth,1-2,2027-01-07T12:00:00Z,,,,\n"
    + "North,1-2,2027-01-07T13:00:00Z,,,,\n"
  expect rate_sample(span_by_span + again) fails BadRow { line: 11, .. }
}
