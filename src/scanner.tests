import random
import ./grid { Grid }
import ./hours { Hours }
import ./mistakes { BadRow }
import ./row_starts
import ./runs { Order }
import ./samples { drake, weather_header }
import ./span_weather

fn setup_for(grid: Grid, order: Order, hours: Hours = samples.two_hours()) -> Setup {
  Setup { ..Setup.of(weather_header, weather_header, grid, hours, samples.worst), order }
}

// If the scanner takes the rows, the general reader has to give the same ratings.
fn is_scanned(edit scanner: Scanner, rows: [u8], setup: Setup) -> Bool {
  var scanned = Batch.new(), plain = Batch.new()
  if not scanner.rate(Piece.of(rows), setup, edit scanned) { return false }
  entries = span_weather.read_any(concat([weather_header, rows]), setup.grid, setup.hours)
  plain.rate_entries(setup, entries)
  expect scanned.runs == plain.runs and scanned.ratings == plain.ratings
  true
}

// Each row follows the one before it in one of the two orders, and the last isn't rated.
const sample = "North,1-2,2027-01-07T12:00:00Z,5,4,270,300\n"
  + "North,2-3,2027-01-07T12:00:00Z,-5.5,,27.1,\n"
  + "North,2-3,2027-01-07T13:00:00Z,,,,1000.5\n"
  + "North,2-3,2027-01-07T14:00:00Z,70,1,2,3\n"

test "the readers agree wherever a byte is added, changed or removed" {
  rows = sample.replace("\n", each("\n", "\r\n")).bytes.list()
  grid = Grid.read(samples.spans)
  setup = setup_for(grid, each(Order.all))
  var scanner = Scanner.new(setup)
  expect is_scanned(edit scanner, rows, setup)
  samples.each_damaged(rows, damaged => { _ = is_scanned(edit scanner, damaged, setup) })
}

fn any_cell(edit rng: random.Rng, low: Int, high: Int) -> Text {
  tenths = 10 * low + rng.below(10 * (high - low))
  match rng.below(60) {
    0 => ""
    1 => "{F64(tenths) / 10.0 + 0.0625}"
    2 => "{tenths}e-1"
    else => "{F64(tenths) / 10.0}"
  }
}

// Rows may be absent, in the wrong order, for hours that aren't rated, or in another time zone.
test "the scanner takes made-up forecasts, and the readers agree" (seed: u32) {
  var rng = random.new(seed), spans = samples.spans_header, keys = List<Text>()
  for line in ["a", "\"b, \"\"é\"\"\"", "c".repeat(30 + rng.below(20))] {
    for span in 0..1 + rng.below(12) {
      keys.push("{line},{span}")
      spans += "{line},{span},{rng.below(360)},{50 + rng.below(50)},{drake}\n"
    }
  }

  hour_count = 1 + rng.below(20)
  (is_by_hour, is_sparse, ending) =
    (rng.below(2) == 0, rng.below(4) == 0, ["\n", "\r\n"][rng.below(2)])
  var rows = ""
  for i in 0..keys.size * hour_count {
    if rng.below(if is_sparse { 2 } else { 30 }) == 0 { continue }
    (span, hour) = if is_by_hour {
      (i % keys.size, i / keys.size)
    } else {
      (i / hour_count, i % hour_count)
    }

    zone = if (hour == 13) != (rng.below(50) == 0) { "+00:00" } else { "Z" }
    rows += "{keys[span]},2027-01-07T{hour.zero_pad(2)}:00:00{zone}"
    for (low, high) in [(-100, 70), (0, 150), (0, 360), (0, 2500)] {
      rows += ",{any_cell(edit rng, low, high)}"
    }

    rows += ending
  }

  grid = Grid.read(spans)
  first = Timestamp.read("2027-01-07T0{rng.below(4)}:00:00Z") else panic("that's a time")
  hours = Hours.of(first, 1 + rng.below(20)) else panic("they fit")
  for order in Order.all {
    setup = setup_for(grid, order, hours)
    var scanner = Scanner.new(setup)
    expect rows.is_empty() or is_scanned(edit scanner, rows, setup)
  }
}

test "part of a longer spelling isn't taken for an hour" {
  grid = Grid.read(samples.spans)
  setup = setup_for(grid, :by_span)
  var scanner = Scanner.new(setup)
  noon = "North,1-2,2027-01-07T12:00:00Z,5,4,270,300\n"
  expect is_scanned(edit scanner, noon + "North,1-2,2027-01-07T14:00:00+01:00,,,,\n", setup)
  expect not is_scanned(edit scanner, noon + "North,1-2,01-07T14:00:00+01:00,,,,\n", setup)
}

test "other columns are left to the general reader, and no label has a line break" {
  swapped = weather_header.replace("air_c,wind_m_s", "wind_m_s,air_c")
  grid = Grid.read(samples.spans)
  expect not Setup.of(swapped, swapped, grid, samples.two_hours(), samples.worst).is_scannable
  expect Grid.read(samples.spans + "\"a\nb\",1,0,90,{drake}\n") fails BadRow { line: 5, .. }
}

test "a row that's longer than a block is left to the general reader" {
  grid = Grid.read(samples.spans)
  setup = setup_for(grid, :by_hour)
  var scanner = Scanner.new(setup)
  row = "North,1-2,2027-01-07T12:00:00Z,5,4,270,{"0".repeat(row_starts.block_bytes)}\n"
  expect not is_scanned(edit scanner, sample + row, setup)
}
