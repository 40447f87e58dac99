import ./samples

// Other columns, another order, CR LF, gaps, and an hour that isn't rated.
const rearranged = "\u{feff}sun_w_m2,\"note\", span,line,wind_from_deg,wind_m_s,air_c,hour\r\n"
  + "300,brûlé,1-2,North,270,4,-5.25,2027-01-07T12:00:00Z\r\n"
  + "1e2,,1-2,North,,+.5,,2027-01-07T14:00:00+01:00\r\n"
  + "0,,1-2,South,360,0,70,2027-01-08T12:00:00Z\n"
  + ",,2-3,North,0,150,-100,2027-01-07T12:00:00Z\n"

// `==` would take two absent values to differ.
fn is_same(a: [SpanEntry], b: [SpanEntry]) -> Bool { a.map(text_of) == b.map(text_of) }

fn text_of(entry: SpanEntry) -> Text {
  values = (entry.reading.air, entry.reading.wind, entry.reading.direction, entry.reading.sun)
  "{(entry.line_number, entry.span, entry.hour, values)}"
}

// If the quick reader gives an answer, the general one has to give the same.
fn check_agreement(file: [u8], grid: Grid) {
  if read_simple(file, grid, samples.two_hours()) is some(entries) {
    expect is_same(read_any(file, grid, samples.two_hours()), entries)
  }
}

test "the quick reader takes ordinary files itself" {
  file: Str = each(samples.forecast, rearranged, samples.weather_header)
  grid = Grid.read(samples.spans)
  expect read_simple(file, grid, samples.two_hours()) is not none
  check_agreement(file, grid)
}

test "the readers agree wherever a byte is added, changed or removed, or the file is cut" {
  file: [u8] = each(samples.forecast.bytes, rearranged.bytes)
  grid = Grid.read(samples.spans)
  samples.each_damaged(file, damaged => check_agreement(damaged, grid))
}

test "a file's order is guessed from its first rows" {
  expect order_of(samples.forecast) == :by_hour
  row = "North,1-2,2027-01-07T12:00:00Z,5,4,270,300\n"
  expect order_of(samples.weather_header + row.repeat(3) + each("", "North,1\n")) == :by_span
}
