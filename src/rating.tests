const nothing = Missing.of([])

fn spans_rated(milliamps: [Milliamps]) -> List<SpanRating> {
  milliamps.map(each_span => SpanRating.of(each_span, nothing))
}

test "the weakest span is chosen before rounding, and the first wins a tie" {
  expect of_line(spans_rated([900_999, 900_001, 950_000, 900_001]))
    == LineRating { amps: 900, weakest: 1, spans_missing_weather: 0 }
}

test "a rating is rounded down" {
  expect of_line(spans_rated([899_999])).amps == 899
  expect of_line(spans_rated([900_000])).amps == 900
  expect of_line(spans_rated([999])).amps == 0
}

test "missing weather is flagged on a span that isn't the weakest" {
  var spans = spans_rated([500_000, 700_000])
  spans[1] = SpanRating.of(700_000, Missing.of([:sun]))
  expect of_line(spans) == LineRating { amps: 500, weakest: 0, spans_missing_weather: 1 }
}

test "a flow may equal the rating, in either direction" {
  line = of_line(spans_rated([900_700]))
  expect not line.is_exceeded_by(each(900.0, -900.0, 0.0))
  expect line.is_exceeded_by(each(900.1, -900.1, 1e300))
}
