// From spans' ratings to a line's, and whether a planned flow fits it.
import ./weather { Missing, Value }

pub type Milliamps = u32

// Milliamperes in the high half and Missing in the low, since a record doesn't fit in a SIMD lane.
pub type SpanRating = distinct u64

pub inline fn SpanRating.of(milliamps: Milliamps, missing: Missing) -> SpanRating {
  claim result.milliamps() == milliamps and result.missing() == missing

  SpanRating(u64(milliamps) << 32 | u64(missing.bits))
}

pub inline fn SpanRating.milliamps(self) -> Milliamps { u32(u64(self) >> 32) }
pub inline fn SpanRating.missing(self) -> Missing { Missing { bits: u32.wrap(u64(self)) } }

// Fills a list until its ratings are known.
pub const unrated = SpanRating.of(0, Missing.of([]))

// The rule for a span's rating in an hour, given the rating that each of its stations gives it.
pub spec fn SpanRating.is_lowest_of(self, given: [SpanRating]) -> Bool {
  (every other in given { @milliamps() <= other.milliamps() })
    and (any other in given { @milliamps() == other.milliamps() })
    and @missing().is_any() == (any other in given { other.missing().is_any() })
    and every value: Value {
      @missing().has(value) == any other in given { other.missing().has(value) }
    }
}

// Returns the lower current, with every value flagged that either rating lacks.
pub inline fn SpanRating.combine(self, other: SpanRating) -> SpanRating {
  claim every value: Value {
    result.missing().has(value) == (@missing().has(value) or other.missing().has(value))
  }

  missing = Missing { bits: @missing().bits | other.missing().bits }
  SpanRating.of(min(@milliamps(), other.milliamps()), missing)
}

// Combining this with a rating gives that rating.
pub const unlimited = SpanRating.of(u32.max_value(), Missing.of([]))

// Combining some ratings one at a time keeps the rule.
pub spec fn combined(given: [SpanRating]) -> SpanRating {
  claim if given.size == 0 { result == unlimited } else { result.is_lowest_of(given) }

  last = given.last() else return unlimited
  combined(given[..given.size - 1]).combine(last)
}

// Wherever the new stations' rows go, they never raise the rating of a span that has a station in
// service, or clear one of its flags.
pub proof fn more_stations_are_no_less_safe(
  before: SpanRating,
  after: SpanRating,
  fewer: [SpanRating],
  more: [SpanRating],
) {
  require before.is_lowest_of(fewer), after.is_lowest_of(more)
  require every given in fewer { more.has(given) }

  claim after.milliamps() <= before.milliamps()
  claim every value: Value {
    if before.missing().has(value) { after.missing().has(value) }
  }
}

pub spec fn blanks(count: Int) -> List<SpanRating?> { range_list(0, count).map(_ => none) }

// Some slots for ratings, after those from `first` on have been given `ratings`.
pub spec fn filled_in(
  slots: [SpanRating?],
  first: Int,
  ratings: [SpanRating],
) -> List<SpanRating?> {
  require 0 <= first, first + ratings.size <= slots.size

  claim result.size == slots.size
  claim every i, slot in result {
    slot == if first <= i < first + ratings.size { some(ratings[i - first]) } else { slots[i] }
  }

  slots[..first] + ratings.map(rating => some(rating)) + slots[first + ratings.size..]
}

// `weakest` is a position among the line's spans.
pub data LineRating { amps: u32, weakest: Size, spans_missing_weather: Size }

// The rule for a line's rating in an hour, given its spans' ratings for that hour.
pub spec fn LineRating.is_rating_of(self, spans: [SpanRating]) -> Bool {
  @weakest < spans.size
    and @amps == spans[@weakest].milliamps() / 1000
    and (every span in spans { spans[@weakest].milliamps() <= span.milliamps() })
    and (every i in 0..@weakest { spans[@weakest].milliamps() < spans[i].milliamps() })
    and @spans_missing_weather == spans.count(span => span.missing().is_any())
}

// Rates a line for one hour, from its spans' ratings for that hour. This is the plain version,
// and the lemma below shows that a rating which keeps the rule is the one that it gives.
pub fn of_line(spans: [SpanRating]) -> LineRating {
  require spans.size > 0

  // The span that's named has the lowest rating, and is the first that has it.
  claim result.weakest < spans.size
  claim every span in spans { spans[result.weakest].milliamps() <= span.milliamps() }
  claim every i in 0..result.weakest { spans[result.weakest].milliamps() < spans[i].milliamps() }
  claim result.amps == spans[result.weakest].milliamps() / 1000

  // No span is asked to carry too much, and no whole ampere goes unused.
  claim every span in spans { result.amps * 1000 <= span.milliamps() }
  claim any span in spans { span.milliamps() < (result.amps + 1) * 1000 }

  // A gap in any span's weather is flagged, even if another span is the weakest.
  claim result.spans_missing_weather == spans.count(span => span.missing().is_any())

  var weakest: Size = 0, lowest = spans[0].milliamps()
  for i, span in spans {
    invariant weakest < spans.size and lowest == spans[weakest].milliamps()

    if span.milliamps() < lowest { (weakest, lowest) = (i, span.milliamps()) }
  }

  LineRating {
    amps: lowest / 1000,
    weakest,
    spans_missing_weather: spans.count(span => span.missing().is_any()),
  }
}

pub proof fn rule_gives_plain_rating(line: LineRating, spans: [SpanRating]) {
  require spans.size > 0
  claim line.is_rating_of(spans) == (line == of_line(spans))
}

// A negative flow goes the other way along the line, and heats it just as much.
pub fn LineRating.is_exceeded_by(self, planned_amps: F64) -> Bool {
  claim result == (planned_amps > F64(@amps) or planned_amps < -F64(@amps))

  planned_amps.abs() > F64(@amps)
}

// A flow that isn't reported is within the rating of every span.
pub proof fn accepted_flow_fits_every_span(
  line: LineRating,
  spans: [SpanRating],
  planned_amps: F64,
) {
  require line.is_rating_of(spans), planned_amps.is_finite()
  claim if not line.is_exceeded_by(planned_amps) {
    every span in spans { planned_amps.abs() <= F64(span.milliamps() / 1000) }
  }
}
