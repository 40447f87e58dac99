import random
import ./rating
import ./weather { Missing }

// Few enough values that spans often tie, and often differ by less than an ampere.
fn any_rating(edit rng: random.Rng) -> SpanRating {
  milliamps = [0, 899_999, 900_000, 900_001, 2_000_000_000][min(rng.below(40), 1 + rng.below(4))]
  SpanRating.of(u32(milliamps), Missing { bits: u32(max(rng.below(40) - 24, 0)) })
}

fn blank(cell_count: Size, span_count: Size) -> LineTable {
  LineTable.new(
    cell_count,
    proof_only(range_list(0, cell_count).map(_ => rating.blanks(span_count))),
  )
}

test "spans that are added in any order and grouping give the plain rating" (seed: u32) {
  var rng = random.new(seed)
  (span_count, hour_count) = (1 + rng.below(70), 1 + rng.below(40))
  by_hour = List.filled_by(hour_count, _ => List.filled_by(span_count, _ => any_rating(edit rng)))

  var groups = List<(Size, Size)>(), start = 0
  while start < span_count {
    end = start + 1 + rng.below(span_count - start)
    groups.push((start, end))
    start = end
  }

  rng.shuffle(edit groups)
  var lines = blank(1 + hour_count, span_count)
  for (first, end) in groups {
    if rng.below(2) == 0 {
      for hour, row in by_hour { lines.add_spans(1 + hour, first, row[first..end]) }
    } else {
      for span in first..end { lines.add_hours(1, u32(span), by_hour.map(row => row[span])) }
    }
  }

  for hour, row in by_hour { expect lines.get(1 + hour) == rating.of_line(row) }
  expect lines.get(0) == blank(1, span_count).get(0)
}
