// Every span's rating for every hour.
import ./grid { Line }
import ./rating { LineRating, SpanRating }

// An hour's row has a rating for each span, in the Grid's order.
pub type Ratings { pub readonly by_hour: List<List<SpanRating>>, is_recorded: List<List<Bool>> }

// Each span keeps its rating in `worst` for every hour that nothing is recorded for.
pub fn Ratings.new(worst: [SpanRating], hour_count: Size) -> Ratings {
  claim result.by_hour.size == hour_count
  claim every row in result.by_hour { row == worst }

  Ratings {
    by_hour: List.filled(hour_count, copy worst),
    is_recorded: List.filled(hour_count, List.filled(worst.size, false)),
  }
}

// Returns false if the span already has a rating recorded for the hour.
pub fn Ratings.record(edit self, hour: Size, span: Size, given: SpanRating) -> Bool {
  claim result == not (old @is_recorded)[hour][span]
  claim @is_recorded[hour][span]
  claim if result { @by_hour[hour][span] == given } else { @by_hour == old @by_hour }

  // No other span or hour changes.
  claim @by_hour.size == (old @by_hour).size
  claim every h, row in old @by_hour {
    @by_hour[h].size == row.size
      and every s, before in row { (h == hour and s == span) or @by_hour[h][s] == before }
  }

  if @is_recorded[hour][span] { return false }
  @is_recorded[hour][span] = true
  @by_hour[hour][span] = given
  true
}

pub fn Ratings.of_line(self, line: Line, hour: Size) -> LineRating {
  rating.of_line(@by_hour[hour][line.first..line.end])
}
