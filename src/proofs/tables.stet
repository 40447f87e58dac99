// Why adding a run leaves each line's cells with just their own spans.
part of tables

proof fn own_spans_after_hours(
  added: [SpanRating?],
  layout: Layout,
  line: Line,
  hour: Int,
  span: Int,
  first_hour: Int,
  ratings: [SpanRating],
) {
  require layout.order is :by_span, added.size == layout.span_count * layout.hour_count
  require line.end <= layout.span_count, 0 <= hour < layout.hour_count
  require 0 <= span < layout.span_count,
    0 <= first_hour,
    0 < ratings.size <= layout.hour_count - first_hour

  spec first = layout.span_index(span, first_hour)
  spec before = own_spans(added, layout, line, hour)
  claim 0 <= first <= added.size - ratings.size
    and own_spans(filled_in(added, first, ratings), layout, line, hour)
      == if line.first <= span < line.end and first_hour <= hour < first_hour + ratings.size {
        before.with_item_at(span - line.first, ratings[hour - first_hour])
      } else {
        before
      }
}

proof fn own_spans_after_spans(
  added: [SpanRating?],
  layout: Layout,
  line: Line,
  hour: Int,
  first_span: Int,
  run_hour: Int,
  ratings: [SpanRating],
) {
  require layout.order is :by_hour, added.size == layout.span_count * layout.hour_count
  require line.end <= layout.span_count, 0 <= hour < layout.hour_count
  require 0 <= run_hour < layout.hour_count,
    0 <= first_span,
    0 < ratings.size <= layout.span_count - first_span

  spec first = layout.span_index(first_span, run_hour)
  spec before = own_spans(added, layout, line, hour)
  claim 0 <= first <= added.size - ratings.size
  claim if hour == run_hour and line.first <= first_span and first_span + ratings.size <= line.end {
    own_spans(filled_in(added, first, ratings), layout, line, hour)
      == filled_in(before, first_span - line.first, ratings)
  }

  claim if hour != run_hour or line.end <= first_span or first_span + ratings.size <= line.first {
    own_spans(filled_in(added, first, ratings), layout, line, hour) == before
  }
}

proof fn adding_spans_keeps_own(
  cells: [List<SpanRating?>],
  layout: Layout,
  lines: [Line],
  line_of_span: [u32],
  added: [SpanRating?],
  line: Int,
  hour: Int,
  position: Int,
  ratings: [SpanRating],
) {
  require is_shape(layout, lines, line_of_span, cells.size, added.size), layout.order is :by_hour
  require has_own_spans(cells, layout, lines, added)
  require 0 <= line < lines.size, 0 <= hour < layout.hour_count
  require 0 <= position, 0 < ratings.size <= lines[line].end - lines[line].first - position

  spec cell = layout.line_index(line, hour)
  spec span = lines[line].first + position
  spec first = layout.span_index(span, hour)
  claim 0 <= first <= added.size - ratings.size
    and cells.get(cell) == own_spans(added, layout, lines[line], hour)
    and has_own_spans(
      cells.with_item_at(cell, filled_in(cells[cell], position, ratings)),
      layout,
      lines,
      filled_in(added, first, ratings),
    )

  layout.numbers_run(layout.line_count, line, hour, 1)
  spec after = cells.with_item_at(cell, filled_in(cells[cell], position, ratings))
  prove every other, spans in lines {
    every other_hour in 0..layout.hour_count {
      after.get(layout.line_index(other, other_hour))
        == own_spans(filled_in(added, first, ratings), layout, spans, other_hour)
    }
  } by {
    prove other == line or spans.end <= span or span + ratings.size <= spans.first by {
      prove line_of_span[spans.first] == other and line_of_span[span] == line
    }

    own_spans_after_spans(added, layout, spans, other_hour, span, hour, ratings)
  }
}
