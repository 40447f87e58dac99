// Adds spans' ratings to their lines' cells, and perhaps keeps them too.
part proofs/tables

import ./grid { Grid, Line, is_grouping }
import ./layout { Layout }
import ./line_table { LineTable }
import ./rating { SpanRating, blanks, filled_in }
import ./runs { Place, Run }
import ./span_table { SpanTable }

// Which ratings to keep. The spans' take far more memory than the lines'.
pub type Detail = lines | spans

// All that's kept of the spans' ratings that have been added.
pub type Tables {
  pub readonly layout: Layout,
  pub readonly grid_lines: List<Line>,
  pub readonly line_of_span: List<u32>,
  pub readonly lines: LineTable,
  pub readonly spans: SpanTable?,

  // The rating that has been added at each of the layout's positions, if any.
  pub readonly added: ProofOnly<List<SpanRating?>>,
}
  // Each line's cell for an hour has been given just that line's spans, for just that hour.
  claim is_shape(@layout, @grid_lines, @line_of_span, @lines.added.size, @added.size)
  claim has_own_spans(@lines.added, @layout, @grid_lines, @added)

  claim if @spans is some(table) {
    table.size() == @added.size
      and every position, added in @added { added is none or added == table.get(position) }
  }

pub spec fn slot(added: [SpanRating?], layout: Layout, span: Int, hour: Int) -> SpanRating? {
  try added.get(layout.span_index(span, hour))
}

pub spec fn is_shape(
  layout: Layout,
  lines: [Line],
  line_of_span: [u32],
  cell_count: Int,
  size: Int,
) -> Bool {
  is_grouping(lines, line_of_span)
    and layout.line_count == lines.size
    and layout.span_count == line_of_span.size
    and cell_count == layout.line_count * layout.hour_count
    and size == layout.span_count * layout.hour_count
}

// What has been added for a line's spans in an hour.
pub spec fn own_spans(
  added: [SpanRating?],
  layout: Layout,
  line: Line,
  hour: Int,
) -> List<SpanRating?> {
  range_list(line.first, line.end).map(span => slot(added, layout, span, hour))
}

pub spec fn has_own_spans(
  cells: [List<SpanRating?>],
  layout: Layout,
  lines: [Line],
  added: [SpanRating?],
) -> Bool {
  every line, spans in lines {
    every hour in 0..layout.hour_count {
      cells.get(layout.line_index(line, hour)) == own_spans(added, layout, spans, hour)
    }
  }
}

pub fn Tables.new(grid: Grid, layout: Layout, detail: Detail) -> Tables {
  proved require layout.line_count == grid.lines.size, layout.span_count == grid.line_of_span.size
  require layout.span_count < 1 << 32

  claim result.layout == layout and result.grid_lines == grid.lines
  claim every added in result.added { added is none }

  cell_count = layout.line_count * layout.hour_count
  size = layout.span_count * layout.hour_count
  spec blank = range_list(0, cell_count)
    .map(cell => { blanks(span_count_of(grid.lines, layout.line_at(cell))) })
  proof layout.finds_lines()
  Tables {
    layout,
    grid_lines: grid.lines,
    line_of_span: grid.line_of_span,
    lines: LineTable.new(cell_count, proof_only(blank)),
    spans: if detail is :spans { SpanTable.new(size) } else { none },
    added: proof_only(blanks(size)),
  }
}

spec fn span_count_of(lines: [Line], line: Int) -> Int {
  if lines.get(line) is some(spans) { spans.end - spans.first } else { 0 }
}

// Whether nothing but the ratings differs.
pub spec fn Tables.is_like(self, other: Tables) -> Bool {
  @layout == other.layout
    and @grid_lines == other.grid_lines
    and @line_of_span == other.line_of_span
}

// Adds ratings for places that have none yet.
pub fn Tables.add(edit self, run: Run, ratings: [SpanRating]) {
  spec first = (old @layout).span_index(run.first.span, run.first.hour)
  proved require is_new(@added, @layout, run, ratings)

  claim @is_like(old self) and @added == filled_in(old @added, first, ratings)

  if edit @spans is some(spans) { spans.store(@layout.position(run.first), ratings) }
  match @layout.order {
    :by_hour => add_spans(edit @lines, @layout, @grid_lines, @line_of_span, @added, run, ratings)
    :by_span => add_hours(edit @lines, @layout, @grid_lines, @line_of_span, @added, run, ratings)
  }

  @added = proof_only(filled_in(@added, first, ratings))
}

pub spec fn is_new(added: [SpanRating?], layout: Layout, run: Run, ratings: [SpanRating]) -> Bool {
  first = layout.span_index(run.first.span, run.first.hour)
  layout.covers(run)
    and ratings.size == run.size
    and 0 <= first <= added.size - run.size
    and every position in first..first + run.size { added[position] is none }
}

// A run along the spans may cross several lines.
inline fn add_spans(
  edit table: LineTable,
  layout: Layout,
  lines: [Line],
  line_of_span: [u32],
  added: ProofOnly<List<SpanRating?>>,
  run: Run,
  ratings: [SpanRating],
) {
  spec first = layout.span_index(run.first.span, run.first.hour)
  proved require is_shape(layout, lines, line_of_span, table.added.size, added.size)
  proved require has_own_spans(table.added, layout, lines, added)
  proved require layout.order is :by_hour and is_new(added, layout, run, ratings)

  claim table.added.size == (old table).added.size
  claim has_own_spans(table.added, layout, lines, filled_in(added, first, ratings))

  Place { span, hour } = run.first
  proof layout.numbers_run(layout.span_count, span, hour, run.size)
  var line = Int(line_of_span[span])
  var position = span - lines[line].first, done: Size = 0
  while done < ratings.size {
    // Each line's cell has the rows so far that are its own, and no others.
    invariant has_own_spans(table.added, layout, lines, filled_in(added, first, ratings[..done]))
    invariant if done < ratings.size {
      line == line_of_span[span + done] and position == span + done - lines[line].first
    }

    count = min(ratings.size - done, lines[line].end - lines[line].first - position)
    spec so_far = filled_in(added, first, ratings[..done])
    spec part = ratings[done..done + count]
    proof adding_spans_keeps_own(
      table.added, layout, lines, line_of_span, so_far, line, hour, position, part,
    )
    table.add_spans(layout.cell(line, hour), position, ratings[done..done + count])
    (done, line, position) = (done + count, line + 1, 0)
  }
}

inline fn add_hours(
  edit table: LineTable,
  layout: Layout,
  lines: [Line],
  line_of_span: [u32],
  added: ProofOnly<List<SpanRating?>>,
  run: Run,
  ratings: [SpanRating],
) {
  spec first = layout.span_index(run.first.span, run.first.hour)
  proved require is_shape(layout, lines, line_of_span, table.added.size, added.size)
  proved require has_own_spans(table.added, layout, lines, added)
  proved require layout.order is :by_span and is_new(added, layout, run, ratings)

  claim table.added.size == (old table).added.size
  claim has_own_spans(table.added, layout, lines, filled_in(added, first, ratings))

  Place { span, hour } = run.first
  line = Int(line_of_span[span])
  position = span - lines[line].first
  first_cell = layout.cell(line, hour)
  proof layout.numbers_run(layout.span_count, span, hour, run.size)
  proof layout.numbers_run(layout.line_count, line, hour, run.size)
  prove every cell in first_cell..first_cell + run.size {
    cell == layout.line_index(line, hour + cell - first_cell)
      and layout.span_index(span, hour + cell - first_cell) == first + cell - first_cell
      and table.added[cell] == own_spans(added, layout, lines[line], hour + cell - first_cell)
  }

  table.add_hours(first_cell, u32(position), ratings)
  prove every other, spans in lines {
    every other_hour in 0..layout.hour_count {
      table.added.get(layout.line_index(other, other_hour))
        == own_spans(filled_in(added, first, ratings), layout, spans, other_hour)
    }
  } by {
    own_spans_after_hours(added, layout, spans, other_hour, span, hour, ratings)
  }
}
