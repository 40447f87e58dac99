// Reads weather by span that has README.md's columns in its order, which is most of a run's work.
//
// A row begins with a key: its span's label and its hour. The scanner expects the key that follows
// the last one, so one vector comparison both finds and checks it. It only looks up the few rows
// that aren't the expected ones.
import time { Timestamp }
import ./batch { Batch, Setup }
import ./keys { Rows }
import ./line_breaks { has_bare_return }
import ./pieces { Piece }
import ./row_starts { RowStarts }
import ./runs { Place, Run, row_count }
import ./spellings { Spellings }
import ./tenths { Tails, tail_bytes }
import ./weather { Reading, Readings }

// Each core has one, and uses it for all of its pieces.
pub type Scanner {
  // The block of rows that's being read, at each stage.
  starts: RowStarts = RowStarts.new(),
  tails: Tails = Tails.new(),
  readings: Readings = Readings {},
  runs: List<Run> = [],
  from: Size = 0,  // where it starts in its piece

  // What the next row is guessed from.
  spellings: Spellings,
  expected: Place = Place { span: 0, hour: 0 },
  was_guessed: Bool = false,  // whether the last row was found without a lookup
  earliest_hour: Int = Int.max_value(),
}

pub fn Scanner.new(setup: Setup) -> Scanner {
  Scanner { spellings: Spellings.new(setup.hours.count) }
}

// Returns a row of the block, with its line break.
fn Scanner.text_of(self, piece: Piece, row: Size) -> [u8] {
  from piece

  piece.bytes[@from + @starts.get(row)..@from + @starts.get(row + 1)]
}

// Takes as many of the rows from `row` up to `count` as make a run from `first`, which may be none.
fn Scanner.follow(
  edit self,
  piece: Piece,
  setup: Setup,
  row: Size,
  count: Size,
  first: Place,
) -> Run {
  claim result.first == first and result.size <= max(count - row, 0)

  labels = setup.grid.labels
  if first.span >= labels.count() { return Run { first, size: 0 } }
  hour = @spellings.find(first.hour) else return Run { first, size: 0 }
  rows = Rows {
    text: piece.bytes[@from - keys.vector_bytes..],
    starts: @starts,
    first: row,
    end: count,
  }

  size = match setup.order {
    :by_hour => keys.follow_spans(rows, labels, first.span, hour, edit @tails)
    :by_span => keys.follow_hours(rows, labels, first, hour, edit @tails)
  }

  Run { first, size }
}

// Returns where a row's hour starts, and where its values do.
fn split_key(row: [u8]) -> (Size, Size)? {
  var commas = 0, in_quotes = false
  for at, byte in row {
    in_quotes = in_quotes != (byte == '"')
    commas += Int((byte == ',') & (not in_quotes))
    if commas == 2 { return (at + 1, at + 2 + try row[at + 1..].find(',')) }
  }

  none
}

// Takes a row that wasn't the expected one, and returns its place.
fn Scanner.look_up(edit self, piece: Piece, setup: Setup, row: Size) -> Place? {
  text = @text_of(piece, row)
  (hour_at, values_at) = try split_key(text)
  span = try setup.grid.labels.find(text[..hour_at])
  time = try Timestamp.read(try text[hour_at..values_at - 1].utf8())
  hour = setup.hours.offset(time) catch _ { return none }
  @spellings.learn(hour, text[hour_at..values_at])
  @tails.set(row, piece.bytes[@from + @starts.get(row) + values_at..][..tail_bytes])
  Place { span, hour }
}

// Finds the runs in a block's rows, and saves their tails.
fn Scanner.read_keys(edit self, piece: Piece, setup: Setup, count: Size) -> Bool {
  claim if result { row_count(@runs) == count }

  @runs.clear()
  var row: Size = 0
  while row < count {
    // Each row so far is in exactly one run.
    invariant row == row_count(@runs) and row <= count

    var run = @follow(piece, setup, row, count, @expected)

    // Most likely one row is absent, or else a span's hours have ended.
    if run.size == 0 and @was_guessed {
      run = @follow(piece, setup, row, count, setup.order.advance(@expected, 1))
      if run.size == 0 and setup.order is :by_span {
        next_span = Place { span: @expected.span + 1, hour: @earliest_hour }
        run = @follow(piece, setup, row, count, next_span)
      }
    }

    @was_guessed = run.size > 0
    if run.size == 0 {
      run = Run { first: @look_up(piece, setup, row) else return false, size: 1 }
      @earliest_hour = min(@earliest_hour, run.first.hour)
    }

    setup.order.append(edit @runs, run)
    @expected = setup.order.advance(run.first, run.size)
    row += run.size
  }

  true
}

// Reads values that the lanes left, such as those with two decimal places.
fn read_values(row: [u8]) -> Reading? {
  (_, values_at) = try split_key(row)
  values = row[values_at..row.size - 1]
  (air, some(after_air)) = (values.strip_suffix("\r") else values).cut(',') else return none
  (wind, some(after_wind)) = after_air.cut(',') else return none
  (direction, sun) = after_wind.cut(',')
  Reading.parse(air, wind, direction, try sun)
}

// Adds the ratings that `span_weather.read` would lead to. Returns false, perhaps after adding
// some, for anything unusual: a needless quote, a space around a cell, a blank line or a mistake.
pub fn Scanner.rate(edit self, piece: Piece, setup: Setup, edit batch: Batch) -> Bool {
  rows = piece.rows()
  last_stop: u8 = if rows.ends_with("\r\n") { '\r' } else { '\n' }
  if not setup.is_scannable or not rows.ends_with("\n") { return false }

  // With CR LF, the lanes end a row's last cell at its first CR, and would read `9\r50` as 9. With
  // LF alone, such a CR already keeps its row from being read, so there's no need to search.
  if last_stop == '\r' and has_bare_return(rows) { return false }

  @from = piece.from
  while @from < piece.to {
    count = @starts.find(piece.bytes[@from..], piece.to - @from)
    if count == 0 or not @read_keys(piece, setup, count) { return false }
    if not @tails.read(count, last_stop, edit @readings) {
      for row in 0..count {
        invariant every other in 0..count {
          if other < row or @tails.was_read(other) { @readings.is_valid(other) }
        }

        if @tails.was_read(row) { continue }
        reading = read_values(@text_of(piece, row)) else return false
        @readings.set(row, reading)
      }
    }

    batch.rate(setup, @runs, @readings)
    @from += @starts.get(count)
  }

  true
}
