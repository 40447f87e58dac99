// Reads weather rows that have README.md's columns in its order, which is most of a run's work.
//
// A row begins with a key: its span's label and its hour. The scanner expects the key that follows
// the last one, so one vector comparison both finds and checks it. It only looks up the few rows
// that aren't the expected ones.
import masks
import time { Timestamp }
import cpu/simd512
import ./batch { Batch, Setup }
import ./labels { Labels }
import ./pieces { Piece }
import ./runs { Place, Run }
import ./spellings { Known, Spellings }
import ./tenths { Tails, tail_bytes }
import ./weather { Reading, Readings, block_rows }

// Where each row of a block starts, and then the row after it. The search may find 64 too many.
type Starts = [Size; block_rows + 65]

// Each core has one, and uses it for all of its pieces.
pub type Scanner {
  spellings: Spellings,
  expected: Place = Place { span: 0, hour: 0 },
  starts: Starts = [0; block_rows + 65],
  runs: List<Run> = [],
  tails: Tails = Tails.new(),
  readings: Readings = Readings {},
}

pub fn Scanner.new(setup: Setup) -> Scanner {
  Scanner { spellings: Spellings.new(setup.hours.count) }
}

// Finds a block of rows, of which the first starts at `from`. Returns how many it has.
simd fn find_rows(piece: Piece, from: Size, edit starts: Starts) -> Size {
  simd512.enable()
  starts[0] = from
  var count: Size = 0, at = from
  while count < block_rows and at < piece.to {
    text = piece.bytes[at..at + 64]
    var breaks = masks.bitmask_x64(k => text[k] == '\n')
    found = breaks.count_ones()

    // Storing two, whether they're there or not, saves a branch that couldn't be predicted.
    for i in 0..2 {
      starts[count + 1 + i] = at + 1 + masks.first_set_bit(breaks)
      breaks = masks.clear_first_set_bit(breaks)
    }

    for i in 2..found {
      starts[count + 1 + i] = at + 1 + masks.first_set_bit(breaks)
      breaks = masks.clear_first_set_bit(breaks)
    }

    count += found
    at += 64
  }

  while count > block_rows or starts[count] > piece.to { count -= 1 }
  count
}

// If a key of `size` bytes starts at `start`, saves the text after it as that row's tail. The key
// should be the end of `label` where `is_label` is set, and of `hour` in its other bytes.
inline fn take_row(
  bytes: [u8],
  start: Size,
  size: Int,
  label: [u8],
  hour: [u8],
  is_label: [u8; 64],
  edit tails: Tails,
  row: Size,
) -> Bool {
  require label.size == 64, hour.size == 64, row < block_rows

  text = bytes.slice(start + size - 64, start + size + tail_bytes) else return false
  wrong = masks.bitmask_x64(k => text[k] != label[k] & is_label[k] | hour[k] & ~is_label[k])
  if wrong.leading_zeros() < size { return false }
  tails.set(row, text[64..])
  true
}

inline fn label_mask(hour: Known) -> [u8; 64] {
  var is_label = [u8(0); 64]
  for k in 0..64 {
    is_label[k] = if u8(k) < u8(64 - hour.size) { 0xff } else { 0 }
  }

  is_label
}

// Takes rows from `first` for as long as they're for one span after another, in one hour.
simd fn follow_spans(
  bytes: [u8],
  starts: [Size],
  first: Size,
  labels: Labels,
  span: Size,
  hour: Known,
  edit tails: Tails,
) -> Size {
  require first + starts.size <= block_rows

  simd512.enable()
  bounds = labels.bounds[span..]
  (is_label, hour_window) = (label_mask(hour), hour.window(0))
  count = min(starts.size, bounds.size - 1)
  for i in 0..count {
    end = bounds[i + 1] + hour.size
    label = labels.text[end - 64..end]
    if not take_row(
      bytes,
      starts[i],
      end - bounds[i],
      label,
      hour_window,
      is_label,
      edit tails,
      first + i,
    ) {
      return i
    }
  }

  count
}

// Takes rows from `first` for as long as they're for one hour after another, of one span.
simd fn follow_hours(
  bytes: [u8],
  starts: [Size],
  first: Size,
  labels: Labels,
  place: Place,
  hours: Known,
  edit tails: Tails,
) -> Size {
  require first + starts.size <= block_rows

  simd512.enable()
  end = labels.bounds[place.span + 1] + hours.size
  size = end - labels.bounds[place.span]
  (is_label, label) = (label_mask(hours), labels.text[end - 64..end])
  count = min(starts.size, hours.tags.size)
  var tag = spellings.tag(place.hour, hours.size)
  for i in 0..count {
    if hours.tags[i] != tag
        or not take_row(
          bytes,
          starts[i],
          size,
          label,
          hours.window(i),
          is_label,
          edit tails,
          first + i,
        ) {
      return i
    }

    tag += spellings.tag(1, 0)
  }

  count
}

// Takes as many of the rows from `row` up to `count` as make a run from `place`.
inline fn Scanner.follow(
  edit self,
  piece: Piece,
  setup: Setup,
  row: Size,
  count: Size,
  place: Place,
) -> Size {
  labels = setup.grid.labels
  if place.span >= labels.count() { return 0 }
  hour = @spellings.find(place.hour) else return 0
  starts = @starts[row..count]
  match setup.order {
    :by_hour => follow_spans(piece.bytes, starts, row, labels, place.span, hour, edit @tails)
    :by_span => follow_hours(piece.bytes, starts, row, labels, place, hour, edit @tails)
  }
}

// Returns where a row's hour starts, and where its values do.
fn split_key(row: [u8]) -> (Size, Size)? {
  var commas = 0, in_quotes = false
  for at, byte in row {
    in_quotes = in_quotes != (byte == '"')
    commas += Int((byte == ',') & (not in_quotes))
    if commas == 2 { return (at + 1, at + 2 + try row[at + 1..].find(',')) }
  }

  none
}

// Takes a row that wasn't the expected one, and returns its place.
fn Scanner.look_up(edit self, piece: Piece, setup: Setup, row: Size) -> Place? {
  start = @starts[row]
  text = piece.bytes[start..@starts[row + 1]]
  (hour_at, values_at) = try split_key(text)
  span = try setup.grid.labels.find(text[..hour_at])
  time = try Timestamp.read(try text[hour_at..values_at - 1].utf8())
  hour = setup.hours.offset(time) catch _ { return none }
  @spellings.learn(hour, text[hour_at..values_at])
  @tails.set(row, piece.bytes[start + values_at..][..tail_bytes])
  Place { span, hour }
}

// Finds the runs in a block's rows, and saves their tails.
fn Scanner.read_keys(edit self, piece: Piece, setup: Setup, count: Size) -> Bool {
  @runs.clear()
  var row: Size = 0
  while row < count {
    var run = Run { first: @expected, size: @follow(piece, setup, row, count, @expected) }
    if run.size == 0 {
      run = Run { first: @look_up(piece, setup, row) else return false, size: 1 }
    }

    setup.order.append(edit @runs, run)
    @expected = setup.order.advance(run.first, run.size)
    row += run.size
  }

  true
}

// Reads values that the lanes left, such as those with two decimal places.
fn read_values(row: [u8]) -> Reading? {
  (_, values_at) = try split_key(row)
  values = row[values_at..row.size - 1]
  (air, some(after_air)) = (values.strip_suffix("\r") else values).cut(',') else return none
  (wind, some(after_wind)) = after_air.cut(',') else return none
  (direction, sun) = after_wind.cut(',')
  Reading.parse(air, wind, direction, try sun)
}

simd fn has_bare_return(rows: [u8]) -> Bool {
  var found: u8 = 0
  for at in 1..rows.size { found |= u8((rows[at - 1] == '\r') & (rows[at] != '\n')) }
  found != 0
}

// Adds the ratings that `weather_rows.read` would lead to. Returns false, perhaps after adding
// some, for anything unusual: a needless quote, a space around a cell, a blank line or a mistake.
pub fn Scanner.rate(edit self, piece: Piece, setup: Setup, edit batch: Batch) -> Bool {
  rows = piece.rows()
  last_stop: u8 = if rows.ends_with("\r\n") { '\r' } else { '\n' }
  if not setup.is_scannable or not rows.ends_with("\n") { return false }
  if last_stop == '\r' and has_bare_return(rows) { return false }

  var from = piece.from
  while from < piece.to {
    count = find_rows(piece, from, edit @starts)
    if not @read_keys(piece, setup, count) { return false }
    if not @tails.read(count, last_stop, edit @readings) {
      for row in 0..count {
        if @tails.was_read(row) { continue }
        reading = read_values(piece.bytes[@starts[row]..@starts[row + 1]]) else return false
        @readings.set(row, reading)
      }
    }

    batch.rate(setup, @runs, @readings)
    from = @starts[count]
  }

  true
}
