// Checks that rows begin with the keys that are expected, and saves the text after each.
//
// A key is a span's label and an hour. It's compared as the end of a vector, so one that's longer
// than that never matches.
import masks
import cpu/simd512
import ./labels { Labels }
import ./row_starts { RowStarts }
import ./runs { Place }
import ./spellings { Known }
import ./tenths { Tails, tail_bytes }
import ./weather { block_rows }

pub const vector_bytes = 64

// A block's rows from `first` up to `end`. `text` starts a vector before the block.
pub data Rows { text: [u8], starts: read RowStarts, first: Size, end: Size }
  where first <= end <= block_rows and text.size >= vector_bytes + tail_bytes

// Returns 0xff in each byte of a vector that comes before the hour.
inline fn before_hour(hour: Known) -> [u8; vector_bytes] {
  var mask = [u8(0); vector_bytes]
  for k in 0..vector_bytes {
    mask[k] = if u8(k) < u8(vector_bytes - hour.size) { 0xff } else { 0 }
  }

  mask
}

// Saves a row's tail, and returns whether its key is right. That should be the last `size` bytes of
// a vector that has `label` where `is_label` is set, and `hour` after that.
inline fn take_row(
  rows: Rows,
  row: Size,
  size: Int,
  label: [u8],
  hour: [u8],
  is_label: [u8; vector_bytes],
  edit tails: Tails,
) -> Bool {
  require label.size == vector_bytes, hour.size == vector_bytes, row < block_rows

  at = rows.starts.get(row) + size
  if not (0 <= at <= rows.text.size - (vector_bytes + tail_bytes)) { return false }
  text = rows.text[at..at + vector_bytes + tail_bytes]
  tails.set(row, text[vector_bytes..])
  wrong = masks.bitmask_x64(k => text[k] != label[k] & is_label[k] | hour[k] & ~is_label[k])
  wrong.leading_zeros() >= size
}

// Returns how many of the rows are for one span after another, in one hour.
pub simd fn follow_spans(
  rows: Rows,
  labels: Labels,
  span: Size,
  hour: Known,
  edit tails: Tails,
) -> Size {
  simd512.enable()
  count = min(rows.end - rows.first, labels.count() - span)
  ends = labels.bounds[span + 1..span + 1 + count]
  (is_label, hour_window) = (before_hour(hour), hour.window(0))

  // From a label's end, this is where the vector that has it starts.
  shifted = labels.text[hour.size..]
  var label_start = labels.bounds[span] - hour.size
  for i, end in ends {
    label = shifted[end - vector_bytes..end]
    if not take_row(
      rows,
      rows.first + i,
      end - label_start,
      label,
      hour_window,
      is_label,
      edit tails,
    ) {
      return i
    }

    label_start = end - hour.size
  }

  count
}

// Returns how many of the rows are for one hour after another, of one span.
pub simd fn follow_hours(
  rows: Rows,
  labels: Labels,
  place: Place,
  hours: Known,
  edit tails: Tails,
) -> Size {
  simd512.enable()
  end = labels.bounds[place.span + 1] + hours.size
  size = Size(end - labels.bounds[place.span])
  (is_label, label) = (before_hour(hours), labels.text[end - vector_bytes..end])
  count = hours.count(place.hour, rows.end - rows.first)
  for i in 0..count {
    if not take_row(rows, rows.first + i, size, label, hours.window(i), is_label, edit tails) {
      return i
    }
  }

  count
}
