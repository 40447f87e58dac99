// Reads CSV that has no quotes or blank lines, which is several times quicker than lib/csv.
import masks

// Passes each row's cells to `handle`, as they are. Stops and returns false if `handle` does, or if
// the text isn't such CSV with `column_count` cells and a line break in each row. There has to be
// more than one column.
pub inline fn each_row(bytes: [u8], column_count: Size, handle: fn([Str]) -> Bool) -> Bool {
  text = bytes.utf8() else return false
  var cells = Cells { text, ends: cell_ends(text) }, row = List<Str>.filled(column_count, "")
  while cells.start < text.size {
    if not cells.read_row(edit row) or not handle(row) { return false }
  }

  true
}

// A place in CSV text. The next cell runs from `start` to `ends[next]`.
type Cells { text: Str, ends: List<Size>, next: Size = 0, start: Size = 0 }

// Fills `row`, or returns false if the next row has a quote, another number of cells or no line
// break.
inline fn Cells.read_row(edit self, edit row: [Str]) -> Bool {
  for column in 0..row.size {
    end = @ends[@next]
    row[column] = @text[@start..end]
    (@start, @next) = (end + 1, @next + 1)
    if column + 1 < row.size and @text.get(end) != ',' { return false }
  }

  if @text.get(@start - 1) == '\r' and @text.get(@start) == '\n' {
    (@start, @next) = (@start + 1, @next + 1)
  }

  @text.get(@start - 1) == '\n'
}

inline fn is_special(byte: u8) -> Bool {
  (byte == ',') | (byte == '\n') | (byte == '\r') | (byte == '"')
}

// Returns the position of each byte that's special in CSV, and then the text's size.
simd fn cell_ends(text: [u8]) -> List<Size> {
  var ends = List<Size>(), at: Size = 0
  while at + 64 <= text.size {
    block = text[at..at + 64]
    var found = masks.bitmask_x64(k => is_special(block[k]))
    while found != 0 {
      ends.push(at + masks.first_set_bit(found))
      found = masks.clear_first_set_bit(found)
    }

    at += 64
  }

  for position in at..text.size {
    if is_special(text[position]) { ends.push(position) }
  }

  ends.push(text.size)
  ends
}
