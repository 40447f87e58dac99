// Decides which rows are skipped as blank. A row is skipped in just two cases:
//
// 1. Its cells are all empty, or hold only spaces and tabs. It may have any number of them, and be
//    above the header or below it.
// 2. It's below the header and just as wide, and its cells in the named columns are all blank. Here
//    any kind of space is blank, such as a no-break one, and unnamed columns may hold anything.
//
// The first is decided on a line's text, before lib/csv can take it for the header or refuse its
// width. The second needs the columns' names, so it's decided once the row has been read.
import csv

const spaces = ascii_set(" \t")
const blank_line_bytes = ascii_set(" \t,\"\r")

// The first case, for a line without its LF. The test of its bytes is only for speed.
pub inline fn is_blank_line(line: [u8]) -> Bool {
  line.skip(0, blank_line_bytes) == line.size
    and (line.strip_suffix("\r") else line).split(',').all(is_blank_cell)
}

fn is_blank_cell(cell: [u8]) -> Bool {
  unquoted = cell.strip_prefix("\"")?.strip_suffix("\"") else cell
  unquoted.skip(0, spaces) == unquoted.size
}

// The second case, for the reader's current row.
pub inline fn has_blank_named_cells(reader: csv.Reader) -> Bool {
  for column, name in reader.names {
    if not name.is_empty() and not reader.row[column].is_blank() { return false }
  }

  true
}
