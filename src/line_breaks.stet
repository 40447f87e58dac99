// Finds line breaks inside cells, which no file may have.
import csv
import masks

// Returns the first line of the first row that has an LF or a CR in a cell. Such a cell may hold
// whole rows, as it does between two ditto marks.
pub fn find_broken_row(text: Str) -> Size? {
  // This saves reading a valid file's cells twice.
  if not (has_quoted_line_feed(text) or has_bare_return(text)) { return none }

  var reader = csv.reader(text, ',')
  loop {
    // Any other mistake is named when the rows are read.
    has_row = reader.next() catch e {
      return if e.kind is :bare_cr { reader.line } else { none }
    }

    if not has_row { return none }
    if reader.row.any(cell => cell.has('\n') or cell.has('\r')) { return reader.line }
  }
}

// Whether any LF comes after an odd number of quotes.
simd fn has_quoted_line_feed(text: [u8]) -> Bool {
  var in_quotes = false, at: Size = 0
  while at + 64 <= text.size {
    block = text[at..at + 64]

    // Each quote flips its own bit, and all that are above it.
    var quoted = masks.bitmask_x64(k => block[k] == '"') ^ u64(in_quotes)
    for step in 0..6 { quoted ^= quoted <<% (1 << step) }
    if (quoted & masks.bitmask_x64(k => block[k] == '\n')) != 0 { return true }
    (in_quotes, at) = ((quoted >> 63) == 1, at + 64)
  }

  for byte in text[at..] {
    if in_quotes and byte == '\n' { return true }
    in_quotes = in_quotes != (byte == '"')
  }

  false
}

// Whether any CR is followed by something other than an LF.
pub simd fn has_bare_return(text: [u8]) -> Bool {
  var found: u8 = 0
  for at in 1..text.size { found |= u8((text[at - 1] == '\r') & (text[at] != '\n')) }
  found != 0
}
