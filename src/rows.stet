// Reads CSV as records, and says which line of the file a mistake is on.
import csv { Csv }
import ./line_breaks
import ./mistakes { BadRow, Refusal }

// Reads the header, checks that it has a column for each of T's fields, and leaves the rest to
// `read`. The file has to end with a line break, since nothing else tells a whole last number from
// one that's cut off.
fn with_reader<T: Csv>(file: [u8], read: fn(edit csv.Reader) fails BadRow) {
  if not file.ends_with("\n") { fail cut_off(file) }
  text = file.utf8() else fail not_utf8(file)
  if line_breaks.find_broken_row(text) is some(line) {
    fail BadRow { line, message: "a cell has a line break" }
  }

  tidied = tidy(text)
  tidy_text: Str = if tidied is some(changed) { changed } else { text }
  var reader = csv.named_reader(tidy_text, ',') catch e { fail not_csv(e) }
  for column in csv.column_names<T>() {
    if not reader.names.has(column) {
      fail BadRow { line: reader.line, message: "the header has no column named {column}" }
    }
  }

  read(edit reader)
}

// Returns how many cells a row has, and where T's fields are among them, or none for a bad header.
pub fn find_columns<T: Csv>(header: [u8]) -> (Size, List<Size>)? {
  var names = List<Text>()
  with_reader<T>(header, (edit reader) => { names = reader.names }) catch _ { return none }
  (names.size, csv.column_names<T>().filter_map(column => names.find(column)))
}

// Passes each row after the header to `handle`, with its line number. Columns are found by name,
// and spaces around a cell are dropped, so that "North " can't become a second line beside "North".
pub fn each_record<T: Csv + Owned>(file: [u8], handle: fn(T, Int) fails Refusal) {
  with_reader<T>(file, (edit reader) => {
    while (reader.next() catch e { fail not_csv(e) }) {
      if not has_named_value(reader) { continue }
      record = reader.decode<T>(csv.RecordOptions { trim_cells: true }) catch e {
        fail BadRow { line: reader.line, message: "{e.column}: {e.message}" }
      }

      handle(record, reader.line) catch e { fail BadRow { line: reader.line, message: e.message } }
    }
  })
}

// What an unnamed column holds doesn't keep a row from being skipped, and nor does any kind of
// space.
inline fn has_named_value(reader: csv.Reader) -> Bool {
  for column, name in reader.names {
    if not name.is_empty() and not reader.row[column].is_blank() { return true }
  }

  false
}

const spaces = ascii_set(" \t")
const blank_row_bytes = ascii_set(" \t,\"\r")

// Whether a line, without its LF, has only cells that are empty or hold just spaces and tabs. The
// first test is only for speed.
pub inline fn is_blank_row(line: [u8]) -> Bool {
  line.skip(0, blank_row_bytes) == line.size
    and (line.strip_suffix("\r") else line).split(',').all(is_blank_cell)
}

fn is_blank_cell(cell: [u8]) -> Bool {
  unquoted = cell.strip_prefix("\"")?.strip_suffix("\"") else cell
  unquoted.skip(0, spaces) == unquoted.size
}

// Turns blank rows into empty lines, which lib/csv skips but still counts, and trims the columns'
// names, since it only lets empty ones repeat. Returns none if there's nothing to change, so that
// most files aren't copied.
fn tidy(text: Str) -> Text? {
  var tidied = "", copied: Size = 0, has_header = false
  var start = text.size - text.trim_prefix("\u{feff}").size
  for line in text[start..].split('\n') {
    is_blank = is_blank_row(line)
    if is_blank or not has_header {
      row = line.trim_suffix("\r")
      tidy_row: Text = if is_blank { "" } else { trim_names(row) }
      if tidy_row != row {
        tidied.add(text[copied..start])
        tidied.add(tidy_row)
        copied = start + row.size
      }
    }

    has_header = has_header or not is_blank
    start += line.size + 1
  }

  if copied == 0 { none } else { tidied + text[copied..] }
}

// A header that isn't CSV is left as it is, to be refused when it's read.
fn trim_names(header: Str) -> Text {
  var reader = csv.reader_with_blank_lines(header, ','), trimmed = ""
  _ = reader.next() catch _ { return header }
  if reader.row.all(name => name.trim() == name) { return header }
  csv.add_exact_row(edit trimmed, reader.row.map(name => name.trim()), ',', line_ending: :lf)
  trimmed.trim_suffix("\n")
}

fn cut_off(file: [u8]) -> BadRow {
  message = "there's no line break at the end, so the file may be cut off"
  BadRow { line: file.count(byte => byte == '\n') + 1, message }
}

fn not_csv(error: csv.ParseError) -> BadRow {
  BadRow { line: error.line, message: "{error.kind.message()}" }
}

fn not_utf8(file: [u8]) -> BadRow {
  position = file.split('\n').list().find_where(line => line.utf8() is none)
    else panic("text is UTF-8 if all of its lines are")
  BadRow { line: position + 1, message: "the text isn't UTF-8" }
}
