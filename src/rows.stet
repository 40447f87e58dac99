// Reads CSV as records, and says which line of the file a mistake is on.
import csv { Csv }
import ./blank_rows
import ./line_breaks
import ./mistakes { BadRow, Refusal }
import ./rewrite

// Reads the header, checks that it has a column for each of T's fields, and leaves the rest to
// `read`. The file has to end with a line break, since nothing else tells a whole last number from
// one that's cut off.
fn with_reader<T: Csv>(file: [u8], read: fn(edit csv.Reader) fails BadRow) {
  if not file.ends_with("\n") { fail cut_off(file) }
  text = file.utf8() else fail not_utf8(file)
  if line_breaks.find_broken_row(text) is some(line) {
    fail BadRow { line, message: "a cell has a line break" }
  }

  rewritten = rewrite.for_csv_reader(text)
  readable: Str = if rewritten is some(changed) { changed } else { text }
  var reader = csv.named_reader(readable, ',') catch e { fail not_csv(e) }
  for column in csv.column_names<T>() {
    if not reader.names.has(column) {
      fail BadRow { line: reader.line, message: "the header has no column named {column}" }
    }
  }

  read(edit reader)
}

// Returns how many cells a row has, and where T's fields are among them, or none for a bad header.
pub fn find_columns<T: Csv>(header: [u8]) -> (Size, List<Size>)? {
  var names = List<Text>()
  with_reader<T>(header, (edit reader) => { names = reader.names }) catch _ { return none }
  (names.size, csv.column_names<T>().filter_map(column => names.find(column)))
}

// Passes each row after the header to `handle`, with its line number. Columns are found by name,
// and spaces around a cell are dropped, so that "North " can't become a second line beside "North".
// blank_rows.stet says which rows are skipped.
pub fn each_record<T: Csv + Owned>(file: [u8], handle: fn(T, Int) fails Refusal) {
  with_reader<T>(file, (edit reader) => {
    while (reader.next() catch e { fail not_csv(e) }) {
      if blank_rows.has_blank_named_cells(reader) { continue }
      record = reader.decode<T>(csv.RecordOptions { trim_cells: true }) catch e {
        fail BadRow { line: reader.line, message: "{e.column}: {e.message}" }
      }

      handle(record, reader.line) catch e { fail BadRow { line: reader.line, message: e.message } }
    }
  })
}

fn cut_off(file: [u8]) -> BadRow {
  message = "there's no line break at the end, so the file may be cut off"
  BadRow { line: file.count(byte => byte == '\n') + 1, message }
}

fn not_csv(error: csv.ParseError) -> BadRow {
  BadRow { line: error.line, message: "{error.kind.message()}" }
}

fn not_utf8(file: [u8]) -> BadRow {
  position = file.split('\n').list().find_where(line => line.utf8() is none)
    else panic("text is UTF-8 if all of its lines are")
  BadRow { line: position + 1, message: "the text isn't UTF-8" }
}
