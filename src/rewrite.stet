// Rewrites what a file is allowed to have, but lib/csv would refuse. Each line keeps its number.
import csv
import ./blank_rows { is_blank_line }

// Empties the blank lines and trims the columns' names. Returns none if there's nothing to change,
// so that most files aren't copied.
pub fn for_csv_reader(text: Str) -> Text? {
  var draft = Draft { original: text }, has_header = false
  var start = text.size - text.trim_prefix("\u{feff}").size
  for line in text[start..].split('\n') {
    if is_blank_line(line) {
      draft.empty_line(start, line.trim_suffix("\r"))
    } else if not has_header {
      draft.trim_header(start, line.trim_suffix("\r"))
      has_header = true
    }

    start += line.size + 1
  }

  draft.finish()
}

// lib/csv skips an empty line, but still counts it.
inline fn Draft.empty_line(edit self, start: Size, line: Str) {
  if not line.is_empty() { @replace(start, line.size, "") }
}

// lib/csv compares names as they're written, and only lets empty ones repeat. A header that isn't
// CSV is left as it is, to be refused when it's read.
fn Draft.trim_header(edit self, start: Size, header: Str) {
  var reader = csv.reader_with_blank_lines(header, ','), trimmed = ""
  _ = reader.next() catch _ { return }
  if reader.row.all(name => name.trim() == name) { return }
  csv.add_exact_row(edit trimmed, reader.row.map(name => name.trim()), ',', line_ending: :lf)
  @replace(start, header.size, trimmed.trim_suffix("\n"))
}

// A text that's being changed from its start to its end. `changed` is none until the first change,
// and then takes the place of `original[..done]`.
type Draft { original: Str, changed: Text? = none, done: Size = 0 }

inline fn Draft.replace(edit self, start: Size, size: Size, text: Str) {
  var changed = @changed.take() else ""
  changed.add(@original[@done..start])
  changed.add(text)
  (@changed, @done) = (changed, start + size)
}

fn Draft.finish(take self) -> Text? { (try @changed.take()) + @original[@done..] }
