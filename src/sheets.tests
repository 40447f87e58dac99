// Dresses an input file in ways that a person or a spreadsheet might. The `with_` methods return a
// changed copy, and those that take an Rng edit the Sheet at random.
import csv
import random { Rng }

// A file's rows. Each cell is as it's written, with any quotes.
pub data Sheet { rows: List<List<Text>>, byte_order_mark: Text = "", line_ending: Text = "\n" }

pub fn Sheet.of(file: Str) -> Sheet {
  rows = csv.rows(file, ',') catch _ { panic("it's CSV") }
  Sheet { rows: rows.map(row => row.map(cell => if cell.has(',') { quoted(cell) } else { cell })) }
}

pub fn Sheet.text(self) -> Text {
  @byte_order_mark + @rows.map(row => row.join(",") + @line_ending).join("")
}

pub fn quoted(cell: Str) -> Text { "\"{cell.replace("\"", "\"\"")}\"" }

pub fn Sheet.with_crlf(self) -> Sheet { Sheet { ..self, line_ending: "\r\n" } }

// Adds some cells to the end of the header, and others to the end of each row below it.
pub fn Sheet.with_columns(take self, names: List<Text>, cells: List<Text>) -> Sheet {
  for i, edit row in @rows {
    row += if i == 0 { names } else { cells }
  }

  self
}

// Inserts a row so that it has this line number, which counts from 1.
pub fn Sheet.with_row(take self, line: Size, row: Str) -> Sheet {
  @rows.insert(line - 1, row.split(',').map(cell => "{cell}"))
  self
}

pub fn Sheet.with_last_row(self, row: Str) -> Sheet { @with_row(@rows.size + 1, row) }

// Quotes the name of each row's line and station.
fn Sheet.with_quoted_names(take self) -> Sheet {
  header = @rows[0]
  for edit row in @rows[1..] {
    for column, edit cell in row {
      if header[column] is "line" | "station" { cell = quoted(cell) }
    }
  }

  self
}

// Adds a byte-order mark, a space at the end of each row, and empty lines around the rows.
fn Sheet.with_padding(self) -> Sheet {
  var rows: List<List<Text>> = [[], []]
  for row in @rows {
    rows.push(row[..row.size - 1] + [row[row.size - 1] + " "])
    rows.push([])
  }

  Sheet { ..self, rows, byte_order_mark: "\u{feff}" }
}

// Ways to write the same rows, which between them go through all of the readers.
pub fn Sheet.styles(self) -> List<Sheet> {
  [
    self,
    @with_crlf(),
    @with_quoted_names().with_columns([quoted("a,note")], [quoted("a,note")]),
    @with_columns(["brûlé"], ["brûlé"]),
    @with_padding(),
  ]
}

fn one_of(edit rng: Rng, choices: [Str]) -> Text { choices[rng.below(choices.size)] }

// Chooses how lines end, and whether there's a byte-order mark.
pub fn Sheet.choose_encoding(edit self, edit rng: Rng) {
  @line_ending = one_of(edit rng, ["\n", "\r\n"])
  @byte_order_mark = one_of(edit rng, ["", "\u{feff}"])
}

const notes: List<Str> = ["", " ", "brûlé", "12", "line", "\"new wire, 2026\"", "\"\"\"\""]

// Adds a column of notes, anywhere among the others.
pub fn Sheet.add_column(edit self, edit rng: Rng, name: Str) {
  column = rng.below(@rows[0].size + 1)
  for i, edit row in @rows {
    row.insert(column, if i == 0 { name } else { one_of(edit rng, notes) })
  }
}

// Puts a line break in any cell, or in a new row that has nothing else. Returns that row's line.
pub fn Sheet.add_line_break(edit self, edit rng: Rng) -> Int {
  row = rng.below(@rows.size)
  if rng.below(4) == 0 { @rows.insert(row, List<Text>.filled(1 + rng.below(14), "")) }
  next_row = @rows[(row + 1) % @rows.size].join(",")
  column = rng.below(@rows[row].size)
  edit cell = @rows[row][column]
  line_break = one_of(edit rng, ["\n", "\r", "\r\n", "\n\n", "\n,\n"])
  cell = match rng.below(4) {
    0 => quoted(line_break + cell)
    1 => quoted(cell + line_break)
    2 => quoted(cell + line_break + next_row)
    else => "no\rquotes"
  }

  row + 1
}

const blanks: List<Str> = ["", "", " ", "\t", " \t ", "\"\"", "\" \""]

// Adds some blank rows of any width, often above the header.
pub fn Sheet.add_blank_rows(edit self, edit rng: Rng) {
  for _ in 0..rng.below(5) {
    row = List.filled_by(1 + rng.below(14), _ => one_of(edit rng, blanks))
    @rows.insert(if rng.below(4) == 0 { 0 } else { rng.below(@rows.size + 1) }, row)
  }
}

pub fn Sheet.add_unnamed_columns(edit self, edit rng: Rng) {
  // This row is blank without them, so it has to be skipped whatever they hold.
  if rng.below(2) == 0 { @rows.push(List<Text>.filled(@rows[0].size, "")) }
  for _ in 0..rng.below(5) { @add_column(edit rng, one_of(edit rng, blanks)) }
}
