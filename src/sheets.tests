// Edits an input file at random, in ways that a person or a spreadsheet might.
import csv
import random { Rng }

// A file's rows. Each cell is as it's written, with any quotes.
pub data Sheet { rows: List<List<Text>> }

pub fn Sheet.of(file: Str) -> Sheet {
  rows = csv.rows(file, ',') catch _ { panic("it's CSV") }
  Sheet { rows: rows.map(row => row.map(cell => if cell.has(',') { quoted(cell) } else { cell })) }
}

pub fn Sheet.write(self, edit rng: Rng) -> Text {
  ending = one_of(edit rng, ["\n", "\r\n"])
  one_of(edit rng, ["", "\u{feff}"]) + @rows.map(row => row.join(",") + ending).join("")
}

pub fn quoted(cell: Str) -> Text { "\"{cell.replace("\"", "\"\"")}\"" }

fn one_of(edit rng: Rng, choices: [Str]) -> Text { choices[rng.below(choices.size)] }

const notes: List<Str> = ["", " ", "brûlé", "12", "line", "\"new wire, 2026\"", "\"\"\"\""]

// Adds a column of notes, anywhere among the others.
pub fn Sheet.add_column(edit self, edit rng: Rng, name: Str) {
  column = rng.below(@rows[0].size + 1)
  for i, edit row in @rows {
    row.insert(column, if i == 0 { name } else { one_of(edit rng, notes) })
  }
}

// Puts a line break in any cell, or in a new row that has nothing else. Returns that row's line.
pub fn Sheet.add_line_break(edit self, edit rng: Rng) -> Int {
  row = rng.below(@rows.size)
  if rng.below(4) == 0 { @rows.insert(row, List<Text>.filled(1 + rng.below(14), "")) }
  next_row = @rows[(row + 1) % @rows.size].join(",")
  column = rng.below(@rows[row].size)
  edit cell = @rows[row][column]
  line_break = one_of(edit rng, ["\n", "\r", "\r\n", "\n\n", "\n,\n"])
  cell = match rng.below(4) {
    0 => quoted(line_break + cell)
    1 => quoted(cell + line_break)
    2 => quoted(cell + line_break + next_row)
    else => "no\rquotes"
  }

  row + 1
}

const blanks: List<Str> = ["", "", " ", "\t", " \t ", "\"\"", "\" \""]

// Adds some blank rows of any width, often above the header.
pub fn Sheet.add_blank_rows(edit self, edit rng: Rng) {
  for _ in 0..rng.below(5) {
    row = List.filled_by(1 + rng.below(14), _ => one_of(edit rng, blanks))
    @rows.insert(if rng.below(4) == 0 { 0 } else { rng.below(@rows.size + 1) }, row)
  }
}

pub fn Sheet.add_unnamed_columns(edit self, edit rng: Rng) {
  // This row is blank without them, so it has to be skipped whatever they hold.
  if rng.below(2) == 0 { @rows.push(List<Text>.filled(@rows[0].size, "")) }
  for _ in 0..rng.below(5) { @add_column(edit rng, one_of(edit rng, blanks)) }
}
