import system { FakeDisk }

with Fs, Disk, FileInfo, FileControl = FakeDisk.new()

// Returns the rows of each piece, or none if any can't be read.
fn cut_up(rows: Str, piece_bytes: Size) -> List<List<u8>>? {
  io.save("file.csv", "\nheader\n" + rows)
  file = io.open("file.csv")
  cuts = try Pieces.new(file.reader(), piece_bytes).cuts(piece_bytes)
  var piece = Piece.of(""), pieces = List<List<u8>>()
  for number in 0..cuts.count() {
    if not cuts.read(file, number, edit piece) { return none }
    pieces.push(piece.rows())
  }

  pieces
}

test "cuts share out every line once" (sizes: List<u8>, piece_bytes: u8) {
  rows = sizes.map(size => "x".repeat(size) + "\n").join("") + each("end", "end\n")
  pieces = cut_up(rows, piece_bytes) else panic("the lines are short")
  expect pieces.flatten() == rows.bytes
  expect pieces.all(piece => piece.is_empty() or piece.ends_with("\n") or piece.ends_with("end"))
}

test "a line that's too long to cut is never cut short" {
  long = "x".repeat(2 * overlap)
  expect cut_up("a\n{long}\nb\n", 100) is none
  expect cut_up("a\n{long}\nb\n", 2 * overlap)?.flatten() == "a\n{long}\nb\n".bytes
}

test "a file that has become shorter isn't read" {
  io.save("file.csv", "header\na\nb\n")
  file = io.open("file.csv")
  cuts = Pieces.new(file.reader(), 100).cuts(100) else panic("it has rows")
  io.open_to_write("file.csv").resize(9)
  var piece = Piece.of("")
  expect not cuts.read(file, 0, edit piece)
}

// The order of the spans file decides that of the report, and which span is named in a tie.
test "pieces are added in the file's order, whichever core finishes first" {
  rows = "a\nb\nc\nd\ne\n"
  io.save("file.csv", "header\n" + rows)
  file = io.open("file.csv")
  simulate(only: [], () => {
    joined = fold(
      file,
      2,
      List<u8>(),
      (_, text) => text.list(),
      (edit so_far, text, _) => {
        so_far.extend(text)
        true
      },
    )

    expect joined == rows.bytes.list()
  })
}

// This runs out of time if each blank line is looked at again for every later one.
test "a header is found after a great many blank lines" {
  start = "\u{feff}" + "\n".repeat(300_000) + "header\n"
  io.save("file.csv", start + "row\n")
  file = io.open("file.csv")
  var source = Pieces.new(file.reader(), 100)
  expect source.header == start.bytes
  expect source.next() is some((piece, 0)) and piece.rows() == "row\n"
}
