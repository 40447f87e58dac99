import system { FakeDisk }
import ./samples { drake, spans_header }

with Fs, Disk, FileInfo, FileControl = FakeDisk.new()

fn mistake_in(file: [u8]) -> Text {
  _ = Grid.read(file) catch e { return "{e.line}: {e.message}" }
  "none"
}

test "spans are grouped by line, and two lines may use one name for a span" {
  grid = Grid.read(samples.spans)
  expect grid.lines
    == [Line { cell: "North,", first: 0, end: 2 }, Line { cell: "South,", first: 2, end: 3 }]
  expect grid.line_of_span == [0, 0, 1]
  expect grid.labels.get(grid.find_span("North", "2-3")) == "North,2-3,"
  expect grid.find_span("North", "2-3") == 1 and grid.find_span("South", "1-2") == 2
  expect grid.find_span("South", "2-3") fails Refusal { .. }
  expect grid.find_line("West") fails Refusal { .. }
}

test "a guess never changes which span is found" {
  grid = Grid.read(samples.spans)
  previous = each(0..3)
  (line, name) = each(("North", "1-2"), ("North", "2-3"), ("South", "1-2"))
  expect grid.find_span_after(previous, line, name) == grid.find_span(line, name)
  expect grid.find_span_after(previous, "South", "2-3") fails Refusal { .. }
}

test "a guess doesn't take a label's quotes for part of a name" {
  grid = Grid.read(spans_header + "\"a,b\",c,0,90,{drake}\nd,\"e,f\",0,90,{drake}\n")
  (line, name) = each(("\"a,b\"", "c"), ("\"a", "b\",c"), ("d", "\"e,f\""), ("d,\"e", "f\""))
  expect grid.find_span_after(0, line, name) fails Refusal { .. }
  expect grid.find_span_after(0, "a,b", "c") == 0 and grid.find_span_after(0, "d", "e,f") == 1
}

test "a spreadsheet's marks, stray spaces and extra columns don't split a line" {
  file = "\u{feff}note, {spans_header}\"a,b\",North,1,0,100,{drake}\r\n"
    + ",,,,,,,,,,,,\r\n,North ,2, 0,100,{drake}\n"
  expect Grid.read(file).lines == [Line { cell: "North,", first: 0, end: 2 }]
}

test "a mistake in a row is refused with its line" {
  (row, message) = each(
    ("North,1-2,0,90,{drake}", "line North already has a span named 1-2"),
    ("North,3-4,361,90,{drake}", "bearing_deg: must be from 0 to 360"),
    ("North,3-4,0,373.15e1,{drake}", "limit_c: must be from 0 to 500"),
    ("North,3-4,0,NaN,{drake}", "limit_c: must be from 0 to 500"),
    ("North,3-4,0,,{drake}", "limit_c: is empty, but must be a number"),
    ("North,3-4,0,90,28,0,0,1,1,1,1,1", "resistance_ohm_km: must be from 0.001 to 1000"),
    ("North, ,0,90,{drake}", "span: can't be blank"),
    ("North,3-4,0,90", "a row has a different number of cells than the header"),
  )

  expect mistake_in("{samples.spans}{row}\n") == "5: {message}"
}

test "a file that has no spans, or isn't text, is refused" {
  expect mistake_in("") == "1: there's no line break at the end, so the file may be cut off"
  expect mistake_in("\n") == "1: the header has no column named line"
  expect mistake_in(spans_header.replace("emissivity", "e"))
    == "1: the header has no column named emissivity"
  expect mistake_in(spans_header) == "1: there are no spans"
  expect mistake_in(concat([samples.spans, [u8(0xff), '\n']])) == "5: the text isn't UTF-8"
}

fn load_simple(file: [u8], piece_bytes: Size) -> Grid? {
  io.save("spans.csv", file)
  Grid.load_simple(io.open("spans.csv"), piece_bytes)
}

// No two numbers in a row are the same, so that reading the wrong column would show.
const simple_rows = "North,1,10,90,28.14,0.07,0.004,0.7,0.8,0.25,1.75,0.388\n"
  + "North,2,20,80,21.8,0.12,0.003,0.6,0.9,0.21,1.53,0.4\r\n"
  + "Süd,1,360,75,1,1e3,0,1,0.5,100,2,0.3\n"

test "the quick reader takes a simple file in any pieces, with its columns in any order" {
  reversed = (spans_header + simple_rows).lines()
    .map(row => row.split(',').list().reversed().join(",") + ",x\n")
  file = each(spans_header + simple_rows, reversed.join(""))
  expect load_simple(file, each(1, 60, 1000)) == Grid.read(file)
}

test "the quick reader leaves a repeated span, and a line whose spans are apart" {
  expect load_simple(samples.spans, each(1, 1000)) is none
  expect load_simple(spans_header + "North,1,0,100,{drake}\n".repeat(2), each(1, 1000)) is none
}

test "the readers agree on damaged rows" {
  samples.each_damaged(simple_rows, text => {
    stretch = Stretch.read_simple(spans_header, text) else return
    var grid = Grid {}
    if not text.is_empty() and grid.append(stretch) and grid.labels.index() {
      expect grid == (Grid.read(concat([spans_header, text])) catch e { panic("{e.message}") })
    }
  })
}
