import random

// Reads the rows in lanes, and checks each that was read against `to_float`. Returns how many were.
fn count_read(rows: [List<u8>]) -> Int {
  var tails = Tails.new(), readings = Readings {}, read_count = 0
  for block in rows.chunks(block_rows) {
    for row, text in block {
      tails.set(row, concat([text, "\n", "1,2,".repeat(8)])[..tail_bytes])
    }

    were_all_read = tails.read(block.size, '\n', edit readings)
    before = read_count
    for row, text in block {
      if not tails.was_read(row) { continue }
      read_count += 1
      [air, wind, direction, sun] =
        text.cut('\n').0.split(',').list() else panic("a row that's read has four cells")
      plain = Reading.parse(air, wind, direction, sun) else panic("a row that's read is valid")
      expect bits_of(readings.get(row)) == bits_of(plain)
    }

    expect were_all_read == (read_count - before == block.size)
  }

  read_count
}

fn bits_of(reading: Reading) -> [u64; 4] {
  [reading.air.bits(), reading.wind.bits(), reading.direction.bits(), reading.sun.bits()]
}

fn with_cell(value: Size, cell: [u8]) -> List<u8> {
  var cells: [[u8]; 4] = ["-3.5", "12", "", "0"]
  cells[value] = cell
  concat([cells[0], ",", cells[1], ",", cells[2], ",", cells[3]])
}

test "every number of tenths in a value's range is read exactly, and none outside it" {
  (value, low, high) = each((0, -1000, 700), (1, 0, 1500), (2, 0, 3600), (3, 0, 25000))
  tenths = List.filled_by(high - low + 201, i => F64(low - 100 + i) / 10.0)
  expect count_read(tenths.map(number => with_cell(value, number.to_fixed(1)))) == high - low + 1

  whole = List.filled_by((high - low) / 10 + 21, i => low / 10 - 10 + i)
  expect count_read(whole.map(number => with_cell(value, "{number}"))) == (high - low) / 10 + 1
}

test "empty cells are read, and so is the longest usual row" {
  expect count_read(
    [",,,", "-0,0,0.0,", "-.5,.5,007,", "-10.5,12.3,360.0,1000.0"].map(row => row.bytes.list())
  ) == 4
}

test "a number that's too large for 16 bits doesn't wrap into range" {
  expect count_read(["6553.6", "6554", "7777", "9999.9"].map(cell => with_cell(3, cell))) == 0
}

test "no short cell is misread, whatever it's made of" {
  var cells: List<List<u8>> = [[]]
  for _ in 0..4 {
    cells = [List<u8>()] + cells.flat_map(cell => "07-.,".bytes.map(byte => cell + [byte]))
  }

  value = each(0..4)
  _ = count_read(cells.map(cell => with_cell(value, cell)))
}

test "no row is misread when any byte is put anywhere in it" {
  row = each("-10.5,12.3,360.0,1000.0", "1,22,,4444").bytes
  for at in 0..row.size {
    _ = count_read(List.filled_by(256, byte => concat([row[..at], [u8(byte)], row[at + 1..]])))
    _ = count_read(List.filled_by(256, byte => concat([row[..at], [u8(byte)], row[at..]])))
  }
}

test "no long cell is misread" (seed: u32) {
  var rng = random.new(seed), rows = List<List<u8>>()
  for _ in 0..40 {
    cells = List.filled_by(4, _ => {
      digits = "0".repeat(rng.below(5)) + "{rng.below([10, 100, 1_000_000][rng.below(3)])}"
      ["", "", "-"][rng.below(3)] + digits + ["", ".5", ".5", ".25"][rng.below(4)]
    })

    rows.push(cells.join(",").into_bytes())
    rows.push(with_cell(rng.below(4), cells[0]))
  }

  _ = count_read(rows)
}
