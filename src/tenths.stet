// Reads the four values that end a weather row, with a row in each SIMD lane.
//
// A lane holds eight bytes of text as a u64, with the first in its lowest byte. It only reads a
// cell that's empty, or has up to four digits and then perhaps one decimal place. The air's may
// have a minus sign in place of a digit. Any other row is left for the caller to read.
import cpu/simd512
import ./weather { Column, Reading, Readings, absent, block_rows, is_absent_or_within, spare_rows }

const lanes = 16
const capacity = block_rows + spare_rows

// A row's tail is the text from its first value on, and may run into the next row.
pub const tail_bytes = 32

type Words = [u64; capacity]

// A block of rows, at each stage of being read.
pub type Tails {
  text: [u8; tail_bytes * capacity] = [0; tail_bytes * capacity],
  cells: [Words; 4] = [[0; capacity]; 4],
  is_negative: Words = [0; capacity],
  faults: Words = [0; capacity],
}

pub fn Tails.new() -> Tails { Tails {} }

pub inline fn Tails.set(edit self, row: Size, tail: [u8]) {
  require row < block_rows, tail.size == tail_bytes

  for k in 0..tail_bytes { @text[tail_bytes * row + k] = tail[k] }
}

inline fn in_each_byte(byte: u8) -> u64 { u64(byte) * 0x0101_0101_0101_0101 }

type Shift = Int where 0 <= it < 64

// Returns the size in bits of the first cell and the byte that ends it, which is a comma or
// anything lower, such as a line break. Returns 0 if they'd take the whole word or more.
inline fn cell_bits(word: u64) -> Shift {
  stops = (word -% in_each_byte(',' + 1)) & ~word & in_each_byte(0x80)

  // AVX2 can't count a lane's bits, so a product adds up 8 for each of those bytes, in its top 6.
  counted = (stops ^ (stops -% 1)) & in_each_byte(8 << 2)
  Int((counted *% in_each_byte(1)) >> 58)
}

// Drops `bits` from the start of a word, and fills its end from the next one.
inline fn advance(word: u64, next: u64, bits: Shift) -> u64 { word >> bits | next <<% (-bits & 63) }

// Moves each cell and the byte that ends it to the top of a word of its own, with zeros below. A
// cell that's too long has no zero below it, and the cells after it are then meaningless.
simd fn Tails.split(edit self, count: Size) {
  require count <= block_rows

  simd512.enable()
  for at in 0..count by lanes {
    var words = [u64(0); 4 * lanes]
    for k in 0..4 * lanes { words[k] = @text.load_le64(tail_bytes * at + 8 * k) }

    var a = [u64(0); lanes], b = [u64(0); lanes], c = [u64(0); lanes]
    for k in 0..lanes {
      (a[k], b[k], c[k]) = (words[4 * k], words[4 * k + 1], words[4 * k + 2])
    }

    // A minus sign becomes a leading zero, unless it's all that the cell has.
    for k in 0..lanes {
      is_negative = (a[k] & 0xff == '-') & (a[k] & 0xff00 != ',' << 8)
      @is_negative[at + k] = u64(is_negative)
      a[k] = if is_negative { a[k] ^ ('-' ^ '0') } else { a[k] }
    }

    for value in 0..4 {
      for k in 0..lanes {
        bits = cell_bits(a[k])
        @cells[value][at + k] = a[k] <<% (-bits & 63)
        (a[k], b[k], c[k]) = (advance(a[k], b[k], bits), advance(b[k], c[k], bits), c[k] >> bits)
      }
    }
  }
}

// Returns a cell's number in tenths, and some bits if it isn't such a number. `cell` has had the
// byte that should end it cleared.
inline fn tenths_of(cell: u64) -> (u64, u64) {
  // From the lowest byte: a zero, four digits, a zero where the point was, a digit and a zero.
  point = u64('.') << 40
  spaced = if cell & (0xff << 40) == point { cell ^ point } else { cell >> 16 }

  // Each byte of a cell is above a comma, so it's a digit if it's below 0x40 and ends in 0 to 9.
  // The thousands have to be under 4, so that the tenths fit in 16 bits.
  digits = spaced & in_each_byte(0x0f)
  faults = spaced & 0xffc0_ffc0_c0c0_ccff | (digits +% in_each_byte(6)) & in_each_byte(0x10)

  // One product joins the digits in pairs, and another adds the pairs up in the top 16 bits. The
  // first factor's top bit changes nothing that's kept, but lets AVX-512 multiply in one step.
  pairs = (digits *% (1 << 63 | 10 << 8 | 1)) & 0x00ff_00ff_00ff_0000
  ((pairs *% (1000 << 32 | 10 << 16 | 1)) >> 48, faults)
}

spec fn is_within(number: F64, most: u64, is_negative: Bool) -> Bool {
  size = if is_negative { -number } else { number }
  is_absent_or_within(size, 0.0, F64(most))
}

// Returns a cell's value, and some bits if it isn't a number from 0 to `most`, or empty.
inline fn value_of(cell: u64, most: u64, is_negative: Bool) -> (F64, u64) {
  proved require most is 70 | 100 | 150 | 360 | 2500

  claim if result.1 == 0 { is_within(result.0, most, is_negative) }
  claim result.0.is_nan() == (cell == 0)

  (tenths, faults) = tenths_of(cell)
  excess = (10 * most -% tenths) & 1 << 63
  prove if excess == 0 { tenths <= 10 * most }

  // Division rounds correctly, so this is the float that `to_float` gives.
  size = F64(Int(tenths)) / 10.0
  (if cell == 0 { absent } else if is_negative { -size } else { size }, faults | excess)
}

// Reads one value of every row. `stop` is the byte that should end its cell.
inline fn convert(
  cells: Words,
  count: Size,
  stop: u8,
  edit faults: Words,
  edit column: Column,
  most: fn(Int) -> u64,
  is_negative: fn(Int) -> Bool,
) {
  require count <= block_rows
  proved require every row in 0..capacity { most(row) is 70 | 100 | 150 | 360 | 2500 }

  claim every row in 0..count {
    if faults[row] == 0 {
      (old faults)[row] == 0 and is_within(column[row], most(row), is_negative(row))
    }
  }

  for at in 0..count by lanes {
    invariant every row in 0..min(at, capacity) {
      if faults[row] == 0 { is_within(column[row], most(row), is_negative(row)) }
    }

    invariant every row in 0..capacity {
      if faults[row] == 0 { (old faults)[row] == 0 }
    }

    for k in 0..lanes {
      invariant every row in 0..capacity {
        if faults[row] == 0 { (old faults)[row] == 0 }
      }

      (value, cell_faults) =
        value_of(cells[at + k] ^ u64(stop) << 56, most(at + k), is_negative(at + k))
      column[at + k] = value
      faults[at + k] |= cell_faults
    }
  }
}

// Reads the first `count` rows, whose last cell should be ended by `last_stop`. Returns false if
// any was left unread, and then the caller has to set its Reading.
pub simd fn Tails.read(edit self, count: Size, last_stop: u8, edit readings: Readings) -> Bool {
  require count <= block_rows

  // No value that's out of its range is accepted.
  claim every row in 0..count {
    if @was_read(row) { readings.is_valid(row) }
  }

  claim if result {
    every row in 0..count { @was_read(row) }
  }

  claim readings.are_valid(count, 0)

  simd512.enable()
  @split(count)
  @faults.fill(0)
  signs = @is_negative
  convert(
    @cells[0],
    count,
    ',',
    edit @faults,
    edit readings.air,
    row => if signs[row] != 0 { 100 } else { 70 },
    row => signs[row] != 0,
  )
  convert(@cells[1], count, ',', edit @faults, edit readings.wind, _ => 150, _ => false)
  convert(@cells[2], count, ',', edit @faults, edit readings.direction, _ => 360, _ => false)
  convert(@cells[3], count, last_stop, edit @faults, edit readings.sun, _ => 2500, _ => false)

  // The spare rows are rated too, so they mustn't be left out of range.
  for row in count..count + spare_rows { readings.set(row, Reading.empty()) }
  @faults[..count].all(faults => faults == 0)
}

pub fn Tails.was_read(self, row: Size) -> Bool { @faults[row] == 0 }
