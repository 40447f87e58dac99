// Writes text and numbers into a buffer, a word or a vector at a time.
//
// Each function takes the position to write at, and returns the next. It may write up to `slack`
// bytes past that, which the next call overwrites.

pub const slack = 32

// Writes `source[from..to]`. The source needs `slack` bytes after it.
pub inline fn put(edit out: [u8], at: Size, source: [u8], from: Size, to: Size) -> Size {
  size = to - from
  if size <= slack {
    out[at..at + slack].copy_from(source[from..from + slack])
  } else {
    out[at..at + size].copy_from(source[from..to])
  }

  at + size
}

pub inline fn put_exact(edit out: [u8], at: Size, text: [u8]) -> Size {
  out[at..at + text.size].copy_from(text)
  at + text.size
}

// Each number under 10,000 as four digits.
const digits: List<u32> = List.filled_by(10_000, number => number.zero_pad(4).bytes.load_le32(0))

pub inline fn put_number(edit out: [u8], at: Size, number: Size) -> Size {
  if number >= 10_000 { return put_exact(edit out, at, "{number}") }
  zeros = Int(number < 10) + Int(number < 100) + Int(number < 1000)
  out.store_le32(at, digits[number] >> (8 * zeros))
  at + 4 - zeros
}

// Writes a number of thousandths, with three decimal places.
pub inline fn put_thousandths(edit out: [u8], at: Size, number: u32) -> Size {
  point = put_number(edit out, at, number / 1000)
  out.store_le32(point, digits[Int(number % 1000)] & 0xffff_ff00 | '.')
  point + 4
}

// The most that `put_float` writes, as for -0.0000012345678901234567.
pub const float_bytes = 32

// Writes what "{number}" does.
pub inline fn put_float(edit out: [u8], at: Size, number: F64) -> Size {
  tenths = (number.abs() * 10.0 + 0.5).to_int(1, 1_000_000_000) else 0
  if tenths == 0 or F64(tenths) / 10.0 != number.abs() {
    return put_exact(edit out, at, "{number}")
  }

  out[at] = '-'
  point = put_number(edit out, at + Int(number < 0.0), tenths / 10)
  (out[point], out[point + 1]) = ('.', '0' + u8(tenths % 10))
  point + 2 * Int(tenths % 10 != 0)
}

fn printed(write: fn(edit [u8]) -> Size) -> Text {
  var out = [u8(0); 200]
  end = write(edit out)
  out[1..end].utf8_lossy()
}

test "numbers are written as interpolation writes them" (number: u32, shift: u8, float: F64) {
  n = number >> Int(shift % 32)
  expect printed((edit out) => put_number(edit out, 1, n)) == "{n}"
  expect printed((edit out) => put_thousandths(edit out, 1, n))
    == "{n / 1000}.{(n % 1000).zero_pad(3)}"

  for x in [
    float,
    F64(n) / 10.0,
    F64(n) / -10.0,
    F64(n) / 100.0,
    (F64(n) / 10.0).nextafter(0.0),
    1.2345678901234567e-6,
  ] {
    expect printed((edit out) => put_float(edit out, 1, x)) == "{x}" and "{x}".size <= float_bytes
  }
}

test "text of any length is copied" {
  source = "0123456789".repeat(15)
  size = each(0..100)
  expect printed((edit out) => put(edit out, 1, source, 3, 3 + size)) == source[3..3 + size]
}
