// Writes text and numbers into a buffer, a word or a vector at a time.
//
// Each function takes the position to write at, and returns the next. It may write up to `slack`
// bytes past that, which the next call overwrites.

pub const slack = 32

// A buffer of this size holds most parts of a report without growing.
pub const page_bytes = 256 * 1024

// Whether `text` has been written from `at` up to `end`, and what's before it is as it was.
pub spec fn has_put(out: [u8], before: [u8], at: Int, end: Int, text: [u8]) -> Bool {
  out.size == before.size and 0 <= at <= end <= out.size and out[..end] == before[..at] + text
}

// Writes `source[from..to]`. The source needs `slack` bytes after it.
pub inline fn put(edit out: [u8], at: Size, source: [u8], from: Size, to: Size) -> Size {
  require from <= to

  claim has_put(out, old out, at, result, source[from..to])

  size = to - from
  if size <= slack {
    out[at..at + slack].copy_from(source[from..from + slack])
  } else {
    out[at..at + size].copy_from(source[from..to])
  }

  at + size
}

pub inline fn put_exact(edit out: [u8], at: Size, text: [u8]) -> Size {
  claim has_put(out, old out, at, result, text)

  out[at..at + text.size].copy_from(text)
  at + text.size
}

// Adds a last cell to the row whose line break is just before `at`. The buffer grows by as much, so
// any room that was made for later rows is still there.
pub fn add_last_cell(edit out: List<u8>, at: Size, cell: [u8]) -> Size {
  require 0 < at <= out.size

  claim at <= result <= out.size
  claim out[..result] == (old out)[..at - 1] + ",".bytes + cell + "\n".bytes

  out.grow_by(cell.size + 1, 0)
  out[at - 1] = ','
  end = put_exact(edit out, at, cell)
  put_exact(edit out, end, "\n")
}

// Numbers below this are looked up.
pub const small = 10_000

// Whether a word has a text in its low bytes, and the text's size in its top byte.
spec fn holds_text(word: u64, text: [u8]) -> Bool {
  word >> 56 & 7 == text.size and every k, byte in text { u8.wrap(word >> (8 * k)) == byte }
}

fn packed(text: [u8]) -> u64 {
  require text.size < 8

  claim holds_text(result, text)

  text.load_le64_padded() | u64(text.size) << 56
}

// The digits of each small number.
type Digits { words: [u64; small] }
  claim every number, word in @words { holds_text(word, signed_decimal(number)) }

fn Digits.new() -> Digits {
  var words = [u64(0); small]
  for number in 0..small { words[number] = packed("{number}") }

  Digits { words }
}

const digits: Digits = Digits.new()

inline fn put_word(edit out: [u8], at: Size, word: u64, text: ProofOnly<List<u8>>) -> Size {
  proved require holds_text(word, text)

  claim has_put(out, old out, at, result, text)

  out.store_le64(at, word)
  at + Int(word >> 56 & 7)
}

pub inline fn put_small(edit out: [u8], at: Size, number: Size) -> Size {
  require number < small

  claim has_put(out, old out, at, result, signed_decimal(number))

  put_word(edit out, at, digits.words[number], proof_only(signed_decimal(number)))
}

pub inline fn put_number(edit out: [u8], at: Size, number: Size) -> Size {
  claim has_put(out, old out, at, result, signed_decimal(number))

  if number < small { put_small(edit out, at, number) } else { put_exact(edit out, at, "{number}") }
}

const fractions: [u32; 1000] = {
  var table = [u32(0); 1000]
  for number, edit word in table { word = ".{number.zero_pad(3)}".bytes.load_le32(0) }
  table
}

// Writes a point and three decimal places.
pub inline fn put_fraction(edit out: [u8], at: Size, thousandths: Size) -> Size {
  out.store_le32(at, fractions[thousandths])
  at + 4
}

// The most that `put_float` writes, as for -0.0000012345678901234567.
pub const float_bytes = 32

// Writes what "{number}" does.
pub inline fn put_float(edit out: [u8], at: Size, number: F64) -> Size {
  claim at <= result <= out.size and has_put(out, old out, at, result, out[at..result])

  tenths = (number.abs() * 10.0 + 0.5).to_int(1, 1_000_000_000) else 0
  if tenths == 0 or F64(tenths) / 10.0 != number.abs() {
    return put_exact(edit out, at, "{number}")
  }

  out[at] = '-'
  point = put_number(edit out, at + Int(number < 0.0), tenths / 10)
  (out[point], out[point + 1]) = ('.', '0' + u8(tenths % 10))
  point + 2 * Int(tenths % 10 != 0)
}

// Short texts, end to end, with the slack after them that `put` needs.
pub data Texts { bytes: List<u8>, bounds: List<Size>, longest: Size }

pub fn Texts.of(count: Size, text_of: fn(Int) -> Text) -> Texts {
  var texts = Texts { bytes: [], bounds: [0], longest: 0 }
  for i in 0..count {
    text = text_of(i)
    texts.bytes.extend(text)
    texts.bounds.push(texts.bytes.size)
    texts.longest = max(texts.longest, text.size)
  }

  texts.bytes.grow_by(slack, 0)
  texts
}

pub inline fn Texts.put(self, edit out: [u8], at: Size, i: Size) -> Size {
  claim has_put(out, old out, at, result, @get(i))

  put(edit out, at, @bytes, @bounds[i], @bounds[i + 1])
}

pub inline fn Texts.get(self, i: Size) -> [u8] { @bytes[@bounds[i]..@bounds[i + 1]] }

fn printed(write: fn(edit [u8]) -> Size) -> Text {
  var out = [u8(0); 200]
  end = write(edit out)
  out[1..end].utf8_lossy()
}

test "numbers are written as interpolation writes them" (number: u32, shift: u8, float: F64) {
  n = number >> Int(shift % 32)
  expect printed((edit out) => put_number(edit out, 1, n)) == "{n}"
  expect printed((edit out) => put_fraction(edit out, 1, n % 1000)) == ".{(n % 1000).zero_pad(3)}"

  for x in [
    float,
    F64(n) / 10.0,
    F64(n) / -10.0,
    F64(n) / 100.0,
    (F64(n) / 10.0).nextafter(0.0),
    1.2345678901234567e-6,
  ] {
    expect printed((edit out) => put_float(edit out, 1, x)) == "{x}" and "{x}".size <= float_bytes
  }
}

test "text of any length is copied" {
  source = "0123456789".repeat(15)
  size = each(0..100)
  expect printed((edit out) => put(edit out, 1, source, 3, 3 + size)) == source[3..3 + size]
}
