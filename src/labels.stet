// Each span's label is its line's name and its own as CSV, with a comma after each: `North,1-2,`.
// That's how most weather rows begin, and how the reports write the names.
import csv

// Vector loads run past both ends of a label, so the text has this many spare bytes at each.
pub const margin = 64

const free = u32.max_value()

// A span's label is `text[bounds[span]..bounds[span + 1]]`.
pub type Labels {
  pub readonly text: List<u8> = List.filled(2 * margin, 0),
  pub readonly bounds: List<Size> = [margin],
  slots: List<u32> = [],  // a hash table of spans, by their labels
}

pub fn Labels.new() -> Labels { Labels {} }

pub fn Labels.count(self) -> Size { @bounds.size - 1 }

pub inline fn Labels.get(self, span: Size) -> [u8] { @text[@bounds[span]..@bounds[span + 1]] }

// A byte-order mark, which needs quotes too, starts with a byte that isn't ASCII.
const plain = ascii_set_where(byte => byte is not ',' | '"' | '\r' | '\n')

// Adds a name as a CSV cell, and a comma.
pub inline fn add_cell(edit out: List<u8>, name: Str) {
  if name.bytes.skip(0, plain) == name.size {
    out.extend(name)
    out.push(',')
  } else {
    var row = ""
    csv.add_exact_row(edit row, [name, ""], ',', line_ending: :lf)
    out.extend(row.trim_suffix("\n"))
  }
}

pub fn Labels.reserve(edit self, count: Size, bytes: Size) {
  @bounds.reserve(count)
  @text.reserve(bytes)
}

// Adds the labels that are end to end in `text`. Call `index` after the last.
pub fn Labels.extend(edit self, text: [u8], ends: [Size]) {
  start = @text.size - margin
  @text.truncate(start)
  @text.extend(text)
  @text.grow_by(margin, 0)
  for end in ends { @bounds.push(start + end) }
}

inline fn hash(label: [u8]) -> u64 {
  var sum = u64(label.size), at: Size = 0
  while at + 8 < label.size {
    sum = mix(sum ^ label.load_le64(at))
    at += 8
  }

  mix(sum ^ label.last_items(8).load_le64_padded())
}

inline fn mix(word: u64) -> u64 {
  odd: u64 = 0x9e37_79b9_7f4a_7c15
  word.mul_high(odd) ^ (word *% odd)
}

// Returns the slot that has the label's span, or else the free one where it belongs.
inline fn Labels.slot_of(self, label: [u8]) -> Size {
  var slot = Size(hash(label).mul_high(u64(@slots.size)))
  while @slots[slot] != free and @get(@slots[slot]) != label {
    slot = if slot + 1 == @slots.size { 0 } else { slot + 1 }
  }

  slot
}

// Prepares for `find`. Returns false if two labels are the same.
pub fn Labels.index(edit self) -> Bool {
  @slots = List.filled(2 * @count() + 1, free)
  for span in 0..@count() {
    slot = @slot_of(@get(span))
    if @slots[slot] != free { return false }
    @slots[slot] = u32(span)
  }

  true
}

pub fn Labels.find(self, label: [u8]) -> Size? {
  span = @slots[@slot_of(label)]
  if span == free { none } else { span }
}

test "labels are found as a List would find them" (drawn: List<List<u8>>, other: List<u8>) {
  var labels = Labels.new()
  for label in drawn { labels.extend(label, [label.size]) }
  expect labels.index() == (Set.of(drawn).size == drawn.size)
  if Set.of(drawn).size < drawn.size { return }
  for span, label in drawn {
    expect labels.get(span) == label and labels.find(label) == span
  }

  expect labels.find(other) == drawn.find(other)
}

test "a name is written as lib/csv writes it" (drawn: Text) {
  name = each("", "\u{feff}", "a,", "\"", "\r", "\n", "é") + drawn
  var out = List<u8>(), writer = csv.Writer.for_programs(',', line_ending: :lf)
  add_cell(edit out, name)
  writer.write_row([name, "next"])
  expect concat([out, "next\n"]) == writer.take_text().bytes
}
