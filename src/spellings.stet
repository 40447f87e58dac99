// Remembers how the weather file writes each hour, so that a row's can be checked by comparing it.

// The longest text that's kept, with the comma after it.
const slot_bytes = 32

// Hours that are this far apart share a slot. It's more than a year's worth.
const most_slots = 16_384

// A forecast may have hours that aren't being rated.
const spare_slots = 512

// Each text is at the end of its slot, and a spare slot comes before the first.
pub type Spellings { tags: List<Int>, texts: List<u8> }

pub fn Spellings.new(hour_count: Size) -> Spellings {
  count = min(hour_count + spare_slots, most_slots)
  Spellings { tags: List.filled(count, 0), texts: List.filled((count + 1) * slot_bytes, u8(0)) }
}

// Says which hour a slot has, and how long its text is. An empty slot's is 0.
inline fn tag(hour: Int, size: Size) -> Int { hour * 64 + size }

pub fn Spellings.learn(edit self, hour: Int, text: [u8]) {
  if text.size > slot_bytes { return }
  slot = hour.floor_mod(@tags.size)
  end = (slot + 2) * slot_bytes
  @texts[end - text.size..end].copy_from(text)
  @tags[slot] = tag(hour, text.size)
}

// The slots from one that has an hour's text, which is `size` long, to the last.
pub data Known { size: Size, tags: [Int], texts: [u8] }
  where 0 < size <= slot_bytes and tags.size > 0 and texts.size == (tags.size + 1) * slot_bytes

pub inline fn Spellings.find(self, hour: Int) -> Known? {
  slot = hour.floor_mod(@tags.size)
  size = @tags[slot] - tag(hour, 0)
  if size <= 0 or size > slot_bytes { return none }
  Known { size, tags: @tags[slot..], texts: @texts[slot * slot_bytes..] }
}

// Returns how many slots in a row, up to `most`, have the hours from `first` in texts of this size.
pub inline fn Known.count(self, first: Int, most: Size) -> Size {
  require first.abs() < 1 << 32  // Times only run to the year 9999.

  tags = @tags.first_items(most)
  for i, found in tags {
    if found != tag(first + i, @size) { return i }
  }

  tags.size
}

// Returns 64 bytes that end with the text in the slot that's `later` on.
pub inline fn Known.window(self, later: Size) -> [u8] {
  @texts[later * slot_bytes..later * slot_bytes + 64]
}

test "an hour's text is found until another takes its slot" {
  var spellings = Spellings.new(2)
  hour = each(-3, 0, 1, 100_000)
  expect spellings.find(hour) is none
  spellings.learn(hour, "noon,")
  spellings.learn(hour, "x".repeat(33))
  expect spellings.find(hour) is some(known) and known.window(0).last_items(known.size) == "noon,"
  spellings.learn(hour + each(1, -1) * (2 + spare_slots), "x".repeat(each(1, 32)))
  expect spellings.find(hour) is none
}
