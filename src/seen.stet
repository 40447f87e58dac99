// Remembers which of many positions have had a row, at a bit for each.
import masks

// A bit is set until its position is marked. Memory that starts as zeros is only mapped when it's
// first read, and mapping it again at the first write would interrupt every core.
pub type Seen { size: Size, words: List<u64> }

pub fn Seen.new(size: Size) -> Seen {
  Seen { size, words: List.filled(size.ceil_div(64), u64.max_value()) }
}

pub inline fn Seen.prefetch(self, position: Size) { @words.prefetch(position / 64) }

// Marks `count` positions from `first`. If any was marked before, it stops, and returns the first.
pub fn Seen.mark(edit self, first: Size, count: Size) -> Size? {
  require first + count <= @size

  var at = first
  while at < first + count {
    bit_count = min(first + count - at, 64 - at % 64)
    bits = (u64.max_value() >> (64 - bit_count)) << (at % 64)
    edit word = @words[at / 64]
    if bits & ~word != 0 { return at / 64 * 64 + masks.first_set_bit(bits & ~word) }
    word &= ~bits
    at += bit_count
  }

  none
}

// Passes on the first position and the size of each stretch that isn't marked. A long one comes in
// several parts.
pub fn Seen.each_gap(self, handle: fn(Size, Size)) {
  for i, word in @words {
    var unmarked = word
    while unmarked != 0 {
      bit = masks.first_set_bit(unmarked)
      first = 64 * i + bit
      if first >= @size { return }
      count = masks.first_set_bit(~(unmarked >> bit))
      handle(first, min(count, @size - first))
      unmarked &= (u64.max_value() <<% (bit + count - 1)) <<% 1
    }
  }
}

test "it agrees with a list of Bools" (spare: u8, stretches: List<(u8, u8)>) {
  var seen = Seen.new(510 + Int(spare)), plain = List.filled(510 + Int(spare), false)
  for (start, count) in stretches {
    first = Int(start)
    repeated = plain[first..first + count].find(true).map(offset => first + offset)
    var tried = copy seen
    expect tried.mark(first, count) == repeated
    if repeated is none {
      seen = tried
      plain[first..first + count].fill(true)
    }
  }

  seen.each_gap((first, count) => {
    expect count > 0 and not plain[first..first + count].has(true)
    plain[first..first + count].fill(true)
  })

  expect not plain.has(false)
}
