// Finds where rows start, by a vector search for line breaks.
import masks
import cpu/simd512
import ./weather { block_rows }

// Text is searched in chunks of 64 bytes, which nearly always have two line breaks at most.
const chunks = block_rows / 2

// A block of rows is at most this long.
pub const block_bytes = 64 * chunks

// `starts` has a u16 for each row of a block, and then one for the row after it.
pub type RowStarts {
  breaks: [u64; chunks] = [0; chunks],
  pairs: [u32; chunks] = [0; chunks],
  pair_bytes: [u32; chunks] = [0; chunks],
  starts: [u8; 2 * block_rows + 64] = [0; 2 * block_rows + 64],
}

pub fn RowStarts.new() -> RowStarts { RowStarts {} }

pub inline fn RowStarts.get(self, row: Size) -> Size { @starts.load_le16(2 * row) }

// Finds a block of whole rows at the start of `text[..size]`, and returns how many it has. That's 0
// if the first is longer than a block. The text needs 63 more bytes after `size`.
pub simd fn RowStarts.find(edit self, text: [u8], size: Size) -> Size {
  simd512.enable()
  chunk_count = min(size.ceil_div(64), chunks)
  searched = text[..64 * chunk_count]
  for i in 0..chunk_count {
    @breaks[i] = masks.bitmask_x64(k => searched[64 * i + k] == '\n')
  }

  // Each chunk gives a pair of starts, whether it has them or not.
  var most = 0
  for i in 0..chunk_count {
    breaks = @breaks[i]
    first = 64 * i + 1 + breaks.trailing_zeros()
    second = 64 * i + 1 + (breaks & (breaks -% 1)).trailing_zeros()
    (@pairs[i], @pair_bytes[i]) = (u32(first | second << 16), u32(2 * breaks.count_ones()))
    most = max(most, breaks.count_ones())
  }

  var count = if most <= 2 { @join_pairs(chunk_count) } else { @visit_breaks(chunk_count) }
  while @get(count) > size { count -= 1 }
  count
}

// Each pair overwrites what the last one didn't have, so there's no branch to predict.
inline fn RowStarts.join_pairs(edit self, chunk_count: Size) -> Size {
  var at = 2
  for i in 0..chunk_count {
    @starts.store_le32(at, @pairs[i])
    at += @pair_bytes[i]
  }

  at / 2 - 1
}

fn RowStarts.visit_breaks(edit self, chunk_count: Size) -> Size {
  var count: Size = 0
  for i in 0..chunk_count {
    var breaks = @breaks[i]
    while breaks != 0 and count < block_rows {
      count += 1
      @starts.store_le16(2 * count, u16(64 * i + 1 + masks.first_set_bit(breaks)))
      breaks = masks.clear_first_set_bit(breaks)
    }
  }

  count
}

test "it finds the rows that a plain search does" (sizes: List<u8>, least: u8, repeats: u8) {
  rows = sizes
    .map(size => "x".repeat(Int(size % 80) + Int(least % 64)) + "\n")
    .join("")
    .repeat(repeats % 64)
  text = rows + "\n".repeat(each(0, 2)) + "x".repeat(63)
  var starts = RowStarts.new(), from = 0, found = List<Int>()
  while from < rows.size {
    count = starts.find(text[from..], rows.size - from)
    expect 0 < count <= block_rows
    for row in 1..=count { found.push(from + starts.get(row) - 1) }
    from += starts.get(count)
  }

  expect found == rows.bytes.find_all_bytes("\n")
}

test "a row that's longer than a block isn't found" {
  var starts = RowStarts.new()
  expect starts.find("x".repeat(block_bytes) + "\n".repeat(64), block_bytes + 1) == 0
}
