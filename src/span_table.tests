test "ratings come back as they were stored" (drawn: List<(u32, u8, u8)>, start: u8) {
  ratings = drawn.map(((number, shift, bits)) => {
    missing = Missing { bits: if bits % 2 == 0 { 0 } else { u32(bits / 16) } }
    SpanRating.of(number >> Int(shift % 16), missing)
  })

  // The second half is stored first, and they may cross into another page.
  first = page_size - Int(start)
  half = ratings.size / 2
  var stored = SpanTable.new(first + ratings.size)
  stored.store(first + half, ratings[half..])
  stored.store(first, ratings[..half])
  expect stored.load(first, ratings.size, 0, 1) == ratings
  expect stored.load(first, 2, 3, ratings.size / 3)
    == List.filled_by(ratings.size / 3 * 2, i => ratings[i / 2 * 3 + i % 2])
}

test "a whole page can be escaped, and so can the lowest rating that needs it" {
  first = (escape << 16) - each(0, 1)
  ratings = List.filled_by(page_size + 1, i => SpanRating.of(u32(first + i), Missing.of([])))
  var stored = SpanTable.new(ratings.size)
  stored.store(0, ratings)
  expect stored.load(0, ratings.size, 0, 1) == ratings
}
