test "the vector search finds what a plain one does" (picks: List<u8>, repeats: u8) {
  text = picks.map(pick => ",\n\r\"a1".bytes[pick % 6]).repeat(repeats % 8)
  var expected = List<Size>()
  for at, byte in text {
    if ",\n\r\"".bytes.has(byte) { expected.push(at) }
  }

  expected.push(text.size)
  expect cell_ends(text) == expected
}
