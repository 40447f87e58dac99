test "the vector search finds a line with an open quote as a plain one does" (picks: List<u8>) {
  parts = picks.map(pick => "a".repeat(pick / 4) + ["\n", "\"", "\"\"", "\"a\"\n"][pick % 4])
  text = parts.join("") + "\n"
  expect has_quoted_line_feed(text) == text.split('\n').any(line => line.count("\"") % 2 == 1)
}
