// Cuts a long CSV file into pieces that can be read apart from each other, on different cores.
import io

// The file's header and some of its rows. Add `lines_skipped` to a row's line number here to get
// its line number in the file.
pub data Piece { bytes: List<u8>, lines_skipped: Int }

pub type Pieces {
  file: io.Reader,
  piece_bytes: Size,
  header: List<u8>,
  lines_skipped: Int = 0,
  is_finished: Bool = false,
}

// Each piece takes `piece_bytes` of the file, and then the rest of the row that it stopped in.
pub fn Pieces.new(take file: io.Reader, piece_bytes: Size) -> Pieces {
  var header = List<u8>()
  while finish_row(edit file, edit header, false) {
    // Blank lines and a byte-order mark may come before it.
    if not (header.strip_prefix("\u{feff}") else header[..]).trim().is_empty() { break }
  }

  Pieces { file, piece_bytes, header }
}

// Returns the header and the first few kilobytes after it, which are left to be read again.
pub fn Pieces.sample(edit self) -> List<u8> {
  _ = @file.fill(4096)
  (whole_lines, _) = @file.buffered().first_items(4096).cut_last('\n')
  concat([@header, whole_lines])
}

// There's always a first piece, so that the header is checked even if no row follows it.
pub fn Pieces.next(edit self) -> Piece? {
  if @is_finished { return none }

  var bytes = List<u8>()
  bytes.reserve(@header.size + @piece_bytes + 256)
  bytes.extend(@header)
  size = min(@file.fill(@piece_bytes), @piece_bytes)
  bytes.extend(@file.buffered()[..size])
  @file.skip(size)
  in_quotes = has_odd_quotes(bytes[@header.size..])
  @is_finished = not finish_row(edit @file, edit bytes, in_quotes)

  lines_skipped = @lines_skipped
  @lines_skipped += count_of(bytes[@header.size..], '\n')
  Piece { bytes, lines_skipped }
}

// Reads up to the next line break that isn't inside quotes. Returns false if the file ends first.
fn finish_row(edit file: io.Reader, edit bytes: List<u8>, starts_in_quotes: Bool) -> Bool {
  var in_quotes = starts_in_quotes
  while file.read_until('\n') is some(line) {
    bytes.extend(line)
    bytes.push('\n')
    in_quotes = in_quotes != has_odd_quotes(line)
    if not in_quotes { return true }
  }

  false
}

fn has_odd_quotes(bytes: [u8]) -> Bool { count_of(bytes, '"') % 2 == 1 }

simd fn count_of(bytes: [u8], wanted: u8) -> Int { bytes.count(byte => byte == wanted) }
