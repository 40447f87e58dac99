// Cuts a long CSV file into pieces that can be read apart from each other, on different cores.
import cores
import io
import ./blank_rows { is_blank_line }
import ./mistakes { BadRow }

// Vector loads run past both ends of a piece's rows, so it has this many spare bytes at each.
pub const margin = 128

// Some whole rows of a file, which are `bytes[from..to]`.
pub data Piece { bytes: List<u8>, from: Size, to: Size }
  where margin <= from <= to and to + margin <= bytes.size

pub fn Piece.of(rows: [u8]) -> Piece {
  bytes = concat([[u8(0); margin], rows, [u8(0); margin]])
  Piece { bytes, from: margin, to: margin + rows.size }
}

pub fn Piece.rows(self) -> [u8] { @bytes[@from..@to] }

// Reads a file or a pipe in order, so that it knows where quotes begin and how lines are numbered.
//
// A row with a line break inside quotes is refused, but it still has to stay in one piece. If it
// were cut there, it would be refused for a quote that isn't closed, so the message would depend on
// where the piece ended.
pub type Pieces {
  file: io.Reader,
  piece_bytes: Size,
  pub readonly header: List<u8>,
  lines_skipped: Int = 0,
  is_finished: Bool = false,
}

// Each piece takes `piece_bytes` of the file, and then the rest of the row that it stopped in.
pub fn Pieces.new(take file: io.Reader, piece_bytes: Size) -> Pieces {
  var header = List<u8>(), row_start: Size = 0
  while finish_row(edit file, edit header, false) {
    // Blank rows and a byte-order mark may come before it.
    row = header[row_start..header.size - 1]
    if not is_blank_line(row.strip_prefix("\u{feff}") else row) { break }
    row_start = header.size
  }

  Pieces { file, piece_bytes, header }
}

// Returns the header and a few kilobytes of whole lines after it, which are left to be read again.
pub fn Pieces.sample(edit self) -> List<u8> {
  _ = @file.fill(4096)
  start = @file.buffered().first_items(4096)
  last_break = start.find_last('\n') else return @header
  concat([@header, start[..last_break + 1]])
}

// Returns a piece, and how many lines are between it and the header. There's always a first piece,
// so that the header is checked even if no row follows it.
fn Pieces.next(edit self) -> (Piece, Int)? {
  if @is_finished { return none }

  var bytes = List<u8>()
  bytes.reserve(@piece_bytes + 4 * margin)
  bytes.grow_by(margin, 0)
  size = min(@file.fill(@piece_bytes), @piece_bytes)
  bytes.extend(@file.buffered()[..size])
  @file.skip(size)
  in_quotes = has_odd_quotes(bytes)
  @is_finished = not finish_row(edit @file, edit bytes, in_quotes)

  lines_skipped = @lines_skipped
  @lines_skipped += count_of(bytes, '\n')
  to = bytes.size
  bytes.grow_by(margin, 0)
  (Piece { bytes, from: margin, to }, lines_skipped)
}

// Has the cores take turns at reading pieces, and passes what `read` makes of each to `add`, in
// order. Both number a piece's lines as if it came straight after the header, and this corrects the
// line of a BadRow from either.
pub inline fn Pieces.fold_in_turns<S: Owned, R: Copy + Owned>(
  take self,
  take initial: S,
  read: concurrent fn(take Piece) -> R fails BadRow,
  add: concurrent fn(edit S, R) fails BadRow,
) -> S {
  (folded, _) = cores.fold_stream(
    self,
    Pieces.next,
    :in_order,
    initial,
    (take numbered) => {
      (piece, lines_skipped) = take numbered
      part = read(piece) catch e { fail e.moved_down(lines_skipped) }
      (part, lines_skipped)
    },
    (edit so_far, take numbered) => {
      (part, lines_skipped) = numbered
      add(edit so_far, part) catch e { fail e.moved_down(lines_skipped) }
    },
  )

  folded
}

// Returns a way to read the rest in any order, or none if it's a pipe or has nothing left.
pub fn Pieces.cuts(self, piece_bytes: Size) -> Cuts? {
  (start, end) = (@file.position(), try @file.size())
  if start <= 0 or end <= start { return none }
  Cuts { start, end, piece_bytes: max(piece_bytes, 1) }
}

// Cuts the part of a file from `start` to `end` at line breaks, without reading what comes before.
//
// Such a break may be inside quotes. But then the first piece that's cut wrongly has a quote that
// isn't closed, so if every piece is valid CSV, they were all cut between rows.
pub type Cuts { start: Size, end: Size, piece_bytes: Size } where 0 < start < end, piece_bytes > 0

pub fn Cuts.count(self) -> Int { (@end - @start).ceil_div(@piece_bytes) }

// How far a piece's last line may reach into the next piece's share of the file.
const overlap = 1024

// Copying from a file is quickest when it starts at a cache line.
const cache_line = 64

// Replaces `piece` with the lines that start in one share of the file, and uses its memory again.
// Returns false if the last of them is too long, or if the file has become shorter.
pub fn Cuts.read(self, file: io.File, number: Size, edit piece: Piece) -> Bool {
  first = @start + number * @piece_bytes
  last = min(first + @piece_bytes, @end) - 1
  offset = (first - 1) / cache_line * cache_line
  size = min(last + overlap, @end) - offset
  piece.bytes.grow_to(size + 2 * margin, 0)
  if file.read_at(offset, edit piece.bytes[margin..margin + size]) < size { return false }

  text = piece.bytes[margin..margin + size]
  (from, to) = (line_after(text, first - 1 - offset), line_after(text, last - offset))
  if text[to - 1] != '\n' and offset + to < @end { return false }
  (piece.from, piece.to) = (margin + from, margin + to)
  true
}

// Reads a file's pieces on all cores, and passes what `read` makes of each to `add`, in order.
// `read` is also given the header, and `add` the number of pieces. Returns none if either fails, or
// if the file can't be cut, and then nothing has been taken from a pipe.
pub inline fn fold<S: Owned, R: Copy + Owned>(
  file: io.File,
  piece_bytes: Size,
  take initial: S,
  read: concurrent fn([u8], [u8]) -> R?,
  add: concurrent fn(edit S, R, Size) -> Bool,
) -> S? {
  reader = file.reader()
  if reader.size() is none { return none }
  source = Pieces.new(reader, piece_bytes) catch _ { return none }
  cuts = try source.cuts(piece_bytes)
  header = source.header
  count = cuts.count()
  cores.fold(
    List.filled_by(count, number => number),
    :in_order,
    initial,
    number => {
      var piece = Piece.of("")
      if not (cuts.read(file, number, edit piece) catch _ { false }) { fail GaveUp {} }
      read(header, piece.rows()) else fail GaveUp {}
    },
    (edit so_far, take part) => if not add(edit so_far, part, count) { fail GaveUp {} },
  ) catch _ {
    return none
  }
}

type GaveUp {}

// Returns where the next line starts, or the text's size if it has no more line breaks.
fn line_after(text: [u8], at: Size) -> Size {
  min(at + text[at..].find_or_end('\n') + 1, text.size)
}

// Reads up to the next line break that isn't inside quotes. Returns false if the file ends first,
// and then adds no line break that the file lacks, so that a reader can tell if it was cut off.
fn finish_row(edit file: io.Reader, edit bytes: List<u8>, starts_in_quotes: Bool) -> Bool {
  var in_quotes = starts_in_quotes
  loop {
    start = file.position()
    line = file.read_until('\n') else return false
    bytes.extend(line)
    if file.position() - start == line.size { return false }
    bytes.push('\n')
    in_quotes = in_quotes != has_odd_quotes(line)
    if not in_quotes { return true }
  }
}

fn has_odd_quotes(bytes: [u8]) -> Bool { count_of(bytes, '"') % 2 == 1 }

simd fn count_of(bytes: [u8], wanted: u8) -> Int { bytes.count(byte => byte == wanted) }
