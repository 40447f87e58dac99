// Reads the weather file, and rates each span in the weather that it gives.
import cores
import io
import ./batch { Batch, Setup }
import ./grid { Grid }
import ./hours { Hours }
import ./pieces { Piece, Pieces }
import ./ratings { Detail, Ratings, Tally }
import ./rows { BadRow }
import ./weather { Weather }
import ./weather_rows

data Rated { batch: Batch, line_numbers: List<Int> }

fn rate_piece(piece: Piece, setup: Setup) -> Rated {
  entries = weather_rows.read(piece.bytes, setup.grid, setup.hours) catch e {
    fail BadRow { ..e, line: e.line + piece.lines_skipped }
  }

  var batch = Batch.new()
  batch.rate_entries(setup, entries)
  Rated { batch, line_numbers: entries.map(entry => entry.line_number + piece.lines_skipped) }
}

fn add_piece(edit tally: Tally, rated: Rated, grid: Grid) {
  if tally.add(grid, rated.batch) is some(repeated) {
    message = "this span already has a row for this hour"
    fail BadRow { line: rated.line_numbers[repeated], message }
  }
}

// The rows may be in any order. Each core reads and rates a piece of the file at a time, and only
// the ratings are kept.
pub fn rate(
  take file: io.Reader,
  grid: Grid,
  hours: Hours,
  worst: Weather,
  detail: Detail,
  piece_bytes: Size = 256 * 1024,
) -> Ratings {
  var source = Pieces.new(file, piece_bytes)
  setup = Setup { grid, hours, worst, order: weather_rows.order_of(source.sample()) }
  (tally, _) = cores.fold_stream(
    source,
    Pieces.next,
    :in_order,
    Tally.new(setup, detail),
    piece => rate_piece(piece, setup),
    (edit so_far, take rated) => add_piece(edit so_far, rated, grid),
  )

  tally.finish(grid, batch.without_weather(grid, worst))
}
