// Reads the weather file, and rates each span in the weather that it gives.
import cores
import io
import ./batch { Batch, Setup }
import ./grid { Grid }
import ./hours { Hours }
import ./pieces { Piece, Pieces }
import ./ratings { Ratings }
import ./rows { BadRow }
import ./weather { Weather }
import ./weather_rows

data Rated { batch: Batch, line_numbers: List<Int> }

fn rate_piece(piece: Piece, setup: Setup) -> Rated {
  entries = weather_rows.read(piece.bytes, setup.grid, setup.hours) catch e {
    fail BadRow { ..e, line: e.line + piece.lines_skipped }
  }

  var batch = Batch.new()
  batch.rate_entries(setup, entries)
  Rated { batch, line_numbers: entries.map(entry => entry.line_number + piece.lines_skipped) }
}

fn record_all(edit all_ratings: Ratings, rated: Rated, setup: Setup) {
  var row = 0
  for run in rated.batch.runs {
    for i in 0..run.size {
      place = setup.order.advance(run.first, i)
      if not all_ratings.record(place.hour, place.span, rated.batch.ratings[row]) {
        message = "this span already has a row for this hour"
        fail BadRow { line: rated.line_numbers[row], message }
      }

      row += 1
    }
  }
}

// The rows may be in any order. Each core reads and rates a piece of the file at a time, and only
// the ratings are kept.
pub fn rate(
  take file: io.Reader,
  grid: Grid,
  hours: Hours,
  worst: Weather,
  piece_bytes: Size = 256 * 1024,
) -> Ratings {
  var source = Pieces.new(file, piece_bytes)
  setup = Setup { grid, hours, worst, order: weather_rows.order_of(source.sample()) }
  (all_ratings, _) = cores.fold_stream(
    source,
    Pieces.next,
    :in_order,
    Ratings.new(batch.without_weather(grid, worst), hours.count),
    piece => rate_piece(piece, setup),
    (edit so_far, take rated) => record_all(edit so_far, rated, setup),
  )

  all_ratings
}
