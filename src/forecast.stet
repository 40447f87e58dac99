// Reads the weather file, and rates each span in the weather that it gives.
import cores
import io
import ./grid { Grid }
import ./heat { Exposure }
import ./hours { Hours }
import ./pieces { Piece, Pieces }
import ./rating { SpanRating }
import ./ratings { Ratings }
import ./rows { BadRow }
import ./weather { Missing, Reading, Weather }
import ./weather_rows { Entry }

fn rate_entries(entries: [Entry], grid: Grid, worst: Weather) -> List<SpanRating> {
  var exposures = List<Exposure>(), gaps = List<Missing>()
  for entry in entries {
    (weather, missing) = entry.reading.complete(grid.spans[entry.span].bearing, worst)
    exposures.push(Exposure { span: entry.span, weather })
    gaps.push(missing)
  }

  milliamps = heat.ratings(grid.terms, exposures)
  List.filled_by(entries.size, i => SpanRating { milliamps: milliamps[i], missing: gaps[i] })
}

// A span that has no row for an hour is rated as if it had a row of empty cells.
fn without_weather(grid: Grid, hours: Hours, worst: Weather) -> Ratings {
  empty_rows = List.filled_by(grid.spans.size, span => {
    Entry { line_number: 0, span, hour: 0, reading: Reading {} }
  })

  Ratings.new(rate_entries(empty_rows, grid, worst), hours.count)
}

data Rated { line_number: Int, span: Size, hour: Size, rating: SpanRating }

fn rate_piece(piece: Piece, grid: Grid, hours: Hours, worst: Weather) -> List<Rated> {
  entries = weather_rows.read(piece.bytes, grid, hours) catch e {
    fail BadRow { ..e, line: e.line + piece.lines_skipped }
  }

  span_ratings = rate_entries(entries, grid, worst)
  List.filled_by(entries.size, i => Rated {
    line_number: entries[i].line_number + piece.lines_skipped,
    span: entries[i].span,
    hour: entries[i].hour,
    rating: span_ratings[i],
  })
}

fn record_all(edit all_ratings: Ratings, piece: [Rated]) {
  for row in piece {
    if not all_ratings.record(row.hour, row.span, row.rating) {
      fail BadRow { line: row.line_number, message: "this span already has a row for this hour" }
    }
  }
}

// The rows may be in any order. Each core reads and rates a piece of the file at a time, and only
// the ratings are kept.
pub fn rate(
  take file: io.Reader,
  grid: Grid,
  hours: Hours,
  worst: Weather,
  piece_bytes: Size = 256 * 1024,
) -> Ratings {
  (all_ratings, _) = cores.fold_stream(
    Pieces.new(file, piece_bytes),
    Pieces.next,
    :in_order,
    without_weather(grid, hours, worst),
    piece => rate_piece(piece, grid, hours, worst),
    (edit so_far, take rated) => record_all(edit so_far, rated),
  )

  all_ratings
}
