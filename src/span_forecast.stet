// Rates each span from a weather file that goes by span, as it does without --stations. Each row is
// rated as it's read, so the weather is never kept.
import cores
import io
import ./batch { Batch, Setup }
import ./grid { Grid }
import ./hours { Hours }
import ./mistakes { BadRow }
import ./pieces { Cuts, Piece, Pieces }
import ./ratings { Ratings, Tally }
import ./scanner { Scanner }
import ./span_weather { SpanEntry }
import ./tables { Detail }
import ./weather { Weather }

fn read_span_entries(piece: Piece, setup: Setup) -> List<SpanEntry> {
  span_weather.read(concat([setup.header, piece.rows()]), setup.grid, setup.hours)
}

// All the memory that a core needs, which it uses again for each piece. In a Box, the Scanner's
// vectors are aligned, which they may not be on the stack.
type Worker { scanner: Box<Scanner>, piece: Piece = Piece.of(""), batch: Batch = Batch.new() }

// Replaces the batch with the ratings of the piece.
fn Worker.rate(edit self, setup: Setup) {
  @batch.clear()
  if @scanner.value.rate(@piece, setup, edit @batch) { return }
  @batch.clear()
  @batch.rate_entries(setup, read_span_entries(@piece, setup))
}

fn Worker.rate_cut(edit self, file: io.File, cuts: Cuts, number: Size, setup: Setup) -> Bool {
  if not cuts.read(file, number, edit @piece) { return false }
  @rate(setup)
  true
}

// What the cores share while they read a file in any order. It has no Tally once one has given up.
type Progress { tally: Tally?, piece_count: Size, next_piece: Size = 0 }

// Adds the core's last batch, and returns the number of the next piece for it to rate.
fn Progress.swap(edit self, batch: Batch) -> Size? {
  edit tally = @tally else return none
  if tally.add(batch) is not none { @tally = none }
  if @next_piece == @piece_count { return none }
  @next_piece += 1
  @next_piece - 1
}

fn Progress.take_tally(edit self) -> Tally? { @tally.take() }

locked port SharedProgress = Progress { swap, take_tally }

// Has each core read its own pieces of the file. Returns none if anything is wrong, without saying
// what, since a core knows neither its line numbers nor whether an earlier piece has a mistake too.
fn rate_in_any_order(file: io.File, cuts: Cuts, setup: Setup, detail: Detail) -> Tally? {
  with SharedProgress = Progress { tally: Tally.new(setup, detail), piece_count: cuts.count() } {
    cores.each(min(cores.count(), cuts.count()), _ => {
      var worker = Worker { scanner: Box.of(Scanner.new(setup)) }
      while SharedProgress.swap(worker.batch) is some(number) {
        if not (worker.rate_cut(file, cuts, number, setup) catch _ { false }) {
          _ = SharedProgress.take_tally()
          return
        }
      }
    })

    SharedProgress.take_tally()
  }
}

data Rated { piece: Piece, batch: Batch }

fn add_in_order(edit tally: Tally, rated: Rated, setup: Setup) {
  repeated = tally.add(rated.batch) else return
  line = read_span_entries(rated.piece, setup)[repeated].line_number
  fail BadRow { line, message: "this span already has a row for this hour" }
}

// Has the cores take turns at reading. That's slower, but suits a pipe, and finds the first
// mistake.
fn rate_in_order(take source: Pieces, setup: Setup, detail: Detail) -> Tally {
  source.fold_in_turns(
    Tally.new(setup, detail),
    (take piece) => {
      var worker = Worker { scanner: Box.of(Scanner.new(setup)), piece }
      worker.rate(setup)
      Rated { piece: take worker.piece, batch: take worker.batch }
    },
    (edit tally, rated) => add_in_order(edit tally, rated, setup),
  )
}

// The rows may be in any order. Each core reads and rates a piece of the file at a time, and only
// the ratings are kept.
pub fn rate(
  file: io.File,
  grid: Grid,
  hours: Hours,
  worst: Weather,
  detail: Detail,
  piece_bytes: Size = 256 * 1024,
) -> Ratings {
  var source = Pieces.new(file.reader(), piece_bytes)
  sample = source.sample()
  setup = Setup.of(source.header, sample, grid, hours, worst)

  // Each core only holds one of these pieces, so they can be larger, and need fewer locks.
  quick = if source.cuts(2 * piece_bytes) is some(cuts) {
    rate_in_any_order(file, cuts, setup, detail)
  } else {
    none
  }

  tally = quick else rate_in_order(source, setup, detail)
  tally.finish(batch.without_weather(grid, worst))
}
