// A weather file's rows may be in any order, but they usually come in long runs, which can be
// worked on a vector at a time.

// How a file's runs go: along the spans in one hour, or along the hours of one span. This only
// matters for speed, since a row that's out of order is a run by itself.
pub type Order = by_hour | by_span

// Positions in the Grid and the Hours. While a file is being read, `hour` may be outside them.
pub data Place { span: Size, hour: Int }

pub data Run { first: Place, size: Size }

// In a shuffled file, each run misses the cache. So its memory is asked for this many runs early.
pub const lookahead = 8

// Returns the place that's `rows` further on in a run.
pub inline fn Order.advance(self, place: Place, rows: Size) -> Place {
  match self {
    :by_hour => Place { ..place, span: place.span + rows }
    :by_span => Place { ..place, hour: place.hour + rows }
  }
}

pub spec fn row_count(runs: [Run]) -> Int { runs.sum(run => run.size) }

// The span and the hour of one of a run's rows.
pub spec fn Order.place_in(self, run: Run, row: Int) -> (Int, Int) {
  Place { span, hour } = run.first
  if self is :by_hour { (span + row, hour) } else { (span, hour + row) }
}

// The span and the hour of each row of some runs.
pub spec fn Order.places(self, runs: [Run]) -> List<(Int, Int)> {
  claim result.size == row_count(runs)

  last = runs.last() else return []
  @places(runs[..runs.size - 1]) + range_list(0, last.size).map(row => @place_in(last, row))
}

// A run's rows come straight after those of the runs before it.
pub proof fn Order.places_of_run(self, runs: [Run], i: Int) {
  require 0 <= i < runs.size

  spec first = row_count(runs[..i])
  claim @places(runs[..i + 1]).is_prefix_of(@places(runs))
  claim row_count(runs[..i + 1]) == first + runs[i].size <= row_count(runs)
  claim every row in first..first + runs[i].size {
    @places(runs)[row] == @place_in(runs[i], row - first)
  }
}

// Adds a run to a list, as part of the last one if it carries on from there.
pub fn Order.append(self, edit runs: List<Run>, run: Run) {
  claim row_count(runs) == row_count(old runs) + run.size
  claim @places(runs) == @places(old runs) + range_list(0, run.size).map(row => @place_in(run, row))

  if edit runs.last() is some(last) and @advance(last.first, last.size) == run.first {
    last.size += run.size
  } else {
    runs.push(run)
  }
}
