// Which weather stations each span is rated from, as the stations file gives them.
import csv
import ./grid { Grid, Name }
import ./labels
import ./mistakes { Refusal }
import ./rows
import ./weather { AirOffset }
import ./wire { Share }

data StationRow {
  line: Name,
  span: Text?,
  station: Name,
  wind_share: Share,
  air_offset_c: AirOffset,
}

StationRow is csv.Csv

data OutOfServiceRow { station: Name }

OutOfServiceRow is csv.Csv

// How a span's weather follows from a station's. `station` is a position in Stations.
pub data Tie { station: Size, wind_share: Share, air_offset: AirOffset }

// What a row ties to its station, as a position in the Grid.
type Target = line(Size) | span(Size)

// A row's target and its station, which no other row may share.
type RowKey = (Target, Size)

// All of the file's stations, in the order that it first names them.
pub type Stations {
  pub readonly by_name: Map<Text, Size>,
  pub readonly cells: List<List<u8>>,          // each one's name, as CSV
  pub readonly ties_by_span: List<List<Tie>>,  // each span's are in the order of their rows
  pub readonly out_of_service: Set<Size> = Set(),
}
  claim every ties in @ties_by_span {
    every tie in ties { not @out_of_service.has(tie.station) }
  }

// Fails with a BadRow for a mistake in a row, or else with a Refusal if a span has no station.
pub fn Stations.read(file: [u8], grid: Grid) -> Stations {
  claim if succeeds {
    every own in result.ties_by_span { own.size > 0 }
  }

  var by_name = Map<Text, Size>(), ties = Map<RowKey, Tie>()
  rows.each_record<StationRow>(file, (row, _) => {
    target: Target = match row.span {
      some(span) => :span(grid.find_span(row.line, span))
      none => :line(grid.find_line(row.line))
    }

    station = by_name.get_or_insert(row.station, by_name.size)
    if ties.has((target, station)) {
      fail Refusal { message: "there's already a row with this line, span and station" }
    }

    ties[(target, station)] = Tie {
      station,
      wind_share: row.wind_share,
      air_offset: row.air_offset_c,
    }
  })

  ties_by_span = share_out(ties, grid)
  if ties_by_span.find_where(own => own.is_empty()) is some(untied) {
    (line, span) = grid.names_of(untied)
    fail Refusal { message: "span {span} of line {line} has no station" }
  }

  Stations { by_name, cells: by_name.map((name, _) => cell_of(name)), ties_by_span }
}

// Reads the file of stations that are out of service, and returns their positions.
pub fn Stations.read_listed(self, file: [u8]) -> Set<Size> {
  var listed = Set<Size>()
  rows.each_record<OutOfServiceRow>(file, (row, _) => {
    station = @by_name.get(row.station)
      else fail Refusal { message: "the stations file has no station named {row.station}" }
    if listed.has(station) { fail Refusal { message: "this station is already listed" } }
    listed.add(station)
  })

  listed
}

// Takes stations out of service, which may leave a span with none.
pub fn Stations.leave_out(edit self, listed: Set<Size>) {
  // Each span keeps just its other ties, in their order.
  claim identical(
    @ties_by_span,
    (old @ties_by_span).map(ties => ties.filter(tie => not listed.has(tie.station))),
  )
  claim every station: Size {
    @out_of_service.has(station) == (listed.has(station) or (old @out_of_service).has(station))
  }

  claim if listed.is_empty() { identical(self, old self) }

  for edit ties in @ties_by_span { ties.retain(tie => not listed.has(tie.station)) }
  for station in listed { @out_of_service.add(station) }
}

pub fn Stations.find_in_service(self, name: Str) -> Size? {
  station = try @by_name.get(name)
  if @out_of_service.has(station) { none } else { station }
}

fn cell_of(name: Str) -> List<u8> {
  var with_comma = List<u8>()
  labels.add_cell(edit with_comma, name)
  with_comma[..with_comma.size - 1]
}

// Whether a row is a span's own, or is its line's and isn't replaced by one of its own.
spec fn counts_for(span: Size, key: RowKey, ties: Map<RowKey, Tie>, grid: Grid) -> Bool {
  match key.0 {
    :span(named) => named == span
    :line(line) => grid.line_of_span.get(span) is some(own)
      and own == line
      and not ties.has((:span(span), key.1))
  }
}

fn share_out(ties: Map<RowKey, Tie>, grid: Grid) -> List<List<Tie>> {
  // Each span gets the tie of every row that counts for it, and no other.
  claim result.size == grid.span_count()
  claim every span, own in result {
    every key, tie in ties {
      if counts_for(span, key, ties, grid) { own.has(tie) }
    }
  }

  claim every span, own in result {
    every found in own {
      any key, tie in ties { counts_for(span, key, ties, grid) and tie == found }
    }
  }

  var by_span = List.filled(grid.span_count(), List<Tie>())
  for (target, station), tie in ties {
    match target {
      :span(span) => by_span[span].push(tie)
      :line(line) => for span in grid.lines[line].first..grid.lines[line].end {
        if not ties.has((:span(span), station)) { by_span[span].push(tie) }
      }
    }
  }

  by_span
}
