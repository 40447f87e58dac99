// The flows that are planned for each line and hour.
import csv
import io
import time { Timestamp }
import ./grid { Grid }
import ./hours { HourCache, Hours }
import ./mistakes { Refusal }
import ./pieces
import ./rows
import ./simple_csv

// A NaN is above no rating, so it would pass as safe.
pub type Flow = F64 where it.is_finite(), "must be a finite number"

data FlowRow { line: Text, hour: Timestamp, planned_a: Flow }
FlowRow is csv.Csv

// A cell for each line and hour. It's NaN if there's no flow, and there are none if there's no
// file.
pub type Plan {
  hour_count: Size,
  cells: List<F64>,
  pub readonly skipped_count: Size = 0,  // the flows that are for hours that aren't being rated
}
  claim every cell in @cells { cell.is_nan() or cell.is_finite() }

// The flow for a line and an hour, if there's one.
pub spec fn Plan.planned(self, line: Int, hour: Int) -> F64? {
  if not (0 <= hour < @hour_count) { return none }
  cell = try @cells.get(line * @hour_count + hour)
  if cell.is_nan() { none } else { cell }
}

pub fn Plan.empty() -> Plan { Plan { hour_count: 0, cells: [] } }

fn Plan.blank(grid: Grid, hours: Hours) -> Plan {
  Plan { hour_count: hours.count, cells: List.filled(grid.lines.size * hours.count, F64.nan()) }
}

data Entry { line: Size, hour: Size?, flow: Flow }

// Returns false if the line already has a flow for the hour.
inline fn Plan.add(edit self, entry: Entry) -> Bool {
  require (entry.hour else -1) < @hour_count

  // A flow is kept for its own line and hour, and never replaces another.
  claim @hour_count == old @hour_count
  claim result
    == not (entry.hour is some(hour) and (old self).planned(entry.line, hour) is not none)
  claim every line: Size, hour: Size {
    is_added = result and line == entry.line and entry.hour == hour
    identical(
      @planned(line, hour),
      if is_added { some(F64(entry.flow)) } else { (old self).planned(line, hour) },
    )
  }

  if entry.hour is some(hour) {
    edit cell = @cells[entry.line * @hour_count + hour]
    if not cell.is_nan() { return false }
    cell = entry.flow
  } else {
    @skipped_count += 1
  }

  true
}

fn Plan.read(file: [u8], grid: Grid, hours: Hours) -> Plan {
  var plan = Plan.blank(grid, hours)
  rows.each_record<FlowRow>(file, (row, _) => {
    entry = Entry {
      line: grid.find_line(row.line),
      hour: hours.find(row.hour),
      flow: row.planned_a,
    }

    if not plan.add(entry) {
      fail Refusal { message: "this line already has a flow for this hour" }
    }
  })

  plan
}

// Returns none for anything unusual, as `simple_csv` does, or for a mistake.
fn read_simple(header: [u8], text: [u8], grid: Grid, hours: Hours) -> List<Entry>? {
  (column_count, columns) = try rows.find_columns<FlowRow>(header)
  var entries = List<Entry>(), known_hours = HourCache.new(hours)
  is_simple = simple_csv.each_row(text, column_count, row => {
    line = grid.find_line(row[columns[0]]) catch _ { return false }
    hour = known_hours.find(row[columns[1]]) catch _ { return false }
    number = row[columns[2]].to_float() else return false
    entries.push(Entry { line, hour, flow: Flow.of(number) else return false })
    true
  })

  if is_simple { entries } else { none }
}

// Returns what `Plan.read` would, or none unless the file is simple CSV with no mistakes.
fn Plan.load_simple(file: io.File, grid: Grid, hours: Hours, piece_bytes: Size) -> Plan? {
  pieces.fold(
    file,
    piece_bytes,
    Plan.blank(grid, hours),
    (header, text) => read_simple(header, text, grid, hours),
    (edit plan, entries, _) => entries.all(entry => plan.add(entry)),
  )
}

pub fn Plan.load(file: io.File, grid: Grid, hours: Hours) -> Plan {
  Plan.load_simple(file, grid, hours, 64 * 1024)
    else Plan.read(file.reader().read_all(), grid, hours)
}

pub inline fn Plan.flow(self, line: Size, hour: Size) -> Flow? {
  require @cells.is_empty() or hour < @hour_count

  claim if result is some(flow) {
    @planned(line, hour) is some(planned) and identical(planned, F64(flow))
  } else {
    @planned(line, hour) is none
  }

  if @cells.is_empty() { none } else { Flow.of(@cells[line * @hour_count + hour]) }
}
